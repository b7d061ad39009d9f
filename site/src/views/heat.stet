// The colors for signal strength, which get lighter all the way from the weakest to the strongest.

const stops: List<(F64, F64, F64)> = [
  (17.0, 23.0, 30.0),
  (48.0, 32.0, 88.0),
  (128.0, 42.0, 106.0),
  (208.0, 76.0, 66.0),
  (248.0, 160.0, 52.0),
  (255.0, 246.0, 190.0),
]

// Returns red, green and blue for a strength from 0 to 1.
pub fn color(strength: F64) -> (Int, Int, Int) {
  position = strength.clamp(0.0, 1.0) * F64(stops.size - 1)
  index = position.to_int_clamped(0, stops.size - 2)
  (from, to, share) = (stops[index], stops[index + 1], position - F64(index))
  (mix(from.0, to.0, share), mix(from.1, to.1, share), mix(from.2, to.2, share))
}

fn mix(from: F64, to: F64, share: F64) -> Int {
  (from + (to - from) * share).to_int_clamped(0, 255)
}

expect color(-1.0) == (17, 23, 30) and color(1.0) == (255, 246, 190)
expect color(0.5) == (168, 59, 86)
