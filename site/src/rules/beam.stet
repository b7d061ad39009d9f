// The pattern of a dish: how much signal it loses by pointing away from the other site.
//
// The main beam is a narrow cone, and side lobes circle it as rings with a null between each pair.
// Angles are in tenths of a degree, and losses are in tenths of a decibel.

pub const first_null = 35
pub const ring_width = 30

const null_depth = 130
const deepest_strut_shadow = 40

// Side lobes are numbered outward from 1.
pub type Lobe = main | side(ring: Int)

// This is twice as far as the controls can turn a dish from the other site.
pub type Angle = Int where -480 <= it <= 480

// How far a dish points to the right of the other site, and above it.
pub data Offset { across: Angle, up: Angle }

pub fn Offset.angle(self) -> Int { (@across * @across + @up * @up).isqrt() }

pub fn Offset.lobe(self) -> Lobe {
  angle = @angle()
  if angle < first_null { :main } else { :side(1 + (angle - first_null) / ring_width) }
}

pub fn Offset.loss(self) -> Int {
  claim result >= 0

  // Even the crest of the strongest side lobe is 10 dB down.
  claim if @lobe() != :main { result >= 100 }

  angle = @angle()
  if angle < first_null { return main_beam_loss(angle) }

  // The struts that hold the feed shade each ring along its diagonals. That leaves four peaks on a
  // ring, from which every step reads worse, just as it does from the true one.
  ring_loss(angle) + min(min(@across.abs(), @up.abs()), deepest_strut_shadow)
}

// The square gives a beam that's 3° wide at half power, and the fourth power drops into the null.
fn main_beam_loss(angle: Int) -> Int {
  square = angle * angle
  square * 12 / 100 + square * square / 24_000
}

fn ring_loss(angle: Int) -> Int {
  half_width = ring_width / 2
  from_middle = (angle - first_null) % ring_width - half_width
  envelope(angle) + null_depth * from_middle * from_middle / (half_width * half_width)
}

// The line through the rings' crests, which falls quickly at first and then more slowly.
fn envelope(angle: Int) -> Int { min(10 + 2 * angle, min(90 + angle, 160 + angle / 2)) }
