// The small drawings that the scene is made of. Each stands with its foot at (x, y).

// There are no hills behind the profile, since a trainee would take them for ground on the path.
pub view Sky(width: F64, height: F64) {
  <defs>
    <linearGradient id="sky" x1="0" y1="0" x2="0" y2="1">
      <stop offset="0" stop-color="#7db9d8"/>
      <stop offset="0.55" stop-color="#d5e6df"/>
      <stop offset="0.9" stop-color="#fbe3b0"/>
    </linearGradient>
  </defs>
  <rect width={width} height={height} fill="url(#sky)"/>
  <Cloud x={width * 0.27} y={40.0}/>
  <Cloud x={width * 0.66} y={26.0}/>
}

view Cloud(x: F64, y: F64) {
  <path
    class="cloud"
    transform="translate({x} {y})"
    d="M-46 0q4-11 20-10q8-14 28-8q14-4 22 8q18-1 22 10Z"
  />
}

pub view Tree(x: F64, y: F64, height: F64) {
  <g class="tree">
    <line x1={x} x2={x} y1={y + 2.0} y2={y - height * 0.5}/>
    <ellipse cx={x} cy={y - height * 0.62} rx="7.5" ry={height * 0.38}/>
  </g>
}

// A flat-roofed block with a water tank. It reaches to the left of its mast.
pub view Building(roof: F64, foot: F64, floors: Int, color: Literal) {
  storey = (foot - roof) / F64(floors)

  <rect class="tank" x="-50" y={roof - 14.0} width="15" height="14" rx="3"/>
  <rect x="-56" y={roof} width="62" height={foot - roof} fill={color}/>
  <rect class="parapet" x="-59" y={roof - 1.0} width="68" height="3.5" rx="1"/>
  for floor in 0..floors {
    for column in 0..4 {
      <rect
        class="window"
        x={-49 + column * 13}
        y={roof + storey * (F64(floor) + 0.38)}
        width="8"
        height={storey * 0.42}
      />
    }
  }
}

// A dish that faces right, on a guyed mast. Its angles are exaggerated, so that one step shows.
pub view Antenna(roof: F64, top: F64, pan: Int, tilt: Int) {
  rim = 7.0 + F64(pan) / 4.0

  <path class="guys" d="M-30 {roof}L0 {top + (roof - top) * 0.3}L8 {roof}"/>
  <line class="mast" x1="0" x2="0" y1={roof} y2={top}/>
  <g class="dish" transform="translate(0 {top}) rotate({F64(-tilt) * 1.6})">
    <path class="bowl" d="M17-19C-5-15-5 15 17 19Z"/>
    <ellipse class="face" cx="17" rx={rim} ry="19"/>
    <path class="feed" d="M17-19L33 0L17 19M{17.0 - rim * 0.4} 0H33"/>
    <circle cx="33" r="2.8"/>
  </g>
}
