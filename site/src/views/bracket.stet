// A map of everywhere that a dish can point, with sweep across it and tilt up it. The middle of the
// map is at the bracket's zero marks.
import ../rules/controls { Dish, Pan, Tilt, pan_limit, tilt_limit }
import ../rules/units

// One step of a control is this long on the map.
pub const cell = 10
pub const map_width = (2 * pan_limit + 1) * cell
pub const map_height = (2 * tilt_limit + 1) * cell
pub const view_box: Text = "{-map_width / 2} {-map_height / 2} {map_width} {map_height}"

pub fn x_of(pan: Int) -> Int { pan * cell }
pub fn y_of(tilt: Int) -> Int { -tilt * cell }

// A pointer that's dragged off the map holds the dish against its stop.
pub fn aim_under(event: PointerEvent) -> (Pan, Tilt) {
  across = (event.x / event.width - 0.5) * F64(map_width / cell)
  upward = (0.5 - event.y / event.height) * F64(map_height / cell)
  (
    across.round().to_int_clamped(-pan_limit, pan_limit),
    upward.round().to_int_clamped(-tilt_limit, tilt_limit),
  )
}

pub view Scales() {
  (right, bottom) = (map_width / 2, map_height / 2)

  for pan in -20..=20 by 10 {
    <line class="rule" x1={x_of(pan)} x2={x_of(pan)} y1={-bottom} y2={bottom}/>
    <text x={x_of(pan) + 4} y={bottom - 5}>{whole_degrees(pan)}</text>
  }
  for tilt in -10..=10 by 10 {
    <line class="rule" x1={-right} x2={right} y1={y_of(tilt)} y2={y_of(tilt)}/>
    <text x={5 - right} y={y_of(tilt) - 4}>{whole_degrees(tilt)}</text>
  }
}

fn whole_degrees(steps: Int) -> Text { units.degrees(steps).replace(".0", "") }

pub view Crosshair(dish: Dish) {
  shape = "M-9 0a9 9 0 1 0 18 0a9 9 0 1 0-18 0M-16 0h7M9 0h7M0-16v7M0 9v7"

  <g class="crosshair" transform="translate({x_of(dish.pan)} {y_of(dish.tilt)})">
    <path class="outline" d={shape}/>
    <path d={shape}/>
  </g>
}
