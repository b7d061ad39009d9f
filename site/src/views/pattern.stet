// The hidden pattern of one dish, and the trainee's search laid over it.
import browser
import ../rules/beam { Offset }
import ../rules/controls { Dish, End, Setup, pan_limit, tenths_per_step, tilt_limit }
import ./bracket { Crosshair, Scales, view_box, x_of, y_of }
import ./heat

// The picture has a pixel for each tenth of a degree.
const columns = (2 * pan_limit + 1) * tenths_per_step
const rows = (2 * tilt_limit + 1) * tenths_per_step

// A loss of this many tenths of a decibel gets the darkest color.
const darkest = 400

fn color_of(loss: Int) -> (Int, Int, Int) { heat.color(1.0 - F64(loss) / F64(darkest)) }

fn pixels(true_aim: Dish) -> List<u8> {
  var bytes = List<u8>()
  for row in 0..rows {
    up = rows / 2 - row - true_aim.tilt * tenths_per_step
    for column in 0..columns {
      across = column - columns / 2 - true_aim.pan * tenths_per_step
      (red, green, blue) = color_of(Offset { across, up }.loss())
      bytes.extend([u8(red), u8(green), u8(blue), 255])
    }
  }

  bytes
}

fn paint(canvas: HTMLCanvasElement, true_aim: Dish) {
  pen = canvas.get_context("2d") else return
  pen.put_image_data(ImageData(Uint8ClampedArray(pixels(true_aim)), columns), 0, 0)
}

pub view Pattern(true_aim: Dish) {
  <canvas
    width={columns}
    height={rows}
    aria-hidden="true"
    on.mount={paint(element, true_aim)}
  ></canvas>
}

// Steps that moved the other dish, or a mast, leave this one's aim where it was.
fn path_points(trail: [Setup], end: End) -> Text {
  var points = List<Text>()
  for setup in trail {
    point = "{x_of(setup.dish(end).pan)},{y_of(setup.dish(end).tilt)}"
    if points.last() != point { points.push(point) }
  }

  points.join(" ")
}

pub view SearchPath(town: Str, trail: [Setup], end: End, true_aim: Dish) {
  points = path_points(trail, end)
  start = trail[0].dish(end)

  <svg
    class="search"
    viewBox={view_box}
    role="img"
    aria-label="Your search at {town}, over the dish's pattern"
  >
    <Scales/>
    <polyline class="outline" points={points}/>
    <polyline class="route" points={points}/>
    <circle class="start" cx={x_of(start.pan)} cy={y_of(start.tilt)} r="5"/>
    <text class="label" x={x_of(true_aim.pan)} y={y_of(true_aim.tilt) - 30}>"main beam"</text>
    <Crosshair dish={trail[trail.size - 1].dish(end)}/>
  </svg>
}

pub view Legend() {
  <div class="legend">
    <span>"● Start"</span>
    <span>"━ Your search"</span>
    <span class="swatches">
      "dB lost"
      for loss in 0..=darkest by 100 {
        (red, green, blue) = color_of(loss)
        <span
          class="swatch"
          class.pale={loss < 200}
          style.background-color="rgb({red} {green} {blue})"
        >
          "{loss / 10}"
        </span>
      }
    </span>
  </div>
}
