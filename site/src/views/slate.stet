// The map that a trainee drags on to swing a dish. It shows only what the meter has told them.
import browser
import ../rules/chalk { Chalk }
import ../rules/controls { Dish }
import ./bracket { Crosshair, Scales, aim_under, view_box, x_of, y_of }
import ./heat

// A finger that stays within this many pixels of where it landed is tapping.
const tap_reach = 10.0

// A mouse drags from the moment that it's pressed. A finger or a pen may be there to scroll or
// zoom, so it rests until it lifts or sets off.
type Grip =
  | loose
  | resting(id: Int, client_x: F64, client_y: F64)
  | dragging(id: Int, by_finger: Bool)

// `on.aim` gets where the dish should swing to, or none if it should stop where it is.
pub view Slate(town: Str, dish: Dish, chalk: Chalk, on.aim: Dish?) {
  var grip = Grip.loose

  // The id of the latest pointer to land, if it joined a finger that had the grip.
  var second_finger: Int? = none

  fn aim_at(event: PointerEvent) {
    (pan, tilt) = aim_under(event)
    on.aim(Dish { ..dish, pan, tilt })
  }

  fn press(event: PointerEvent) {
    if event.button != 0 { return }
    if event.touch or event.pen {
      @grip = :resting(event.id, event.client_x, event.client_y)
    } else {
      @grip = :dragging(event.id, false)
      aim_at(event)
    }
  }

  fn follow(event: PointerEvent) {
    if @grip is :resting(id, x, y) and id == event.id {
      (across, along) = ((event.client_x - x).abs(), (event.client_y - y).abs())
      if max(across, along) > tap_reach {
        @grip = if across > along { :dragging(id, true) } else { :loose }
      }
    }

    if @grip is :dragging(id, _) and id == event.id { aim_at(event) }
  }

  fn lift(event: PointerEvent) {
    match @grip {
      :resting(id, _, _) if id == event.id => aim_at(event)
      :dragging(id, _) if id == event.id => {}
      else => return
    }

    @grip = :loose
  }

  fn let_go() {
    if @grip is :dragging(_, _) { on.aim(none) }
    @grip = :loose
  }

  // A second finger makes a pinch. No map may hear it land, or it would pass for a new tap there.
  fn let_go_if_second(landing: browser.PointerEvent) {
    @second_finger = none
    if @grip is :resting(_, _, _) | :dragging(_, true) and landing.pointer_type != "mouse" {
      @second_finger = landing.pointer_id
      landing.stop_propagation()
      let_go()
    }
  }

  // The browser makes no click out of two fingers, but it does out of a finger and a pen.
  fn drop_if_second(click: browser.PointerEvent) {
    if @second_finger is some(id) and id == click.pointer_id {
      click.prevent_default()
      click.stop_propagation()
    }
  }

  fn watch_fingers() {
    document.on_pointerdown(landing => let_go_if_second(landing), capture: true)
    document.on_click(click => drop_if_second(click), capture: true)

    // A touch is also no tap if another finger is down anywhere on the page. Nor is one that can't
    // be canceled, which has stopped a scroll.
    document.on_touchstart(
      touch => if touch.touches.size > 1 or not touch.cancelable { let_go() },
      passive: false,
    )
  }

  <svg
    class="slate"
    viewBox={view_box}
    role="img"
    aria-label="Where the {town} dish points"
    on.mount={watch_fingers()}
    on.pointerdown={press(event)}
    on.pointermove={follow(event)}
    on.pointerup={lift(event)}
    on.pointercancel={let_go()}
    // The browser may judge the direction later than `follow` did, and mustn't scroll as well.
    on.touchmove={if @grip is :dragging(_, _) { event.prevent_default() }}
  >
    <Scales/>
    <Marks chalk={chalk}/>
    <Crosshair dish={dish}/>
  </svg>
}

view Marks(chalk: Chalk) {
  if chalk.best() is some(best) {
    for mark in chalk.all() key (mark.pan, mark.tilt) {
      brightness = mark.brightness(best)
      (red, green, blue) = heat.color(0.3 + 0.7 * brightness)
      <circle
        class="mark"
        cx={x_of(mark.pan)}
        cy={y_of(mark.tilt)}
        r={2.0 + 3.2 * brightness}
        fill="rgb({red} {green} {blue})"
      />
    }
    <circle class="best" cx={x_of(best.pan)} cy={y_of(best.tilt)} r="8"/>
  } else {
    <text class="prompt for-mouse" y="-116">"Drag here to swing the dish"</text>
    <text class="prompt for-touch" y="-116">"Tap, or drag sideways, to swing the dish"</text>
    <text class="prompt small" y="120">"Each step leaves a chalk mark. Brighter is stronger."</text>
  }
}
