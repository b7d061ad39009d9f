// The first half of a double tap or click may open a screen, and the second then lands on it. Stet
// drops that only on a button or a link, and not if a mouse has slipped in between.
import browser

// The second half comes this soon, and within this many pixels of the first.
const longest_gap = 500ms
const reach = 60.0

// The end of the latest press, anywhere on the page.
var last_lift: MouseEvent? = none

// The press that opened this screen, for as long as a second half may yet come.
var first_half: MouseEvent? = none

// A screen calls this as it appears.
pub action drop_second_half() {
  restart if running

  @first_half = @last_lift
  await sleep(longest_gap)
  @first_half = none
}

task watch_presses {
  document.on_pointerup(lift => @last_lift = lift)
  document.on_pointerdown(press => drop_if_second(press), capture: true)
  document.on_click(click => drop_if_second(click), capture: true)

  // No press opens the screen that Back leads to, which may have appeared already.
  window.on_popstate(_ => (@last_lift, @first_half) = (none, none))
}

fn drop_if_second(press: MouseEvent) {
  first = @first_half else return
  if (press.client_x - first.client_x).hypot(press.client_y - first.client_y) <= reach {
    press.prevent_default()
    press.stop_propagation()
  } else {
    // The trainee has gone on to something else, so no second half is coming.
    @first_half = none
  }
}
