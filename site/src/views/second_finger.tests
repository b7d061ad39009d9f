// What a second finger does to a swing.
import random
import test_tabs { BoundingBox, BrowserTab, css, wait }
import ../rules/controls { End }
import ./trainee { begin_test, climb_down, hand_in, open_on_phone, settings }

with test_tabs

const near_map = css(".near .slate")
const far_map = css(".far .slate")

// Aims are in degrees, and a degree is 20 of the drawing's units.
fn land_at(tab: BrowserTab, map: Str, sweep: F64, tilt: F64, finger: Int = 1) {
  tab.finger_down(map, sweep * 20.0, -tilt * 20.0, finger: finger)
}

fn slide_to(tab: BrowserTab, map: Str, sweep: F64, tilt: F64, finger: Int = 1) {
  tab.finger_move(map, sweep * 20.0, -tilt * 20.0, finger: finger)
}

test "a pinch whose first finger slips leaves the dish on the main beam, even after a reload" {
  set_time_limit(120s)
  tab = open_on_phone("/?test=12")
  begin_test(tab, "Achieng")
  climb_down(tab)
  hand_in(tab, "side lobe", "side lobe", "clear")
  wait(1s)
  land_at(tab, near_map, -6.0, -5.0)
  slide_to(tab, near_map, -7.0, -5.0)
  wait(30ms)
  land_at(tab, near_map, -2.0, -5.0, finger: 2)
  slide_to(tab, near_map, -10.0, -5.0)
  slide_to(tab, near_map, 2.0, -5.0, finger: 2)
  expect tab.bounding_box(css("html")).width > 390.0  // The pinch has zoomed the page.
  wait(3s)
  for finger in [1, 2] { tab.finger_up(finger: finger) }
  wait(1s)
  expect settings(tab) == ["+5.0°", "+2.0°", "3 m", "+3.0°", "−2.0°", "3 m"]
  tab.reload()
  expect settings(tab) == ["+5.0°", "+2.0°", "3 m", "+3.0°", "−2.0°", "3 m"]
}

const first_signal = "/?lesson=first_signal&job=1"
const part_way: List<Text> = ["0.0°", "+2.0°", "3 m", "−2.5°", "+2.0°", "3 m"]

// Leaves the first finger down, far ahead of the dish.
fn drag_limuru_part_way(tab: BrowserTab) {
  land_at(tab, near_map, 3.5, 2.0)
  slide_to(tab, near_map, -11.5, 2.0)
  wait(300ms)
  expect settings(tab) == part_way
}

fn expect_to_stay_part_way(tab: BrowserTab, lifts: [Int]) {
  wait(3s)
  expect settings(tab) == part_way
  for finger in lifts { tab.finger_up(finger: finger) }
  wait(1s)
  expect settings(tab) == part_way
}

test "a second finger on the same map stops the swing, whichever finger lifts first" {
  set_time_limit(120s)
  tab = open_on_phone(first_signal)
  drag_limuru_part_way(tab)
  land_at(tab, near_map, 5.0, -3.0, finger: 2)
  expect_to_stay_part_way(tab, each([1, 2], [2, 1]))
}

test "a second finger on a heading, the profile, a step button or the other map stops it too" {
  set_time_limit(120s)
  (width, height, target) = each(
    (390, 800, css("h2", text: "Limuru dish")),
    (390, 800, css(".scene")),
    (390, 800, css("[aria-label='Tilt up at Limuru']")),
    (768, 1024, far_map),
  )
  tab = open_on_phone(first_signal, width: width, height: height)
  drag_limuru_part_way(tab)
  tab.finger_down(target, 20.0, 15.0, finger: 2)
  expect_to_stay_part_way(tab, each([1, 2], [2, 1]))
}

test "a second finger stops the far dish, in a lesson and in practice" {
  set_time_limit(120s)
  tab = open_on_phone("/?lesson=false_peak&job=1")
  if each(false, true) {
    climb_down(tab)
    tab.reload()
  }

  land_at(tab, far_map, 5.0, -5.0)
  slide_to(tab, far_map, 10.0, -5.0)
  wait(120ms)
  land_at(tab, far_map, -5.0, 0.0, finger: 2)
  wait(3s)
  expect settings(tab)[3..5] == ["−1.5°", "+3.0°"]
}

test "the first finger stays idle once the second has lifted, and the next tap works" {
  set_time_limit(120s)
  tab = open_on_phone(first_signal)
  drag_limuru_part_way(tab)
  land_at(tab, near_map, 5.0, -3.0, finger: 2)
  tab.finger_up(finger: 2)
  slide_to(tab, near_map, 10.0, -5.0)
  expect_to_stay_part_way(tab, [1])

  land_at(tab, near_map, -4.5, -2.0)
  tab.finger_up()
  wait(2s)
  climb_down(tab)
  expect tab.texts(css(".outcome strong")) == ["−44.0 dBm"] and tab.count(css(".earned")) == 3
  expect tab.texts(css(".position")) == ["Step 24 of 24"]
}

test "a swing runs to its end if its drag ended with no second finger" {
  set_time_limit(120s)
  tab = open_on_phone(first_signal)
  drag_limuru_part_way(tab)
  tab.finger_up()
  wait(3s)
  expect settings(tab)[..2] == ["−11.5°", "+2.0°"]
}

test "a pinch doesn't stop a swing that a tap began" {
  set_time_limit(120s)
  tab = open_on_phone(first_signal)
  land_at(tab, near_map, -10.0, 2.0)
  tab.finger_up()
  wait(120ms)
  land_at(tab, near_map, -2.0, -3.0)
  land_at(tab, near_map, 2.0, -3.0, finger: 2)
  slide_to(tab, near_map, -7.0, -3.0)
  slide_to(tab, near_map, 7.0, -3.0, finger: 2)
  for finger in [1, 2] { tab.finger_up(finger: finger) }
  wait(3s)
  expect settings(tab)[..2] == ["−10.0°", "+2.0°"]
}

test "a finger that lands while the mouse is dragging isn't a second finger" {
  set_time_limit(120s)
  tab = open_on_phone(first_signal, width: 768, height: 1024)
  tab.point_at(near_map, -230.0, -40.0)
  tab.pointer_down()
  wait(300ms)
  tab.finger_down(css("h1"), 20.0, 15.0)
  wait(3s)
  expect settings(tab)[..2] == ["−11.5°", "+2.0°"]
}

fn point_in(box: BoundingBox, edit rng: random.Rng) -> (F64, F64) {
  (across, down) = (0.1 + 0.8 * rng.float(), 0.1 + 0.8 * rng.float())
  (box.x + across * box.width, box.y + down * box.height)
}

fn land_on(tab: BrowserTab, places: Str, finger: Int, edit rng: random.Rng) {
  boxes = tab.bounding_boxes(css(places))
  (x, y) = point_in(boxes[rng.below(boxes.size)], edit rng)
  tab.finger_down(css("html"), x, y, finger: finger)
}

// Fingers 1 and 2 are down, and they slide and lift in any order. More may land on the maps, until
// a slide has zoomed the page and may have taken those out of reach.
fn fidget_until_all_lift(tab: BrowserTab, stopped: List<Text>, edit rng: random.Rng) {
  bench = tab.bounding_box(css(".bench"))
  var down: List<Int> = [1, 2]
  var next_finger = 3, has_slid = false
  while not down.is_empty() {
    which = rng.below(down.size)
    match rng.below(4) {
      0 => {
        (x, y) = point_in(bench, edit rng)
        tab.finger_move(css("html"), x, y, finger: down[which])
        has_slid = true
      }
      1 if not has_slid and next_finger <= 4 => {
        land_on(tab, ".slate", next_finger, edit rng)
        down.push(next_finger)
        next_finger += 1
      }
      else => tab.finger_up(finger: down.remove(which))
    }

    wait(100ms)
    expect settings(tab) == stopped
  }
}

// The window is tall enough for the whole roof, so any part of it can be touched without scrolling.
test "on any roof, wherever a second finger lands, no dish moves until the next tap or drag" {
  set_time_limit(240s)
  (roof, end) = (each("lesson", "practice", "test"), End.all[each(0..2)])
  address = if roof == "test" { "/?test=12" } else { "/?lesson=false_peak&job=12" }
  tab = open_on_phone(address, width: 768, height: 1400)
  if roof == "test" { begin_test(tab, "Achieng") }
  if roof == "practice" {
    climb_down(tab)
    tab.reload()
  }

  // With a mast at its stop, there's a disabled button to land on.
  for _ in 0..3 { tab.press("l") }
  wait(1s)
  (own, other) = (".{end.name} .slate", ".{end.other().name} .slate")
  (map, sweep) = (css(own), 3 * Int(end))
  var rng = random.stream(roof.size, Int(end))
  for places in [own, other, "button:enabled", "button:disabled", "a", "h1, h2, .scene", own] {
    // Each drag makes for the far side of the map, so the dish has a long way still to go.
    start = settings(tab)
    side = if start[sweep].starts_with("+") { -1.0 } else { 1.0 }
    tilt = F64(rng.below(13) - 6)
    land_at(tab, map, side * 9.0, tilt)
    slide_to(tab, map, side * 11.0, tilt)
    wait(Duration.from_ms(rng.below(200)))
    stopped = settings(tab)
    expect stopped != start
    land_on(tab, places, 2, edit rng)
    wait(100ms)
    expect settings(tab) == stopped
    fidget_until_all_lift(tab, stopped, edit rng)
  }

  land_at(tab, map, 1.0, 1.0)
  tab.finger_up()
  wait(2s)
  expect settings(tab)[sweep..sweep + 2] == ["+1.0°", "+1.0°"]
}
