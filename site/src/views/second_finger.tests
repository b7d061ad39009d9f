// What a second finger does to a swing.
import test_tabs { BrowserTab, css, wait }
import ./trainee { begin_test, climb_down, hand_in, open_on_phone, settings }

with test_tabs

const near_map = css(".near .slate")
const far_map = css(".far .slate")

// Aims are in degrees, and a degree is 20 of the drawing's units.
fn land_at(tab: BrowserTab, map: Str, sweep: F64, tilt: F64, finger: Int = 1) {
  tab.finger_down(map, sweep * 20.0, -tilt * 20.0, finger: finger)
}

fn slide_to(tab: BrowserTab, map: Str, sweep: F64, tilt: F64, finger: Int = 1) {
  tab.finger_move(map, sweep * 20.0, -tilt * 20.0, finger: finger)
}

test "a pinch whose first finger slips leaves the dish on the main beam, even after a reload" {
  set_time_limit(120s)
  tab = open_on_phone("/?test=12")
  begin_test(tab, "Achieng")
  climb_down(tab)
  hand_in(tab, "side lobe", "side lobe", "clear")
  wait(1s)
  land_at(tab, near_map, -6.0, -5.0)
  slide_to(tab, near_map, -7.0, -5.0)
  wait(30ms)
  land_at(tab, near_map, -2.0, -5.0, finger: 2)
  slide_to(tab, near_map, -10.0, -5.0)
  slide_to(tab, near_map, 2.0, -5.0, finger: 2)
  wait(3s)
  for finger in [1, 2] { tab.finger_up(finger: finger) }
  wait(1s)
  expect settings(tab) == ["+5.0°", "+2.0°", "3 m", "+3.0°", "−2.0°", "3 m"]
  tab.reload()
  expect settings(tab) == ["+5.0°", "+2.0°", "3 m", "+3.0°", "−2.0°", "3 m"]
}

const first_signal = "/?lesson=first_signal&job=1"
const part_way: List<Text> = ["0.0°", "+2.0°", "3 m", "−2.5°", "+2.0°", "3 m"]

// Leaves the first finger down, far ahead of the dish.
fn drag_limuru_part_way(tab: BrowserTab) {
  land_at(tab, near_map, 3.5, 2.0)
  slide_to(tab, near_map, -11.5, 2.0)
  wait(300ms)
  expect settings(tab) == part_way
}

fn expect_to_stay_part_way(tab: BrowserTab, lifts: [Int]) {
  wait(3s)
  expect settings(tab) == part_way
  for finger in lifts { tab.finger_up(finger: finger) }
  wait(1s)
  expect settings(tab) == part_way
}

test "a second finger on the same map stops the swing, whichever finger lifts first" {
  set_time_limit(120s)
  tab = open_on_phone(first_signal)
  drag_limuru_part_way(tab)
  land_at(tab, near_map, 5.0, -3.0, finger: 2)
  expect_to_stay_part_way(tab, each([1, 2], [2, 1]))
}

test "a second finger on a heading, the profile, a step button or the other map stops it too" {
  set_time_limit(120s)
  (width, height, target) = each(
    (390, 800, css("h2", text: "Limuru dish")),
    (390, 800, css(".scene")),
    (390, 800, css("[aria-label='Tilt up at Limuru']")),
    (768, 1024, far_map),
  )
  tab = open_on_phone(first_signal, width: width, height: height)
  drag_limuru_part_way(tab)
  tab.finger_down(target, 20.0, 15.0, finger: 2)
  expect_to_stay_part_way(tab, each([1, 2], [2, 1]))
}

test "a second finger stops the far dish, in a lesson and in practice" {
  set_time_limit(120s)
  tab = open_on_phone("/?lesson=false_peak&job=1")
  if each(false, true) {
    climb_down(tab)
    tab.reload()
  }

  land_at(tab, far_map, 5.0, -5.0)
  slide_to(tab, far_map, 10.0, -5.0)
  wait(120ms)
  land_at(tab, far_map, -5.0, 0.0, finger: 2)
  wait(3s)
  expect settings(tab)[3..5] == ["−1.5°", "+3.0°"]
}

test "the first finger stays idle once the second has lifted, and the next tap works" {
  set_time_limit(120s)
  tab = open_on_phone(first_signal)
  drag_limuru_part_way(tab)
  land_at(tab, near_map, 5.0, -3.0, finger: 2)
  tab.finger_up(finger: 2)
  slide_to(tab, near_map, 10.0, -5.0)
  expect_to_stay_part_way(tab, [1])

  land_at(tab, near_map, -4.5, -2.0)
  tab.finger_up()
  wait(2s)
  climb_down(tab)
  expect tab.texts(css(".outcome strong")) == ["−44.0 dBm"] and tab.count(css(".earned")) == 3
  expect tab.texts(css(".position")) == ["Step 24 of 24"]
}

test "a swing runs to its end if its drag ended with no second finger" {
  set_time_limit(120s)
  tab = open_on_phone(first_signal)
  drag_limuru_part_way(tab)
  tab.finger_up()
  wait(3s)
  expect settings(tab)[..2] == ["−11.5°", "+2.0°"]
}

test "a pinch doesn't stop a swing that a tap began" {
  set_time_limit(120s)
  tab = open_on_phone(first_signal)
  land_at(tab, near_map, -10.0, 2.0)
  tab.finger_up()
  wait(120ms)
  land_at(tab, near_map, -2.0, -3.0)
  land_at(tab, near_map, 2.0, -3.0, finger: 2)
  slide_to(tab, near_map, -7.0, -3.0)
  slide_to(tab, near_map, 7.0, -3.0, finger: 2)
  for finger in [1, 2] { tab.finger_up(finger: finger) }
  wait(3s)
  expect settings(tab)[..2] == ["−10.0°", "+2.0°"]
}
