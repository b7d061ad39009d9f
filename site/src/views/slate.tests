import random
import test_tabs { BrowserTab, css, open_blank_tab, open_tab, wait }
import ../rules/controls { End }
import ./trainee { begin_test, climb_down, hand_in, open_on_phone, settings, settled_signal }

with test_tabs

fn point_at_aim(tab: BrowserTab, pan: F64, tilt: F64) {
  tab.point_at(css(".near .slate"), pan * 10.0, -tilt * 10.0)
}

fn click_aim(tab: BrowserTab, pan: F64, tilt: F64) {
  point_at_aim(tab, pan, tilt)
  tab.pointer_down()
  tab.pointer_up()
}

test "a click swings the dish there a step at a time, and chalks each step" {
  tab = open_tab("/")
  click_aim(tab, -9.0, -4.0)
  wait(2s)
  expect tab.texts(css(".near .setting")) == ["−4.5°", "−2.0°", "3 m"]
  expect tab.attribute(css(".near .crosshair"), "transform") == "translate(-90 40)"
  expect tab.count(css(".near .mark")) == 16 + 8 and tab.count(css(".far .mark")) == 0
  expect settled_signal(tab).is_near(-44.0, 0.3)
}

test "a drag off the edge stops at the bracket's end, and hovering afterward does nothing" {
  tab = open_tab("/")
  point_at_aim(tab, 7.0, 4.0)
  tab.pointer_down()
  point_at_aim(tab, 30.0, 4.0)
  tab.pointer_up()
  point_at_aim(tab, 0.0, 0.0)
  wait(3s)
  expect tab.texts(css(".near .setting")) == ["+12.0°", "+2.0°", "3 m"]
}

test "a button interrupts a swing" {
  tab = open_tab("/")
  click_aim(tab, -24.0, 4.0)
  wait(300ms)
  tab.click("Raise the mast at Limuru")
  stopped = tab.texts(css(".near .setting"))
  wait(3s)
  expect tab.texts(css(".near .setting")) == stopped
  expect stopped[0] != "−12.0°" and stopped[2] == "4 m"
}

test "a touch that's canceled stops the swing" {
  tab = open_blank_tab()
  tab.add_touch_screen()
  tab.visit("/")
  tab.finger_down(css(".near .slate"), 70.0, -40.0)
  tab.finger_move(css(".near .slate"), -230.0, -40.0)
  wait(300ms)
  tab.cancel_touch()
  stopped = tab.texts(css(".near .setting"))
  wait(1s)
  expect tab.texts(css(".near .setting")) == stopped and stopped[0] != "+3.5°"
}

test "the ring goes round the strongest mark" {
  tab = open_tab("/?lesson=false_peak")
  for move in ["down", "up", "up"] { tab.click("Tilt {move} at Kiserian") }
  expect tab.attribute(css(".far .best"), "cx") == "-50"
  expect tab.attribute(css(".far .best"), "cy") == "-70"
}

test "a drag takes the far dish to opposite corners of its map, and leaves the near one alone" {
  set_time_limit(120s)
  tab = open_tab("/")
  tab.point_at(css(".far .slate"), -240.0, 140.0)
  tab.pointer_down()
  wait(3s)
  expect tab.texts(css(".setting")) == ["+3.5°", "+2.0°", "3 m", "−12.0°", "−7.0°", "3 m"]
  tab.point_at(css(".far .slate"), 240.0, -140.0)
  tab.pointer_up()
  wait(5s)
  expect tab.texts(css(".setting")) == ["+3.5°", "+2.0°", "3 m", "+12.0°", "+7.0°", "3 m"]
}

const kikuyu_start: List<Text> = ["+5.5°", "+2.0°", "3 m", "+3.0°", "−2.0°", "3 m"]

fn expect_untouched(tab: BrowserTab, start: List<Text>) {
  expect settings(tab) == start and tab.count(css(".mark")) == 0
}

// A point in a `.map` is in pixels from its corner, while one in its `.slate` is in the drawing's
// units.
test "on a phone, a swipe up a map scrolls to the meter, and neither that nor a pinch moves a dish" {
  set_time_limit(120s)
  tab = open_on_phone("/?test=12")
  begin_test(tab, "Achieng")
  climb_down(tab)
  hand_in(tab, "side lobe", "side lobe", "clear")
  wait(1s)
  expect tab.bounding_box(css(".reading")).y > 800.0
  tab.finger_down(css(".near .map"), 170.0, 60.0)
  tab.finger_move(css(".near .map"), 170.0, 60.0 - 350.0)
  tab.finger_up()
  expect 0.0 < tab.bounding_box(css(".reading")).y < 770.0

  tab.scroll_by(css(".middle"), 0.0, 2000.0)
  for (finger, x) in [(1, 150.0), (2, 200.0)] {
    tab.finger_down(css(".far .map"), x, 100.0, finger: finger)
  }

  for (finger, x) in [(1, 60.0), (2, 290.0)] {
    tab.finger_move(css(".far .map"), x, 100.0, finger: finger)
  }

  for finger in [1, 2] { tab.finger_up(finger: finger) }
  wait(3s)
  expect_untouched(tab, kikuyu_start)
  tab.reload()
  expect_untouched(tab, kikuyu_start)
}

// The ways to look around a page by touch. A pinch's second finger may be off the map.
type Look = swipe | pinch_on_map | pinch_from_map | pinch_onto_map | two_finger_tap

// Returns a number from `-reach` to `reach`.
fn either_way(edit rng: random.Rng, reach: F64) -> F64 { (2.0 * rng.float() - 1.0) * reach }

fn look_around(tab: BrowserTab, end: End, look: Look, edit rng: random.Rng) {
  map = css(".{end.name} .map")
  (x, y) = (170.0 + either_way(edit rng, 70.0), 100.0 + either_way(edit rng, 60.0))
  if look == :swipe {
    // A thumb wobbles as it lands, and then leans as much as 39° to one side.
    rise = if end == :near { -100.0 } else { 100.0 }
    tab.finger_down(map, x, y)
    top = tab.bounding_box(map).y
    tab.finger_move(map, x + either_way(edit rng, 5.0), y)
    wait(200ms)
    tab.finger_move(map, x + either_way(edit rng, 80.0), y + rise)
    expect (tab.bounding_box(map).y - top) * rise > 0.0
    tab.finger_move(map, 5.0, y)
    tab.finger_up()
    return
  }

  heading = css(".{end.name} header")
  (first, second) = match look {
    :pinch_from_map => ((map, x, y), (heading, 20.0, 10.0))
    :pinch_onto_map => ((heading, 20.0, 10.0), (map, x, y))
    else => ((map, x, y), (map, x + 40.0, y + either_way(edit rng, 30.0)))
  }

  for i, (target, across, down) in [first, second] {
    tab.finger_down(target, across, down, finger: i + 1)
    wait(100ms)
  }

  if look != :two_finger_tap {
    tab.finger_move(map, x - 70.0, y, finger: if look == :pinch_onto_map { 2 } else { 1 })
  }

  for finger in [2, 1] { tab.finger_up(finger: finger) }
}

test "on any roof, no way of scrolling or zooming moves a dish or takes the keys" {
  set_time_limit(120s)
  (roof, end) = (each("lesson", "practice", "test"), End.all[each(0..2)])
  tab = open_on_phone(if roof == "test" { "/?test=12" } else { "/?lesson=false_peak&job=12" })
  if roof == "test" { begin_test(tab, "Achieng") }
  if roof == "practice" {
    climb_down(tab)
    tab.reload()
  }

  tab.press("{Int(end.other()) + 1}")
  start = settings(tab)
  var rng = random.stream(roof.size, Int(end))
  for look in Look.all[..] + [Look.swipe, Look.swipe] {
    tab.scroll_by(css("main"), 0.0, tab.bounding_box(css(".{end.name} .map")).y - 400.0)
    look_around(tab, end, look, edit rng)
    wait(300ms)
    expect_untouched(tab, start)
  }

  tab.press("r")
  expect settings(tab)[3 * Int(end.other()) + 2] == "4 m"
}

test "a tap swings the dish once it lifts, and a drag that sets off sideways goes any way" {
  set_time_limit(120s)
  (tab, slate) = (open_on_phone("/?lesson=false_peak&job=1"), css(".far .slate"))
  tab.finger_down(slate, -50.0, 30.0)
  wait(200ms)
  expect settings(tab)[3..5] == ["−2.5°", "+3.5°"]
  tab.finger_up()
  wait(1s)
  expect settings(tab)[3..5] == ["−2.5°", "−1.5°"] and tab.count(css(".far .mark")) == 10

  // The second drag turns upward after just 12 pixels, before Chromium has judged it.
  place = tab.bounding_box(slate)
  for (x, sweep) in [(50.0, "+2.5°"), (-33.0, "−1.5°")] {
    tab.finger_down(slate, -50.0, 30.0)
    tab.finger_move(slate, x, 30.0)
    tab.finger_move(slate, x, -80.0)
    tab.finger_up()
    wait(2s)
    expect settings(tab)[3..5] == [sweep, "+4.0°"] and tab.bounding_box(slate) == place
  }
}

test "scrolling to the meter doesn't stop a swing that a tap began" {
  set_time_limit(120s)
  (tab, slate) = (open_on_phone("/"), css(".near .slate"))
  tab.finger_down(slate, -200.0, -40.0)
  tab.finger_up()
  tab.finger_down(slate, 0.0, 0.0)
  tab.finger_move(slate, 0.0, -140.0)
  tab.finger_up()
  wait(3s)
  expect settings(tab)[..2] == ["−10.0°", "+2.0°"]
}

test "a map says how to swing its dish, by touch or by mouse" {
  words = css(".near .prompt:not(.small)")
  expect open_on_phone("/").texts(words) == ["Tap, or drag sideways, to swing the dish"]
  expect open_tab("/", browser: "laptop").texts(words) == ["Drag here to swing the dish"]
}

test "in a half-width window, a click that slips a pixel leaves the dish where it was clicked" {
  set_time_limit(120s)
  (tab, slate) = (open_tab("/?lesson=false_peak&job=1"), css(".far .slate"))
  tab.resize(960, 950)
  box = tab.bounding_box(slate)
  (x, y) = (box.x + box.width * 195.0 / 490.0, box.y + box.height * 175.0 / 290.0)
  tab.point_at(css("html"), x, y)
  tab.pointer_down()
  tab.point_at(css("html"), x + 1.0, y)
  tab.pointer_up()
  wait(1s)
  expect settings(tab)[3..5] == ["−2.5°", "−1.5°"]
  climb_down(tab)
  expect tab.texts(css(".outcome strong")) == ["−46.0 dBm"] and tab.count(css(".earned")) == 3
}
