import test_tabs { BrowserTab, css, open_tab, wait }
import ../rules/controls { End }

with test_tabs

test "the keys work the roof that was last chosen or touched" {
  tab = open_tab("/")
  for key in ["left", "up", "r", "2", "right", "down", "l"] { tab.press(key) }
  expect tab.texts(css(".setting")) == ["+3.0°", "+2.5°", "4 m", "−2.0°", "+1.5°", "2 m"]
  expect tab.texts(css(".key-hint")) == ["Press 1 to use the arrow keys", "Arrow keys work here"]
  tab.click("Sweep left at Limuru")
  tab.press("left")
  expect tab.texts(css(".near .setting"))[0] == "+2.0°"
}

test "a held key keeps sweeping" {
  tab = open_tab("/")
  tab.key_down("right")
  tab.key_repeat("right")
  tab.key_repeat("right")
  tab.key_up("right")
  expect tab.texts(css(".near .setting"))[0] == "+5.0°"
}

test "the keys work after choosing a lesson, and after a button reaches its stop" {
  tab = open_tab("/?lesson=ridge")
  tab.click(css("nav a:first-child"))
  tab.press("right")
  tab.click("Lower the mast at Limuru")
  tab.press("right")
  tab.point_at(css(".name"), 5.0, 5.0)  // This takes the test to Chromium, where the focus is real.
  tab.click(css(".name"))
  tab.press("right")
  expect tab.texts(css(".near .setting"))[0] == "+5.0°"
}

test "choosing the far dish holds while the near one is still swinging" {
  tab = open_tab("/")
  tab.click(css(".near .slate"))
  tab.press("2")
  wait(2s)
  tab.press("r")
  expect tab.texts(css(".setting")) == ["0.0°", "0.0°", "3 m", "−2.5°", "+2.0°", "4 m"]
}

// The ways to turn to a dish. A touch lands where it already points, and so doesn't move it.
type Way = key | button | swing | touch

// A sweep goes toward the middle of the bracket, so there's always room for it.
fn turn_to(tab: BrowserTab, end: End, way: Way) {
  is_left = tab.texts(css(".{end.name} .setting"))[0].starts_with("−")
  town = if end == :near { "Limuru" } else { "Tigoni" }
  match way {
    :key => tab.press("{Int(end) + 1}")
    :button => tab.click("Sweep {if is_left { "right" } else { "left" }} at {town}")
    :swing => click_aim(tab, end, if is_left { 24.0 } else { -24.0 }, 0.0)
    :touch => {
      settings = tab.texts(css(".{end.name} .setting"))
      click_aim(tab, end, steps(settings[0]), steps(settings[1]))
    }
  }
}

fn click_aim(tab: BrowserTab, end: End, pan: F64, tilt: F64) {
  tab.point_at(css(".{end.name} .slate"), pan * 10.0, -tilt * 10.0)
  tab.pointer_down()
  tab.pointer_up()
}

fn steps(setting: Str) -> F64 {
  degrees = setting.replace("−", "-").replace("°", "").to_float()
  2.0 * (degrees else panic("{setting} isn't an angle"))
}

fn masts(tab: BrowserTab) -> List<Text> { tab.texts(css(".control:last-child .setting")) }

test "the keys work the dish that the trainee last turned to, whatever the other is doing" {
  set_time_limit(120s)
  (end, later) = (End.all[each(0..2)], Way.all[each(0..4)])
  tab = open_tab("/")
  for earlier in Way.all {
    turn_to(tab, end.other(), earlier)
    wait(120ms)
    turn_to(tab, end, later)
    wait(120ms)
    expect tab.texts(css(".{end.name} .key-hint")) == ["Arrow keys work here"]
    tab.press("r")
    expect masts(tab) == if end == :near { ["4 m", "3 m"] } else { ["3 m", "4 m"] }
    tab.press("l")
  }
}

test "the keys work after clicking the lesson that's already open" {
  tab = open_tab("/")
  tab.click(css("nav a[aria-current]"))
  tab.press("right")
  expect tab.texts(css(".near .setting"))[0] == "+4.0°"
}

// The page says "Arrow keys work here" wherever the focus is. The beeper is the last stop for Tab.
test "the keys work with the focus on any link or button" {
  tab = open_tab("/")
  tab.focus("Beeper")
  for _ in 1..tab.count(css("a, button")) {
    expect_keys_to_work(tab)
    tab.press("shift+tab")
  }

  expect tab.is_focused(css("nav a:first-child"))
  expect_keys_to_work(tab)
}

fn expect_keys_to_work(tab: BrowserTab) {
  tab.press("r")
  expect masts(tab) == ["4 m", "3 m"]
  tab.press("l")
}
