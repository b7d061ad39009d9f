import test_tabs { css, open_tab, wait }

with test_tabs

test "the keys work the roof that was last chosen or touched" {
  tab = open_tab("/")
  for key in ["left", "up", "r", "2", "right", "down", "l"] { tab.press(key) }
  expect tab.texts(css(".setting")) == ["+3.0°", "+2.5°", "4 m", "−2.0°", "+1.5°", "2 m"]
  expect tab.texts(css(".key-hint")) == ["Press 1 to use the arrow keys", "Arrow keys work here"]
  tab.click("Sweep left at Limuru")
  tab.press("left")
  expect tab.texts(css(".near .setting"))[0] == "+2.0°"
}

test "a held key keeps sweeping" {
  tab = open_tab("/")
  tab.key_down("right")
  tab.key_repeat("right")
  tab.key_repeat("right")
  tab.key_up("right")
  expect tab.texts(css(".near .setting"))[0] == "+5.0°"
}

test "the keys work after choosing a lesson, and after a button reaches its stop" {
  tab = open_tab("/?lesson=ridge")
  tab.click(css("nav a:first-child"))
  tab.press("right")
  tab.click("Lower the mast at Limuru")
  tab.press("right")
  tab.point_at(css(".name"), 5.0, 5.0)  // This takes the test to Chromium, where the focus is real.
  tab.click(css(".name"))
  tab.press("right")
  expect tab.texts(css(".near .setting"))[0] == "+5.0°"
}

test "choosing the far dish holds while the near one is still swinging" {
  tab = open_tab("/")
  tab.click(css(".near .slate"))
  tab.press("2")
  wait(2s)
  tab.press("r")
  expect tab.texts(css(".setting")) == ["0.0°", "0.0°", "3 m", "−2.5°", "+2.0°", "4 m"]
}
