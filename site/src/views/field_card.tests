import test_tabs { css, open_tab }

test "the field card draws the real pattern, and keys don't move a dish behind it" with test_tabs {
  tab = open_tab("/")
  tab.click("How to aim")
  points = tab.attribute(css(".sweep"), "points") else ""
  expect points.contains(" 0,26 ") and points.contains(" 100,70 ")
  tab.press("left")
  tab.press("escape")
  expect tab.count(css("dialog")) == 0
  expect tab.texts(css(".near .setting"))[0] == "+3.5°"
}
