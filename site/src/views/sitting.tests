import test_tabs { BrowserTab, css, open_tab, wait }
import ./trainee { begin_test, heading }

with test_tabs

fn settings(tab: BrowserTab) -> List<Text> { tab.texts(css(".setting")) }

test "tabs on one roof share its search, which outlasts a reload and Back" {
  (tab, other) = (open_tab("/?test=12"), open_tab("/?test=12"))
  begin_test(tab, "Achieng")
  tab.click("Raise the mast at Machakos")
  other.click("Raise the mast at Machakos")
  moved = settings(tab)
  expect moved[2] == "5 m" and settings(other) == moved
  tab.reload()
  expect heading(tab) == "Test 12, roof 1 of 5" and settings(tab) == moved
  tab.click(css("nav a", showing: "Both ends"))
  expect tab.address() == "/?lesson=both_ends&job=1" and tab.count(css("dialog")) == 0
  tab.back()
  expect heading(tab) == "Test 12, roof 1 of 5" and settings(tab) == moved
}

fn swing_to(tab: BrowserTab, pan: F64) {
  tab.point_at(css(".near .slate"), pan * 10.0, 0.0)
  tab.pointer_down()
  tab.pointer_up()
}

test "a swing is saved step by step, and two tabs' swings don't pull against each other" {
  set_time_limit(120s)
  (tab, other) = (open_tab("/?test=12"), open_tab("/?test=12"))
  begin_test(tab, "Achieng")
  swing_to(tab, -20.0)
  wait(3s)
  other.reload()
  expect settings(other)[..2] == ["−10.0°", "0.0°"]

  swing_to(tab, 24.0)
  wait(500ms)
  swing_to(other, -24.0)
  wait(4s)
  saved = tab.stored(:local, "logbook")
  wait(1s)
  expect tab.stored(:local, "logbook") == saved and settings(tab) == settings(other)
}
