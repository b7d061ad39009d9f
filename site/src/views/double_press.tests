import test_tabs { BrowserTab, css, open_blank_tab, wait }
import ./trainee { answer, climb_down, heading, open_on_phone, settings }

with test_tabs

// Presses whatever is at a point of the window.
fn press_at(tab: BrowserTab, by_finger: Bool, x: F64, y: F64) {
  page = css("html")
  down = y - tab.bounding_box(page).y
  if by_finger {
    tab.finger_down(page, x, down)
    tab.finger_up()
  } else {
    tab.point_at(page, x, down)
    tab.pointer_down()
    tab.pointer_up()
  }
}

fn press_twice(tab: BrowserTab, target: Str, by_finger: Bool, gap: Duration) {
  wait(1s)
  tab.hover(target)
  box = tab.bounding_box(target)
  for pause in [gap, 1s] {
    press_at(tab, by_finger, box.x + box.width / 2.0, box.y + box.height / 2.0)
    wait(pause)
  }
}

fn open_in_window(address: Str, width: Int, height: Int, by_finger: Bool) -> BrowserTab {
  if by_finger { return open_on_phone(address, width: width, height: height) }
  tab = open_blank_tab()
  tab.resize(width, height)
  tab.visit(address)
  tab
}

fn fill_in_card(tab: BrowserTab) {
  for (question, words) in [("near", "side lobe"), ("far", "side lobe"), ("path", "clear")] {
    answer(tab, question, words)
  }
}

test "a double press on Begin or Hand in swings no dish, and a press a second later does" {
  set_time_limit(120s)
  (width, height, by_finger, gap) = each(
    (390, 800, true, 150ms),
    (390, 800, true, 250ms),
    (360, 640, true, 150ms),
    (800, 900, false, 150ms),
  )
  tab = open_in_window("/?test=12", width, height, by_finger)
  tab.type("Your name", "Achieng")
  press_twice(tab, "Begin", by_finger, gap)
  expect heading(tab) == "Test 12, roof 1 of 5" and settings(tab)[..2] == ["+3.0°", "+1.0°"]
  climb_down(tab)
  fill_in_card(tab)
  press_twice(tab, "Hand in", by_finger, gap)
  expect heading(tab) == "Test 12, roof 2 of 5" and settings(tab)[..2] == ["+5.5°", "+2.0°"]
  if by_finger { tab.tap(css(".near .slate")) } else { tab.click(css(".near .slate")) }
  wait(1s)
  expect settings(tab)[..2] == ["0.0°", "0.0°"]
}
