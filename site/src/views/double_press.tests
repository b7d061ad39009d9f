import test_tabs { BrowserTab, css, open_blank_tab, wait }
import ./trainee { answer, climb_down, hand_in, heading, mend_false_peak, open_on_phone, settings }

with test_tabs

// Presses whatever is at a point of the window.
fn press_at(tab: BrowserTab, by_finger: Bool, x: F64, y: F64) {
  page = css("html")
  down = y - tab.bounding_box(page).y
  if by_finger {
    tab.finger_down(page, x, down)
    tab.finger_up()
  } else {
    tab.point_at(page, x, down)
    tab.pointer_down()
    tab.pointer_up()
  }
}

// A hand slips a little between the two presses.
fn press_twice(tab: BrowserTab, target: Str, by_finger: Bool, gap: Duration) {
  wait(1s)
  tab.hover(target)
  box = tab.bounding_box(target)
  (x, y) = (box.x + box.width / 2.0, box.y + box.height / 2.0)
  if by_finger { tab.tap(target) } else { tab.click(target) }
  wait(gap)
  press_at(tab, by_finger, x + 12.0, y)
  wait(1s)
}

fn open_in_window(address: Str, width: Int, height: Int, by_finger: Bool) -> BrowserTab {
  if by_finger { return open_on_phone(address, width: width, height: height) }
  tab = open_blank_tab()
  tab.resize(width, height)
  tab.visit(address)
  tab
}

fn fill_in_card(tab: BrowserTab) {
  for (question, words) in [("near", "side lobe"), ("far", "side lobe"), ("path", "clear")] {
    answer(tab, question, words)
  }
}

test "a double press on Begin or Hand in swings no dish, and a press a second later does" {
  set_time_limit(120s)
  (width, height, by_finger, gap) = each(
    (390, 800, true, 150ms),
    (390, 800, true, 250ms),
    (360, 640, true, 150ms),
    (800, 900, false, 150ms),
  )
  tab = open_in_window("/?test=12", width, height, by_finger)
  tab.type("Your name", "Achieng")
  press_twice(tab, "Begin", by_finger, gap)
  expect heading(tab) == "Test 12, roof 1 of 5" and settings(tab)[..2] == ["+3.0°", "+1.0°"]
  climb_down(tab)
  fill_in_card(tab)
  press_twice(tab, "Hand in", by_finger, gap)
  expect heading(tab) == "Test 12, roof 2 of 5" and settings(tab)[..2] == ["+5.5°", "+2.0°"]
  if by_finger { tab.tap(css(".near .slate")) } else { tab.click(css(".near .slate")) }
  wait(1s)
  expect settings(tab)[..2] == ["0.0°", "0.0°"]
}

// Any step would have left a chalk mark, and any other control would have shown something.
fn expect_to_open(tab: BrowserTab, target: Str, by_finger: Bool, title: Str) {
  press_twice(tab, target, by_finger, 300ms)
  expect heading(tab) == title and tab.count(css(".slate")) == 2
  expect tab.count(css(".mark, dialog, .hint")) == 0
}

test "a double press on anything that opens a roof does nothing on that roof, in any window" {
  set_time_limit(240s)
  (width, height, by_finger) = each(
    (390, 800, true),
    (640, 360, true),
    (768, 1024, true),
    (800, 900, false),
    (1280, 1100, false),
  )
  tab = open_in_window("/?lesson=none", width, height, by_finger)
  expect_to_open(tab, "The false peak", by_finger, "The false peak")
  mend_false_peak(tab)
  for (target, title) in [
    ("Climb back up", "The false peak"),
    ("Next lesson", "Both ends"),
    ("Another like this", "Both ends"),
    (css("nav a", showing: "The ridge"), "The ridge"),
  ] {
    climb_down(tab)
    expect_to_open(tab, target, by_finger, title)
  }

  tab.press("r")
  tab.click(css("nav a", showing: "Call-out"))
  expect_to_open(tab, "Leave", by_finger, "Call-out")

  tab.visit("/?test=12")
  tab.type("Your name", "Achieng")
  expect_to_open(tab, "Begin", by_finger, "Test 12, roof 1 of 5")
  for target in ["Sign-off", "Test 12, Achieng, Unfinished"] {
    tab.visit("/?test=13")
    expect_to_open(tab, target, by_finger, "Test 12, roof 1 of 5")
  }

  for place in 2..=5 {
    climb_down(tab)
    fill_in_card(tab)
    expect_to_open(tab, "Hand in", by_finger, "Test 12, roof {place} of 5")
  }

  climb_down(tab)
  hand_in(tab, "main beam", "main beam", "clear")
  tab.visit("/?test=12&roof=5")
  expect_to_open(tab, "Practise this job", by_finger, "The ridge")
}

test "quick presses of a step button all count, even just after the roof has opened" {
  set_time_limit(120s)
  by_finger = each(false, true)
  tab = open_in_window("/?test=12", 1280, 800, by_finger)
  tab.type("Your name", "Achieng")
  tab.click("Begin")
  label = "Sweep left at Machakos"
  for _ in 0..2 {
    if by_finger {
      for _ in 0..2 { tab.tap(label) }
    } else {
      tab.double_click(label)
    }
  }

  expect settings(tab)[0] == "+1.0°"
}
