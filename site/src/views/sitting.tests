import test_tabs { BrowserTab, css, open_blank_tab, open_tab, wait }
import ../rules/lessons { Lesson }
import ./trainee {
  begin_test, climb_down, hand_in, heading, open_on_phone, says_practice, settings,
}

with test_tabs

test "tabs on one roof share its search, which outlasts a reload and Back" {
  (tab, other) = (open_tab("/?test=12"), open_tab("/?test=12"))
  begin_test(tab, "Achieng")
  tab.click("Raise the mast at Machakos")
  other.click("Raise the mast at Machakos")
  moved = settings(tab)
  expect moved[2] == "5 m" and settings(other) == moved
  tab.reload()
  expect heading(tab) == "Test 12, roof 1 of 5" and settings(tab) == moved
  tab.click(css("nav a", showing: "Both ends"))
  expect tab.address() == "/?lesson=both_ends&job=1" and tab.count(css("dialog")) == 0
  tab.back()
  expect heading(tab) == "Test 12, roof 1 of 5" and settings(tab) == moved
}

fn swing_to(tab: BrowserTab, pan: F64) {
  tab.point_at(css(".near .slate"), pan * 10.0, 0.0)
  tab.pointer_down()
  tab.pointer_up()
}

test "a swing is saved step by step, and two tabs' swings don't pull against each other" {
  set_time_limit(120s)
  (tab, other) = (open_tab("/?test=12"), open_tab("/?test=12"))
  begin_test(tab, "Achieng")
  swing_to(tab, -20.0)
  wait(3s)
  other.reload()
  expect settings(other)[..2] == ["−10.0°", "0.0°"]

  swing_to(tab, 24.0)
  wait(500ms)
  swing_to(other, -24.0)
  wait(4s)
  saved = tab.stored(:local, "logbook")
  wait(1s)
  expect tab.stored(:local, "logbook") == saved and settings(tab) == settings(other)
}

test "no roof or card names its lesson or shows an answer, even in a practice test" {
  set_time_limit(120s)
  (tab, is_practice) = (open_tab("/?lesson=old_survey&job=12"), each(false, true))
  if is_practice { climb_down(tab) }
  tab.visit("/?test=12")
  begin_test(tab, "Achieng")
  (story, bar) = (tab.texts(css(".story")), tab.texts(css(".masthead")))
  expect story[0].contains("go on until the average is within 1 dB of expected")
  for place in 1..=5 {
    expect heading(tab) == "Test 12, roof {place} of 5" and tab.texts(css(".story")) == story
    expect_no_hints(tab, bar, is_practice)
    climb_down(tab)
    expect heading(tab) == "Test 12, roof {place} of 5" and tab.is_visible("Job card")
    expect_no_hints(tab, bar, is_practice)
    expect tab.count(css("input:checked, .scene, .bench")) == 0
    hand_in(tab, "main beam", "main beam", "clear")
  }
}

fn expect_no_hints(tab: BrowserTab, bar: List<Text>, is_practice: Bool) {
  shown = "{tab.title()} {tab.texts(css("main"))[0]}"
  expect Lesson.all.all(lesson => not shown.contains(lesson.title)) and not shown.contains("★")
  expect tab.count(css("nav [aria-current], canvas, .tree, .pinch, .awards, .outcome, .finding"))
    == 0
  expect not tab.is_visible("Hint")
  expect tab.texts(css(".masthead")) == bar and says_practice(tab) == is_practice
}

test "a tab that missed a lock-off or a card can't change either" {
  set_time_limit(120s)
  (tab, frozen) = (open_tab("/?test=12"), open_tab("/?test=12", browser: "frozen"))
  begin_test(tab, "Achieng")
  late_name = catch_up_unheard(frozen, tab)
  begin_test(frozen, "Otieno")
  expect frozen.stored(:local, "logbook") == late_name and heading(frozen) == heading(tab)

  climb_down(tab)
  locked = catch_up_unheard(frozen, tab)
  frozen.click("Raise the mast at Machakos")
  expect frozen.stored(:local, "logbook") == locked and frozen.is_visible("Job card")

  hand_in(tab, "side lobe", "side lobe", "clear")
  handed_in = catch_up_unheard(frozen, tab)
  hand_in(frozen, "main beam", "main beam", "blocked")
  expect frozen.stored(:local, "logbook") == handed_in
  expect heading(frozen) == "Test 12, roof 2 of 5"

  // Nor does a late lock-off of roof 2 land on roof 3.
  climb_down(tab)
  hand_in(tab, "main beam", "side lobe", "clear")
  moved_on = catch_up_unheard(frozen, tab)
  climb_down(frozen)
  expect frozen.stored(:local, "logbook") == moved_on and heading(frozen) == "Test 12, roof 3 of 5"
}

// Gives the frozen tab the other's logbook without telling it, and returns that.
fn catch_up_unheard(frozen: BrowserTab, tab: BrowserTab) -> Text? {
  saved = tab.stored(:local, "logbook")
  frozen.store(:local, "logbook", saved, is_heard: false)
  saved
}

fn expect_to_fit(tab: BrowserTab) {
  expect not tab.overflows_horizontally(css("html")) and tab.bounding_box(css(".masthead")).y == 0.0
}

test "a whole test can be tapped through on a phone, and every page fits, with the widest name" {
  set_time_limit(240s)
  tab = open_blank_tab()
  tab.add_touch_screen()
  tab.resize(each(340, 768), 700)
  tab.visit("/?test=9999")
  begin_test(tab, "W".repeat(40))
  tab.visit("/?test=12")
  expect_to_fit(tab)
  begin_test(tab, "W".repeat(40))
  for _ in 0..5 {
    expect_to_fit(tab)
    wait(1s)
    tab.tap("Lock off and climb down")
    expect_to_fit(tab)
    wait(1s)
    for question in ["near", "far", "path"] {
      tab.tap(css(".{question} label:last-child"))
      wait(1s)
    }

    tab.tap("Hand in")
  }

  expect_to_fit(tab)
  expect not tab.overflows_horizontally(css("div:has(> table)"))
  wait(1s)
  tab.tap("Copy result")
  expect tab.copied()?.contains("Outcome: Not yet") == true
  tab.tap("Replay roof 5")
  expect_to_fit(tab)
}

test "pressing things at random in a test breaks nothing" {
  set_time_limit(120s)
  tab = open_tab("/?test=12")
  begin_test(tab, "Achieng")
  tab.run_random_steps(40)
}

test "the next person sees whose test it is, and can start their own without touching it" {
  set_time_limit(120s)
  tab = open_tab("/?test=1")
  begin_test(tab, "Achieng")
  tab.press("r")
  as_left = settings(tab)
  tab.visit("/?lesson=ridge&job=2")
  tab.click("Hint")
  tab.click("Sign-off")
  expect heading(tab) == "Test 1, roof 1 of 5" and tab.is_visible("Achieng")

  saved = tab.stored(:local, "logbook")
  tab.click("Not Achieng? Start another test")
  expect heading(tab) == "Sign-off test 3" and tab.stored(:local, "logbook") == saved
  expect tab.texts(css(".others a")) == ["Test 1, Achieng, Unfinished"]
  begin_test(tab, "Baraka")
  climb_down(tab)
  expect tab.is_visible("Job card") and tab.is_visible("Baraka")
  tab.click("Not Baraka? Start another test")
  expect heading(tab) == "Sign-off test 4"
  tab.click("Sign-off")
  expect heading(tab) == "Test 1, roof 1 of 5" and settings(tab) == as_left
}

test "every roof and card has its name and the way out in view, for any name in any window" {
  set_time_limit(240s)
  (name, width, height) = each(
    ("W".repeat(40), 390, 800),
    ("W".repeat(40), 640, 360),
    ("<b>Wanjirũ</b> wa Ngũgĩ", 320, 568),
    ("A", 1280, 800),
  )
  tab = open_on_phone("/?test=12", width: width, height: height)
  begin_test(tab, name)
  for page in 0..10 {
    for target in [css("strong", text: name), "Not {name}? Start another test"] {
      box = tab.bounding_box(target)
      expect box.x >= 0.0 and box.x + box.width <= F64(width)
      expect box.y >= 0.0 and box.y + box.height <= F64(height)
    }

    expect_to_fit(tab)
    wait(1s)
    if page % 2 == 0 { climb_down(tab) } else { hand_in(tab, "main beam", "main beam", "clear") }
  }
}

test "with no other test left to start, a roof and its card show just the name" {
  set_time_limit(120s)
  tab = open_blank_tab()
  hinted = List.filled_by(9998, i => "{i + 2}").join(",")
  tab.store(:local, "logbook", `{"hinted":[` + hinted + "]}")
  tab.visit("/?test=1")
  begin_test(tab, "Achieng")
  expect tab.texts(css(".name-tag")) == ["Trainee: Achieng"]
  climb_down(tab)
  expect tab.is_visible("Job card") and tab.texts(css(".name-tag")) == ["Trainee: Achieng"]
}
