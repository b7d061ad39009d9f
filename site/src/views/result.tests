// The ticket's cases that end in a sheet. Test 12's second roof is Kikuyu.
import test_tabs { BrowserTab, css, open_blank_tab, open_tab, wait }
import ../rules/lessons { Lesson }
import ./candidate { begin_test_12, do_roofs, right_plans }
import ./trainee { begin_test, click_times, climb_down, hand_in, heading, says_practice }

with test_tabs

const few_stars: Text = "Too few stars: Ready needs at least 13."
const few_cards: Text = "Too few right cards: Ready needs at least 4."

fn expect_sheet(tab: BrowserTab, outcome: Str, stars: Int, cards: Int, missed: List<Text> = []) {
  expect heading(tab) == "Test 12: {outcome}" and tab.texts(css(".missed")) == missed
  expect tab.texts(css(".facts dt"))
    == ["Name", "Test", "Finished", "Outcome", "Stars", "Right cards"]
  expect tab.texts(css(".facts dd"))
    == ["Achieng", "12", "Mar 1, 2027", outcome, "{stars} of 15", "{cards} of 5"]
  expect says_practice(tab) == (outcome == "Practice")
}

// Returns a roof's towns, lesson, signal, stars and steps.
fn figures(tab: BrowserTab, place: Int) -> List<Text> {
  tab.texts(css("tbody tr:nth-child({place}) :is(td, th)"))[..5]
}

test "five roofs done right are Ready, for good, and give no lesson a star" {
  set_time_limit(240s)
  tab = begin_test_12()
  do_roofs(tab, 5)
  expect_sheet(tab, "Ready", 15, 5)
  expect List.filled_by(5, i => figures(tab, i + 1).join(" | ")) == [
    "1. Machakos to Mumbuni | Both ends | −45.0 dBm | ★★★ | 42",
    "2. Kikuyu to Kinoo | The false peak | −44.0 dBm | ★★★ | 10",
    "3. Kericho to Kapsoit | The old survey | −46.0 dBm | ★★★ | 25",
    "4. Kisii to Suneka | Call-out | −46.0 dBm | ★★★ | 44",
    "5. Nyeri to Kiganjo | The ridge | −44.0 dBm | ★★★ | 20",
  ]
  expect tab.count(css(".answers li")) == 15 and tab.count(css(".wrong")) == 0

  shown = tab.texts(css("main"))
  wait(48h)
  tab.reload()
  expect tab.texts(css("main")) == shown and tab.count(css("nav .won")) == 0
  for lesson in Lesson.all {
    expect tab.attribute(css("nav a", showing: lesson.title), "href")
      == "?lesson={lesson.name}&job=1"
  }

  tab.visit("/?lesson=ridge&job=12")
  expect tab.has_text(css(".story"), "This is practice")
  climb_down(tab)
  tab.visit("/?test=12")
  expect tab.texts(css("main")) == shown
}

test "13 stars and four right cards are Ready, and 12 stars aren't" {
  set_time_limit(240s)
  var plans = right_plans()
  is_kisii_tall = each(false, true)
  plans["Nyeri"].raise_masts_fully()
  plans["Kericho"].raise_masts_fully()
  plans["Kericho"].answers.2 = "clear"
  if is_kisii_tall { plans["Kisii"].raise_masts_fully() }
  tab = begin_test_12()
  do_roofs(tab, 5, plans: plans)
  if is_kisii_tall {
    expect_sheet(tab, "Not yet", 12, 4, missed: [few_stars])
  } else {
    expect_sheet(tab, "Ready", 13, 4)
  }

  expect tab.texts(css(".wrong")) == ["Path: clear, corrected to blocked"]
  expect figures(tab, 3)[3] == "★★☆"
}

test "15 stars and three right cards are Not yet, for the cards alone" {
  set_time_limit(240s)
  var plans = right_plans()
  plans["Kikuyu"].answers = ("side lobe", "main beam", "clear")
  plans["Kericho"].answers.2 = "clear"
  tab = begin_test_12()
  do_roofs(tab, 5, plans: plans)
  expect_sheet(tab, "Not yet", 15, 3, missed: [few_cards])
  expect tab.texts(css(".wrong")) == [
    "Kikuyu: side lobe, corrected to main beam",
    "Kinoo: main beam, corrected to side lobe",
    "Path: clear, corrected to blocked",
  ]

  tab.click("Copy result")
  expect tab.copied() == "{copied_sheet}\nNone" and tab.has_text(css(".toast"), "Copied.")
  other = open_tab("/?test=13")
  expect other.texts(css(".others a")) == ["Test 12, Achieng, Not yet"]
  begin_test(other, "Otieno")
  expect tab.texts(css(".others a")) == ["Test 13, Otieno, Unfinished"]
  tab.click("Copy result")
  expect tab.copied() == "{copied_sheet}\nTest 13, Otieno, Unfinished"
  expect tab.attribute("Sign-off", "href") == "?test=13"
  tab.click("Test 13, Otieno, Unfinished")
  expect heading(tab) == "Test 13, roof 1 of 5"
}

const copied_sheet: Text = """
  Aiming a Wireless Dish: sign-off test
  Name: Achieng
  Test: 12
  Finished: Mar 1, 2027
  Outcome: Not yet
  Stars: 15 of 15
  Right cards: 3 of 5
  Too few right cards: Ready needs at least 4.

  Roof 1: Machakos to Mumbuni (Both ends)
  −45.0 dBm, 3 of 3 stars, 42 steps
  Machakos: side lobe
  Mumbuni: side lobe
  Path: clear

  Roof 2: Kikuyu to Kinoo (The false peak)
  −44.0 dBm, 3 of 3 stars, 10 steps
  Kikuyu: side lobe, corrected to main beam
  Kinoo: main beam, corrected to side lobe
  Path: clear

  Roof 3: Kericho to Kapsoit (The old survey)
  −46.0 dBm, 3 of 3 stars, 25 steps
  Kericho: main beam
  Kapsoit: side lobe
  Path: clear, corrected to blocked

  Roof 4: Kisii to Suneka (Call-out)
  −46.0 dBm, 3 of 3 stars, 44 steps
  Kisii: side lobe
  Suneka: side lobe
  Path: blocked

  Roof 5: Nyeri to Kiganjo (The ridge)
  −44.0 dBm, 3 of 3 stars, 20 steps
  Nyeri: main beam
  Kiganjo: main beam
  Path: blocked

  Other tests in this browser:
  """

test "a roof that one tab locks off on a side lobe stays so, and the test is Not yet" {
  set_time_limit(240s)
  tab = begin_test_12()
  do_roofs(tab, 1)
  second = open_tab("/?test=12")
  expect second.is_visible("Tilt up at Kinoo")
  climb_down(tab)
  for key in ["2", "up", "up"] { second.press(key) }
  expect second.is_visible("Job card") and not second.is_visible("Tilt up at Kinoo")
  hand_in(tab, "main beam", "side lobe", "clear")
  do_roofs(tab, 3)
  for viewer in [tab, second] {
    expect_sheet(viewer, "Not yet", 12, 5, missed: [few_stars])
    expect figures(viewer, 2)[2..] == ["−55.0 dBm", "☆☆☆", "0"]
  }
}

test "a debrief in another tab before the fifth card makes the outcome Practice" {
  set_time_limit(240s)
  tab = begin_test_12()
  do_roofs(tab, 4)
  expect not says_practice(tab)
  climb_down(open_tab("/?lesson=ridge&job=12"))
  expect says_practice(tab) and tab.count(css("canvas")) == 0
  do_roofs(tab, 1)
  expect_sheet(tab, "Practice", 15, 5)
}

test "a hint on one of its jobs, before the test or during it, makes the outcome Practice" {
  set_time_limit(240s)
  is_before = each(false, true)
  lesson = open_tab("/?lesson=false_peak&job=12")
  if is_before { lesson.click("Hint") }
  tab = begin_test_12()
  do_roofs(tab, 4)
  expect says_practice(tab) == is_before
  if not is_before { lesson.click("Hint") }
  expect lesson.is_visible("The Kinoo dish is on a side lobe.")
  expect not lesson.has_text(css(".story"), "This is practice")
  tab.reload()
  expect tab.has_text(css(".practice"), "shown a hint") and not tab.is_visible("Hint")
  do_roofs(tab, 1)
  expect_sheet(tab, "Practice", 15, 5)
}

fn skip_roofs(tab: BrowserTab, count: Int) {
  for _ in 0..count {
    climb_down(tab)
    hand_in(tab, "main beam", "main beam", "clear")
  }
}

test "a sheet names both marks if both were missed, and has the device's own date" {
  set_time_limit(120s)
  tab = open_blank_tab()
  tab.set_time_zone("Pacific/Honolulu")
  tab.visit("/?test=12")
  begin_test(tab, "  Achieng ")
  skip_roofs(tab, 5)
  expect tab.texts(css(".missed")) == [few_stars, few_cards]
  expect tab.texts(css(".facts dd"))
    == ["Achieng", "12", "Feb 28, 2027", "Not yet", "0 of 15", "0 of 5"]
}

test "a debrief that the test's tab never heard of still makes it Practice" {
  set_time_limit(120s)
  tab = begin_test_12()
  skip_roofs(tab, 4)
  climb_down(tab)
  other = open_blank_tab(browser: "other")
  other.store(:local, "logbook", tab.stored(:local, "logbook"))
  other.visit("/?lesson=call_out&job=12")
  climb_down(other)
  tab.store(:local, "logbook", other.stored(:local, "logbook"), is_heard: false)
  expect not says_practice(tab)
  hand_in(tab, "main beam", "main beam", "clear")
  expect_sheet(tab, "Practice", 0, 0)
  tab.click("Replay roof 5")
  expect tab.texts(css(".note")) == ["Test 12, roof 5 of 5 · The ridge · Practice"]
}

test "a search outlasts reloads and a visit to a lesson, and the sheet replays all of it" {
  set_time_limit(240s)
  tab = begin_test_12()
  skip_roofs(tab, 1)
  click_times(tab, "Tilt up at Kinoo", 4)
  tab.reload()
  expect heading(tab) == "Test 12, roof 2 of 5" and tab.texts(css(".far .setting"))[1] == "0.0°"
  tab.click(css("nav a", showing: "The ridge"))
  expect heading(tab) == "The ridge" and tab.count(css("dialog")) == 0
  tab.click("Sign-off")
  click_times(tab, "Tilt up at Kinoo", 6)
  climb_down(tab)
  tab.reload()
  hand_in(tab, "main beam", "side lobe", "clear")
  skip_roofs(tab, 3)
  expect figures(tab, 2)[2..] == ["−44.0 dBm", "★★★", "10"]

  saved = tab.stored(:local, "logbook")
  tab.click("Replay roof 2")
  expect heading(tab) == "Safi! The link passes" and tab.count(css(".earned")) == 3
  expect tab.texts(css(".note")) == ["Test 12, roof 2 of 5 · The false peak"]
  tab.type("Step of the search", "0")
  expect tab.texts(css(".outcome strong, .position")) == ["−55.0 dBm", "Step 0 of 10"]
  tab.click("Replay the search")
  wait(2s)
  expect tab.texts(css(".outcome strong, .position")) == ["−44.0 dBm", "Step 10 of 10"]
  tab.click("Back to the sheet")
  tab.click("Replay roof 3")
  expect tab.count(css(".tree")) == 7 and tab.texts(css(".position")) == ["Step 0 of 0"]
  tab.click("Practise this job")
  expect heading(tab) == "The old survey" and tab.has_text(css(".story"), "This is practice")
  expect tab.stored(:local, "logbook") == saved
}

test "a roof's address shows no debrief until the fifth card is in" {
  set_time_limit(120s)
  tab = begin_test_12()
  skip_roofs(tab, 4)
  climb_down(tab)
  tab.visit("/?test=12&roof=1")
  expect tab.is_visible("Job card") and tab.count(css("canvas, .outcome")) == 0
  tab.visit("/?test=12")
  hand_in(tab, "main beam", "main beam", "clear")
  for word in ["0", "6", "", "-9223372036854775808"] {
    tab.visit("/?test=12&roof={word}")
    expect heading(tab) == "Test 12: Not yet"
  }
}

data RefusingClipboard {}

RefusingClipboard is Copier {
  fn write(self, _text: Str) -> Copier.write { :refused }
}

test "if the browser won't copy the result, its text shows instead"
    with Copier = RefusingClipboard {} {
  set_time_limit(120s)
  tab = begin_test_12()
  skip_roofs(tab, 5)
  tab.click("Copy result")
  expect tab.value(css("textarea")).contains("Name: Achieng\nTest: 12\n")
  expect tab.count(css(".toast")) == 0
}
