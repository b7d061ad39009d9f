import test_tabs { BrowserTab, css, open_blank_tab, open_tab, wait }
import ../rules/lessons { Lesson }
import ./trainee { begin_test, climb_down, heading, mend_false_peak, open_job, says_practice }

with test_tabs

test "stars reach other tabs, and outlast a reload and a worse job" {
  set_time_limit(120s)
  (tab, other) = (open_tab("/?lesson=false_peak"), open_tab("/?lesson=false_peak&job=8"))
  mend_false_peak(tab)
  climb_down(tab)
  expect other.texts(css("nav .won")) == ["★★★"]
  climb_down(other)
  tab.reload()
  expect tab.texts(css("nav .stars")) == ["☆☆☆", "★★★", "☆☆☆", "☆☆☆", "☆☆☆", "☆☆☆"]
}

test "a lesson's link leads to a fresh job" {
  tab = open_tab("/?lesson=ridge&job=41")
  climb_down(tab)
  tab.click(css("nav a[aria-current]"))
  expect tab.address() == "/?lesson=ridge&job=42" and tab.texts(css("h1")) == ["The ridge"]
}

test "a damaged logbook is treated as empty" {
  tab = open_blank_tab()
  tab.store(:local, "logbook", `{"entries":{"ridge":{"stars":7}}}`)
  tab.visit("/")
  expect tab.texts(css("nav .stars")) == List<Text>.filled(6, "☆☆☆")
}

test "the page opens with the lessons in sight on a laptop" {
  tab = open_blank_tab()
  tab.resize(1366, 650)
  tab.visit("/")
  expect tab.bounding_box(css(".masthead")).y == 0.0
}

fn expect_top(tab: BrowserTab) {
  wait(1s)
  expect tab.bounding_box(css(".masthead")).y == 0.0
  expect tab.count(css("main:focus")) == 1
}

test "every screen starts at its top, in any window and wherever the last was scrolled to" {
  set_time_limit(120s)
  (width, height) = each((390, 700), (844, 340), (768, 950), (1366, 650))
  tab = open_blank_tab()
  tab.resize(width, height)
  tab.visit("/")
  expect_top(tab)
  for label in [
    "Lock off and climb down",
    "Climb back up",
    "Lock off and climb down",
    "Another like this",
  ] {
    tab.focus(label)
    tab.scroll_by(css("main"), 0.0, 2000.0)
    tab.press("enter")
    expect_top(tab)
  }
}

fn link_to(title: Str) -> Text { css("nav a", showing: title) }

fn expect_ridge_search(tab: BrowserTab) {
  expect tab.count(css("dialog")) == 0 and tab.address() == "/?lesson=ridge&job=12"
  expect open_job(tab) == "The ridge, Job 12"
  expect tab.texts(css(".near .setting"))[2] == "4 m"
}

test "the open lesson's link keeps the search, and another's asks first once there is one" {
  tab = open_tab("/?lesson=ridge&job=12")
  tab.press("r")
  tab.click(link_to("The ridge"))
  expect_ridge_search(tab)
  tab.click(link_to("Call-out"))
  tab.press("r")
  tab.click("Stay")
  expect_ridge_search(tab)
  tab.click(link_to("Call-out"))
  tab.click("Leave")
  expect open_job(tab) == "Call-out, Job 1"
  tab.click(link_to("Both ends"))
  expect open_job(tab) == "Both ends, Job 1"
}

// This is what a search leaves on the roof. The page's own count of steps is read in the debrief.
fn search(tab: BrowserTab) -> (Text, List<Text>, Int) {
  (tab.address(), tab.texts(css("h1, .note, .setting, .key-hint")), tab.count(css(".mark")))
}

test "no link on the roof loses a search, unless the trainee chooses to leave" {
  set_time_limit(120s)
  tab = open_tab(each("/", "/?lesson=ridge", "/?lesson=call_out&job=12"))

  // The dish ends where it began, so only the search is at stake.
  for key in ["2", "left", "right"] { tab.press(key) }
  before = search(tab)
  expect tab.count(css("a")) == Lesson.all.size + 1
  for link in Lesson.all.map(lesson => link_to(lesson.title)) + [css("a.sign-off")] {
    is_open = tab.attribute(link, "aria-current") == "page"
    for by_pointer in [true, false] {
      if by_pointer { tab.click(link) } else { tab.press_in(link, "enter") }
      expect tab.count(css("dialog")) == if is_open { 0 } else { 1 }
      if not is_open {
        for key in ["1", "r", "l", "l", "left", "up"] { tab.press(key) }
        if by_pointer { tab.click("Stay") } else { tab.press("escape") }
      }

      expect search(tab) == before
    }
  }

  climb_down(tab)
  expect tab.texts(css(".position")) == ["Step 2 of 2"]
}

test "the open lesson's link keeps the job before any step, too" {
  tab = open_tab("/?lesson=ridge&job=12")
  tab.click(link_to("The ridge"))
  expect open_job(tab) == "The ridge, Job 12" and tab.count(css("dialog")) == 0
}

test "in practice and in the debrief, the links work at once" {
  set_time_limit(120s)
  (title, opened) = each(("The ridge", "The ridge, Job 13"), ("Call-out", "Call-out, Job 1"))
  tab = open_tab("/?lesson=ridge&job=12")
  tab.press("r")
  climb_down(tab)
  tab.click(link_to(title))
  expect open_job(tab) == opened
  tab.back()
  expect tab.has_text(css(".story"), "This is practice")
  tab.press("r")
  tab.click(link_to(title))
  expect open_job(tab) == opened
}

test "the question begins on Stay, and the keys are off until it's answered, wherever the focus is" {
  set_time_limit(120s)
  tab = open_tab("/?lesson=ridge&job=12")
  tab.press("r")
  tab.click(link_to("Call-out"))
  expect tab.is_focused("Stay")
  tab.point_at(css("dialog"), 20.0, 20.0)
  tab.pointer_down()
  tab.pointer_up()
  for _ in 0..4 {
    tab.press("r")
    tab.press("tab")
  }

  tab.press("escape")
  expect_ridge_search(tab)
  tab.press("r")
  expect tab.texts(css(".near .setting"))[2] == "5 m"
}

test "after Leave, the new job starts at its top, with the keys working" {
  set_time_limit(120s)
  tab = open_tab("/?lesson=ridge&job=12")
  tab.resize(390, 700)
  tab.press("r")
  tab.click(link_to("Call-out"))
  tab.click("Leave")
  expect_top(tab)
  tab.press("l")
  expect open_job(tab) == "Call-out, Job 1" and tab.texts(css(".near .setting"))[2] == "2 m"
}

test "Back and a reload drop the search unasked, even while the question is up" {
  tab = open_tab("/")
  tab.click(link_to("The ridge"))
  tab.press("r")
  tab.reload()
  expect tab.texts(css(".near .setting"))[2] == "3 m"
  tab.press("r")
  if each(false, true) { tab.click(link_to("Call-out")) }
  tab.back()
  expect open_job(tab) == "First signal, Job 1" and tab.count(css("dialog")) == 0
  expect tab.browser_messages().is_empty()
}

test "Sign-off leads past tests that would be practice, and the lessons skip an unfinished test" {
  set_time_limit(120s)
  tab = open_tab("/?lesson=both_ends&job=1")
  climb_down(tab)
  tab.visit("/?lesson=first_signal&job=2")
  climb_down(tab)
  tab.visit("/?test=1")
  expect says_practice(tab)
  tab.click("Sign-off")
  expect tab.address() == "/?test=2" and not says_practice(tab)
  begin_test(tab, "Achieng")
  tab.click(link_to("Both ends"))
  expect open_job(tab) == "Both ends, Job 3"
  tab.click(link_to("The ridge"))
  expect open_job(tab) == "The ridge, Job 1"
  climb_down(tab)
  expect tab.attribute("Another like this", "href") == "?lesson=ridge&job=3"
  tab.visit("/?lesson=ridge")
  expect open_job(tab) == "The ridge, Job 3"
}

test "Sign-off asks before a search is lost, and Leave opens the test" {
  tab = open_tab("/?lesson=ridge&job=12")
  tab.press("r")
  tab.click("Sign-off")
  tab.click("Stay")
  expect_ridge_search(tab)
  tab.click("Sign-off")
  tab.click("Leave")
  expect heading(tab) == "Sign-off test 1" and tab.attribute("Sign-off", "aria-current") == "page"
}
