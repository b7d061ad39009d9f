import test_tabs { css, open_tab }
import ./trainee { begin_test, climb_down, heading, says_practice }

with test_tabs

test "the opening page gives the marks, and needs a name of 1 to 40 characters" {
  tab = open_tab("/?test=12&from=chat")
  expect tab.has_text(
    css(".rules"),
    "at least 13 of the 15 stars, and at least 4 wholly right cards",
  )
  expect tab.count(css("form [role=alert]")) == 0 and not says_practice(tab)
  for name in ["", "   ", "a".repeat(41)] {
    begin_test(tab, name)
    expect heading(tab) == "Sign-off test 12"
    expect tab.texts(css("form [role=alert]")) == ["Give a name of 1 to 40 characters."]
  }

  begin_test(tab, " {"a".repeat(40)} ")
  expect heading(tab) == "Test 12, roof 1 of 5"
}

test "the opening page says when a test would be practice" {
  set_time_limit(120s)
  (opening, tab) = (open_tab("/?test=1"), open_tab("/?lesson=first_signal&job=1"))
  climb_down(tab)
  expect not says_practice(opening)
  tab.visit("/?lesson=both_ends&job=1")
  climb_down(tab)
  expect opening.has_text(css(".practice"), "This test would be practice")
}

test "the opening page links to this browser's other tests, in order of number" {
  set_time_limit(120s)
  tab = open_tab("/?test=100")
  expect tab.has_text(css(".others"), "None")
  begin_test(tab, "Wanjirũ")
  tab.visit("/?test=9")
  begin_test(tab, "<b>Otieno</b>")
  tab.visit("/?test=12")
  expect tab.texts(css(".others a"))
    == ["Test 9, <b>Otieno</b>, Unfinished", "Test 100, Wanjirũ, Unfinished"]
  tab.click("Test 100, Wanjirũ, Unfinished")
  expect heading(tab) == "Test 100, roof 1 of 5"
}
