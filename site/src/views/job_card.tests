import test_tabs { css, open_tab }
import ./trainee { answer, begin_test, climb_down, heading }

with test_tabs

test "a card needs all three answers, and then opens the next roof" {
  set_time_limit(120s)
  tab = open_tab("/?test=12")
  begin_test(tab, "Achieng")
  climb_down(tab)
  tab.reload()
  expect tab.texts(css("legend"))
    == ["The Machakos dish was on", "The Mumbuni dish was on", "The path was"]

  answers = [("near", "main beam"), ("far", "side lobe"), ("path", "blocked")]
  last = each(0..3)
  for i, (question, words) in answers {
    if i != last { answer(tab, question, words) }
  }

  expect tab.is_disabled("Hand in")
  tab.press("enter")
  expect heading(tab) == "Test 12, roof 1 of 5"
  answer(tab, answers[last].0, answers[last].1)
  tab.click("Hand in")
  expect heading(tab) == "Test 12, roof 2 of 5"
  expect tab.texts(css("h2")) == ["Kikuyu dish", "Kinoo dish"]
}
