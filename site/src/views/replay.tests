import test_tabs { css, open_tab, wait }
import ./trainee { climb_down, mend_false_peak }

expect chart_points([300, 150, 0]) == [(6.0, 54.0), (150.0, 35.0), (294.0, 16.0)]

test "the slider shows an earlier step, but the verdict stays" with test_tabs {
  tab = open_tab("/?lesson=false_peak")
  mend_false_peak(tab)
  climb_down(tab)
  expect tab.texts(css(".position")) == ["Step 10 of 10"]
  tab.type("Step of the search", "3")
  expect tab.texts(css(".outcome > *")) == ["−67.0 dBm", "21.0 dB short"]
  expect tab.texts(css(".far .finding")) == ["Side lobe 1, 3.5° off"]
  expect tab.attribute(css(".far .route"), "points") == "-50,-70 -50,-60 -50,-50 -50,-40"
  expect tab.attribute(css(".cursor"), "cy") == "54"
  expect tab.texts(css("h1")) == ["Safi! The link passes"]
    and tab.count(css(".awards .earned")) == 3
}

test "a replay starts from the beginning, pauses, and stops at the end" with test_tabs {
  tab = open_tab("/?lesson=false_peak")
  mend_false_peak(tab)
  climb_down(tab)
  tab.click("Replay the search")
  wait(200ms)
  tab.click("Pause")
  wait(1s)
  expect tab.texts(css(".position")) == ["Step 2 of 10"]
  tab.click("Replay the search")
  wait(1s)
  expect tab.texts(css(".position")) == ["Step 10 of 10"] and tab.is_enabled("Replay the search")
}

test "there's nothing to replay if nothing was moved" with test_tabs {
  tab = open_tab("/")
  climb_down(tab)
  expect tab.is_disabled("Replay the search")
}
