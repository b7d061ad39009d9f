import test_tabs { css, open_tab, wait }
import ./trainee { click_times, climb_down, mend_false_peak }

with test_tabs

test "a side lobe fails, however steady it reads" {
  tab = open_tab("/?lesson=false_peak")
  expect tab.texts(css(".note")) == ["Job 1 · Expect −46.0 dBm · Passes at −49.0 dBm"]
  wait(3s)
  expect tab.is_visible("Steady")
  climb_down(tab)
  expect tab.texts(css("h1")) == ["Aim limited this link"]
  expect tab.has_text(css(".story"), "The Kiserian dish is on a side lobe. The path is clear.")
  expect tab.texts(css(".finding")) == ["Main beam, dead centre", "Side lobe 1, 5.0° off"]
  expect tab.texts(css(".outcome > *")) == ["−57.0 dBm", "11.0 dB short"]
  expect tab.count(css(".earned")) == 0 and not tab.is_visible("Next lesson")
  expect tab.count(css("main.failed")) == 1 and tab.count(css(".passed, .passing")) == 0
}

test "the main beam passes, and leads to the next lesson" {
  tab = open_tab("/?lesson=false_peak")
  mend_false_peak(tab)
  climb_down(tab)
  expect tab.texts(css("h1")) == ["Safi! The link passes"]
  expect tab.texts(css(".outcome > *")) == ["−46.0 dBm", "as expected"]
  expect tab.count(css(".earned")) == 3
  expect tab.count(css("main.passed .passing")) == 1 and tab.count(css(".failed")) == 0
  tab.click("Next lesson")
  expect tab.texts(css("h1")) == ["Both ends"]
}

test "good aim behind a ridge is blamed on the ridge" {
  tab = open_tab("/?lesson=ridge")
  climb_down(tab)
  expect tab.texts(css("h1")) == ["The ridge limited this link"]
  expect tab.has_text(css(".story"), "Masts of 9 m and 11 m clear the path.")
  expect tab.texts(css(".pinch text")) == ["8.0 dB lost here"]
  expect tab.count(css("main.failed")) == 1 and not tab.is_visible("Next lesson")
}

test "the tallest masts pass, but earn neither the mast star nor the peaking one" {
  set_time_limit(120s)
  tab = open_tab("/?lesson=ridge")
  click_times(tab, "Raise the mast at Machakos", 12)
  click_times(tab, "Raise the mast at Mumbuni", 12)
  climb_down(tab)
  expect tab.texts(css(".earned .award")) == ["Pass: within 3 dB of expected"]
  expect tab.is_visible("Pass on 22 m of mast or less (used 30)")
  expect tab.texts(css("nav .won")) == ["★☆☆"]

  // The profile has the masts as they were left, until the replay goes back.
  expect tab.count(css(".pinch")) == 0
  tab.type("Step of the search", "0")
  expect tab.texts(css(".pinch text")) == ["8.0 dB lost here"]
}

test "a pass that's 1.2 dB short earns the mast star, but not the peaking one" {
  set_time_limit(120s)
  tab = open_tab("/?lesson=false_peak")
  click_times(tab, "Tilt down at Kiserian", 8)
  climb_down(tab)
  expect tab.texts(css(".earned .award"))
    == ["Pass: within 3 dB of expected", "Pass on 8 m of mast or less (used 6)"]
  expect tab.texts(css("nav .won")) == ["★★☆"]
}

test "crossing the main beam earns nothing, if the dish is locked on the side lobe beyond it" {
  set_time_limit(120s)
  tab = open_tab("/?lesson=false_peak")
  click_times(tab, "Tilt down at Kiserian", 20)
  climb_down(tab)
  expect tab.texts(css("h1")) == ["Aim limited this link"]
  expect tab.has_text(css(".story"), "The Kiserian dish left the main beam, and is on a side lobe.")
  expect tab.count(css(".earned")) == 0 and tab.count(css("nav .won")) == 0

  // Nor does the verdict change when the replay stops on the main beam.
  tab.type("Step of the search", "10")
  expect tab.texts(css(".outcome.passing > *")) == ["−46.0 dBm", "as expected"]
  expect tab.count(css("main.failed")) == 1 and tab.count(css(".earned")) == 0
}

test "the debrief shows the trees, and shares out the loss" {
  tab = open_tab("/?lesson=old_survey")
  climb_down(tab)
  expect tab.texts(css("h1")) == ["Aim and the ridge both limited this link"]
  expect tab.has_text(css(".story"), "Trees that the survey missed take 11.2 dB.")
  expect tab.count(css(".tree")) == 7
  expect tab.texts(css(".cause")) == ["Nyeri aim", "Kiganjo aim", "Ground"]
  expect tab.texts(css(".amount")) == ["1.4 dB", "11.0 dB", "11.2 dB"]
  expect tab.texts(css(".outcome > *")) == ["−66.6 dBm", "23.6 dB short"]
  expect tab.attribute(css(".losses li:last-child .bar"), "style")?.contains("74%") == true
}

test "another job starts afresh" {
  tab = open_tab("/")
  tab.click("Raise the mast at Limuru")
  climb_down(tab)
  tab.click("Another like this")
  expect tab.texts(css("h2")) == ["Ngong dish", "Kiserian dish"]
  expect tab.texts(css(".near .setting"))[2] == "3 m" and tab.count(css(".mark")) == 0
}
