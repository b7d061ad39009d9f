import test_tabs { css, open_tab, wait }
import ../beeper { Speaker }
import ../rules/job { Job }
import ../rules/lessons { Lesson }
import ./trainee { click_times, mend_false_peak, settled_signal }

test "the needle is upright at the middle of its scale, and rests on its pin below it" {
  expect [-700, -300, -1100, -1400].map(angle_of) == [0.0, 52.0, -52.0, -52.0]
}

test "the chart has the newest reading at the right, and scales to the weakest" {
  expect chart_points([-550, -475, -400], -400) == "296,84 298,50 300,16"
  expect chart_points([-700, -550], -400) == "298,84 300,50"
}

test "on the false peak the meter jitters a little, and calls itself steady" with test_tabs {
  tab = open_tab("/?lesson=false_peak")
  expect tab.texts(css(".lamp")) == ["Settling"]
  var seen = Set<Text>()
  for _ in 0..20 {
    wait(100ms)
    seen.add(tab.texts(css(".reading"))[0])
  }

  expect tab.texts(css(".lamp")) == ["Steady"]
  expect tab.texts(css(".goal dd")) == ["−46.0"]
  expect 2 <= seen.size <= 7 and seen.has("−57.0 dBm")
}

test "the beeper starts off, and stays on from one job to the next" with test_tabs {
  tab = open_tab("/")
  expect tab.attribute("Beeper", "aria-pressed") == "false"
  tab.click("Beeper")
  wait(500ms)
  tab.click(css("nav a:last-child"))
  expect tab.attribute("Beeper", "aria-pressed") == "true"
}

type Ear { notes: List<F64> = [] }

Ear is Speaker {
  fn play(edit self, hertz: F64) { @notes.push(hertz) }
}

test "the beeper's note follows the signal down, while the peak stays where it was"
    with test_tabs, Speaker = Ear {} {
  set_time_limit(120s)
  tab = open_tab("/?lesson=false_peak&job=1")
  tab.click("Beeper")
  mend_false_peak(tab)
  Speaker.notes.clear()
  wait(1s)
  expect Speaker.notes.size >= 5 and Speaker.notes.all(hertz => 1310.0 <= hertz <= 1330.0)

  click_times(tab, "Tilt down at Kiserian", 7)
  Speaker.notes.clear()
  wait(1s)
  expect Speaker.notes.size >= 5 and Speaker.notes.all(hertz => 625.0 <= hertz <= 650.0)
  expect decibels(tab.texts(css(".figures dd"))[1]).is_near(-46.0, 0.21)

  tab.click("Beeper")
  Speaker.notes.clear()
  wait(1s)
  expect Speaker.notes.is_empty()
}

test "the needle follows the signal down, while the peak stays where it was" with test_tabs {
  tab = open_tab("/?lesson=false_peak")
  mend_false_peak(tab)
  click_times(tab, "Tilt down at Kiserian", 7)
  expect ["−46.2", "−46.1", "−46.0", "−45.9", "−45.8"].has(tab.texts(css(".figures dd"))[1])

  // The null is at -67 dBm, which is 3 dB past upright, and the dial has 1.3° to a decibel.
  style = tab.attribute(css(".needle"), "style") else ""
  angle = style.cut_text("deg").0.cut(':').1?.trim().to_float() else 0.0
  expect angle.is_near(3.9, 0.41)

  // The peak's marker is at -46 dBm, give or take 0.2 dB.
  marker = tab.attribute(css(".peak"), "transform")?.cut('(').1?.cut(')').0.to_float() else 0.0
  expect marker.is_near(31.2, 0.31)
}

fn decibels(words: Str) -> F64 {
  words.replace("−", "-").replace(" dBm", "").to_float() else panic("{words} isn't a signal")
}

test "in every lesson, the meter's figures are near the true signal" with test_tabs {
  lesson = Lesson.all[each(0..6)]
  tab = open_tab("/?lesson={lesson.name}")
  average = settled_signal(tab)
  latest = decibels(tab.texts(css(".reading"))[0])
  job = Job(lesson, 1)
  truth = F64(job.link.signal(job.start)) / 10.0

  // The starting masts are short, so even the storm moves the needle by less than 2 dB.
  expect latest.is_near(truth, 2.0) and average.is_near(truth, 0.5)
}

test "the green runs from the pass mark to the expected signal" with test_tabs {
  path = open_tab("/?lesson=false_peak").attribute(css(".pass-band"), "d") else ""
  numbers =
    path.replace("M", "").replace("A", " ").split(' ').list().filter_map(it => it.to_float())
  [from_x, from_y, .., to_x, to_y] = numbers else panic("the band isn't an arc")

  // -49 dBm and -46 dBm are 21 dB and 24 dB past upright, and the dial has 1.3° to a decibel.
  expect from_x.atan2(-from_y).to_degrees().is_near(27.3, 0.01)
  expect to_x.atan2(-to_y).to_degrees().is_near(31.2, 0.01)
}

test "in a storm the meter calls itself jittery, and a side lobe stays far from the green"
    with test_tabs {
  tab = open_tab("/?lesson=call_out")
  wait(2s)
  expect tab.texts(css(".lamp")) == ["Jittery"]

  // The true signal is -81.4 dBm, and the wind and the weak signal add up to 1.7 dB of jitter.
  for _ in 0..50 {
    wait(100ms)
    expect decibels(tab.texts(css(".reading"))[0]).is_near(-81.4, 1.71)
  }
}
