import test_tabs { BrowserTab, css, open_tab }
import ../rules/job { Job }
import ../rules/lessons { Lesson }
import ../rules/units { degrees }
import ./trainee { click_times, settled_signal }

with test_tabs

test "each button moves its own dish by one step" {
  tab = open_tab("/")
  expect tab.texts(css(".setting")) == ["+3.5°", "+2.0°", "3 m", "−2.5°", "+2.0°", "3 m"]
  for move in ["Sweep left", "Tilt up", "Raise the mast"] { tab.click("{move} at Limuru") }
  for move in ["Sweep right", "Tilt down", "Lower the mast"] { tab.click("{move} at Tigoni") }
  expect tab.texts(css(".setting")) == ["+3.0°", "+2.5°", "4 m", "−2.0°", "+1.5°", "2 m"]
  expect tab.is_disabled("Lower the mast at Tigoni")
}

test "the meter dips into the null on the way from a side lobe to the main beam" {
  tab = open_tab("/?lesson=false_peak")
  expect settled_signal(tab).is_near(-57.0, 0.3)
  click_times(tab, "Tilt down at Kiserian", 3)
  expect settled_signal(tab).is_near(-67.0, 0.3)
  click_times(tab, "Tilt down at Kiserian", 7)
  expect settled_signal(tab).is_near(-46.0, 0.2)
}

// Presses a button until it's disabled, and returns the setting before and after each press.
fn run_to_stop(tab: BrowserTab, label: Str, control: Int) -> List<Text> {
  var settings: List<Text> = [tab.texts(css(".setting"))[control]]
  while tab.is_enabled(label) {
    tab.click(label)
    settings.push(tab.texts(css(".setting"))[control])
    if settings.size > 49 { panic("{label} has no stop") }
  }

  settings
}

// The proof that whole steps reach every position is no use if a button gives out early.
test "the buttons take each control through every setting, from stop to stop" {
  set_time_limit(120s)
  (town, first_control) = each(("Limuru", 0), ("Tigoni", 3))
  tab = open_tab("/")
  for i, (back, forth, settings) in [
    ("Sweep left", "Sweep right", List.filled_by(49, step => degrees(step - 24))),
    ("Tilt down", "Tilt up", List.filled_by(29, step => degrees(step - 14))),
    ("Lower the mast", "Raise the mast", List<Text>.filled_by(14, step => "{step + 2} m")),
  ] {
    _ = run_to_stop(tab, "{back} at {town}", first_control + i)
    expect run_to_stop(tab, "{forth} at {town}", first_control + i) == settings
    expect run_to_stop(tab, "{back} at {town}", first_control + i) == settings.reversed()
  }
}

test "in every lesson, the buttons lead to the expected signal" {
  set_time_limit(120s)
  job = Job(Lesson.all[each(0..6)], 9999)
  tab = open_tab("/?lesson={job.lesson.name}&job=9999")
  for end in End.all {
    var dish = job.start.dish(end)
    while dish.move_toward(job.link.known.dish(end)) is some(move) {
      tab.click("{move_name(move)} at {job.town(end)}")
      dish = dish.after(move)
    }
  }

  expect settled_signal(tab).is_near(F64(job.link.expected) / 10.0, 0.5)
}

// Ten jobs have every pair of towns, whose names share a line with the words about the keys.
test "turning from one dish to the other moves no map or button, for any towns at any width" {
  set_time_limit(240s)
  (tab, controls) = (open_tab("/"), css(".slate, button"))
  for number in 1..=10 {
    tab.visit("/?lesson=false_peak&job={number}")
    between = [290 + 10 * number, 730 + 10 * number, 960 + 20 * number]
    for width in [390, 770, 850, 960, 1020, 1280][..] + between {
      tab.resize(width, 1600)
      before = tab.bounding_boxes(controls)
      for key in ["2", "1"] {
        tab.press(key)
        expect tab.bounding_boxes(controls) == before
      }
    }
  }
}
