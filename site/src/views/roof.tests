import test_tabs { css, open_tab }
import ./trainee { click_times, settled_signal }

with test_tabs

test "each button moves its own dish by one step" {
  tab = open_tab("/")
  expect tab.texts(css(".setting")) == ["+3.5°", "+2.0°", "3 m", "−2.5°", "+2.0°", "3 m"]
  for move in ["Sweep left", "Tilt up", "Raise the mast"] { tab.click("{move} at Limuru") }
  for move in ["Sweep right", "Tilt down", "Lower the mast"] { tab.click("{move} at Tigoni") }
  expect tab.texts(css(".setting")) == ["+3.0°", "+2.5°", "4 m", "−2.0°", "+1.5°", "2 m"]
  expect tab.is_disabled("Lower the mast at Tigoni")
}

test "the meter dips into the null on the way from a side lobe to the main beam" {
  tab = open_tab("/?lesson=false_peak")
  expect settled_signal(tab).is_near(-57.0, 0.3)
  click_times(tab, "Tilt down at Kiserian", 3)
  expect settled_signal(tab).is_near(-67.0, 0.3)
  click_times(tab, "Tilt down at Kiserian", 7)
  expect settled_signal(tab).is_near(-46.0, 0.2)
}
