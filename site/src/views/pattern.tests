import test_tabs { BrowserTab, css, open_tab }
import ./trainee { climb_down }

with test_tabs

fn color_at_aim(tab: BrowserTab, roof: Str, pan: F64, tilt: F64) -> (Int, Int, Int) {
  canvas = css(".{roof} canvas")
  box = tab.bounding_box(canvas)
  color = tab.color_at(canvas, box.width * (0.5 + pan / 49.0), box.height * (0.5 - tilt / 29.0))
  (color.r, color.g, color.b)
}

test "each pattern is brightest at its own dish's true aim, and dimmer on a side lobe" {
  tab = open_tab("/?lesson=false_peak")
  climb_down(tab)
  if each(false, true) { tab.click("Climb back up") }  // Practice shows the same patterns.
  expect color_at_aim(tab, "near", -13.0, 5.0) == (255, 246, 190)
  expect color_at_aim(tab, "far", -5.0, -3.0) == (255, 246, 190)
  expect color_at_aim(tab, "far", -5.0, 4.0) == color_of(210)
  expect color_at_aim(tab, "far", -5.0, 7.0) == color_of(110)
}

test "each path follows its own dish, from where it started to where it was left" {
  tab = open_tab("/")
  for label in [
    "Sweep left at Limuru",
    "Tilt up at Tigoni",
    "Raise the mast at Limuru",
    "Tilt down at Limuru",
  ] {
    tab.click(label)
  }

  climb_down(tab)
  expect tab.attribute(css(".near .route"), "points") == "70,-40 60,-40 60,-30"
  expect tab.attribute(css(".far .route"), "points") == "-50,-40 -50,-50"
  expect tab.attribute(css(".near .start"), "cx") == "70"
  expect tab.attribute(css(".near .crosshair"), "transform") == "translate(60 -30)"

  // The label is just above the true aim, which is 9 steps left and 4 down.
  expect ["x", "y"].map(name => tab.attribute(css(".near .label"), name) else "") == ["-90", "10"]
}
