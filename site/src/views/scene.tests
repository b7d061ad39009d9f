import test_tabs { BrowserTab, css, open_tab }
import ../rules/lessons { Lesson }
import ./trainee { climb_down }

with test_tabs

const clear = "Terrain profile, on which the beam is clear"
const obstructed = "Terrain profile, on which the beam is obstructed"

test "the profile shows a bare ridge in the way, but not a wooded one" {
  tab = open_tab("/?lesson=ridge")
  expect tab.attribute(css(".scene svg"), "aria-label") == obstructed
  tab.visit("/?lesson=old_survey")
  expect tab.attribute(css(".scene svg"), "aria-label") == clear
  expect tab.count(css(".tree")) == 0
}

test "apart from the sites, the profile draws only clouds, the real ground and the beam" {
  tab = open_tab("/?lesson=false_peak&job=1")
  shapes = tab.count(css(".scene :is(path, polygon)"))
  on_sites = tab.count(css(".site-near path, .site-far path"))
  expect shapes - on_sites == tab.count(css(".cloud, .earth, .room"))
}

fn number(tab: BrowserTab, selector: Str, name: Str) -> F64 {
  tab.attribute(css(selector), name)?.to_float() else panic("{name} isn't a number")
}

test "raising a mast lifts its own end of the line of sight" {
  tab = open_tab("/")
  (near, far) = (number(tab, ".sight", "y1"), number(tab, ".sight", "y2"))
  one_metre = (number(tab, ".site-far .mast", "y1") - far) / 3.0
  tab.click("Raise the mast at Tigoni")
  expect number(tab, ".sight", "y1") == near
  expect number(tab, ".sight", "y2").is_near(far - one_metre, 0.2) and one_metre > 2.0
  expect number(tab, ".site-far .mast", "y2") == number(tab, ".sight", "y2")
}

fn heights(tab: BrowserTab, selector: Str) -> List<F64> {
  points = tab.attribute(css(selector), "points") else ""
  points.split(' ').list().map(point => point.cut(',').1?.to_float() else panic("no y"))
}

// Returns the least gap on the picture between the pale band and the ground under it. The ground's
// outline begins with two corners, and the band's lower edge runs backward from its last point.
fn drawn_gap(tab: BrowserTab) -> F64 {
  (earth, band) = (heights(tab, ".earth"), heights(tab, ".room").reversed())
  List.filled_by(81, station => earth[station + 2] - band[station]).min() else 0.0
}

test "the drawn band cuts the ridge, and just touches it once the masts are high enough" {
  tab = open_tab("/?lesson=ridge")
  expect drawn_gap(tab) < -10.0
  for _ in 0..6 { tab.click("Raise the mast at Machakos") }
  for _ in 0..8 { tab.click("Raise the mast at Mumbuni") }
  expect drawn_gap(tab) == 0.0
}

test "the old survey's outline doesn't give the trees away" {
  expect drawn_gap(open_tab("/?lesson=old_survey")) > 0.0
}

test "no lesson shows its patterns, its trees or its costly ground before the debrief" {
  lesson = Lesson.all[each(0..6)]
  tab = open_tab("/?lesson={lesson.name}&job=5")  // This is the first call-out that has trees.
  expect tab.count(css(".scene")) == 1 and tab.count(css("canvas, .tree, .pinch")) == 0
}

test "the debrief points at ground that the drawn band cuts into" {
  tab = open_tab("/?lesson=ridge")
  climb_down(tab)
  point = tab.attribute(css(".pinch"), "transform")?.cut('(').1?.cut(')').0 else ""
  outline = tab.attribute(css(".earth"), "points") else ""
  corner = outline.split(' ').list().find(point) else panic("{point} isn't on the ground")
  expect heights(tab, ".earth")[corner] - heights(tab, ".room").reversed()[corner - 2] < -10.0
}
