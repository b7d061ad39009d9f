import test_tabs { css, open_tab }

with test_tabs

const clear = "Terrain profile, on which the beam is clear"
const obstructed = "Terrain profile, on which the beam is obstructed"

test "the profile shows a bare ridge in the way, but not a wooded one" {
  tab = open_tab("/?lesson=ridge")
  expect tab.attribute(css(".scene svg"), "aria-label") == obstructed
  tab.visit("/?lesson=old_survey")
  expect tab.attribute(css(".scene svg"), "aria-label") == clear
  expect tab.count(css(".tree")) == 0
}
