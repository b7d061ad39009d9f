import test_tabs { css, open_tab }

with test_tabs

const clear = "Terrain profile, on which the beam is clear"
const obstructed = "Terrain profile, on which the beam is obstructed"

test "the profile shows a bare ridge in the way, but not a wooded one" {
  tab = open_tab("/?lesson=ridge")
  expect tab.attribute(css(".scene svg"), "aria-label") == obstructed
  tab.visit("/?lesson=old_survey")
  expect tab.attribute(css(".scene svg"), "aria-label") == clear
  expect tab.count(css(".tree")) == 0
}

fn number(tab: test_tabs.BrowserTab, selector: Str, name: Str) -> F64 {
  tab.attribute(css(selector), name)?.to_float() else panic("{name} isn't a number")
}

test "raising a mast lifts its own end of the line of sight" {
  tab = open_tab("/")
  (near, far) = (number(tab, ".sight", "y1"), number(tab, ".sight", "y2"))
  one_metre = (number(tab, ".site-far .mast", "y1") - far) / 3.0
  tab.click("Raise the mast at Tigoni")
  expect number(tab, ".sight", "y1") == near
  expect number(tab, ".sight", "y2").is_near(far - one_metre, 0.2) and one_metre > 2.0
  expect number(tab, ".site-far .mast", "y2") == number(tab, ".sight", "y2")
}
