// Sits test 12 through the page, by the settings and the cards in the ticket.
import test_tabs { BrowserTab, css, open_tab }
import ./trainee { begin_test, click_times, climb_down, hand_in }

// A dish's sweep and tilt are in degrees, and its mast is in metres.
pub data Plan { near: (F64, F64, F64), far: (F64, F64, F64), answers: (Text, Text, Text) }

const beam = "main beam"
const lobe = "side lobe"

// The plans are keyed by their near towns.
pub fn right_plans() -> Map<Text, Plan> {
  var plans = Map<Text, Plan>()
  plans["Kikuyu"] = Plan {
    near: (5.5, 2.0, 3.0),
    far: (3.0, 3.0, 3.0),
    answers: (beam, lobe, "clear"),
  }

  plans["Machakos"] = Plan {
    near: (-5.5, 4.0, 3.0),
    far: (-3.0, 3.0, 3.0),
    answers: (lobe, lobe, "clear"),
  }

  plans["Nyeri"] = Plan {
    near: (7.0, -1.0, 9.0),
    far: (-6.0, -3.0, 11.0),
    answers: (beam, beam, "blocked"),
  }

  plans["Kericho"] = Plan {
    near: (7.0, 1.0, 9.0),
    far: (-2.0, 1.5, 9.0),
    answers: (beam, lobe, "blocked"),
  }

  plans["Kisii"] = Plan {
    near: (6.0, 1.5, 10.0),
    far: (4.0, 3.5, 10.0),
    answers: (lobe, lobe, "blocked"),
  }

  plans
}

pub fn Plan.raise_masts_fully(edit self) { (@near.2, @far.2) = (15.0, 15.0) }

pub fn begin_test_12(browser: Str = "tab") -> BrowserTab {
  tab = open_tab("/?test=12", browser: browser)
  begin_test(tab, "Achieng")
  tab
}

fn town(tab: BrowserTab, end: Str) -> Text { tab.texts(css(".{end} h2"))[0].cut(' ').0 }

pub fn set_dish(tab: BrowserTab, end: Str, goal: (F64, F64, F64)) {
  place = town(tab, end)
  now = tab.texts(css(".{end} .setting")).map(setting => {
    setting.replace("−", "-").replace("°", "").replace(" m", "").to_float() else panic("{setting}")
  })

  for (steps, more, less) in [
    (2.0 * (goal.0 - now[0]), "Sweep right", "Sweep left"),
    (2.0 * (goal.1 - now[1]), "Tilt up", "Tilt down"),
    (goal.2 - now[2], "Raise the mast", "Lower the mast"),
  ] {
    click_times(
      tab,
      "{if steps > 0.0 { more } else { less }} at {place}",
      steps.abs().to_int_clamped(),
    )
  }
}

// Does the next roofs, in whatever order they come.
pub fn do_roofs(tab: BrowserTab, count: Int, plans: Map<Text, Plan> = right_plans()) {
  for _ in 0..count {
    plan = plans[town(tab, "near")]
    set_dish(tab, "near", plan.near)
    set_dish(tab, "far", plan.far)
    climb_down(tab)
    hand_in(tab, plan.answers.0, plan.answers.1, plan.answers.2)
  }
}
