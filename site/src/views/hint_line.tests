import test_tabs { BrowserTab, css, open_tab, wait }
import ../rules/lessons { Lesson }
import ./candidate { set_dish }
import ./trainee { click_times, climb_down, open_on_phone, settings }

with test_tabs

const peaked = "The link is peaked."
const both_lobes = "Both dishes are on side lobes."
const blocked = "The path is blocked. Try more mast."
const kiserian_lobe = "The Kiserian dish is on a side lobe."

fn lines(tab: BrowserTab) -> List<Text> { tab.texts(css("[role=status] .hint")) }

fn expect_hint(tab: BrowserTab, line: Str) {
  before = settings(tab)
  tab.click("Hint")
  expect lines(tab) == [line] and settings(tab) == before
}

test "hints lead from a false peak to the true one, and cost no star or step" {
  set_time_limit(120s)
  tab = open_tab("/?lesson=false_peak&job=1")
  expect lines(tab).is_empty()
  expect_hint(tab, kiserian_lobe)
  for steps in 1..=9 {
    tab.click("Tilt down at Kiserian")
    expect lines(tab).is_empty()
    expect_hint(tab, match steps {
      1..=3 => kiserian_lobe
      4..=8 => "Fine-tune the Kiserian dish."
      else => peaked
    })
  }

  climb_down(tab)
  expect tab.texts(css(".outcome strong, .position")) == ["−46.3 dBm", "Step 9 of 9"]
  expect tab.count(css(".earned")) == 3 and tab.texts(css(".note")) == ["The false peak, job 1"]
  tab.reload()
  expect tab.texts(css("nav [aria-current] .stars")) == ["★★★"]
}

test "a hint names both side lobes, and then the one that's left" {
  set_time_limit(120s)
  tab = open_tab("/?lesson=both_ends&job=3")
  expect_hint(tab, both_lobes)
  set_dish(tab, "near", (5.5, 3.0, 3.0))
  expect_hint(tab, "The Kiganjo dish is on a side lobe.")
}

fn raise_both(tab: BrowserTab, metres: Int) {
  for town in ["Wundanyi", "Werugha"] { click_times(tab, "Raise the mast at {town}", metres) }
}

test "the path is blocked only while it takes more than both dishes' aim" {
  set_time_limit(120s)
  tab = open_tab("/?lesson=ridge&job=7")
  expect_hint(tab, blocked)
  raise_both(tab, 5)
  expect_hint(tab, blocked)
  raise_both(tab, 1)
  expect_hint(tab, "Fine-tune the Wundanyi dish.")
  set_dish(tab, "near", (-4.5, -4.0, 9.0))
  expect_hint(tab, blocked)
  raise_both(tab, 2)
  expect_hint(tab, "Fine-tune the Werugha dish.")
}

fn chalk(tab: BrowserTab) -> List<Text?> {
  List.filled_by(tab.count(css(".near .mark")), i => {
    tab.attribute(css(".near .mark:nth-child({i + 1} of .mark)"), "fill")
  })
}

test "a side lobe comes before the trees, and a hint uncovers nothing and leaves the chalk" {
  set_time_limit(120s)
  tab = open_tab("/?lesson=old_survey&job=6")
  expect_hint(tab, "The Wundanyi dish is on a side lobe.")
  expect tab.count(css(".mark")) == 0
  click_times(tab, "Tilt down at Wundanyi", 10)
  before = chalk(tab)
  expect_hint(tab, blocked)
  expect before.size == 10 and chalk(tab) == before
  expect tab.count(css("canvas, .tree, .pinch")) == 0
}

test "a link that's exactly 1 dB short is peaked, whatever the meter reads" {
  set_time_limit(120s)
  tab = open_tab("/?lesson=first_signal&job=1")
  set_dish(tab, "near", (-4.0, -1.5, 3.0))
  set_dish(tab, "far", (-2.0, 2.5, 3.0))
  var readings = Set<Text>()
  for _ in 0..20 {
    expect_hint(tab, peaked)
    readings.add(tab.texts(css(".reading"))[0])
    wait(100ms)
  }

  expect readings.size > 1
  tab.click("Sweep right at Limuru")
  expect_hint(tab, "Fine-tune the Limuru dish.")
}

test "the line goes on climbing down, and in practice the keys stay with their dish" {
  set_time_limit(120s)
  tab = open_tab("/?lesson=false_peak&job=1")
  expect_hint(tab, kiserian_lobe)
  climb_down(tab)
  expect lines(tab).is_empty()
  tab.click("Climb back up")
  wait(1s)
  expect lines(tab).is_empty()
  tab.press("2")
  expect_hint(tab, kiserian_lobe)
  expect settings(tab)[4] == "+3.5°"
  tab.press("down")
  expect settings(tab)[4] == "+3.0°" and lines(tab).is_empty()
}

test "the line outlasts whatever isn't a step, and doesn't come back when a step is undone" {
  set_time_limit(120s)
  tab = open_tab("/?lesson=false_peak&job=1")
  tab.press("l")
  expect_hint(tab, kiserian_lobe)
  for key in ["l", "2"] { tab.press(key) }  // The mast is already against its stop.
  for (open, close) in [("How to aim", "Close"), ("Sign-off", "Stay")] {
    tab.click(open)
    wait(1s)
    tab.click(close)
    wait(5s)
  }

  expect lines(tab) == [kiserian_lobe]
  for key in ["up", "down"] { tab.press(key) }
  expect lines(tab).is_empty()
}

test "every lesson has hints, and none follows the trainee to another job" {
  set_time_limit(120s)
  tab = open_tab("/?lesson=call_out&job=2")
  for lesson in Lesson.all {
    tab.click("Hint")
    expect lines(tab).size == 1
    tab.click(css("nav a", showing: lesson.title))
    expect lines(tab).is_empty()
  }
}

fn expect_in_view(tab: BrowserTab, width: Int, height: Int) {
  line = tab.bounding_box(css(".hint"))
  expect 0.0 <= line.x and line.x + line.width <= F64(width)
  expect 0.0 <= line.y and line.y + line.height <= F64(height)
  expect tab.bounding_boxes(css(".actions button")).all(button => not button.overlaps(line))
  expect not tab.overflows_horizontally(css(".hint"))
    and not tab.overflows_horizontally(css("html"))
}

test "on a phone, a hint stops a swing where it is, and its line stays in view" {
  set_time_limit(120s)
  tab = open_on_phone("/?lesson=both_ends&job=3", 390, 800)
  start = settings(tab)
  tab.finger_down(css(".near .slate"), -240.0, -100.0)
  tab.finger_up()
  wait(300ms)
  stopped = settings(tab)
  expect stopped != start and stopped[0] != "−12.0°"
  tab.tap("Hint")
  for _ in 0..2 {
    expect settings(tab) == stopped and lines(tab) == [both_lobes]
    expect_in_view(tab, 390, 800)
    wait(2s)
  }
}

test "the longest line is in view with the button at the window's top or its foot" {
  set_time_limit(120s)
  (width, is_at_top) = (each(320, 390, 844), each(false, true))
  tab = open_on_phone("/?lesson=old_survey&job=6", width, 600)
  button = tab.bounding_box("Hint")
  height = if is_at_top { 340 } else { (button.y + button.height).ceil().to_int_clamped() }
  if is_at_top { tab.scroll_by(css("main"), 0.0, button.y) }
  tab.resize(width, height)
  wait(1s)
  top = tab.bounding_box(css("main")).y
  tab.tap("Hint")
  wait(1s)
  expect lines(tab) == ["The Wundanyi dish is on a side lobe."]
  expect tab.bounding_box(css("main")).y == top
  expect_in_view(tab, width, height)
}

test "no map or button moves when the line comes or goes" {
  set_time_limit(120s)
  tab = open_on_phone("/?lesson=ridge&job=7", each(340, 768, 1280), 800)
  controls = css(".slate, button")
  before = tab.bounding_boxes(controls)
  expect_hint(tab, blocked)
  expect tab.bounding_boxes(controls) == before
  tab.press("r")
  expect lines(tab).is_empty() and tab.bounding_boxes(controls) == before
}
