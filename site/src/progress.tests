import random
import test_tabs { BrowserTab, css, open_blank_tab, open_tab, wait }
import ./rules/lessons { Lesson }
import ./views/candidate { begin_test_12, do_roofs, set_dish }
import ./views/trainee {
  click_times, climb_down, heading, mend_false_peak, says_practice, settings,
}

with test_tabs

const practice_note = "Practice, so the stars aren't kept"

fn is_practice_roof(tab: BrowserTab) -> Bool {
  says_so = tab.has_text(css(".story"), "This is practice")
  expect tab.is_visible("Lock off and climb down")
  expect tab.count(css("canvas")) == if says_so { 2 } else { 0 }
  says_so
}

test "a job whose debrief has been read is practice after a reload" {
  set_time_limit(120s)
  tab = open_tab("/?lesson=false_peak&job=1")
  climb_down(tab)
  tab.reload()
  expect is_practice_roof(tab)
  mend_false_peak(tab)
  climb_down(tab)
  expect tab.texts(css(".outcome.passing strong")) == ["−46.0 dBm"]
  expect tab.texts(css("nav [aria-current] .stars")) == ["☆☆☆"]
  for address in ["/?lesson=false_peak&job=2", "/?lesson=ridge&job=1"] {
    tab.visit(address)
    expect not is_practice_roof(tab)
  }
}

test "a tab that was already on the roof earns nothing once another has shown the debrief" {
  set_time_limit(120s)
  (first, second) = (open_tab("/?lesson=false_peak&job=1"), open_tab("/?lesson=false_peak&job=1"))
  climb_down(first)
  mend_false_peak(second)
  climb_down(second)
  expect second.texts(css(".note")) == [practice_note]
  expect first.texts(css(".note")) == ["The false peak, job 1"]
  for tab in [first, second] {
    expect tab.texts(css("nav [aria-current] .stars")) == ["☆☆☆"]
  }
}

// The ways to be on a job's roof once its debrief has been shown. A frozen tab was there all along,
// and hasn't heard what the other saved.
type Way = climb_up | reload | back | new_tab | waiting_tab | frozen_tab

test "however a debriefed job is reached, it adds no stars and the first debrief's are kept" {
  set_time_limit(120s)
  (way, address) = (Way.all[each(0..6)], "/?lesson=false_peak&job=1")
  tab = open_tab(address)
  early = open_tab(address, browser: if way == :frozen_tab { "frozen" } else { "tab" })
  click_times(tab, "Tilt down at Kiserian", 8)
  climb_down(tab)
  expect tab.texts(css(".note")) == ["The false peak, job 1"]

  again = match way {
    :climb_up => {
      tab.click("Climb back up")
      tab
    }
    :reload => {
      tab.reload()
      tab
    }
    :back => {
      tab.click("Next lesson")
      climb_down(tab)
      tab.back()
      tab
    }
    :new_tab => {
      tab.close()
      open_tab(address)
    }
    :waiting_tab => early
    :frozen_tab => {
      early.store(:local, "logbook", tab.stored(:local, "logbook"), is_heard: false)
      early
    }
  }

  click_times(again, "Tilt down at Kiserian", if way == :climb_up { 2 } else { 10 })
  climb_down(again)
  expect again.count(css(".earned")) == 3 and again.texts(css(".note")) == [practice_note]
  again.reload()
  expect again.texts(css("nav .won")) == ["★★☆"]
}

test "a logbook from before debriefs were kept has its stars and its next job, and no debriefs" {
  tab = open_blank_tab()
  tab.store(:local, "logbook", `{"entries":{"ridge":{"stars":2,"next_job":6}}}`)
  tab.visit("/?lesson=ridge&job=5")
  expect not is_practice_roof(tab)
  tab.visit("/")
  expect tab.texts(css("nav .stars")) == ["☆☆☆", "☆☆☆", "☆☆☆", "★★☆", "☆☆☆", "☆☆☆"]
  tab.click(css("nav a", showing: "The ridge"))
  expect tab.address() == "/?lesson=ridge&job=6"
  tab.visit("/?lesson=ridge")
  expect tab.has_text(css(".note"), "Job 6 ·")
}

test "a browser that can't save says so, and remembers a debrief while the page is open" {
  set_time_limit(120s)
  tab = open_tab("/?lesson=ridge&job=4")
  tab.set_storage_full(true)
  climb_down(tab)
  expect tab.is_visible("Your changes couldn't be saved on this device.")
  tab.click("Another like this")
  climb_down(tab)
  tab.back()
  expect is_practice_roof(tab)
}

fn debrief_each(tab: BrowserTab, lesson: Str, numbers: [Int]) {
  for number in numbers {
    tab.visit("/?lesson={lesson}&job={number}")
    climb_down(tab)
  }
}

fn expect_links(tab: BrowserTab, another: Int, lesson: Int) {
  expect tab.attribute("Another like this", "href") == "?lesson=ridge&job={another}"
  expect tab.attribute(css("nav [aria-current]"), "href") == "?lesson=ridge&job={lesson}"
}

test "the links skip debriefed jobs, and go on from 9999 to 1" {
  set_time_limit(120s)
  tab = open_blank_tab()
  debrief_each(tab, "ridge", [13, 12])
  expect_links(tab, 14, 14)
  debrief_each(tab, "ridge", [1, 9999])
  expect_links(tab, 2, 2)

  // Practice doesn't move the lesson's link, while another job counts on from the one just done.
  debrief_each(tab, "ridge", [12])
  expect_links(tab, 14, 2)
}

test "the next lesson opens at a job that hasn't been debriefed" {
  set_time_limit(120s)
  tab = open_blank_tab()
  debrief_each(tab, "both_ends", [2, 1])
  tab.visit("/?lesson=false_peak&job=1")
  mend_false_peak(tab)
  climb_down(tab)
  tab.click("Next lesson")
  expect tab.address() == "/?lesson=both_ends&job=3" and not is_practice_roof(tab)
}

test "the bare address opens the next job, and stays with the one that it opened" {
  set_time_limit(120s)
  tab = open_tab("/")
  expect tab.has_text(css(".note"), "Job 1 ·")
  climb_down(tab)
  expect tab.texts(css(".note")) == ["First signal, job 1"]
  tab.visit("/")
  expect tab.has_text(css(".note"), "Job 2 ·") and not is_practice_roof(tab)

  // Another tab moves the lesson's link on, in the middle of this one's search.
  tab.press("r")
  debrief_each(open_blank_tab(), "first_signal", [7])
  expect tab.has_text(css(".note"), "Job 2 ·") and tab.texts(css(".near .setting"))[2] == "4 m"
  tab.reload()
  expect tab.has_text(css(".note"), "Job 8 ·")
}

test "with every job debriefed, the links lead to where their counts begin" {
  set_time_limit(120s)
  numbers = List.filled_by(9999, i => "{i + 1}").join(",")
  entry = `{"stars":1,"next_job":6,"debriefed":[` + numbers + "]}"
  entries = Lesson.all.map(lesson => "\"{lesson.name}\":{entry}").join(",")
  tab = open_blank_tab()
  tab.store(:local, "logbook", `{"entries":{` + entries + "}}")
  tab.visit("/?lesson=ridge")
  expect tab.has_text(css(".note"), "Job 6 ·") and is_practice_roof(tab)
  climb_down(tab)
  expect_links(tab, 7, 6)
  expect tab.attribute("Sign-off", "href") == "?test=1"
}

test "a logbook from before tests were kept opens, and its debriefs count against a test" {
  tab = open_blank_tab()
  tab.store(:local, "logbook", `{"entries":{"ridge":{"stars":2,"next_job":2,"debriefed":[1]}}}`)
  tab.visit("/?test=1")
  expect says_practice(tab)
  tab.click("Sign-off")
  trainee.begin_test(tab, "Achieng")
  tab.reload()
  expect heading(tab) == "Test 2, roof 1 of 5" and tab.texts(css("nav .won")) == ["★★☆"]
}

test "a logbook from before hints were kept opens, and a frozen tab's hint loses none of it" {
  set_time_limit(120s)
  tab = open_tab("/?lesson=both_ends&job=1")
  entries = `"entries":{"ridge":{"stars":2,"next_job":6,"debriefed":[5]}}`
  tests = `"tests":[[12,{"number":12,"name":"Achieng","search":[],"locked":[[4]],"cards":[]}]]`
  tab.store(:local, "logbook", "\{{entries},{tests}}", is_heard: false)
  tab.click("Hint")
  tab.visit("/?test=12")
  expect tab.is_visible("Job card") and not says_practice(tab)
  expect tab.texts(css("nav .won")) == ["★★☆"]
  tab.visit("/?test=1")
  expect says_practice(tab)
}

test "what wasn't saved outlasts a refused press and another tab's save, and is saved with the next" {
  set_time_limit(120s)
  (tab, other) = (begin_test_12(), open_tab("/?lesson=ridge&job=3"))
  tab.click("Sweep left at Machakos")
  tab.visit("/?lesson=ridge&job=12")
  tab.set_storage_full(true)
  tab.click(each("Hint", "Lock off and climb down"))
  tab.click("Sign-off")
  wait(1s)
  tab.click("Tilt up at Machakos")
  climb_down(tab)
  expect says_it_cant_go_on(tab) and says_practice(tab)
  tab.set_storage_full(false)
  other.click("Hint")
  climb_down(tab)
  tab.reload()
  expect tab.is_visible("Job card") and says_practice(tab)
  expect tab.stored(:local, "logbook")?.contains(`"locked":[[0,2]]`) == true
  tab.visit("/?test=3")
  expect says_practice(tab)
}

fn says_it_cant_go_on(tab: BrowserTab) -> Bool {
  tab.is_visible("This browser can't save, so the test can't go on.")
}

test "Begin and a lock-off happen only once they're saved, and keep the name and the search" {
  set_time_limit(120s)
  tab = open_tab("/?test=12")
  tab.set_storage_full(true)
  trainee.begin_test(tab, "Achieng")
  expect heading(tab) == "Sign-off test 12" and tab.value("Your name") == "Achieng"
  expect says_it_cant_go_on(tab)
  tab.set_storage_full(false)
  tab.click("Begin")
  expect heading(tab) == "Test 12, roof 1 of 5" and not says_it_cant_go_on(tab)

  tab.set_storage_full(true)
  tab.click("Sweep left at Machakos")
  for is_dismissed in [false, true] {
    if is_dismissed { tab.click("Dismiss") }
    climb_down(tab)
    expect settings(tab)[..2] == ["+2.5°", "+1.0°"] and says_it_cant_go_on(tab)
  }

  tab.set_storage_full(false)
  climb_down(tab)
  expect tab.is_visible("Job card") and not says_it_cant_go_on(tab)
  tab.reload()
  expect tab.is_visible("Job card")
  expect tab.stored(:local, "logbook")?.contains(`"locked":[[0]]`) == true
}

test "a fifth card that isn't saved shows no outcome, and keeps its answers" {
  set_time_limit(240s)
  tab = begin_test_12()
  do_roofs(tab, 4)
  set_dish(tab, "near", (7.0, -1.0, 9.0))
  set_dish(tab, "far", (-6.0, -3.0, 11.0))
  climb_down(tab)
  tab.set_storage_full(true)
  trainee.hand_in(tab, "main beam", "main beam", "blocked")
  expect heading(tab) == "Test 12, roof 5 of 5" and says_it_cant_go_on(tab)
  expect tab.texts(css("label:has(:checked)")) == ["the main beam", "the main beam", "blocked"]
  expect tab.count(css(".facts, .answers, table")) == 0
  expect tab.attribute("Sign-off", "href") == "?test=12"

  tab.set_storage_full(false)
  tab.click("Hand in")
  for _ in 0..2 {
    expect tab.texts(css(".facts dd"))[3..] == ["Ready", "15 of 15", "5 of 5"]
    tab.reload()
  }
}

// Counts the presses that have taken test 12 on, from 0 on its opening page to 11 on its sheet.
fn presses_shown(tab: BrowserTab) -> Int {
  if heading(tab) == "Sign-off test 12" { return 0 }
  (_, rest) = heading(tab).cut_text("roof ")
  roof = rest?.cut(' ').0.to_int() else return 11
  if tab.is_visible("Job card") { 2 * roof } else { 2 * roof - 1 }
}

fn press_on(tab: BrowserTab, presses: Int) {
  wait(1s)
  if presses == 0 {
    trainee.begin_test(tab, "Achieng")
  } else if presses % 2 == 1 {
    tab.press("r")
    climb_down(tab)
  } else {
    trainee.hand_in(tab, "main beam", "main beam", "clear")
  }
}

fn do_a_lesson(tab: BrowserTab) {
  tab.click(css("nav a", showing: "First signal"))
  wait(1s)
  climb_down(tab)
  tab.back()
}

// What may come between a press that wasn't saved and the next try.
type Meanwhile = nothing | reload | later_save | other_tab_saves | other_tab_goes_on

test "whenever storage fills, a test goes on just as far as it's saved, and no reload undoes that" {
  set_time_limit(240s)
  var rng = random.new(each(0..4))
  (tab, witness) = (open_tab("/?test=12"), open_tab("/?test=12"))
  for presses in 0..11 {
    tab.set_storage_full(true)
    for _ in 0..1 + rng.below(2) {
      press_on(tab, presses)
      expect presses_shown(tab) == presses and says_it_cant_go_on(tab)
    }

    tab.set_storage_full(false)
    meanwhile = Meanwhile.all[rng.below(5)]
    if meanwhile == :reload { tab.reload() }
    if meanwhile == :later_save { do_a_lesson(tab) }
    if meanwhile == :other_tab_saves { do_a_lesson(witness) }

    expect presses_shown(tab) == presses and presses_shown(witness) == presses
    if meanwhile == :other_tab_goes_on { press_on(witness, presses) }

    // A tab whose save has failed may not hear of that until its own next try.
    if presses_shown(tab) == presses { press_on(tab, presses) }
    witness.reload()
    expect presses_shown(tab) == presses + 1 and not says_it_cant_go_on(tab)
    expect witness.texts(css("h1, .setting, .facts")) == tab.texts(css("h1, .setting, .facts"))
  }
}

// Stet's own notice of a failed save may take the bottom 90 pixels.
test "on a phone, the refusal is in view, and nothing covers it or the button" {
  set_time_limit(120s)
  (width, height) = each((390, 800), (640, 360))
  tab = trainee.open_on_phone("/?test=12", width: width, height: height)
  for presses in 0..3 {
    tab.set_storage_full(true)
    press_on(tab, presses)
    expect says_it_cant_go_on(tab)
    for box in tab.bounding_boxes(css(".refusal, button.primary")) {
      expect box.y >= 0.0 and box.y + box.height <= F64(height) - 90.0
    }

    tab.set_storage_full(false)
    press_on(tab, presses)
  }
}
