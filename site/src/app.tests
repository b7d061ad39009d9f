import test_tabs { BrowserTab, css, open_blank_tab, open_tab, wait }
import ./views/trainee { climb_down, mend_false_peak, open_job }

with test_tabs

test "the address names the lesson" {
  expect open_tab("/").texts(css("h1")) == ["First signal"]
  expect open_tab("/?lesson=ridge&job=7").texts(css("h1")) == ["The ridge"]
}

test "the first lesson says which dish is the trainee's" {
  expect open_tab("/").has_text(css(".story"), "aimed the Tigoni dish, so Limuru is yours.")
}

test "Call-out warns that wind can fool the average, and says when to stop" {
  tab = open_tab("/?lesson=call_out")
  expect tab.has_text(css(".story"), "wind can fool even the average at the edge of the green")
  expect tab.has_text(css(".story"), "until the average is within 1 dB of expected")
}

const lesson_slip: Text = "The lesson is wrong. It must be one of these, in small letters: "
  + "first_signal, false_peak, both_ends, ridge, old_survey, call_out."

const job_slip: Text = "The job is wrong. It must be a number from 1 to 9999."

fn expect_no_job(tab: BrowserTab, slips: [Text]) {
  expect tab.texts(css("h1")) == ["There's no job at this address"]
  expect tab.texts(css(".slip")) == slips and tab.count(css(".bench")) == 0
}

test "a slip in the address opens no job, and says what's wrong" {
  tab = open_blank_tab()
  tab.visit("/?lesson=Ridge&job=12")
  expect_no_job(tab, [lesson_slip])
  for job in ["l2", "0", "10000", ""] {
    tab.visit("/?lesson=ridge&job={job}")
    expect_no_job(tab, [job_slip])
  }

  tab.visit("/?lesson=roof&job=0")
  expect_no_job(tab, [lesson_slip, job_slip])
  tab.visit("/?lesson=ridge&job=12&from=chat")
  expect open_job(tab) == "The ridge, Job 12"
  tab.visit("/?job=12")
  expect open_job(tab) == "First signal, Job 12"
}

// Each part of an address is paired with what it names, or with none if it's a slip.
const lesson_parts: List<(Text, Text?)> = [
  ("", "First signal"),
  ("&lesson=first_signal", "First signal"),
  ("&lesson=old_survey", "The old survey"),
  ("&lesson=call%5Fout", "Call-out"),
  ("&lesson=", none),
  ("&lesson", none),
  ("&lesson=RIDGE", none),
  ("&lesson=ridge.", none),
  ("&lesson=ridge%20", none),
  ("&lesson=old-survey", none),
  ("&lesson=3", none),
  ("&lesson=%E0", none),
]

const job_parts: List<(Text, Int?)> = [
  ("", 1),
  ("&job=2", 2),
  ("&job=012", 12),
  ("&job=9999", 9999),
  ("&job=", none),
  ("&job", none),
  ("&job=-12", none),
  ("&job=12.", none),
  ("&job=1+2", none),
  ("&job=1e1", none),
  ("&job=0x10", none),
  ("&job=18446744073709551628", none),
  ("&job=%", none),
]

test "an address opens just the job that it names, or says which parts are wrong" {
  set_time_limit(120s)
  (lesson_part, title) = lesson_parts[each(0..lesson_parts.size)]
  tab = open_blank_tab()
  for (job_part, number) in job_parts {
    tab.visit("/?from=chat{job_part}{lesson_part}")
    match (title, number) {
      (some(name), some(job)) => expect open_job(tab) == "{name}, Job {job}"
      (some(_), none) => expect_no_job(tab, [job_slip])
      (none, some(_)) => expect_no_job(tab, [lesson_slip])
      (none, none) => expect_no_job(tab, [lesson_slip, job_slip])
    }
  }
}

test "an address with a slip offers each lesson's next job" {
  set_time_limit(120s)
  tab = open_tab("/?lesson=ridge&job=4")
  climb_down(tab)
  tab.visit("/?lesson=Ridge&job=12")
  expect tab.title() == "No such job · Aiming a Wireless Dish"
  expect tab.texts(css("a"))
    == ["First signal", "The false peak", "Both ends", "The ridge", "The old survey", "Call-out"]
  tab.click("The ridge")
  expect open_job(tab) == "The ridge, Job 5" and tab.title() == "The ridge · Aiming a Wireless Dish"
  tab.back()
  expect_no_job(tab, [lesson_slip])
  tab.click("Call-out")
  expect open_job(tab) == "Call-out, Job 1"
}

test "an unknown path leads to the first lesson" {
  tab = open_tab("/nowhere")
  tab.click("Start with the first lesson")
  expect tab.texts(css("h1")) == ["First signal"]
}

test "pressing things at random breaks nothing" {
  set_time_limit(120s)
  open_tab("/?lesson=call_out").run_random_steps(40)
}

test "climbing back up shows the patterns, and earns no stars" {
  tab = open_tab("/?lesson=false_peak")
  expect tab.count(css("canvas")) == 0
  climb_down(tab)
  tab.click("Climb back up")
  expect tab.count(css("canvas")) == 2
  mend_false_peak(tab)
  climb_down(tab)
  expect tab.texts(css("h1")) == ["Safi! The link passes"]
  expect tab.texts(css("nav [aria-current] .stars")) == ["☆☆☆"]
}

test "a double click on climbing down doesn't skip the debrief" {
  tab = open_tab("/")
  tab.point_at("Lock off and climb down", each(5.0, 120.0), 15.0)
  tab.double_click("Lock off and climb down")
  expect tab.texts(css("h1")) == ["Aim limited this link"]
}

test "climbing down in the middle of a swing locks the dish where it is" {
  tab = open_tab("/")
  tab.click(css(".near .slate"))
  wait(120ms)
  climb_down(tab)
  wait(1s)
  expect tab.texts(css(".position")) == ["Step 3 of 3"]
}

test "both screens fit a phone and a tablet" {
  set_time_limit(120s)
  tab = open_tab("/?lesson=old_survey")
  tab.resize(each(340, 768), 800)
  expect not tab.overflows_horizontally(css("html"))
  climb_down(tab)
  expect not tab.overflows_horizontally(css("html"))
}

const test_slip: Text = "The test must be a number from 1 to 9999."
const mixed_slip: Text = "A test can't come with a lesson or a job. Give one or the other."

const slipped_tests: List<(Text, List<Text>)> = [
  ("test=0", [test_slip]),
  ("test=10000", [test_slip]),
  ("test=l2", [test_slip]),
  ("test=", [test_slip]),
  ("test", [test_slip]),
  ("test=12&lesson=ridge", [mixed_slip]),
  ("job=12&test=12", [mixed_slip]),
  ("test=12&lesson=", [mixed_slip]),
  ("test=-1&job=3", [test_slip, mixed_slip]),
]

test "a slip in a test's address opens nothing, and says why" {
  set_time_limit(120s)
  tab = open_blank_tab()
  for (query, slips) in slipped_tests {
    tab.visit("/?{query}")
    expect tab.texts(css("h1")) == ["There's no test at this address"]
    expect tab.texts(css(".slip")) == slips and tab.count(css(".bench, form")) == 0
  }

  for (query, number) in [("test=12&from=chat", 12), ("test=1&test=2", 1), ("test=9999", 9999)] {
    tab.visit("/?{query}")
    expect tab.texts(css("h1")) == ["Sign-off test {number}"]
  }
}
