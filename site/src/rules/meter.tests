import random
import ./controls { Dish }
import ./lessons { Lesson }
import ./samples { off_by, sample_link }

test "a side lobe on a still day reads within 0.3 dB of the truth" {
  job = Job(:false_peak, 1)
  truth = job.link.expected - 110
  expect [-100, 0, 100].map(gust => reading(job, job.start, gust) - truth) == [-3, 0, 3]
}

test "a side lobe in a storm reads within 2.4 dB of the truth, even on the tallest masts" {
  job = Job(:call_out, 1)
  tall = job.link.with_true_aim(off_by(0, 0, masts: 15))
  lobe = Setup { ..tall, near: Dish { ..tall.near, pan: tall.near.pan + 10 } }
  expect job.link.pass_mark() == -480
  expect [-100, 0, 100].map(gust => reading(job, lobe, gust)) == [-584, -560, -536]
}

test "the false peak has a still day, and the wind rises over the last lessons" {
  expect Lesson.all.map(
    lesson => jitter(Job { ..Job(lesson, 1), link: sample_link() }, off_by(0, 0))
  ) == [6, 2, 6, 6, 10, 14]
}

test "taller masts jitter more in the wind" {
  job = Job(:call_out, 1)
  expect jitter(job, job.link.with_true_aim(off_by(0, 0, masts: 13))) == 20
  expect jitter(job, job.link.with_true_aim(off_by(0, 0, masts: 15))) == 23
}

test "the meter settles on an average, and starts again when a dish moves" {
  var meter = Meter.showing(off_by(5, 0), -900)
  for _ in 0..14 { meter.record(off_by(0, 0), -500) }
  expect meter.settled() is none
  meter.record(off_by(0, 0), -510)
  expect meter.settled() == Settled { average: -501, is_steady: true }
  meter.record(off_by(0, 0), -460)
  expect meter.settled() == Settled { average: -498, is_steady: false }
  meter.record(off_by(1, 0), -500)
  expect meter.settled() is none
}

test "the peak outlasts the chart" {
  var meter = Meter.showing(off_by(0, 0), -400)
  for _ in 0..200 { meter.record(off_by(9, 0), -600) }
  expect meter.readings == List.filled(150, -600) and meter.peak == -400
}

test "a dish that's knocked onto a side lobe leaves only the peak in the green" {
  job = Job(:call_out, 1)
  known = job.link.known
  lobe = Setup { ..known, far: Dish { ..known.far, pan: known.far.pan + 10 } }
  var meter = Meter(job, known)
  for _ in 0..20 { meter.take_reading(job, known, 0) }
  for count in 1..=20 {
    meter.take_reading(job, lobe, 0)
    expect meter.latest() == -560 and meter.peak == -450
    expect meter.settled()?.average == if count >= 15 { some(-560) } else { none }
  }
}

test "readings that are just 1 dB apart are steady, and no wider ones" {
  spread = each(10, 11)
  var meter = Meter.showing(off_by(0, 0), -500)
  for _ in 0..14 { meter.record(off_by(0, 0), -500 - spread) }
  expect meter.settled()?.is_steady == (spread == 10)
}

// Returns how far short of expected a briefing lets the average be. If it gives no figure, a
// trainee goes by the green.
fn advised_shortfall(briefing: Str) -> Int {
  10 * (briefing.cut_text("the average is within ").1?.cut_text(" dB").0.to_int() else 3)
}

test "a trainee who stops where Call-out's briefing says has a link that passes" {
  job = Job(:call_out, each(1..=6))
  goal = job.link.expected - advised_shortfall(job.lesson.briefing(job.route))
  known = job.link.known
  var rng = random.new(job.number), stops = 0
  for _ in 0..200 {
    // These setups are on both sides of the pass mark, and the tall masts sway the most.
    var setup = copy known
    setup.near.pan += rng.between(-3, 3)
    setup.near.tilt += rng.between(-2, 2)
    setup.far.pan += rng.between(-2, 2)
    setup.near.mast = rng.between(known.near.mast - 1, 15)
    setup.far.mast = rng.between(known.far.mast - 1, 15)

    var meter = Meter(job, setup)
    for _ in 0..60 {
      meter.take_reading(job, setup, rng.below(101) - rng.below(101))
      if meter.settled() is some(settled) and settled.average >= goal {
        expect job.link.signal(setup) >= job.link.pass_mark()
        stops += 1
      }
    }
  }

  expect stops > 100
}
