import ./controls { Dish }
import ./samples { off_by }

test "a side lobe on a still day reads within 0.3 dB of the truth" {
  job = Job(:false_peak, 1)
  truth = job.link.expected - 110
  expect [-100, 0, 100].map(gust => reading(job, job.start, gust) - truth) == [-3, 0, 3]
}

test "a side lobe in a storm reads within 2.4 dB of the truth, even on the tallest masts" {
  job = Job(:call_out, 1)
  tall = job.link.with_true_aim(off_by(0, 0, masts: 15))
  lobe = Setup { ..tall, near: Dish { ..tall.near, pan: tall.near.pan + 10 } }
  expect job.link.pass_mark() == -480
  expect [-100, 0, 100].map(gust => reading(job, lobe, gust)) == [-584, -560, -536]
}

test "taller masts jitter more in the wind" {
  job = Job(:call_out, 1)
  expect jitter(job, job.link.with_true_aim(off_by(0, 0, masts: 13))) == 20
  expect jitter(job, job.link.with_true_aim(off_by(0, 0, masts: 15))) == 23
}

test "the meter settles on an average, and starts again when a dish moves" {
  var meter = Meter(off_by(5, 0), -900)
  for _ in 0..14 { meter.record(off_by(0, 0), -500) }
  expect meter.settled() is none
  meter.record(off_by(0, 0), -510)
  expect meter.settled() == Settled { average: -501, is_steady: true }
  meter.record(off_by(0, 0), -460)
  expect meter.settled() == Settled { average: -498, is_steady: false }
  meter.record(off_by(1, 0), -500)
  expect meter.settled() is none
}

test "the peak outlasts the chart" {
  var meter = Meter(off_by(0, 0), -400)
  for _ in 0..200 { meter.record(off_by(9, 0), -600) }
  expect meter.readings == List.filled(150, -600) and meter.peak == -400
}
