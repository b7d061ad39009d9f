// The signal meter. Its readings jitter around the true signal, and no verdict depends on them.
import ./controls { Setup }
import ./job { Job }

// This many readings fit on the meter's chart.
pub const memory = 150

// The meter averages this many readings, once the dishes have been still for that long.
const settling_count = 15

// A setup is called steady if those readings are all within 1 dB of each other.
const steady_spread = 10

// A random push on the needle, as a percentage of the most that it can jitter.
pub type Gust = Int where -100 <= it <= 100

// Returns how far a reading can be from the truth. Tall masts sway in the wind, and a weak signal
// is noisy.
fn jitter(job: Job, setup: Setup) -> Int {
  2 + job.lesson.wind * (2 + setup.total_mast() / 6) + job.link.losses(setup).total() / 60
}

// In any wind and on any masts, the meter is within 2.3 dB of the true signal, plus a sixtieth of
// what the link has lost.
pub spec fn could_read(job: Job, setup: Setup, level: Int) -> Bool {
  truth = job.link.signal(setup)
  (level - truth).abs() <= 23 + (job.link.expected - truth) / 60
}

fn reading(job: Job, setup: Setup, gust: Gust) -> Int {
  claim could_read(job, setup, result)
  claim if gust == 0 { result == job.link.signal(setup) }

  job.link.signal(setup) + jitter(job, setup) * gust / 100
}

// `still_count` is how many readings have been taken since anything moved.
pub type Meter {
  pub readonly readings: List<Int>,
  pub readonly peak: Int,
  setup: Setup,
  still_count: Int,
}
  claim 1 <= @readings.size <= memory
  claim @still_count >= 1 and @readings.size >= min(@still_count, memory)
  claim every level in @readings { level <= @peak }

// Every reading since anything moved could have come from this setup.
spec fn Meter.follows(self, job: Job, setup: Setup) -> Bool {
  @setup == setup and every i in max(@readings.size - @still_count, 0)..@readings.size {
    could_read(job, setup, @readings[i])
  }
}

// The meter takes its own readings, so that no view can hand it a level that the link didn't give.
pub fn Meter.new(job: Job, setup: Setup) -> Meter {
  claim result.follows(job, setup)

  Meter.showing(setup, reading(job, setup, 0))
}

pub fn Meter.take_reading(edit self, job: Job, setup: Setup, gust: Gust) {
  claim could_read(job, setup, @latest())
  claim if (old self).follows(job, old @setup) { @follows(job, setup) }
  claim @peak == max(old @peak, @latest())

  @record(setup, reading(job, setup, gust))
}

fn Meter.showing(setup: Setup, first: Int) -> Meter {
  Meter { readings: [first], peak: first, setup, still_count: 1 }
}

fn Meter.record(edit self, setup: Setup, level: Int) {
  if @readings.size == memory { _ = @readings.remove(0) }
  @readings.push(level)
  @peak = max(@peak, level)
  @still_count = if setup == @setup { @still_count + 1 } else { 1 }
  @setup = setup
}

pub fn Meter.latest(self) -> Int {
  claim every job: Job {
    if @follows(job, @setup) { could_read(job, @setup, result) }
  }

  @readings[@readings.size - 1]
}

pub data Settled { average: Int, is_steady: Bool }

// Returns none while the latest readings mix more than one setup.
pub fn Meter.settled(self) -> Settled? {
  claim (result is none) == (@still_count < settling_count)

  // A good reading from before a dish moved can't linger in the average.
  claim every job: Job {
    if @follows(job, @setup) and result is some(settled) {
      could_read(job, @setup, settled.average)
    }
  }

  if @still_count < settling_count { return none }
  recent = @readings[@readings.size - settling_count..]
  spread = (try recent.max()) - (try recent.min())
  average = (recent.sum() + settling_count / 2).floor_div(settling_count)
  Settled { average, is_steady: spread <= steady_spread }
}
