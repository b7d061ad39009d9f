// What a trainee has done in each lesson.
import json { Json }
import ./job { JobNumber, last_number, number_after }
import ./lessons { Lesson }
import ./verdict { StarCount }

// `debriefed` has the jobs whose answers have been shown, and `next_job` may be one of them.
data Entry { stars: StarCount = 0, next_job: JobNumber = 1, debriefed: Set<JobNumber> = Set() }
Entry is Json

// The entries are keyed by their lessons' names.
pub type Logbook { entries: Map<Text, Entry> = Map() }
  claim every method { keeps_all_of(old self, self) }

pub Logbook is Json

// No star is lost, and no debrief is forgotten.
spec fn keeps_all_of(was: Logbook, now: Logbook) -> Bool {
  every lesson: Lesson {
    now.stars(lesson) >= was.stars(lesson) and every number: JobNumber {
      if was.is_debriefed(lesson, number) { now.is_debriefed(lesson, number) }
    }
  }
}

pub fn Logbook.new() -> Logbook { Logbook {} }

fn Logbook.entry(self, lesson: Lesson) -> Entry { @entries.get(lesson.name) else Entry {} }

pub fn Logbook.stars(self, lesson: Lesson) -> StarCount { @entry(lesson).stars }

pub fn Logbook.is_debriefed(self, lesson: Lesson, number: JobNumber) -> Bool {
  @entry(lesson).debriefed.has(number)
}

// Returns the first job that hasn't been debriefed, counting on from `start`, with 1 after 9999.
pub fn Logbook.fresh_job(self, lesson: Lesson, start: JobNumber) -> JobNumber {
  spec any_left = any number: JobNumber { not @is_debriefed(lesson, number) }
  claim if any_left { not @is_debriefed(lesson, result) } else { result == start }

  // No fresh job is passed over.
  claim every number: JobNumber {
    if places_after(start, number) < places_after(start, result) { @is_debriefed(lesson, number) }
  }

  debriefed = @entry(lesson).debriefed
  for number in start..=last_number {
    if not debriefed.has(number) { return number }
  }

  for number in 1..start {
    if not debriefed.has(number) { return number }
  }

  start
}

spec fn places_after(start: JobNumber, number: JobNumber) -> Int {
  (number - start).floor_mod(9999)
}

// Returns the job that the lesson's link leads to.
pub fn Logbook.next_job(self, lesson: Lesson) -> JobNumber {
  @fresh_job(lesson, @entry(lesson).next_job)
}

// Records a debrief. Returns false if the job has had one before, which makes this one practice.
pub fn Logbook.record(edit self, lesson: Lesson, number: JobNumber, stars: StarCount) -> Bool {
  claim result == not old @is_debriefed(lesson, number)
  claim if not result { identical(self, old self) }

  // A worse job never costs a star.
  claim if result { @stars(lesson) == max(old @stars(lesson), stars) }
  claim if result {
    @entry(lesson).next_job == if number == 9999 { 1 } else { number + 1 }
  }

  // This job is now debriefed, and no other has become so.
  claim every other: JobNumber {
    @is_debriefed(lesson, other) == (other == number or old @is_debriefed(lesson, other))
  }

  // The other lessons are left as they were.
  claim every other: Lesson { other == lesson or @entry(other) == old @entry(other) }

  if @is_debriefed(lesson, number) { return false }
  var entry = @entry(lesson)
  entry.stars = max(entry.stars, stars)
  entry.next_job = number_after(number)
  entry.debriefed.add(number)
  @entries[lesson.name] = entry
  true
}

// Whatever is recorded in between, a job's second debrief changes no lesson's stars.
pub proof fn a_job_earns_stars_only_once(
  book: Logbook,
  lesson: Lesson,
  number: JobNumber,
  first: StarCount,
  between: (Lesson, JobNumber, StarCount),
  second: StarCount,
) {
  spec before = book.after(lesson, number, first).after(between.0, between.1, between.2)
  claim every other: Lesson {
    before.after(lesson, number, second).stars(other) == before.stars(other)
  }
}

// Only the claim above uses this, since a claim can't call a method that edits.
fn Logbook.after(self, lesson: Lesson, number: JobNumber, stars: StarCount) -> Logbook {
  var book = self
  _ = book.record(lesson, number, stars)
  book
}

test "each lesson keeps its best stars, and moves on from its latest job" {
  var book = Logbook()
  expect book.record(:ridge, 4, 2)
  expect book.record(:ridge, 5, 0)
  expect not book.record(:ridge, 4, 3)
  expect book.stars(:ridge) == 2 and book.next_job(:ridge) == 6
  expect book.stars(:call_out) == 0 and book.next_job(:call_out) == 1
}

test "the last fresh job is found, and once it's gone the count stays where it began" {
  var entry = Entry { next_job: 8 }
  for number in 1..=9999 {
    if number != 7 { entry.debriefed.add(number) }
  }

  var book = Logbook { entries: Map.of([entry], it => ("ridge", it)) }
  expect book.next_job(:ridge) == 7
  expect book.record(:ridge, 7, 0)
  expect book.next_job(:ridge) == 8 and book.fresh_job(:ridge, 500) == 500
}
