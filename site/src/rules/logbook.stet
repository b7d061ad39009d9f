// What a trainee has done in each lesson and each sign-off test.
import json { Json }
import time { Date }
import ./card { Card }
import ./controls { End, Move }
import ./job { JobNumber, last_number, number_after }
import ./lessons { Lesson }
import ./marks
import ./sign_off { Name, RoofIndex, SignOff, tested_lessons }
import ./verdict { StarCount }

// `debriefed` has the jobs whose answers have been shown, and `next_job` may be one of them.
data Entry { stars: StarCount = 0, next_job: JobNumber = 1, debriefed: Set<JobNumber> = Set() }
Entry is Json

// The entries are keyed by their lessons' names. The tests are kept with them, so that one save
// both finishes a test and debriefs its jobs. `hinted` has each test, begun or not, one of whose
// jobs has been given a hint.
pub type Logbook {
  entries: Map<Text, Entry> = Map(),
  pub readonly tests: Map<JobNumber, SignOff> = Map(),
  hinted: Set<JobNumber> = Set(),
}
  claim every number, sitting in @tests { sitting.number == number }
  claim every method { keeps_all_of(old self, self) }
  claim every method { keeps_every_test(old self, self) }
  claim every method { is_ready_only_if_earned(old self, self) }

pub Logbook is Json

// No star is lost, and no debrief or hint is forgotten.
spec fn keeps_all_of(was: Logbook, now: Logbook) -> Bool {
  every lesson: Lesson {
    now.stars(lesson) >= was.stars(lesson) and every number: JobNumber {
      (if was.is_debriefed(lesson, number) { now.is_debriefed(lesson, number) })
        and (if was.hinted.has(number) { now.hinted.has(number) })
    }
  }
}

// No test is lost, none changes what's settled in it, and one that's practice stays so.
spec fn keeps_every_test(was: Logbook, now: Logbook) -> Bool {
  every number: JobNumber {
    (if was.is_practice_test(number) { now.is_practice_test(number) })
      and (if was.tests.get(number) is some(earlier) {
        now.tests.get(number) is some(later) and later.continues(earlier)
      })
  }
}

// A test turns Ready only if it met both marks, and none of its jobs had had a debrief or a hint.
spec fn is_ready_only_if_earned(was: Logbook, now: Logbook) -> Bool {
  every number, sitting in now.tests {
    if sitting.finish?.outcome == :ready and was.tests.get(number) != sitting {
      marks.meets_both_marks(sitting.done_roofs())
        and not was.hinted.has(number)
        and every lesson: Lesson {
          lesson == :first_signal or not was.is_debriefed(lesson, number)
        }
    }
  }
}

pub fn Logbook.new() -> Logbook { Logbook {} }

fn Logbook.entry(self, lesson: Lesson) -> Entry { @entries.get(lesson.name) else Entry {} }

pub fn Logbook.stars(self, lesson: Lesson) -> StarCount { @entry(lesson).stars }

pub fn Logbook.is_debriefed(self, lesson: Lesson, number: JobNumber) -> Bool {
  // `entry` would copy the whole set, and this may be asked of every job in turn.
  @entries.get(lesson.name) is some(entry) and entry.debriefed.has(number)
}

fn Logbook.is_unfinished(self, number: JobNumber) -> Bool {
  @tests.get(number) is some(sitting) and sitting.finish is none
}

// The links skip debriefed jobs, and those of a test that a debrief would spoil.
spec fn Logbook.is_skipped(self, lesson: Lesson, number: JobNumber) -> Bool {
  @is_debriefed(lesson, number) or (lesson != :first_signal and @is_unfinished(number))
}

// Returns the first job that isn't skipped, counting on from `start`, with 1 after 9999.
pub fn Logbook.fresh_job(self, lesson: Lesson, start: JobNumber) -> JobNumber {
  spec any_left = any number: JobNumber { not @is_skipped(lesson, number) }
  claim if any_left { not @is_skipped(lesson, result) } else { result == start }

  // No fresh job is passed over.
  claim every number: JobNumber {
    if places_after(start, number) < places_after(start, result) { @is_skipped(lesson, number) }
  }

  debriefed = @entry(lesson).debriefed
  is_tested = tested_lessons.has(lesson)
  for number in start..=last_number {
    if not debriefed.has(number) and not (is_tested and @is_unfinished(number)) { return number }
  }

  for number in 1..start {
    if not debriefed.has(number) and not (is_tested and @is_unfinished(number)) { return number }
  }

  start
}

spec fn places_after(start: JobNumber, number: JobNumber) -> Int {
  (number - start).floor_mod(9999)
}

// Returns the job that the lesson's link leads to.
pub fn Logbook.next_job(self, lesson: Lesson) -> JobNumber {
  @fresh_job(lesson, @entry(lesson).next_job)
}

// Records a debrief. Returns false if the job has had one before, which makes this one practice.
pub fn Logbook.record(edit self, lesson: Lesson, number: JobNumber, stars: StarCount) -> Bool {
  claim result == not old @is_debriefed(lesson, number)
  claim if not result { identical(self, old self) }

  // A worse job never costs a star.
  claim if result { @stars(lesson) == max(old @stars(lesson), stars) }
  claim if result {
    @entry(lesson).next_job == if number == 9999 { 1 } else { number + 1 }
  }

  // This job is now debriefed, and no other has become so.
  claim every other: JobNumber {
    @is_debriefed(lesson, other) == (other == number or old @is_debriefed(lesson, other))
  }

  // The other lessons and the tests are left as they were.
  claim every other: Lesson { other == lesson or @entry(other) == old @entry(other) }
  claim identical(@tests, old @tests)

  if @is_debriefed(lesson, number) { return false }
  var entry = @entry(lesson)
  entry.stars = max(entry.stars, stars)
  entry.next_job = number_after(number)
  entry.debriefed.add(number)
  @entries[lesson.name] = entry
  true
}

// A hint gives away answers of the test that its job is in, so it counts against that test.
pub fn Logbook.record_hint(edit self, lesson: Lesson, number: JobNumber) {
  claim every other: JobNumber {
    @hinted.has(other) == (old @hinted.has(other) or (other == number and lesson != :first_signal))
  }

  // It costs no star, makes no job practice and moves no lesson's link.
  claim identical(@entries, old @entries) and identical(@tests, old @tests)

  if tested_lessons.has(lesson) { @hinted.add(number) }
}

fn Logbook.has_shown_any_of(self, number: JobNumber) -> Bool {
  claim result
    == (@hinted.has(number)
      or any lesson: Lesson { lesson != :first_signal and @is_debriefed(lesson, number) })

  @hinted.has(number) or tested_lessons.any(lesson => @is_debriefed(lesson, number))
}

// A test that hasn't been begun counts as practice if it would be.
pub fn Logbook.is_practice_test(self, number: JobNumber) -> Bool {
  if @tests.get(number)?.finish is some(finish) { return finish.outcome == :practice }
  @has_shown_any_of(number)
}

// Returns the test that the link "Sign-off" leads to.
pub fn Logbook.next_test(self) -> JobNumber {
  spec any_unfinished = any number: JobNumber { @is_unfinished(number) }
  spec any_fresh = any number: JobNumber { not @has_shown_any_of(number) }
  claim if any_unfinished {
    @is_unfinished(result) and every lower in 1..result { not @is_unfinished(lower) }
  } else if any_fresh {
    not @has_shown_any_of(result) and every lower in 1..result { @has_shown_any_of(lower) }
  } else {
    result == 1
  }

  for number in 1..=last_number {
    if @is_unfinished(number) { return number }
  }

  // This passes over the finished tests too, since their jobs have been debriefed.
  for number in 1..=last_number {
    if not @has_shown_any_of(number) { return number }
  }

  1
}

// Returns the test to offer someone who has landed in another trainee's.
pub fn Logbook.test_for_newcomer(self) -> JobNumber? {
  claim if result is some(number) { not @tests.has(number) and not @is_practice_test(number) }

  // No such test is passed over, and there's none only if none is left.
  claim every lower: JobNumber {
    if result is none or (result is some(number) and lower < number) {
      @tests.has(lower) or @is_practice_test(lower)
    }
  }

  for number in 1..=last_number {
    if not @tests.has(number) and not @has_shown_any_of(number) { return number }
  }

  none
}

// If another tab has begun the test already, its name stands.
pub fn Logbook.begin(edit self, number: JobNumber, name: Name) {
  claim @tests.get(number) == (old @tests.get(number) else SignOff(number, name))
  claim identical(@entries, old @entries)

  if not @tests.has(number) { @tests[number] = SignOff(number, name) }
}

pub fn Logbook.step(edit self, number: JobNumber, roof: RoofIndex, end: End, move: Move) {
  claim identical(@entries, old @entries)

  if edit @tests.get(number) is some(sitting) { sitting.step(roof, end, move) }
}

pub fn Logbook.lock_off(edit self, number: JobNumber, roof: RoofIndex) {
  claim identical(@entries, old @entries)

  if edit @tests.get(number) is some(sitting) { sitting.lock_off(roof) }
}

pub fn Logbook.hand_in(edit self, number: JobNumber, roof: RoofIndex, card: Card, day: Date) {
  // Finishing debriefs the test's five jobs, and an earlier card debriefs none.
  claim every lesson: Lesson {
    finishes = old @is_unfinished(number) and not @is_unfinished(number)
    every other: JobNumber {
      @is_debriefed(lesson, other)
        == (old @is_debriefed(lesson, other)
          or (finishes and other == number and lesson != :first_signal))
    }
  }

  // No lesson gets a star, and no lesson's link starts counting anywhere new.
  claim every lesson: Lesson {
    @stars(lesson) == old @stars(lesson) and @entry(lesson).next_job == old @entry(lesson).next_job
  }

  // The test's own debriefs don't make it practice.
  claim @is_practice_test(number) == old @is_practice_test(number)

  if not @is_unfinished(number) { return }
  is_practice = @is_practice_test(number)
  if edit @tests.get(number) is some(sitting) { sitting.hand_in(roof, card, day, is_practice) }
  if @is_unfinished(number) { return }
  debrief_test(edit @entries, number)
}

fn debrief_test(edit entries: Map<Text, Entry>, number: JobNumber) {
  for at, lesson in tested_lessons {
    // The lessons that are done are those numbered 1 to `at`, since First signal is 0.
    invariant every other: Lesson {
      was = (old entries).get(other.name) else Entry {}
      now = entries.get(other.name) else Entry {}
      now.stars == was.stars and now.next_job == was.next_job and every job: JobNumber {
        now.debriefed.has(job)
          == (was.debriefed.has(job) or (job == number and 1 <= Int(other) <= at))
      }
    }

    entries.get_or_insert(lesson.name, Entry {}).debriefed.add(number)
  }
}

// Whatever is recorded in between, a job's second debrief changes no lesson's stars.
pub proof fn a_job_earns_stars_only_once(
  book: Logbook,
  lesson: Lesson,
  number: JobNumber,
  first: StarCount,
  between: (Lesson, JobNumber, StarCount),
  second: StarCount,
) {
  spec before = book.after(lesson, number, first).after(between.0, between.1, between.2)
  claim every other: Lesson {
    before.after(lesson, number, second).stars(other) == before.stars(other)
  }
}

// Only the claim above uses this, since a claim can't call a method that edits.
fn Logbook.after(self, lesson: Lesson, number: JobNumber, stars: StarCount) -> Logbook {
  var book = self
  _ = book.record(lesson, number, stars)
  book
}

test "each lesson keeps its best stars, and moves on from its latest job" {
  var book = Logbook()
  expect book.record(:ridge, 4, 2)
  expect book.record(:ridge, 5, 0)
  expect not book.record(:ridge, 4, 3)
  expect book.stars(:ridge) == 2 and book.next_job(:ridge) == 6
  expect book.stars(:call_out) == 0 and book.next_job(:call_out) == 1
}

test "the last fresh job is found, and once it's gone the count stays where it began" {
  var entry = Entry { next_job: 8 }
  for number in 1..=9999 {
    if number != 7 { entry.debriefed.add(number) }
  }

  var book = Logbook { entries: Map.of([entry], it => ("ridge", it)) }
  expect book.next_job(:ridge) == 7
  expect book.record(:ridge, 7, 0)
  expect book.next_job(:ridge) == 8 and book.fresh_job(:ridge, 500) == 500
}
