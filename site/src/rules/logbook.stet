// What a trainee has done in each lesson.
import json { Json }
import ./job { JobNumber, number_after }
import ./lessons { Lesson }
import ./verdict { StarCount }

data Entry { stars: StarCount = 0, next_job: JobNumber = 1 }
Entry is Json

// The entries are keyed by their lessons' names.
pub type Logbook { entries: Map<Text, Entry> = Map() }
pub Logbook is Json

pub fn Logbook.new() -> Logbook { Logbook {} }

fn Logbook.entry(self, lesson: Lesson) -> Entry { @entries.get(lesson.name) else Entry {} }

pub fn Logbook.stars(self, lesson: Lesson) -> StarCount { @entry(lesson).stars }
pub fn Logbook.next_job(self, lesson: Lesson) -> JobNumber { @entry(lesson).next_job }

pub fn Logbook.record(edit self, lesson: Lesson, number: JobNumber, stars: StarCount) {
  // A worse job never costs a star.
  claim @stars(lesson) == max(old @stars(lesson), stars)
  claim @next_job(lesson) == if number == 9999 { 1 } else { number + 1 }

  // The other lessons are left as they were.
  claim every other: Lesson { other == lesson or @entry(other) == old @entry(other) }

  @entries[lesson.name] = Entry {
    stars: max(@stars(lesson), stars),
    next_job: number_after(number),
  }
}

// Whatever is recorded in between, a job's second debrief changes no lesson's stars.
pub proof fn a_job_earns_stars_only_once(
  book: Logbook,
  lesson: Lesson,
  number: JobNumber,
  first: StarCount,
  between: (Lesson, JobNumber, StarCount),
  second: StarCount,
) {
  spec before = book.after(lesson, number, first).after(between.0, between.1, between.2)
  claim every other: Lesson { before.after(lesson, number, second).stars(other) == before.stars(other) }
}

spec fn Logbook.after(self, lesson: Lesson, number: JobNumber, stars: StarCount) -> Logbook {
  var book = self
  book.record(lesson, number, stars)
  book
}

test "each lesson keeps its best stars, and moves on from its latest job" {
  var book = Logbook()
  book.record(:ridge, 4, 2)
  book.record(:ridge, 5, 0)
  expect book.stars(:ridge) == 2 and book.next_job(:ridge) == 6
  expect book.stars(:call_out) == 0 and book.next_job(:call_out) == 1
}
