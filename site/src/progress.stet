// The trainee's logbook, which the browser keeps between visits.
import json
import locale
import storage
import ./rules/card { Card }
import ./rules/controls { End, Move, Setup }
import ./rules/job { Job, JobNumber }
import ./rules/lessons { Lesson }
import ./rules/logbook { Logbook }
import ./rules/sign_off { Name, RoofIndex }
import ./rules/verdict { StarCount }

const storage_key = "logbook"

live saved = storage.slot(storage_key, Logbook())
pub live book = @saved.value

pub fn lesson_link(lesson: Lesson) -> Href { "?lesson={lesson.name}&job={@book.next_job(lesson)}" }

pub fn test_link(number: JobNumber) -> Href { "?test={number}" }

pub live sign_off_link = test_link(@book.next_test())

// The changes that stand even if they can't be saved.
type Change =
  | debrief(Lesson, JobNumber, StarCount)
  | hint(Lesson, JobNumber)
  | step(JobNumber, RoofIndex, End, Move)

// While the slot can't save, these are the changes since it last did.
var unsaved: List<Change> = []

fn note(change: Change) {
  if not @saved.has_failed { @unsaved.clear() }
  @unsaved.push(change)
}

// Returns false if the job has been debriefed before, even in a tab that this one hasn't heard.
pub fn record(job: Job, setup: Setup) -> Bool {
  stars = verdict.stars(job.link, setup).count()
  note(:debrief(job.lesson, job.number, stars))
  @saved.change(it => it.record(job.lesson, job.number, stars))
}

pub fn record_hint(job: Job) {
  note(:hint(job.lesson, job.number))
  @saved.change(it => it.record_hint(job.lesson, job.number))
}

pub fn step(number: JobNumber, roof: RoofIndex, end: End, move: Move) {
  note(:step(number, roof, end, move))
  @saved.change(it => it.step(number, roof, end, move))
}

// A slot with unsaved changes never saves again once another tab has. So this makes those changes
// afresh, to whatever is stored now.
fn catch_up() {
  var newest = json.try_decode<Logbook>(Storage.get(:local, storage_key) else "") else Logbook()
  for change in @unsaved {
    match change {
      :debrief(lesson, number, stars) => _ = newest.record(lesson, number, stars)
      :hint(lesson, number) => newest.record_hint(lesson, number)
      :step(number, roof, end, move) => newest.step(number, roof, end, move)
    }
  }

  @saved.set(newest)
}

// Makes a change that no reload may undo. Returns false, without making it, if it can't be saved.
fn settle(make_change: pure fn(edit Logbook)) -> Bool {
  if @saved.has_failed { catch_up() }
  if @saved.has_failed { return false }
  @unsaved.clear()

  before = @saved.change(it => {
    was = copy it
    make_change(edit it)
    was
  })

  if not @saved.has_failed { return true }

  // The slot would show the change anyway, and save it along with the next one.
  @saved.change(it => it = copy before)
  false
}

pub fn begin_test(number: JobNumber, name: Name) -> Bool { settle(it => it.begin(number, name)) }

pub fn lock_off(number: JobNumber, roof: RoofIndex) -> Bool {
  settle(it => it.lock_off(number, roof))
}

pub fn hand_in(number: JobNumber, roof: RoofIndex, card: Card) -> Bool {
  today = locale.local_date(Clock.now()) else panic("the device's clock gives no date")
  settle(it => it.hand_in(number, roof, card, today))
}
