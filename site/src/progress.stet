// The trainee's logbook, which the browser keeps between visits.
import locale
import storage
import ./rules/card { Card }
import ./rules/controls { End, Move, Setup }
import ./rules/job { Job, JobNumber }
import ./rules/lessons { Lesson }
import ./rules/logbook { Logbook }
import ./rules/sign_off { Name, RoofIndex }
import ./rules/verdict

live saved = storage.slot("logbook", Logbook())
pub live book = @saved.value

pub fn lesson_link(lesson: Lesson) -> Href { "?lesson={lesson.name}&job={@book.next_job(lesson)}" }

pub fn test_link(number: JobNumber) -> Href { "?test={number}" }

pub live sign_off_link = test_link(@book.next_test())

// Returns false if the job has been debriefed before, even in a tab that this one hasn't heard.
pub fn record(job: Job, setup: Setup) -> Bool {
  stars = verdict.stars(job.link, setup).count()
  @saved.change(it => it.record(job.lesson, job.number, stars))
}

pub fn record_hint(job: Job) { @saved.change(it => it.record_hint(job.lesson, job.number)) }

pub fn begin_test(number: JobNumber, name: Name) { @saved.change(it => it.begin(number, name)) }

pub fn step(number: JobNumber, roof: RoofIndex, end: End, move: Move) {
  @saved.change(it => it.step(number, roof, end, move))
}

pub fn lock_off(number: JobNumber, roof: RoofIndex) {
  @saved.change(it => it.lock_off(number, roof))
}

pub fn hand_in(number: JobNumber, roof: RoofIndex, card: Card) {
  today = locale.local_date(Clock.now()) else panic("the device's clock gives no date")
  @saved.change(it => it.hand_in(number, roof, card, today))
}
