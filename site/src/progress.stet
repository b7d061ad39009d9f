// The trainee's logbook, which the browser keeps between visits.
import storage
import ./rules/controls { Setup }
import ./rules/job { Job }
import ./rules/lessons { Lesson }
import ./rules/logbook { Logbook }
import ./rules/verdict

live saved = storage.slot("logbook", Logbook())
pub live book = @saved.value

pub fn lesson_link(lesson: Lesson) -> Href { "?lesson={lesson.name}&job={@book.next_job(lesson)}" }

// Returns false if the job has been debriefed before, even in a tab that this one hasn't heard.
pub fn record(job: Job, setup: Setup) -> Bool {
  stars = verdict.stars(job.link, setup).count()
  @saved.change(it => it.record(job.lesson, job.number, stars))
}
