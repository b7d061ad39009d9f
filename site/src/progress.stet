// The trainee's logbook, which the browser keeps between visits.
import storage
import ./rules/controls { Setup }
import ./rules/job { Job }
import ./rules/logbook { Logbook }
import ./rules/verdict

live saved = storage.slot("logbook", Logbook())
pub live book = @saved.value

pub fn record(job: Job, setup: Setup) {
  stars = verdict.stars(job.link, setup).count()
  @saved.change(it => it.record(job.lesson, job.number, stars))
}
