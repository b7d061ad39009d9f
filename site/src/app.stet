// A trainer for aiming both ends of a rooftop radio link. The address names the job, so that a
// whole class can be given the same one.
import router
import ./beeper { Speaker, WebAudio }
import ./copier { BrowserClipboard, Copier }
import ./progress
import ./rules/address
import ./rules/attempt { Attempt }
import ./rules/job { Job, JobNumber }
import ./rules/lessons { Lesson }
import ./views/debrief { Debrief, NextJobs }
import ./views/no_job { NoJob, NoTest }
import ./views/rooftops { Rooftops }
import ./views/sitting { Sitting }

with Speaker = WebAudio {}
with Copier = BrowserClipboard {}

// The router would give a parameter that it can't read its default, so this reads the words itself.
view Trainer() at "/" {
  (lesson_word, job_word) = (router.query("lesson"), router.query("job"))

  if router.query("test") is some(test_word) {
    match address.read_test(test_word, lesson_word, job_word) {
      :names(number) => <Sitting key={number} number={number}/>
      :wrong(slips) => <NoTest slips={slips}/>
    }
    return
  }
  match address.read(lesson_word, job_word) {
    :names(lesson, number) => <OpenJob
      key="{lesson.name} {number else 0}"
      lesson={lesson}
      number={number}
    />
    :wrong(slips) => <NoJob slips={slips}/>
  }
}

// With no number, this opens the job that the lesson's link leads to. It chooses just once, since
// the link moves on at any tab's debrief.
view OpenJob(lesson: Lesson, number: JobNumber?) {
  var job = Job(lesson, number else progress.book.next_job(lesson))

  <title>"{lesson.title} · Aiming a Wireless Dish"</title>
  <Visit job={@job}/>
}

// This keeps the work on one job, and starts over with the next.
view Visit(job: Job) {
  var work = Attempt(job.start)
  var is_on_roof = true

  // Once a debrief has shown the answer, more work on the same job is only practice. The roof goes
  // by the logbook too. The debrief can't, since the logbook has even the first one as it shows.
  var is_practice = false
  live is_debriefed = progress.book.is_debriefed(job.lesson, job.number)

  fn climb_down() {
    @is_on_roof = false
    if not @is_practice { @is_practice = not progress.record(job, @work.setup()) }
  }

  fn climb_up() {
    @is_on_roof = true
    @is_practice = true
  }

  if @is_on_roof {
    <Rooftops
      job={job}
      work={@work}
      purpose={if @is_practice or @is_debriefed { :practice } else { :lesson }}
      on.step={@work.step(value.0, value.1)}
      on.hint={progress.record_hint(job)}
      on.climb_down={climb_down()}
    />
  } else {
    note: Text = if @is_practice {
      "Practice, so the stars aren't kept"
    } else {
      "{job.lesson.title}, job {job.number}"
    }
    <Debrief job={job} work={@work} note={note} current={:lesson(job.lesson)}>
      <button on.click={climb_up()}>"Climb back up"</button>
      <NextJobs job={job} passed={job.link.passes(@work.setup())}/>
    </Debrief>
  }
}

view NotFound() at else {
  <title>"No such job · Aiming a Wireless Dish"</title>
  <main class="flow narrow">
    <h1>"There's no job at this address"</h1>
    <p><a href="/">"Start with the first lesson"</a></p>
  </main>
}
