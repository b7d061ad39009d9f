// The screen after the trainee climbs down, which shows all that was hidden from them.
import ../progress
import ../rules/attempt { Attempt }
import ../rules/controls { End }
import ../rules/job { Job, number_after }
import ../rules/report
import ./banner { Banner }
import ./masthead { Masthead, Place }
import ./pattern { Legend, Pattern, SearchPath }
import ./replay { Replay }
import ./scene { Scene }
import ./scorecard { Awards, Budget }

// `children` are the ways on from here, and `current` is what the top bar marks.
pub view Debrief(job: Job, work: Attempt, note: Str, current: Place, children: view()) {
  // The verdict is on the final setup, while the pictures and figures follow the replay.
  var step = work.steps()
  live shown = work.trail[@step]
  final = work.setup()
  passed = job.link.passes(final)

  <Masthead current={current}/>
  <main class="workbench" class.passed={passed} class.failed={not passed} tabindex="-1" autofocus>
    <Banner
      title={report.headline(job, final)}
      note={note}
      text={report.explanation(job, work.trail)}
    >
      children()
    </Banner>
    <Scene job={job} setup={@shown} is_revealed={true}/>
    <div class="bench">
      <section class="panel middle" aria-label="Result">
        <Budget job={job} setup={@shown}/>
        <Replay link={job.link} trail={work.trail} step={edit @step}/>
        <Awards job={job} setup={final}/>
      </section>
      for end in End.all {
        <section class="panel {end.name}" aria-label="{job.town(end)} roof">
          <header>
            <h2>"{job.town(end)} dish"</h2>
            <span class="finding">{report.finding(job.link, @shown, end)}</span>
          </header>
          <div class="map">
            <Pattern true_aim={job.link.known.dish(end)}/>
            <SearchPath
              town={job.town(end)}
              trail={work.trail[..@step + 1]}
              end={end}
              true_aim={job.link.known.dish(end)}
            />
          </div>
          <Legend/>
        </section>
      }
    </div>
  </main>
}

pub view NextJobs(job: Job, passed: Bool) {
  next = if passed { job.lesson.next() } else { none }
  another = progress.book.fresh_job(job.lesson, number_after(job.number))

  <a class="button" class.primary={next is none} href="?lesson={job.lesson.name}&job={another}">
    "Another like this"
  </a>
  if next is some(lesson) {
    <a class="button primary" href={progress.lesson_link(lesson)}>"Next lesson"</a>
  }
}
