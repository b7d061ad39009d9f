// One visit to a job. It keeps the state of that visit, and so starts over with each job.
import ../rules/attempt { Attempt }
import ../rules/controls { End, Move }
import ../rules/job { Job }
import ../rules/meter { Meter, reading }
import ./gauge { Gauge }
import ./roof { Roof }
import ./scene { Scene }

const reading_interval = 100ms

pub view Workbench(job: Job) {
  var work = Attempt(job.start)
  var signal_meter = Meter(job.start, reading(job, job.start, 0))

  fn take_reading() {
    // Two dice make small gusts commoner than large ones.
    gust = Random.below(101) - Random.below(101)
    setup = @work.setup()
    @signal_meter.record(setup, reading(job, setup, gust))
  }

  fn step(end: End, move: Move) {
    @work.step(end, move)
    take_reading()
  }

  task watch_meter {
    loop {
      await sleep(reading_interval)
      take_reading()
    }
  }

  <main class="workbench">
    <h1>{job.lesson.title}</h1>
    <Scene job={job} setup={@work.setup()} shows_trees={false}/>
    <div class="bench">
      for end in End.all {
        <Roof
          end={end}
          town={job.town(end)}
          dish={@work.setup().dish(end)}
          on.move={step(end, value)}
        />
      }
      <section class="panel middle" aria-label="Signal meter">
        <Gauge meter={@signal_meter} link={job.link}/>
      </section>
    </div>
  </main>
}
