// One visit to a job. It keeps the state of that visit, and so starts over with each job.
import ../rules/job { Job }
import ../rules/meter { Meter, reading }
import ./gauge { Gauge }
import ./scene { Scene }

const reading_interval = 100ms

pub view Workbench(job: Job) {
  var signal_meter = Meter(job.start, reading(job, job.start, 0))

  fn take_reading() {
    // Two dice make small gusts commoner than large ones.
    gust = Random.below(101) - Random.below(101)
    @signal_meter.record(job.start, reading(job, job.start, gust))
  }

  task watch_meter {
    loop {
      await sleep(reading_interval)
      take_reading()
    }
  }

  <main class="workbench">
    <h1>{job.lesson.title}</h1>
    <Scene job={job} setup={job.start} shows_trees={false}/>
    <div class="bench">
      <section class="panel middle" aria-label="Signal meter">
        <Gauge meter={@signal_meter} link={job.link}/>
      </section>
    </div>
  </main>
}
