// Chooses the page of a sign-off test. It goes by the logbook alone, so every tab shows the same
// one.
import router
import ../progress
import ../rules/address
import ../rules/job { JobNumber }
import ../rules/sign_off { RoofIndex, SignOff, roof_heading }
import ./debrief { Debrief }
import ./job_card { JobCard }
import ./opening { Opening }
import ./result { ResultSheet }
import ./rooftops { Rooftops }

pub view Sitting(number: JobNumber) {
  live is_practice = progress.book.is_practice_test(number)

  <title>"Test {number} · Aiming a Wireless Dish"</title>
  if progress.book.tests.get(number) is some(sitting) {
    match sitting.stage() {
      :on_roof(roof) => <TestRoof
        key={roof}
        sitting={sitting}
        roof={roof}
        is_practice={@is_practice}
      />
      :at_card(roof) => <JobCard
        key={roof}
        sitting={sitting}
        roof={roof}
        is_practice={@is_practice}
      />
      :finished(finish) => if address.read_roof(router.query("roof")) is some(roof) {
        <RoofDebrief key={roof} sitting={sitting} roof={roof} is_practice={@is_practice}/>
      } else {
        <ResultSheet sitting={sitting} finish={finish}/>
      }
    }
  } else {
    <Opening number={number} is_practice={@is_practice}/>
  }
}

view TestRoof(sitting: SignOff, roof: RoofIndex, is_practice: Bool) {
  var job = sitting.job(roof)
  var unsaved_tries = 0
  live work = sitting.work(roof)

  <Rooftops
    job={@job}
    work={@work}
    purpose={:test_roof(roof_heading(sitting.number, roof), sitting.name, is_practice)}
    unsaved_tries={@unsaved_tries}
    on.step={progress.step(sitting.number, roof, value.0, value.1)}
    on.climb_down={if not progress.lock_off(sitting.number, roof) { @unsaved_tries += 1 }}
  />
}

// The roof is locked off for good, so practice starts the job afresh at its own address.
view RoofDebrief(sitting: SignOff, roof: RoofIndex, is_practice: Bool) {
  var job = sitting.job(roof)
  var work = sitting.work(roof)
  note = "{roof_heading(sitting.number, roof)} · {@job.lesson.title}"

  <Debrief
    job={@job}
    work={@work}
    note={if is_practice { "{note} · Practice" } else { note }}
    current={:sign_off}
  >
    <a class="button" href="?lesson={@job.lesson.name}&job={@job.number}">"Practise this job"</a>
    <a class="button primary" href={progress.test_link(sitting.number)}>"Back to the sheet"</a>
  </Debrief>
}
