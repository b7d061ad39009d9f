// The screens for an address with a slip in it.
import ../progress
import ../rules/address { Slips, TestSlips }
import ../rules/job { last_number }
import ../rules/lessons { Lesson }

pub view NoJob(slips: Slips) {
  names = Lesson.all.map(lesson => lesson.name).join(", ")

  <title>"No such job · Aiming a Wireless Dish"</title>
  <main class="flow narrow">
    <h1>"There's no job at this address"</h1>
    if slips.in_lesson {
      <p class="slip">
        <strong>"The lesson is wrong. "</strong>
        "It must be one of these, in small letters: {names}."
      </p>
    }
    if slips.in_job {
      <p class="slip">
        <strong>"The job is wrong. "</strong>"It must be a number from 1 to {last_number}."
      </p>
    }
    <WaysOut/>
  </main>
}

pub view NoTest(slips: TestSlips) {
  <title>"No such test · Aiming a Wireless Dish"</title>
  <main class="flow narrow">
    <h1>"There's no test at this address"</h1>
    if slips.in_number {
      <p class="slip">"The test must be a number from 1 to {last_number}."</p>
    }
    if slips.is_mixed {
      <p class="slip">"A test can't come with a lesson or a job. Give one or the other."</p>
    }
    <WaysOut/>
  </main>
}

view WaysOut() {
  <p>"Mend the address, or go to your next job in a lesson:"</p>
  <ul>
    for lesson in Lesson.all {
      <li><a href={progress.lesson_link(lesson)}>{lesson.title}</a></li>
    }
  </ul>
}
