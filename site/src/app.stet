// A trainer for aiming both ends of a rooftop radio link. The address names the job, so that a
// whole class can be given the same one.
import ./rules/job { Job, JobNumber }
import ./rules/lessons { Lesson }
import ./views/workbench { Workbench }

view Trainer(lesson: Lesson = :first_signal, job: JobNumber = 1) at "/" {
  live current = Job(lesson, job)

  <title>"{lesson.title} · Aiming a Wireless Dish"</title>
  <Workbench key="{lesson.name} {job}" job={@current}/>
}

view NotFound() at else {
  <title>"No such job · Aiming a Wireless Dish"</title>
  <main class="flow narrow">
    <h1>"There's no job at this address"</h1>
    <p><a href="/">"Start with the first lesson"</a></p>
  </main>
}
