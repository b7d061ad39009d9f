// The screen where the trainee works, with both roofs and the meter.
import router
import widgets/dialog
import widgets/shortcuts
import ../rules/attempt { Attempt }
import ../rules/chalk { Chalk }
import ../rules/controls { Dish, End, Move, Setup }
import ../rules/hint { hint_words }
import ../rules/job { Job }
import ../rules/lessons { test_briefing }
import ../rules/meter { Meter }
import ../rules/units { dbm }
import ./banner { Banner }
import ./double_press
import ./field_card { FieldCardButton }
import ./gauge { Gauge }
import ./hint_line { HintLine }
import ./keys
import ./masthead { Masthead, Place }
import ./name_tag { NameTag }
import ./pattern { Pattern }
import ./practice_notice { PracticeNotice }
import ./roof { Roof }
import ./save_refusal { SaveRefusal }
import ./scene { Scene }
import ./slate { Slate }

const reading_interval = 100ms
const swing_interval = 50ms

const practice_briefing: Text = "This is practice, with the patterns showing, and earns no stars. "
  + "Swing through the rings, and see how the meter rises and dips on the way to the main beam."

// A test's roof names no lesson and has no patterns or hints, even if the test is practice.
pub type Purpose = lesson | practice | test_roof(heading: Text, name: Text, is_practice: Bool)

// `unsaved_tries` counts the lock-offs of a test's roof that couldn't be saved.
pub view Rooftops(
  job: Job,
  work: Attempt,
  purpose: Purpose,
  unsaved_tries: Int = 0,
  on.step: (End, Move),
  on.hint,
  on.climb_down,
) {
  var signal_meter = Meter(job, work.setup())
  var chalks = [Chalk(), Chalk()]
  var keyboard = shortcuts.Listener()

  // The keys work the dish that the trainee last turned to, even if the other is still swinging.
  var active = End.near

  // A dish that's been sent somewhere by the pointer gets there a step at a time.
  var swing: (End, Dish)? = none

  // The hint's words aren't kept, so they can't fall behind the dishes.
  var shows_hint = false

  fn take_reading(setup: Setup) {
    // Two dice make small gusts commoner than large ones.
    gust = Random.below(101) - Random.below(101)
    @signal_meter.take_reading(job, setup, gust)
  }

  fn step(end: End, move: Move) {
    // `work` won't have this step until it's next drawn.
    setup = work.setup().after(end, move)

    // A push against a stop isn't a step.
    if setup != work.setup() { @shows_hint = false }
    on.step((end, move))
    take_reading(setup)
    @chalks[Int(end)].mark(setup, end, @signal_meter.latest())
  }

  fn nudge(end: End, move: Move) {
    @active = end
    @swing = none
    step(end, move)
  }

  fn aim(end: End, goal: Dish?) {
    @active = end
    @swing = goal.map(dish => (end, dish))
  }

  fn ask_for_hint() {
    @swing = none
    on.hint()
    @shows_hint = true
  }

  fn press(event: KeyEvent) {
    if ask_to_leave.running { return }
    pressed = @keyboard.press(event, keys.commands) else return
    match pressed {
      :go_to(end) => @active = end
      :nudge(move) => nudge(@active, move)
    }
  }

  fn protect_search(place: Place, click: PointerEvent) {
    if purpose != :lesson { return }
    if place == :lesson(job.lesson) {
      click.prevent_default()
    } else if work.steps() > 0 {
      click.prevent_default()
      ask_to_leave(place)
    }
  }

  action ask_to_leave(place: Place) {
    skip if running

    is_leaving = await dialog.confirm(
      "Leave this job?",
      detail: "Your search on job {job.number} will be lost.",
      accept: "Leave",
      decline: "Stay",
      is_destructive: true,
    )
    if is_leaving { router.push(place.link()) }
  }

  task swing_dish {
    run while @swing is not none

    while @swing is some((end, goal)) and work.setup().dish(end).move_toward(goal) is some(move) {
      reached = work.setup().after(end, move)
      step(end, move)
      await sleep(swing_interval)

      // A test's tabs share one search, and two swings would pull against each other for ever.
      if work.setup() != reached { break }
    }

    @swing = none
  }

  task watch_meter {
    loop {
      await sleep(reading_interval)
      take_reading(work.setup())
    }
  }

  is_test = purpose is :test_roof(_, _, _)
  figures = "Expect {dbm(job.link.expected)} · Passes at {dbm(job.link.pass_mark())}"

  // The masthead is inside this, so that the keys work with the focus on one of its links too.
  <div on.keydown={press(event)} on.mount={double_press.drop_second_half()}>
    <Masthead
      current={if is_test { :sign_off } else { :lesson(job.lesson) }}
      on.follow={protect_search(value.0, value.1)}
    />
    <main class="workbench" tabindex="-1" autofocus>
      if purpose is :test_roof(_, name, _) { <NameTag name={name}/> }
      <Banner
        title={if purpose is :test_roof(heading, _, _) { heading } else { job.lesson.title }}
        note={if is_test { figures } else { "Job {job.number} · {figures}" }}
        text={match purpose {
          :lesson => job.lesson.briefing(job.route)
          :practice => practice_briefing
          :test_roof(_, _, _) => test_briefing
        }}
      >
        <FieldCardButton/>
        if not is_test {
          <button on.click={ask_for_hint()}>"Hint"</button>
          <HintLine line={if @shows_hint { hint_words(job, work.setup()) } else { none }}/>
        }
        <button class="primary" on.click={on.climb_down()}>"Lock off and climb down"</button>
      </Banner>
      <SaveRefusal tries={unsaved_tries}/>
      if purpose is :test_roof(_, _, true) { <PracticeNotice/> }
      <Scene job={job} setup={work.setup()} is_revealed={false}/>
      <div class="bench">
        for end in End.all {
          (town, dish) = (job.town(end), work.setup().dish(end))
          <Roof
            end={end}
            town={town}
            dish={dish}
            has_keys={@active == end}
            on.move={nudge(end, value)}
          >
            <div class="map">
              if purpose == :practice { <Pattern true_aim={job.link.known.dish(end)}/> }
              <Slate town={town} dish={dish} chalk={@chalks[Int(end)]} on.aim={aim(end, value)}/>
            </div>
          </Roof>
        }
        <section class="panel middle" aria-label="Signal meter">
          <Gauge meter={@signal_meter} link={job.link}/>
        </section>
      </div>
    </main>
    <dialog.ConfirmDialog/>
  </div>
}
