import ./ground { room_needed }

test "a job starts out failing, and whole steps lead to a pass" (
  lesson: Lesson,
  number: JobNumber,
) {
  job = Job(lesson, number)
  expect not job.link.passes(job.start)

  var setup = job.start
  for end in End.all {
    while setup.dish(end).move_toward(job.link.known.dish(end)) is some(move) {
      setup = setup.after(end, move)
    }
  }

  expect job.link.signal(setup) == job.link.expected
}

test "the first lesson leaves only the near dish to aim" (number: JobNumber) {
  job = Job(:first_signal, number)
  losses = job.link.losses(job.start)
  expect losses.near >= 100 and losses.far == 0 and losses.ground == 0
}

test "no single step improves on the false peak" (number: JobNumber, end: End) {
  job = Job(:false_peak, number)
  signal = job.link.signal(job.start)
  expect signal == job.link.expected - 110
  for move in [controls.Move.left, :right, :up, :down] {
    expect job.link.signal(job.start.after(end, move)) < signal
  }
}

test "no aim gets past a ridge with the starting masts" (number: JobNumber, is_wooded: Bool) {
  job = Job(if is_wooded { :old_survey } else { :ridge }, number)
  expect not job.link.passes(job.link.with_true_aim(job.start))
}

test "the old survey looks clear without its trees" (number: JobNumber) {
  expect Job(:old_survey, number).link.terrain.without_trees().loss(3, 3) == 0
}

test "the false peak is at either end" {
  at_near = List
    .filled_by(40, i => Job(:false_peak, i + 1))
    .count(job => job.link.losses(job.start).near > 0)
  expect 10 <= at_near <= 30
}

test "the expected signal falls by 6 dB when the path doubles" {
  expect free_space_signal(3000) == -390 and free_space_signal(6000) == -450
}

expect number_after(1) == 2 and number_after(9999) == 1

test "every job that has a number can be made, and needs work" {
  set_time_limit(120s)
  lesson = Lesson.all[each(0..6)]
  for number in 1..=last_number {
    job = Job(lesson, number)
    expect job.link.passes(job.link.known) and not job.link.passes(job.start)
    expect job.lesson == lesson and job.number == number
  }
}

// The promises about the ground cover only the posts that a link has, with the room that each
// names.
test "every job is surveyed from end to end, with the room that its length calls for" {
  set_time_limit(120s)
  lesson = Lesson.all[each(0..6)]
  for number in 1..=last_number {
    link = Job(lesson, number).link
    terrain = link.terrain
    expect 3000 <= terrain.metres <= 7000 and terrain.posts.size == 81
    expect link.expected == free_space_signal(terrain.metres)
    for station, post in terrain.posts {
      expect post.station == station and post.room == room_needed(terrain.metres, station)
    }
  }
}

// Otherwise the mast star would be too easy, and the debrief would call for too much steel.
test "in every job behind a ridge, neither known mast has a metre to spare" {
  set_time_limit(120s)
  lesson = each(Lesson.ridge, Lesson.old_survey, Lesson.call_out)
  for number in 1..=last_number {
    link = Job(lesson, number).link
    expect End.all.all(end => link.signal(link.known.after(end, :lower)) < link.expected)
  }
}

test "no job's true aim is at a bracket's zero mark, or so near a stop that it can't be swept past" {
  set_time_limit(120s)
  lesson = Lesson.all[each(0..6)]
  for number in 1..=last_number {
    known = Job(lesson, number).link.known
    expect [known.near, known.far].all(
      dish => 4 <= dish.pan.abs() <= 14 and 2 <= dish.tilt.abs() <= 8
    )
  }
}

// Runs one control from stop to stop, and ends midway between its strongest readings.
fn peak_along(link: Link, from: Setup, back: controls.Move, forth: controls.Move) -> Setup {
  var setup = from
  while setup.after(:near, back) != setup { setup = setup.after(:near, back) }
  var line: List<Setup> = [setup]
  while setup.after(:near, forth) != setup {
    setup = setup.after(:near, forth)
    line.push(setup)
  }

  signals = line.map(tried => link.signal(tried))
  best = signals.max()
  first = signals.find_where(signal => signal == best) else panic("the line is empty")
  last = signals.find_last_where(signal => signal == best) else first
  line[(first + last) / 2]
}

test "the method in the first briefing finds the main beam" (number: JobNumber) {
  job = Job(:first_signal, number)
  swept = peak_along(job.link, job.start, :left, :right)
  expect peak_along(job.link, swept, :down, :up) == job.link.known
}
