import ./lessons { Lesson }
import ./report
import ./samples { off_by, sample_link }

test "a link is peaked at exactly 1 dB short, and not at 1.1" {
  link = sample_link()
  diagonal = off_by(1, 1).after(:near, :up).after(:far, :down)
  expect link.signal(diagonal) == -510 and hint_for(link, diagonal) == :peaked
  crowded = off_by(1, 0).after(:far, :lower)
  expect link.signal(crowded) == -511 and hint_for(link, crowded) == :blocked
}

test "a side lobe begins at the null, and comes before any ground" {
  link = sample_link()
  expect hint_for(link, off_by(6, 6)) == :fine_tune(:near)
  expect hint_for(link, off_by(7, 6)) == :on_side_lobe(:near)
  expect hint_for(link, off_by(6, 7)) == :on_side_lobe(:far)
  expect hint_for(link, off_by(7, 7, masts: 2)) == :both_on_side_lobes
}

test "the ground has to take more than both dishes together, and the left dish wins a tie" {
  link = sample_link()
  expect link.losses(off_by(2, 1, masts: 5)).ground == link.losses(off_by(2, 1)).aim()
  expect hint_for(link, off_by(2, 1, masts: 5)) == :fine_tune(:near)
  expect hint_for(link, off_by(1, 2, masts: 5)) == :fine_tune(:far)
  expect hint_for(link, off_by(2, -2, masts: 5)) == :fine_tune(:near)
  expect hint_for(link, off_by(2, 0, masts: 5)) == :blocked
}

test "a hint names side lobes in the debrief's words" (lesson: Lesson, setup: Setup) {
  job = Job(lesson, 12)
  for tried in [setup, job.start, Setup { ..setup, near: job.link.known.near }] {
    (line, debrief) = (hint_words(job, tried), report.explanation(job, [tried]))
    expect if debrief.contains("side lobe") {
      debrief.starts_with(line)
    } else {
      not line.contains("side lobe")
    }
  }
}

// Takes a step or two toward the known setup, with just the controls that the hint points to.
fn follow(link: Link, setup: Setup, hint: Hint) -> Setup {
  (goal, ends): (Setup, List<End>) = match hint {
    :peaked => return setup
    :both_on_side_lobes => (link.with_true_aim(setup), [:near, :far])
    :on_side_lobe(end) | :fine_tune(end) => (link.with_true_aim(setup), [end])
    :blocked => return setup.after(:near, :raise).after(:far, :raise)
  }

  var next = setup
  for end in ends {
    if setup.dish(end).move_toward(goal.dish(end)) is some(move) { next = next.after(end, move) }
  }

  next
}

test "doing as the hints say peaks any job" (lesson: Lesson, number: job.JobNumber, start: Setup) {
  link = Job(lesson, number).link
  var setup = start
  while hint_for(link, setup) != :peaked {
    next = follow(link, setup, hint_for(link, setup))
    expect next != setup
    setup = next
  }

  expect link.expected - link.signal(setup) <= 10
}
