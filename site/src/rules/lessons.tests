// Each lesson's faults, checked in every one of its jobs. There are few enough to try them all.
import ./controls { End, Move }
import ./job { Job, number_after }

const job_count = 9999

expect number_after(job_count) == 1

// These are judged from the link that comes out, and not from what the generator meant to make.
type Aim = exact | slightly_off | on_crest | lost
type Path = clear | bare_ridge | hidden_trees

fn aim(job: Job, end: End) -> Aim {
  offset = job.link.offset(job.start, end)
  if offset.loss() == 0 { return :exact }
  if offset.loss() <= 15 { return :slightly_off }
  if offset.lobe() == :main {
    panic("job {job.number} starts on the edge of the main beam")
  }

  nudged = [Move.left, :right, :up, :down].map(
    move => job.link.offset(job.start.after(end, move), end).loss()
  )
  if offset.loss() == 110 and nudged.all(loss => loss > 110) { :on_crest } else { :lost }
}

// A ridge or a wood counts only if it fails the link by itself, and a wood only if the survey's
// clear.
fn path(job: Job) -> Path {
  terrain = job.link.terrain
  (near, far) = (job.start.near.mast, job.start.far.mast)
  (real, surveyed) = (terrain.loss(near, far), terrain.without_trees().loss(near, far))
  match (terrain.posts.any(post => post.trees > 0), real, surveyed) {
    (false, 0, 0) => :clear
    (false, _, _) if real > 30 => :bare_ridge
    (true, _, 0) if real > 30 => :hidden_trees
    else => panic("job {job.number} loses {real} to the ground, and {surveyed} by its survey")
  }
}

// Counts the lesson's jobs by the aim of the near dish, the aim of the far one, and the path.
fn census(lesson: Lesson) -> Map<(Aim, Aim, Path), Int> {
  var counts = Map<(Aim, Aim, Path), Int>()
  for number in 1..=job_count {
    job = Job(lesson, number)
    counts.get_or_insert((aim(job, :near), aim(job, :far), path(job)), 0) += 1
  }

  counts
}

// Every job is one of these kinds, and each kind has at least a third of an even share.
fn expect_kinds(lesson: Lesson, kinds: [(Aim, Aim, Path)]) {
  counts = census(lesson)
  expect counts.keys().filter(kind => not kinds.has(kind)) == []
  expect kinds.filter(kind => (counts.get(kind) else 0) < job_count / kinds.size / 3) == []
}

test "in First signal, the near dish is lost and nothing else is wrong" {
  set_time_limit(120s)
  expect_kinds(:first_signal, [(:lost, :exact, :clear)])
}

test "in The false peak, either dish is on the crest of a side lobe and nothing else is wrong" {
  set_time_limit(120s)
  expect_kinds(:false_peak, [(:on_crest, :exact, :clear), (:exact, :on_crest, :clear)])
}

test "in Both ends, both dishes are lost" {
  set_time_limit(120s)
  expect_kinds(:both_ends, [(:lost, :lost, :clear)])
}

test "in The ridge, the aim would pass but for a ridge that shows on the survey" {
  set_time_limit(120s)
  expect_kinds(:ridge, [(:slightly_off, :slightly_off, :bare_ridge)])
}

test "in The old survey, there are hidden trees, and either dish is on a side lobe" {
  set_time_limit(120s)
  expect_kinds(:old_survey, [
    (:on_crest, :slightly_off, :hidden_trees),
    (:slightly_off, :on_crest, :hidden_trees),
  ])
}

test "in Call-out, a dish is off the main beam, behind either a bare ridge or hidden trees" {
  set_time_limit(120s)
  var kinds = List<(Aim, Aim, Path)>()
  for near in Aim.all {
    for far in Aim.all {
      if near is :on_crest | :lost or far is :on_crest | :lost {
        kinds.extend([(near, far, :bare_ridge), (near, far, :hidden_trees)])
      }
    }
  }

  expect_kinds(:call_out, kinds)
}

test "the lessons lead from one to the next, and end with Call-out" {
  expect Lesson.all.map(lesson => lesson.next())
    == [some(:false_peak), some(:both_ends), some(:ridge), some(:old_survey), some(:call_out), none]
}
