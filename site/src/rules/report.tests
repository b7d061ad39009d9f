import ./controls { Dish, Mast }
import ./ground { Post, Terrain }
import ./samples { off_by, sample_link }

fn told(setup: Setup) -> Text {
  job = Job { ..Job(:first_signal, 1), link: sample_link() }
  "{headline(job, setup)}. {explanation(job, [setup])}"
}

test "a pass that isn't peaked says what was left" {
  expect told(off_by(2, 0))
    == "Safi! The link passes. Both dishes are on the main beam. "
      + "The path is clear. There was still 1.2 dB to find."
}

test "the edge of the main beam isn't called a side lobe" {
  expect told(off_by(4, 0))
    == "Aim limited this link. Both dishes are on the main beam. "
      + "The path is clear. No height of mast would pass with this aim."
}

test "two small faults are blamed together" {
  expect told(off_by(2, 2, masts: 5))
    == "Aim and the ridge added up to a fail. "
      + "Both dishes are on the main beam. The ridge takes 1.5 dB. "
      + "Finer aim or taller masts would have passed."
}

test "each dish has its own finding" {
  expect finding(sample_link(), off_by(3, 16), :near) == "Main beam, 1.5° off"
  expect finding(sample_link(), off_by(3, 16), :far) == "Side lobe 2, 8.0° off"
  expect told(off_by(10, 16)).contains("Both dishes are on side lobes.")
}

test "a trainee who had the main beam and lost it is told so" {
  job = Job { ..Job(:first_signal, 1), link: sample_link() }
  words = explanation(job, [off_by(6, 0), off_by(7, 0)])
  expect words.starts_with("The Limuru dish left the main beam, and is on a side lobe.")
}

test "the advice is content at exactly 1 dB short, and not at 1.1" {
  diagonal = off_by(1, 1).after(:near, :up).after(:far, :down)
  expect told(diagonal).ends_with("Nobody will have to come back to this one.")
  expect told(off_by(1, 0).after(:far, :lower)).ends_with("There was still 1.1 dB to find.")
}

test "when the ridge has to be cleared, the advice says so and names the masts" {
  expect told(off_by(0, 0, masts: 3))
    == "The ridge limited this link. Both dishes are on the main beam. The ridge takes 4.5 dB. "
      + "No aim would make up for that. Masts of 6 m and 6 m clear the path."
  expect told(off_by(0, 10, masts: 2))
    == "Aim and the ridge both limited this link. The Tigoni dish is on a side lobe. "
      + "The ridge takes 6.0 dB. "
      + "Fixing just one wouldn't be enough. Masts of 6 m and 6 m clear the path."
}

test "trees aren't blamed for what the bare ridge takes" {
  job = Job(:old_survey, 7574)
  low = Setup { near: Dish { ..job.start.near, mast: 2 }, far: Dish { ..job.start.far, mast: 2 } }
  expect about_ground(job.link, low)
    == "The ridge takes 0.2 dB, and trees that the survey missed take another 10.3 dB."
}

// Returns the tenths of a decibel that the words give to a cause, or 0 if they don't name it.
fn blamed_on(cause: Str, words: Str) -> Int {
  lower = words.lower_ascii()
  after = lower.cut_text(cause).1 else return 0
  figure = after.cut_text(" db").0.cut_last(' ').1?.replace(".", "").to_int()
  figure else panic("{cause} has no figure in: {words}")
}

test "the ridge is given what felling the trees would leave, and the trees are given the rest" (
  near: Mast,
  far: Mast,
) {
  (soil, trees) = (each(600, 1000, 1200), each(0, 100, 600))
  posts: List<Post> = [Post { station: 30, soil, trees, room: 400 }]
  link = Link(Terrain { ..sample_link().terrain, posts }, off_by(0, 0, masts: 15), -500)
  felled = Link(link.terrain.without_trees(), link.known, -500)
  setup = Setup {
    near: Dish { ..link.known.near, mast: near },
    far: Dish { ..link.known.far, mast: far },
  }

  words = about_ground(link, setup)
  expect blamed_on("ridge", words) == felled.expected - felled.signal(setup)
  expect blamed_on("trees", words) == felled.signal(setup) - link.signal(setup)
}
