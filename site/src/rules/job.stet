// Makes a job from its lesson and its number. It chooses a passing setup first, builds the link
// around that, and only then knocks the dishes out of line.
import random { Rng }
import ./controls { Dish, End, Setup }
import ./landscape { Obstacle, starting_mast }
import ./lessons { Lesson }
import ./link { Link }
import ./places { Route, routes }

pub const last_number = 9999

pub type JobNumber = Int where 1 <= it <= last_number

pub data Job { lesson: Lesson, number: JobNumber, route: Route, link: Link, start: Setup }

// How a dish is pointing when the trainee arrives.
type Aim = true_aim | nearly | side_lobe | lost

data Faults { near: Aim, far: Aim, obstacle: Obstacle = :nothing }

pub fn number_after(number: JobNumber) -> JobNumber { number % last_number + 1 }

pub fn Job.new(lesson: Lesson, number: JobNumber) -> Job {
  var rng = random.stream(number, Int(lesson))
  faults = choose_faults(edit rng, lesson)
  known = Setup {
    near: known_dish(edit rng, faults.obstacle),
    far: known_dish(edit rng, faults.obstacle),
  }

  terrain = landscape.propose(edit rng, known, faults.obstacle)
  start = Setup {
    near: knock(edit rng, known.near, faults.near),
    far: knock(edit rng, known.far, faults.far),
  }

  link = Link(terrain, known, free_space_signal(terrain.metres))
  Job { lesson, number, route: routes[(number - 1 + Int(lesson)) % routes.size], link, start }
}

pub fn Job.town(self, end: End) -> Text {
  if end == :near { @route.near } else { @route.far }
}

fn choose_faults(edit rng: Rng, lesson: Lesson) -> Faults {
  faults = match lesson {
    :first_signal => return Faults { near: :lost, far: :true_aim }
    :false_peak => Faults { near: :side_lobe, far: :true_aim }
    :both_ends => Faults { near: :lost, far: :lost }
    :ridge => Faults { near: :nearly, far: :nearly, obstacle: :ridge }
    :old_survey => Faults { near: :side_lobe, far: :nearly, obstacle: :wooded_ridge }
    :call_out => Faults {
      near: if rng.chance(0.5) { :side_lobe } else { :lost },
      far: Aim.all[rng.below(Aim.all.size)],
      obstacle: if rng.chance(0.5) { :ridge } else { :wooded_ridge },
    }
  }

  // Either roof may have the worse dish.
  if rng.chance(0.5) { Faults { ..faults, near: faults.far, far: faults.near } } else { faults }
}

// No bracket is bolted on straight, so the true aim is never at its zero marks.
fn known_dish(edit rng: Rng, obstacle: Obstacle) -> Dish {
  Dish {
    pan: either_way(edit rng) * rng.between(4, 14),
    tilt: either_way(edit rng) * rng.between(2, 8),
    mast: if obstacle == :nothing { starting_mast } else { rng.between(9, 13) },
  }
}

// The long knocks go toward the middle of the bracket, which keeps them inside its stops.
fn knock(edit rng: Rng, dish: Dish, aim: Aim) -> Dish {
  steps_to_side_lobe = 10
  (across, up) = match aim {
    :true_aim => (0, 0)
    :nearly => (either_way(edit rng) * 2, either_way(edit rng))
    :side_lobe => if rng.chance(0.5) { (steps_to_side_lobe, 0) } else { (0, steps_to_side_lobe) }
    :lost => (rng.between(12, 19), rng.between(3, 8))
  }

  Dish {
    pan: dish.pan - dish.pan.sign() * across,
    tilt: dish.tilt - dish.tilt.sign() * up,
    mast: starting_mast,
  }
}

fn either_way(edit rng: Rng) -> Int {
  if rng.chance(0.5) { 1 } else { -1 }
}

// This is the link budget of a 10 dBm radio and two 34 dBi dishes at 5.8 GHz, to a whole decibel.
fn free_space_signal(metres: Int) -> Int {
  path_loss = 92.45 + 20.0 * (F64(metres) / 1000.0 * 5.8).log10()
  10 * (10.0 + 2.0 * 34.0 - path_loss).round().to_int_clamped()
}
