// The controls on the two roofs. Each moves in whole steps between two stops.

pub const pan_limit = 24
pub const tilt_limit = 14
pub const shortest_mast = 2
pub const tallest_mast = 15

// A step of sweep or tilt is half a degree. Finer angles are counted in tenths of a degree.
pub const tenths_per_step = 5

// Steps to the right of the bracket's zero mark.
pub type Pan = Int where -pan_limit <= it <= pan_limit

// Steps above the bracket's zero mark.
pub type Tilt = Int where -tilt_limit <= it <= tilt_limit

// Metres above the roof.
pub type Mast = Int where shortest_mast <= it <= tallest_mast

pub data Dish { pan: Pan, tilt: Tilt, mast: Mast }
pub data Setup { near: Dish, far: Dish }

pub type End = near | far
pub type Move = left | right | up | down | raise | lower

pub fn End.other(self) -> End {
  claim result != self

  if self == :near { :far } else { :near }
}

// Returns the dish after one step. A control that's against its stop stays there.
pub fn Dish.after(self, move: Move) -> Dish {
  claim steps_between(self, result) <= 1

  match move {
    :left => Dish { ..self, pan: max(@pan - 1, -pan_limit) }
    :right => Dish { ..self, pan: min(@pan + 1, pan_limit) }
    :up => Dish { ..self, tilt: min(@tilt + 1, tilt_limit) }
    :down => Dish { ..self, tilt: max(@tilt - 1, -tilt_limit) }
    :raise => Dish { ..self, mast: min(@mast + 1, tallest_mast) }
    :lower => Dish { ..self, mast: max(@mast - 1, shortest_mast) }
  }
}

pub fn steps_between(a: Dish, b: Dish) -> Int {
  claim (result == 0) == (a == b)
  claim result >= max((a.pan - b.pan).abs(), max((a.tilt - b.tilt).abs(), (a.mast - b.mast).abs()))

  (a.pan - b.pan).abs() + (a.tilt - b.tilt).abs() + (a.mast - b.mast).abs()
}

// Returns the next step on a shortest way to the goal, or none if the dish is already there.
pub fn Dish.move_toward(self, goal: Dish) -> Move? {
  claim (result is none) == (self == goal)
  claim if result is some(move) {
    steps_between(@after(move), goal) == steps_between(self, goal) - 1
  }

  (across, upward) = (goal.pan - @pan, goal.tilt - @tilt)
  if across.abs() > upward.abs() {
    return if across > 0 { :right } else { :left }
  }

  if upward != 0 {
    return if upward > 0 { :up } else { :down }
  }

  if goal.mast != @mast {
    return if goal.mast > @mast { :raise } else { :lower }
  }

  none
}

pub fn Setup.dish(self, end: End) -> Dish {
  claim match end {
    :near => result == @near
    :far => result == @far
  }

  if end == :near { @near } else { @far }
}

pub fn Setup.after(self, end: End, move: Move) -> Setup {
  claim result.dish(end) == @dish(end).after(move)
  claim result.dish(end.other()) == @dish(end.other())

  match end {
    :near => Setup { ..self, near: @near.after(move) }
    :far => Setup { ..self, far: @far.after(move) }
  }
}

// Returns the metres of mast on both roofs together.
pub fn Setup.total_mast(self) -> Int { @near.mast + @far.mast }

spec fn walk(from: Dish, goal: Dish, steps: Int) -> Dish {
  if steps <= 0 { return from }
  move = from.move_toward(goal) else return from
  walk(from.after(move), goal, steps - 1)
}

// Whole steps lead from any position of a dish to any other.
pub proof fn every_position_is_reachable(from: Dish, goal: Dish, steps: Int) {
  require steps == steps_between(from, goal)
  claim walk(from, goal, steps) == goal

  if from.move_toward(goal) is some(move) {
    every_position_is_reachable(from.after(move), goal, steps - 1)
  }
}
