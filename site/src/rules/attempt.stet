// A trainee's work on one job, as every setup that the dishes have been in.
import ./controls { End, Move, Setup, steps_between }

pub type Attempt { pub readonly trail: List<Setup> }
  claim @trail.size >= 1
  // The trail has no jumps and no repeats.
  claim every i in 1..@trail.size { is_one_step(@trail[i - 1], @trail[i]) }

spec fn is_one_step(a: Setup, b: Setup) -> Bool {
  steps_between(a.near, b.near) + steps_between(a.far, b.far) == 1
}

pub fn Attempt.new(start: Setup) -> Attempt { Attempt { trail: [start] } }

pub fn Attempt.setup(self) -> Setup { @trail[@steps()] }
pub fn Attempt.steps(self) -> Int { @trail.size - 1 }

// A push against a stop doesn't count as a step.
pub fn Attempt.step(edit self, end: End, move: Move) {
  claim @setup() == (old @setup()).after(end, move)

  next = @setup().after(end, move)
  if next != @setup() { @trail.push(next) }
}
