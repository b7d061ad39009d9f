// A trainee's work on one job, as every setup that the dishes have been in.
import ./controls { End, Move, Setup, steps_between }

pub type Attempt { pub readonly trail: List<Setup> }
  claim @trail.size >= 1
  // The trail has no jumps and no repeats.
  claim every i in 1..@trail.size { is_one_step(@trail[i - 1], @trail[i]) }

spec fn is_one_step(a: Setup, b: Setup) -> Bool {
  steps_between(a.near, b.near) + steps_between(a.far, b.far) == 1
}

pub fn Attempt.new(start: Setup) -> Attempt {
  claim result.trail == [start]

  Attempt { trail: [start] }
}

pub fn Attempt.setup(self) -> Setup {
  claim result == @trail.last()

  @trail[@steps()]
}

pub fn Attempt.steps(self) -> Int { @trail.size - 1 }

// A push against a stop doesn't count as a step.
pub fn Attempt.step(edit self, end: End, move: Move) {
  claim @setup() == (old @setup()).after(end, move)

  // Nothing that was recorded is lost or changed.
  claim @trail == if @setup() == old @setup() { old @trail } else { old @trail + [@setup()] }

  next = @setup().after(end, move)
  if next != @setup() { @trail.push(next) }
}
