// Judges a setup: whether aim or the ridge limited the link, and which stars the work has earned.
import ./controls { Setup }
import ./link { Link, allowance }

// A link is peaked if it's within 1 dB of what's expected.
pub const peak_allowance = 10

// The masts may add up to this many metres more than the known setup's.
const spare_mast = 2

// With `both`, each fault fails the link by itself. With `the_sum`, it takes the two together.
pub type Limit = nothing | aim | ridge | both | the_sum

pub fn limit(link: Link, setup: Setup) -> Limit {
  // The verdict names the repair that works.
  spec aiming_works = link.passes(link.with_true_aim(setup))
  spec raising_works = link.passes(link.with_known_masts(setup))
  claim (result == :nothing) == link.passes(setup)
  claim (result == :aim) == (aiming_works and not raising_works)
  claim (result == :ridge) == (raising_works and not aiming_works)
  claim (result == :both) == (not aiming_works and not raising_works)

  // Each repair takes away its own loss and leaves the other. Saying so saves a long search.
  prove link.losses(link.with_true_aim(setup)).total() == link.losses(setup).ground
  prove link.losses(link.with_known_masts(setup)).total() == link.losses(setup).aim()

  if link.passes(setup) { return :nothing }
  losses = link.losses(setup)
  match (losses.aim() > allowance, losses.ground > allowance) {
    (true, true) => :both
    (true, false) => :aim
    (false, true) => :ridge
    (false, false) => :the_sum
  }
}

// Nobody is sent for a taller mast when some aim would have done.
pub proof fn the_ridge_is_never_blamed_unfairly(link: Link, setup: Setup, other: Setup) {
  require other.near.mast == setup.near.mast and other.far.mast == setup.far.mast
  claim if limit(link, setup) is :ridge | :both { not link.passes(other) }
}

// Nobody's aim is blamed when some height of the masts would have done.
pub proof fn aim_is_never_blamed_unfairly(link: Link, setup: Setup, other: Setup) {
  require link.with_known_masts(other) == link.with_known_masts(setup)
  claim if limit(link, setup) is :aim | :both { not link.passes(other) }
}

pub type StarCount = Int where 0 <= it <= 3
pub data Stars { passed: Bool, peaked: Bool, saved_mast: Bool }

spec fn one_if(is_earned: Bool) -> Int {
  if is_earned { 1 } else { 0 }
}

pub fn Stars.count(self) -> StarCount {
  claim result == one_if(@passed) + one_if(@peaked) + one_if(@saved_mast)

  [@passed, @peaked, @saved_mast].count(is_earned => is_earned)
}

pub fn mast_budget(link: Link) -> Int { link.known.total_mast() + spare_mast }

pub fn stars(link: Link, setup: Setup) -> Stars {
  // The figures are written out, so that a slip in a constant can't move a star's edge.
  spec shortfall = link.expected - link.signal(setup)
  spec extra_mast = setup.near.mast + setup.far.mast - link.known.near.mast - link.known.far.mast
  claim result.passed == (shortfall <= 30)
  claim result.peaked == (shortfall <= 10)
  claim result.saved_mast == (shortfall <= 30 and extra_mast <= 2)
  claim (result.count() > 0) == link.passes(setup)
  claim if setup == link.known { result.count() == 3 }

  passed = link.passes(setup)
  Stars {
    passed,
    peaked: link.losses(setup).total() <= peak_allowance,
    saved_mast: passed and setup.total_mast() <= mast_budget(link),
  }
}
