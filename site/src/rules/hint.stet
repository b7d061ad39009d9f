// What someone who knows would say about a link as it stands. It goes by the true signal.
import ./controls { End, Setup }
import ./job { Job }
import ./link { Link }
import ./verdict { peak_allowance }

pub type Hint = peaked | both_on_side_lobes | on_side_lobe(End) | blocked | fine_tune(End)

spec fn is_off_beam(link: Link, setup: Setup, end: End) -> Bool {
  link.offset(setup, end).lobe() != :main
}

pub fn hint_for(link: Link, setup: Setup) -> Hint {
  // The figure is written out, so that a slip in a constant shows.
  claim (result == :peaked) == (link.expected - link.signal(setup) <= 10)

  // A side lobe is always named, whatever the ground takes. The debrief goes by the same lobes.
  claim (result == :both_on_side_lobes) == every end: End { is_off_beam(link, setup, end) }
  claim every end: End {
    (result == :on_side_lobe(end))
      == (is_off_beam(link, setup, end) and not is_off_beam(link, setup, end.other()))
  }

  // Otherwise it's the ground, if clearing that would gain more than perfect aim would.
  claim if result is :blocked | :fine_tune(_) {
    (result == :blocked)
      == (link.signal(link.with_known_masts(setup)) > link.signal(link.with_true_aim(setup)))
  }

  claim if result is :fine_tune(end) {
    (end == :near) == (link.offset(setup, :near).loss() >= link.offset(setup, :far).loss())
  }

  losses = link.losses(setup)
  if losses.total() <= peak_allowance { return :peaked }
  match (link.offset(setup, :near).lobe(), link.offset(setup, :far).lobe()) {
    (:side(_), :side(_)) => :both_on_side_lobes
    (:side(_), :main) => :on_side_lobe(:near)
    (:main, :side(_)) => :on_side_lobe(:far)
    (:main, :main) if losses.ground > losses.aim() => :blocked
    (:main, :main) => :fine_tune(if losses.near >= losses.far { :near } else { :far })
  }
}

// Nobody who climbs down on "peaked" misses the pass, or the star for peaking.
pub proof fn a_peaked_hint_can_be_trusted(link: Link, setup: Setup) {
  require hint_for(link, setup) == :peaked
  claim verdict.stars(link, setup).passed and verdict.stars(link, setup).peaked
}

// Nobody is sent for more mast unless there's more to be had that gives more signal.
pub proof fn more_mast_is_never_asked_in_vain(link: Link, setup: Setup) {
  require hint_for(link, setup) == :blocked
  claim any end: End { setup.dish(end).mast < link.known.dish(end).mast }
  claim link.signal(link.with_known_masts(setup)) > link.signal(setup)
}

// Nobody is sent to a dish that's already dead on.
pub proof fn a_true_dish_is_never_named(link: Link, setup: Setup, end: End) {
  require hint_for(link, setup) == :fine_tune(end) or hint_for(link, setup) == :on_side_lobe(end)
  claim setup.dish(end) != link.with_true_aim(setup).dish(end)
}

pub fn hint_words(job: Job, setup: Setup) -> Text {
  match hint_for(job.link, setup) {
    :peaked => "The link is peaked."
    :both_on_side_lobes => "Both dishes are on side lobes."
    :on_side_lobe(end) => "The {job.town(end)} dish is on a side lobe."
    :blocked => "The path is blocked. Try more mast."
    :fine_tune(end) => "Fine-tune the {job.town(end)} dish."
  }
}
