// The rules of SPEC.md, proved for every link and every setup. None of this runs in the page.
import ./controls { End, Move, Setup, steps_between }
import ./job { Job }
import ./link { Link }
import ./meter { could_read }

// Signal strength always depends on both dishes: however bad the rest of the link is, a dish that
// turns changes the signal by just what its own pattern says.
pub proof fn each_dish_always_counts(link: Link, before: Setup, turned: Setup, end: End) {
  require turned.dish(end.other()) == before.dish(end.other())
  require turned.dish(end).mast == before.dish(end).mast
  claim link.signal(turned) - link.signal(before)
    == link.offset(before, end).loss() - link.offset(turned, end).loss()
}

// So even one step from the true aim weakens the signal. No floor or ceiling hides it.
pub proof fn any_error_costs_signal(link: Link, setup: Setup, end: End) {
  claim (link.offset(setup, end).loss() > 0)
    == (setup.dish(end) != link.with_true_aim(setup).dish(end))
}

// It always depends on the ground too, however the dishes are aimed.
pub proof fn the_ground_always_counts(link: Link, setup: Setup) {
  claim link.signal(link.with_known_masts(setup)) - link.signal(setup)
    == link.terrain.loss(setup.near.mast, setup.far.mast)
}

// So any soil or tree that crowds the beam weakens the signal, and nothing else on the ground does.
pub proof fn any_crowding_costs_signal(link: Link, setup: Setup) {
  claim (link.signal(setup) < link.signal(link.with_known_masts(setup)))
    == any post in link.terrain.posts {
      post.soil + post.trees + post.room
        > link.terrain.beam_height(setup.near.mast, setup.far.mast, post.station)
    }
}

// A side lobe never passes as alignment, at either end and whatever the masts are.
pub proof fn a_side_lobe_never_passes(link: Link, setup: Setup, end: End) {
  claim if link.passes(setup) { link.offset(setup, end).lobe() == :main }
}

// This is the harm, put without the pattern's idea of a lobe. Nobody is told to climb down from a
// dish that's more than three steps, or 1.5°, off in sweep or in tilt.
pub proof fn a_dish_that_points_away_never_passes(link: Link, setup: Setup, end: End) {
  require link.passes(setup)
  claim (setup.dish(end).pan - link.known.dish(end).pan).abs() <= 3
  claim (setup.dish(end).tilt - link.known.dish(end).tilt).abs() <= 3
}

// And this is the harm as an installer meets it. A false peak is an aim that isn't the true one,
// yet from which no single step reads better. Nobody passes on one.
pub proof fn a_false_peak_never_passes(link: Link, setup: Setup, end: End) {
  require link.passes(setup) and setup.dish(end) != link.with_true_aim(setup).dish(end)
  claim any move in [Move.left, :right, :up, :down] {
    link.signal(setup.after(end, move)) > link.signal(setup)
  }

  // The step that reads better is the one toward the true aim.
  a_dish_that_points_away_never_passes(link, setup, end)
  if setup.dish(end).move_toward(link.with_true_aim(setup).dish(end)) is some(move) {
    nearer = setup.after(end, move)
    prove link.offset(nearer, end).angle() + 2 <= link.offset(setup, end).angle() <= 21
    prove link.offset(nearer, end).loss() < link.offset(setup, end).loss()
    prove link.signal(nearer) > link.signal(setup)
  }
}

// Nor does a link pass if soil or trees touch its line of sight.
pub proof fn a_blocked_path_never_passes(link: Link, setup: Setup) {
  require link.passes(setup)
  claim every post in link.terrain.posts {
    post.soil + post.trees < link.terrain.beam_height(setup.near.mast, setup.far.mast, post.station)
  }
}

// Nor can the meter make a side lobe, a dish that points away or a blocked path look like a pass.
// `could_read` covers any lesson and any gust, and the green begins at the pass mark.
pub proof fn a_bad_link_never_reads_in_the_green(job: Job, setup: Setup, end: End, level: Int) {
  require could_read(job, setup, level) and level >= job.link.pass_mark()
  claim job.link.offset(setup, end).lobe() == :main
  claim (setup.dish(end).pan - job.link.known.dish(end).pan).abs() <= 3
  claim (setup.dish(end).tilt - job.link.known.dish(end).tilt).abs() <= 3
  claim every post in job.link.terrain.posts {
    post.soil + post.trees
      < job.link.terrain.beam_height(setup.near.mast, setup.far.mast, post.station)
  }
}

// And a trainee who has got it right never sees the needle fall short of the green.
pub proof fn a_perfect_link_never_reads_short(job: Job, setup: Setup, level: Int) {
  require could_read(job, setup, level) and job.link.signal(setup) == job.link.expected
  claim level >= job.link.pass_mark()
}

// Every link has a known setup that passes. controls.stet proves that whole steps can reach it.
pub proof fn the_known_setup_passes(link: Link) {
  claim link.signal(link.known) == link.expected
  claim link.passes(link.known)
}

// So no search is a dead end. Until the dishes are in that setup, some step brings them nearer.
pub proof fn no_search_is_a_dead_end(link: Link, setup: Setup) {
  require setup != link.known
  claim any end: End {
    any move: Move {
      steps_left(link, setup.after(end, move)) == steps_left(link, setup) - 1
    }
  }
}

spec fn steps_left(link: Link, setup: Setup) -> Int {
  steps_between(setup.near, link.known.near) + steps_between(setup.far, link.known.far)
}
