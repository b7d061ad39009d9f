// The words of the debrief.
import ./controls { End, Setup }
import ./job { Job }
import ./link { Link }
import ./units { db }
import ./verdict { limit, peak_allowance }

pub fn headline(job: Job, setup: Setup) -> Str {
  match limit(job.link, setup) {
    :nothing => "Safi! The link passes"
    :aim => "Aim limited this link"
    :ridge => "The ridge limited this link"
    :both => "Aim and the ridge both limited this link"
    :the_sum => "Aim and the ridge added up to a fail"
  }
}

pub fn explanation(job: Job, trail: [Setup]) -> Text {
  setup = trail[trail.size - 1]
  "{about_aim(job, trail)} {about_ground(job.link, setup)} {advice(job.link, setup)}"
}

fn is_on_beam(link: Link, setup: Setup, end: End) -> Bool {
  link.offset(setup, end).lobe() == :main
}

fn about_aim(job: Job, trail: [Setup]) -> Text {
  match End.all.filter(end => not is_on_beam(job.link, trail[trail.size - 1], end)) {
    [] => "Both dishes are on the main beam."
    [end] if trail.any(setup => is_on_beam(job.link, setup, end)) =>
      "The {job.town(end)} dish left the main beam, and is on a side lobe."
    [end] => "The {job.town(end)} dish is on a side lobe."
    else => "Both dishes are on side lobes."
  }
}

fn about_ground(link: Link, setup: Setup) -> Text {
  loss = link.losses(setup).ground
  ridge = link.terrain.without_trees().loss(setup.near.mast, setup.far.mast)
  trees = loss - ridge
  match (ridge, trees) {
    (0, 0) => "The path is clear."
    (_, 0) => "The ridge takes {db(ridge)}."
    (0, _) => "Trees that the survey missed take {db(trees)}."
    else =>
      "The ridge takes {db(ridge)}, and trees that the survey missed take another {db(trees)}."
  }
}

fn advice(link: Link, setup: Setup) -> Text {
  lost = link.losses(setup).total()
  masts = "Masts of {link.known.near.mast} m and {link.known.far.mast} m clear the path."
  match limit(link, setup) {
    :nothing if lost <= peak_allowance => "Nobody will have to come back to this one."
    :nothing => "There was still {db(lost)} to find."
    :aim => "No height of mast would pass with this aim."
    :ridge => "No aim would make up for that. {masts}"
    :both => "Fixing just one wouldn't be enough. {masts}"
    :the_sum => "Finer aim or taller masts would have passed."
  }
}

// Says where one dish points, beside the other site.
pub fn finding(link: Link, setup: Setup, end: End) -> Text {
  offset = link.offset(setup, end)
  error = "{units.tenths(offset.angle())}° off"
  match offset.lobe() {
    :main if offset.angle() == 0 => "Main beam, dead centre"
    :main => "Main beam, {error}"
    :side(ring) => "Side lobe {ring}, {error}"
  }
}
