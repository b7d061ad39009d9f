// Marks a sign-off test's five roofs.
import json { Json }
import ./attempt { Attempt }
import ./card { Card, right_card }
import ./controls { End }
import ./job { Job }
import ./verdict { StarCount }

pub const roof_count = 5
pub const star_total = 3 * roof_count
pub const stars_needed = 13
pub const cards_needed = 4

pub table Outcome | words: Str {
  ready           | "Ready"
  not_yet         | "Not yet"
  practice        | "Practice"
}

pub Outcome is Json

// A roof that has been locked off, with the card that was handed in for it.
pub data DoneRoof { job: Job, work: Attempt, card: Card }

pub fn DoneRoof.stars(self) -> StarCount {
  // The stars are for where the search ended, whatever it passed through.
  claim @work.trail.last() is some(final) and result == verdict.stars(@job.link, final).count()

  verdict.stars(@job.link, @work.setup()).count()
}

pub fn DoneRoof.is_card_right(self) -> Bool {
  spec right = right_card(@job)
  claim result == (@card.near == right.near and @card.far == right.far and @card.path == right.path)

  @card == right_card(@job)
}

pub data Marks { stars: Int, right_cards: Int }

pub fn Marks.new(roofs: [DoneRoof]) -> Marks {
  Marks {
    stars: roofs.sum(roof => roof.stars()),
    right_cards: roofs.count(roof => roof.is_card_right()),
  }
}

pub fn Marks.has_the_stars(self) -> Bool { @stars >= stars_needed }
pub fn Marks.has_the_cards(self) -> Bool { @right_cards >= cards_needed }

// The figures are written out, so that a slip in a constant can't move a mark.
pub spec fn meets_both_marks(roofs: [DoneRoof]) -> Bool {
  roofs.sum(roof => roof.stars()) >= 13 and roofs.count(roof => roof.is_card_right()) >= 4
}

pub fn outcome(roofs: [DoneRoof], is_practice: Bool) -> Outcome {
  claim (result == :practice) == is_practice
  claim (result == :ready) == (not is_practice and meets_both_marks(roofs))

  marks = Marks(roofs)
  if is_practice { return :practice }
  if marks.has_the_stars() and marks.has_the_cards() { :ready } else { :not_yet }
}

// No run of good roofs makes up for a dish that's left on a side lobe, or for any link that fails.
pub proof fn a_side_lobe_is_never_ready(roofs: [DoneRoof], at: Int, end: End) {
  require roofs.size == 5 and 0 <= at < 5 and meets_both_marks(roofs)

  spec roof = roofs[at]
  claim roof.job.link.passes(roof.work.setup())
  claim roof.job.link.offset(roof.work.setup(), end).lobe() == :main
}
