// The words of a finished test's sheet.
import fields
import ./card { right_card }
import ./job { JobNumber }
import ./logbook { Logbook }
import ./marks { DoneRoof, Marks, Outcome, cards_needed, roof_count, star_total, stars_needed }
import ./sign_off { Finish, SignOff }
import ./units { dbm }

pub data Answer { question: Text, given: Text, right: Text }

pub fn Answer.correction(self) -> Text {
  if @given == @right { "" } else { ", corrected to {@right}" }
}

// `place` counts from 1.
pub data Row {
  place: Int,
  towns: Text,
  lesson: Text,
  signal: Text,
  stars: Int,
  steps: Int,
  card: List<Answer>,
}

pub Answer is fields.Fields
pub Row is fields.Fields

fn Row.new(place: Int, roof: DoneRoof) -> Row {
  (job, given, right) = (roof.job, roof.card, right_card(roof.job))
  Row {
    place,
    towns: "{job.route.near} to {job.route.far}",
    lesson: job.lesson.title,
    signal: dbm(job.link.signal(roof.work.setup())),
    stars: roof.stars(),
    steps: roof.work.steps(),
    card: [
      Answer { question: job.route.near, given: given.near.words, right: right.near.words },
      Answer { question: job.route.far, given: given.far.words, right: right.far.words },
      Answer { question: "Path", given: given.path.words, right: right.path.words },
    ],
  }
}

// Each fact is a label and its value.
pub data Sheet { facts: List<(Text, Text)>, missed: List<Text>, rows: List<Row> }

pub fn Sheet.new(sitting: SignOff, finish: Finish, date: Str) -> Sheet {
  roofs = sitting.done_roofs()
  scored = Marks(roofs)
  Sheet {
    facts: [
      ("Name", sitting.name),
      ("Test", "{sitting.number}"),
      ("Finished", date),
      ("Outcome", finish.outcome.words),
      ("Stars", "{scored.stars} of {star_total}"),
      ("Right cards", "{scored.right_cards} of {roof_count}"),
    ],
    missed: if finish.outcome == :not_yet { marks_missed(scored) } else { [] },
    rows: List.filled_by(roofs.size, i => Row(i + 1, roofs[i])),
  }
}

fn marks_missed(scored: Marks) -> List<Text> {
  var missed = List<Text>()
  if not scored.has_the_stars() {
    missed.push("Too few stars: Ready needs at least {stars_needed}.")
  }

  if not scored.has_the_cards() {
    missed.push("Too few right cards: Ready needs at least {cards_needed}.")
  }

  missed
}

pub data Listing { key number: JobNumber, words: Text }

// Lists every test in the logbook but this one, in order of number, so that retakes show.
pub fn list_others(book: Logbook, number: JobNumber) -> List<Listing> {
  var listings = List<Listing>()
  for other, sitting in book.tests {
    if other == number { continue }
    state = sitting.finish?.outcome.words else "Unfinished"
    listings.push(Listing { number: other, words: "Test {other}, {sitting.name}, {state}" })
  }

  listings.sort_by(listing => listing.number)
  listings
}

pub fn Sheet.plain_text(self, others: [Listing]) -> Text {
  var lines: List<Text> = ["Aiming a Wireless Dish: sign-off test"]
  for (label, fact) in @facts { lines.push("{label}: {fact}") }
  lines.extend(@missed)
  for row in @rows {
    lines.push("\nRoof {row.place}: {row.towns} ({row.lesson})")
    lines.push("{row.signal}, {row.stars} of 3 stars, {row.steps.with_noun("step", "steps")}")
    for answer in row.card {
      lines.push("{answer.question}: {answer.given}{answer.correction()}")
    }
  }

  lines.push("\nOther tests in this browser:")
  if others.is_empty() { lines.push("None") }
  for other in others { lines.push(other.words) }
  lines.join("\n")
}
