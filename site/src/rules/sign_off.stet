// One trainee's sitting of a sign-off test. Test N is job N of every lesson but First signal.
import json { Json }
import random
import time { Date }
import unicode
import ./attempt { Attempt }
import ./card { Card }
import ./controls { End, Move }
import ./job { Job, JobNumber }
import ./lessons { Lesson }
import ./marks { DoneRoof, Outcome, meets_both_marks, roof_count }

pub const tested_lessons: List<Lesson> = [:false_peak, :both_ends, :ridge, :old_survey, :call_out]

// The jobs take the streams that their lessons number, and this is clear of those.
const order_stream = 100

// Saved tests rely on this order, so it can't change.
pub fn roof_order(number: JobNumber) -> List<Lesson> {
  claim is_permutation(result, tested_lessons)

  var order = tested_lessons, rng = random.stream(number, order_stream)
  rng.shuffle(edit order)
  order
}

pub const longest_name = 40

pub type Name = Text where 1 <= it.char_count() <= longest_name

pub fn read_name(typed: Str) -> Name? { Name.of(unicode.trim(typed)) }

// A roof's place in its test, counting from 0.
pub type RoofIndex = Int where 0 <= it < roof_count

pub fn roof_heading(number: JobNumber, roof: RoofIndex) -> Text {
  "Test {number}, roof {roof + 1} of {roof_count}"
}

// A search is saved as its presses, with a number for each control on each roof. Its setups would
// take over thirty times the room.
type Press = Int where 0 <= it < 12

fn press_of(end: End, move: Move) -> Press {
  claim meaning_of(result) == (end, move)

  Int(end) * 6 + Int(move)
}

fn meaning_of(press: Press) -> (End, Move) { (End.all[press / 6], Move.all[press % 6]) }

pub data Finish { day: Date, outcome: Outcome }
pub Finish is Json

pub type Stage = on_roof(RoofIndex) | at_card(RoofIndex) | finished(Finish)

// `locked` has the searches of the roofs that have been locked off, and `search` is the next one's.
pub type SignOff {
  pub readonly number: JobNumber,
  pub readonly name: Name,
  pub readonly finish: Finish? = none,
  search: List<Press> = [],
  locked: List<List<Press>> = [],
  cards: List<Card> = [],
}
  claim @cards.size <= @locked.size <= min(@cards.size + 1, roof_count)
  claim (@finish is none) == (@cards.size < roof_count)
  claim every method { @continues(old self) }

pub SignOff is Json

// The name, a locked-off roof, a handed-in card and a finished test never change.
pub spec fn SignOff.continues(self, was: SignOff) -> Bool {
  @number == was.number
    and @name == was.name
    and (every i, search in was.locked { @locked.get(i) == search })
    and (every i, card in was.cards { @cards.get(i) == card })
    and (was.finish is none or self == was)
}

pub fn SignOff.new(number: JobNumber, name: Name) -> SignOff {
  claim result.number == number and result.name == name and result.stage() == :on_roof(0)

  SignOff { number, name }
}

pub fn SignOff.stage(self) -> Stage {
  if @finish is some(finish) { return :finished(finish) }
  if @locked.size > @cards.size { :at_card(@cards.size) } else { :on_roof(@cards.size) }
}

fn job_at(number: JobNumber, roof: RoofIndex) -> Job { Job(roof_order(number)[roof], number) }

pub fn SignOff.job(self, roof: RoofIndex) -> Job { job_at(@number, roof) }

fn replay(job: Job, presses: [Press]) -> Attempt {
  var work = Attempt(job.start)
  for press in presses {
    (end, move) = meaning_of(press)
    work.step(end, move)
  }

  work
}

// Returns the work so far on a roof that the trainee has reached.
pub fn SignOff.work(self, roof: RoofIndex) -> Attempt {
  replay(@job(roof), @locked.get(roof) else @search)
}

pub fn SignOff.done_roofs(self) -> List<DoneRoof> {
  claim if @finish is not none { result.size == 5 }
  claim every i, roof in result {
    roof == DoneRoof { job: @job(i), work: @work(i), card: @cards[i] }
  }

  pair_up(@number, @locked, @cards)
}

// `hand_in` calls this before its SignOff is whole again, so it takes just the fields.
fn pair_up(number: JobNumber, locked: [List<Press>], cards: [Card]) -> List<DoneRoof> {
  List.filled_by(cards.size, i => {
    job = job_at(number, i)
    DoneRoof { job, work: replay(job, locked[i]), card: cards[i] }
  })
}

// These three are each told the roof that the trainee can see, and do nothing if the test has moved
// on from there in another tab.

pub fn SignOff.step(edit self, roof: RoofIndex, end: End, move: Move) {
  claim if old @stage() == :on_roof(roof) {
    self == SignOff { ..old self, search: @search }
      and @search == old @search + [press_of(end, move)]
  } else {
    self == old self
  }

  if @stage() == :on_roof(roof) { @search.push(press_of(end, move)) }
}

pub fn SignOff.lock_off(edit self, roof: RoofIndex) {
  claim if old @stage() == :on_roof(roof) {
    @stage() == :at_card(roof) and @locked[roof] == old @search and @search.is_empty()
  } else {
    self == old self
  }

  if @stage() == :on_roof(roof) { @locked.push(replace(edit @search, [])) }
}

// The fifth card finishes the test, and its outcome is settled there and then.
pub fn SignOff.hand_in(edit self, roof: RoofIndex, card: Card, day: Date, is_practice: Bool) {
  claim if old @stage() == :at_card(roof) {
    @cards == old @cards + [card] and @locked == old @locked
  } else {
    self == old self
  }

  claim if old @finish is none and @finish is some(finish) {
    finish.day == day
      and (finish.outcome == :practice) == is_practice
      and (finish.outcome == :ready) == (not is_practice and meets_both_marks(@done_roofs()))
  }

  if @stage() != :at_card(roof) { return }
  @cards.push(card)
  if @cards.size == roof_count {
    @finish = Finish { day, outcome: marks.outcome(pair_up(@number, @locked, @cards), is_practice) }
  }
}
