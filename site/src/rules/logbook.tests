import ./card { right_card }
import ./marks { Outcome }

const day: Date = Date.parse("2027-03-01") else panic("no such day")

// Takes the test's present roof to its known setup.
fn aim_well(edit book: Logbook, number: JobNumber, roof: RoofIndex) {
  known = book.tests[number].job(roof).link.known
  for end in End.all {
    var dish = book.tests[number].work(roof).setup().dish(end)
    while dish.move_toward(known.dish(end)) is some(move) {
      book.step(number, roof, end, move)
      dish = dish.after(move)
    }
  }
}

fn do_right(edit book: Logbook, number: JobNumber, from: Int = 0, to: Int = 5) {
  for roof in from..to {
    aim_well(edit book, number, roof)
    book.lock_off(number, roof)
    book.hand_in(number, roof, right_card(book.tests[number].job(roof)), day)
  }
}

fn outcome_of(book: Logbook, number: JobNumber) -> Outcome? { book.tests[number].finish?.outcome }

test "finishing a test debriefs its five jobs, with no stars and no link moved" {
  var book = Logbook()
  expect book.record(:ridge, 4, 1)
  book.begin(12, "Achieng")
  book.begin(12, "Otieno")
  do_right(edit book, 12, to: 4)
  expect Lesson.all.all(lesson => not book.is_debriefed(lesson, 12))
  do_right(edit book, 12, from: 4)
  expect outcome_of(book, 12) == :ready and book.tests[12].name == "Achieng"
  expect Lesson.all.filter(lesson => not book.is_debriefed(lesson, 12)) == [:first_signal]
  expect Lesson.all.map(lesson => book.stars(lesson)) == [0, 0, 0, 1, 0, 0]
  expect Lesson.all.map(lesson => book.next_job(lesson)) == [1, 1, 1, 5, 1, 1]
  expect not book.record(:ridge, 12, 3) and not book.is_practice_test(12)
  expect json.decode<Logbook>(json.encode(book)) == book
}

test "a debrief of any of its five jobs before the fifth card makes a test practice" {
  (lesson, roofs_done) = (Lesson.all[each(0..6)], each(0..=5))
  var book = Logbook()
  book.begin(12, "Achieng")
  do_right(edit book, 12, to: roofs_done)
  _ = book.record(lesson, 13, 0)
  expect not book.is_practice_test(12)
  _ = book.record(lesson, 12, 0)
  is_spoilt = lesson != :first_signal and roofs_done < 5
  expect book.is_practice_test(12) == is_spoilt
  do_right(edit book, 12, from: roofs_done)
  expect outcome_of(book, 12) == if is_spoilt { :practice } else { :ready }
}

test "a hint on any of its five jobs before the fifth card makes a test practice" {
  (lesson, roofs_done) = (Lesson.all[each(0..6)], each(0..=5))
  var book = Logbook()
  book.begin(12, "Achieng")
  do_right(edit book, 12, to: roofs_done)
  book.record_hint(lesson, 13)
  expect not book.is_practice_test(12)
  book.record_hint(lesson, 12)
  is_spoilt = lesson != :first_signal and roofs_done < 5
  expect book.is_practice_test(12) == is_spoilt
  do_right(edit book, 12, from: roofs_done)
  expect outcome_of(book, 12) == if is_spoilt { :practice } else { :ready }
}

test "a hint counts against a test that hasn't been begun, and not against its own job" {
  var book = Logbook()
  book.record_hint(:ridge, 1)
  expect book.is_practice_test(1) and book.next_test() == 2
  expect json.decode<Logbook>(json.encode(book)) == book
  expect book.next_job(:ridge) == 1 and book.record(:ridge, 1, 3) and book.stars(:ridge) == 3
}

test "the links skip an unfinished test's jobs, which still earn stars at their addresses" {
  var book = Logbook()
  for number in [1, 2, 9999] { book.begin(number, "Achieng") }
  expect Lesson.all.map(lesson => book.next_job(lesson)) == [1, 3, 3, 3, 3, 3]
  expect book.fresh_job(:ridge, 9999) == 3 and book.fresh_job(:first_signal, 9999) == 9999
  expect book.record(:ridge, 2, 3) and book.stars(:ridge) == 3
}

test "Sign-off leads to the lowest unfinished test, or else the lowest fresh one, or else test 1" {
  var book = Logbook()
  expect book.record(:first_signal, 1, 0) and book.next_test() == 1
  expect book.record(:call_out, 1, 0) and book.record(:ridge, 3, 0) and book.next_test() == 2
  for number in [40, 3, 2] { book.begin(number, "Achieng") }
  for (number, next) in [(2, 3), (3, 40), (40, 4)] {
    do_right(edit book, number)
    expect book.next_test() == next
  }

  for number in 4..9999 { book.entries["ridge"].debriefed.add(number) }
  expect book.next_test() == 9999
  expect book.record(:both_ends, 9999, 0) and book.next_test() == 1
}

test "a newcomer is offered the lowest test that's neither begun nor practice, if there is one" {
  var book = Logbook()
  for number in [1, 2, 6] { book.begin(number, "Achieng") }
  do_right(edit book, 2)
  book.record_hint(:ridge, 3)
  expect book.record(:call_out, 4, 0) and book.record(:first_signal, 5, 0)
  expect book.test_for_newcomer() == 5
  for number in 5..9999 { book.record_hint(:ridge, number) }
  expect book.test_for_newcomer() == 9999
  book.begin(9999, "Baraka")
  expect book.test_for_newcomer() is none
}
