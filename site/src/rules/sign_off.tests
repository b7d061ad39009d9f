import ./card { right_card }

const day: Date = Date.parse("2027-03-01") else panic("no such day")

test "every test has each lesson but First signal once, and all 120 orders turn up often" {
  var counts = Map<List<Lesson>, Int>()
  for number in 1..=9999 { counts.get_or_insert(roof_order(number), 0) += 1 }
  expect counts.size == 120
  expect counts.all(
    (order, count) => count >= 40 and order.sorted_by(it => Int(it)) == Lesson.all[1..]
  )
}

test "a test's order stays what it was, since saved tests rely on it" {
  expect roof_order(12) == [:both_ends, :false_peak, :old_survey, :call_out, :ridge]
}

test "a name has 1 to 40 characters once it's trimmed" {
  for typed in ["", "   ", "\u{a0}\t\u{3000}", "a".repeat(41)] { expect read_name(typed) is none }
  expect read_name("  Achieng Otieno\u{a0}") == "Achieng Otieno" and read_name("A") == "A"
  expect read_name(" {"ũ".repeat(40)} ") == "ũ".repeat(40)
}

test "a saved search replays as it was made" (presses: List<(End, Move)>, number: JobNumber) {
  var sitting = SignOff(number, "Achieng")
  var work = Attempt(Job(roof_order(number)[0], number).start)
  for (end, move) in presses {
    sitting.step(0, end, move)
    work.step(end, move)
  }

  expect sitting.work(0) == work
  sitting.lock_off(0)
  sitting.hand_in(0, right_card(sitting.job(0)), day, false)
  sitting.step(1, :near, :raise)
  saved = json.decode<SignOff>(json.encode(sitting))
  expect saved.work(0) == work and saved.work(1).steps() == 1
}

test "whatever a late tab does to an earlier roof or card changes nothing" {
  var sitting = SignOff(12, "Achieng")
  late = Card { near: :side_lobe, far: :main_beam, path: :clear }
  for roof in 0..5 {
    sitting.hand_in(roof, late, day, false)
    expect sitting.stage() == :on_roof(roof)
    sitting.lock_off(roof)
    sitting.step(roof, :near, :raise)
    sitting.lock_off(roof)
    expect sitting.stage() == :at_card(roof)
    sitting.hand_in(roof, right_card(sitting.job(roof)), day, false)
    before = copy sitting
    for earlier in 0..=roof {
      sitting.step(earlier, :near, :raise)
      sitting.lock_off(earlier)
      sitting.hand_in(earlier, late, day, true)
    }

    expect sitting == before
  }

  expect sitting.stage() == :finished(Finish { day, outcome: :not_yet })
  expect sitting.done_roofs().all(roof => roof.work.steps() == 0 and roof.is_card_right())
}
