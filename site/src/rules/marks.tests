import ./controls { Setup }
import ./samples { off_by, sample_link }

const right = Card { near: :side_lobe, far: :main_beam, path: :clear }

fn roof(final: Setup, card: Card = right) -> DoneRoof {
  job = Job { ..Job(:ridge, 1), link: sample_link(), start: off_by(10, 0) }
  DoneRoof { job, work: Attempt(final), card }
}

test "Ready needs 13 stars and four wholly right cards, and practice outranks both" {
  (tall_masts, wrong_cards) = (each(0..=5), each(0..=5))
  wrong = each(
    Card { ..right, near: :main_beam },
    Card { ..right, far: :side_lobe },
    Card { ..right, path: :blocked },
  )
  roofs = List.filled_by(5, i => {
    final = off_by(0, 0, masts: if i < tall_masts { 15 } else { 6 })
    roof(final, card: if i < wrong_cards { wrong } else { right })
  })

  expect Marks(roofs) == Marks { stars: 15 - tall_masts, right_cards: 5 - wrong_cards }
  expect outcome(roofs, false)
    == if tall_masts <= 2 and wrong_cards <= 1 { :ready } else { :not_yet }
  expect outcome(roofs, true) == :practice
}

test "four perfect roofs don't make up for a side lobe" {
  roofs = List.filled(4, roof(off_by(0, 0))) + [roof(off_by(0, 10))]
  expect Marks(roofs) == Marks { stars: 12, right_cards: 5 } and outcome(roofs, false) == :not_yet
}
