import ./samples { off_by, sample_link }

test "the verdict names what limited the link" {
  link = sample_link()
  expect limit(link, off_by(1, 1, masts: 5)) == :nothing
  expect limit(link, off_by(0, 10, masts: 4)) == :aim
  expect limit(link, off_by(3, 0, masts: 3)) == :ridge
  expect limit(link, off_by(10, 0, masts: 2)) == :both
  expect limit(link, off_by(2, 2, masts: 5)) == :the_sum
}

test "stars are for passing, for peaking and for saving mast" {
  link = sample_link()
  expect stars(link, off_by(1, 1, masts: 7)).count() == 3
  expect stars(link, off_by(2, 0)) == Stars { passed: true, peaked: false, saved_mast: true }
  too_tall = off_by(0, 0, masts: 7).after(:far, :raise)
  expect stars(link, too_tall) == Stars { passed: true, peaked: true, saved_mast: false }
  expect stars(link, off_by(10, 0)).count() == 0
}

test "the peaking star is kept at exactly 1 dB short, and lost at 1.1" {
  link = sample_link()
  diagonal = off_by(1, 1).after(:near, :up).after(:far, :down)
  expect link.signal(diagonal) == -510 and stars(link, diagonal).peaked

  // One mast is a metre short, which costs 0.8 dB, and one dish is a step off.
  crowded = off_by(1, 0).after(:far, :lower)
  expect link.signal(crowded) == -511 and not stars(link, crowded).peaked
}
