import ./samples { off_by, sample_link }

test "the signal is what's expected, less each dish's loss and the ground's" {
  link = sample_link()
  expect link.signal(off_by(0, 0)) == -500
  expect link.losses(off_by(2, 10, masts: 2)) == Losses { near: 12, far: 110, ground: 60 }
  expect link.signal(off_by(2, 10, masts: 2)) == -682
}

test "a link passes down to exactly 3 dB short" {
  link = sample_link()
  expect link.passes(off_by(0, 0, masts: 4))
  expect link.passes(off_by(3, 0))
  expect not link.passes(off_by(3, 1))
  expect not link.passes(off_by(1, 0, masts: 4))
}

test "taller masts can't make up for a side lobe" {
  expect not sample_link().passes(off_by(0, -10, masts: 15))
}

test "ground that would block the known setup is cut down, and other ground is left" {
  expect sample_link(ridge: 9000).terrain.posts[0].soil == 1200
  expect sample_link(ridge: 700).terrain.posts[0].soil == 700
}
