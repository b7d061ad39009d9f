import ./samples { off_by, sample_link }

test "the signal is what's expected, less each dish's loss and the ground's" {
  link = sample_link()
  expect link.signal(off_by(0, 0)) == -500
  expect link.losses(off_by(2, 10, masts: 2)) == Losses { near: 12, far: 110, ground: 60 }
  expect link.signal(off_by(2, 10, masts: 2)) == -682
}

test "a link passes down to exactly 3 dB short" {
  link = sample_link()
  expect link.passes(off_by(0, 0, masts: 4))
  expect link.passes(off_by(3, 0))
  expect not link.passes(off_by(3, 1))
  expect not link.passes(off_by(1, 0, masts: 4))
}

test "taller masts can't make up for a side lobe" {
  expect not sample_link().passes(off_by(0, -10, masts: 15))
}

test "ground that would block the known setup is cut down, and other ground is left" {
  expect sample_link(ridge: 9000).terrain.posts[0].soil == 1200
  expect sample_link(ridge: 700).terrain.posts[0].soil == 700
}

test "a wooded post loses soil and keeps its trees, and its neighbours stay as they were" {
  (before, after) = (
    Post { station: 10, soil: -300, room: 250 },
    Post { station: 70, soil: 900, trees: 200, room: 250 },
  )
  wooded = Post { station: 40, soil: 1000, trees: 500, room: 400 }
  given = Terrain { metres: 4000, near_roof: 1000, far_roof: 1000, posts: [before, wooded, after] }
  expect Link(given, off_by(0, 0), -500).terrain
    == Terrain { ..given, posts: [before, Post { ..wooded, soil: 700 }, after] }
}
