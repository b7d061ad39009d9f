import ./samples { off_by }

test "the trail has every step, but not a push against a stop" {
  var attempt = Attempt(off_by(0, 0, masts: 2))
  attempt.step(:near, :right)
  attempt.step(:far, :lower)
  attempt.step(:far, :left)
  expect attempt.trail == [off_by(0, 0, masts: 2), off_by(1, 0, masts: 2), off_by(1, -1, masts: 2)]
  expect attempt.steps() == 2
}
