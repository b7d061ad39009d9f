fn loss_at(across: Angle, up: Angle) -> Int { Offset { across, up }.loss() }

test "the main beam is about 3 degrees wide at half power" {
  expect [0, 5, 10, 15, 20].map(across => loss_at(across, 0)) == [0, 3, 12, 29, 54]
}

test "each ring is weaker than the one inside it, with a null between" {
  expect [50, 80, 110, 140].map(across => loss_at(across, 0)) == [110, 170, 200, 230]
  expect [35, 65, 95].map(across => loss_at(across, 0)) == [210, 270, 315]
}

test "the first side lobe is a false peak, from which every step reads worse" {
  expect [(45, 0), (55, 0), (50, 5), (50, -5)].all(((x, y)) => loss_at(x, y) > loss_at(50, 0))
}

test "lobes meet at the nulls" {
  expect Offset { across: 34, up: 0 }.lobe() == :main
  expect Offset { across: 21, up: 28 }.lobe() == :side(1)
  expect Offset { across: 0, up: -64 }.lobe() == :side(1)
  expect Offset { across: 0, up: -65 }.lobe() == :side(2)
}

test "the pattern is the same on every side" (across: Angle, up: Angle) {
  expect loss_at(across, up) == loss_at(-across, up)
  expect loss_at(across, up) == loss_at(up, across)
}
