const level = Dish { pan: 0, tilt: 0, mast: 3 }

test "each control moves its own part by one step" {
  expect level.after(:left) == Dish { ..level, pan: -1 }
  expect level.after(:right) == Dish { ..level, pan: 1 }
  expect level.after(:up) == Dish { ..level, tilt: 1 }
  expect level.after(:down) == Dish { ..level, tilt: -1 }
  expect level.after(:raise) == Dish { ..level, mast: 4 }
  expect level.after(:lower) == Dish { ..level, mast: 2 }
}

test "a control stays at its stop" {
  high = Dish { pan: 24, tilt: 14, mast: 15 }
  low = Dish { pan: -24, tilt: -14, mast: 2 }
  expect high.after(:right).after(:up).after(:raise) == high
  expect low.after(:left).after(:down).after(:lower) == low
}

test "a dish closes the wider gap first, and its mast last" {
  expect level.move_toward(Dish { pan: -5, tilt: 2, mast: 9 }) == :left
  expect level.move_toward(Dish { pan: 1, tilt: -2, mast: 9 }) == :down
  expect level.move_toward(Dish { ..level, mast: 9 }) == :raise
  expect level.move_toward(level) is none
}
