test "depths that already fit are kept" {
  expect closest_fit([0, 3, 3, 9], 9) == Fit { depths: [0, 3, 3, 9], cost: Cost {} }
  expect closest_fit([], 9) == Fit { depths: [], cost: Cost {} }
}

test "an item that wants nothing gets the smallest depth that's free" {
  expect closest_fit([none, 4, none, 7], 9).depths == [0, 4, 4, 7]
}

test "an item that's out of range moves as little as possible" {
  expect closest_fit([-2, 14], 9) == Fit { depths: [0, 9], cost: Cost { moves: 2, inches: 7 } }
}

test "one long move is better than two short ones" {
  expect closest_fit([0, 9, 1, 2], 9).depths == [0, 1, 1, 2]
  expect closest_fit([5, 4, 3, 9], 9).cost == Cost { moves: 2, inches: 2 }
}

test "inches add up beyond the largest Int" {
  far = Int.min_value()
  expect closest_fit([far, far], Int.max_value()).cost.inches == i128(far) * -2
}
