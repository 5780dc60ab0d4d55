expect neighbors(spot_at(5, 5)).size == 6
expect neighbors(spot_at(0, 0)) == [spot_at(1, 0), spot_at(0, 1)]
expect spot_at(-3, 999) == spot_at(0, rows - 1)

test "the end of one row isn't next to the start of another" {
  expect not are_neighbors(spot_at(columns - 1, 3), spot_at(0, 4))
}

test "a spot's list of neighbors leaves none out" (spot: Spot) {
  listed = neighbors(spot)
  for other in 0..spot_count { expect listed.has(other) == are_neighbors(other, spot) }
}

test "only neighbors are one step apart" (spot: Spot) {
  for other in 0..spot_count {
    expect (steps_between(spot, other) == 1) == are_neighbors(spot, other)
  }
}
