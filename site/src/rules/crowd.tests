import ./helpers { along, beneath, corridor, crowd_at, spots_of }

test "a badger can't be added on top of another" {
  expect spots_of(crowd_at([along(1), along(1), along(2)])) == [along(1), along(2)]
}

test "a chain with room at its end moves every badger in it" {
  var crowd = crowd_at([along(0), along(1), along(2), along(4)])
  expect crowd.push([0, 1, 2, 3].map(along), corridor(5))
  expect spots_of(crowd) == [1, 2, 3, 4].map(along)
}

test "a chain that ends at a badger or a wall moves nobody" {
  var crowd = crowd_at([0, 1, 2].map(along))
  expect not crowd.push([0, 1, 2].map(along), corridor(3))
  expect not crowd.push([0, 1, 2, 3].map(along), corridor(3))
  expect not crowd.push([along(0), along(1), beneath(1)], corridor(3))
  expect not crowd.push([], corridor(3))
  expect spots_of(crowd) == [0, 1, 2].map(along)
}

test "two badgers can't trade spots" {
  var crowd = crowd_at([along(1), along(2)])
  expect not crowd.push([1, 2, 1].map(along), corridor(3))
  expect not crowd.push([1, 2, 1, 0].map(along), corridor(3))
}

test "a badger takes one step in a beat" {
  var crowd = crowd_at([along(0)])
  expect crowd.push([along(0), along(1)], corridor(3))
  expect not crowd.push([along(1), along(2)], corridor(3))
  crowd.begin_beat()
  expect crowd.push([along(1), along(2)], corridor(3))
}
