import ./colony
import ./helpers { along, beneath, corridor, crowd_at, spots_of }

const length = 9

fn eastward(since: Int) -> Wish { Wish { goal: 0, since } }
fn westward(since: Int) -> Wish { Wish { goal: 1, since } }

// Where everyone stands after some beats in the corridor.
fn play(beats: Int, tunnels: Tunnels, columns: [Int], wishes: [Wish]) -> List<Spot> {
  routes = [length - 1, 0].map(end => Routes.to([along(end)], tunnels.exits, (_, _) => plain_step))
  var crowd = crowd_at(columns.map(along))
  for _ in 0..beats { _ = advance(edit crowd, tunnels, wishes, routes) }
  spots_of(crowd)
}

fn with_side_rooms(columns: [Int]) -> Tunnels {
  var tunnels = corridor(length)
  for column in columns { tunnels.dig(along(column), beneath(column)) }
  tunnels
}

expect pecking_order([]) == []

expect pecking_order([eastward(7), westward(2), Wish { goal: 0, since: 0, is_resting: true }])
  == [1, 0]

test "whoever has been trying longer pushes the other back" {
  expect play(1, corridor(length), [3, 4], [eastward(1), westward(2)]) == [4, 5].map(along)
  expect play(1, corridor(length), [3, 4], [eastward(2), westward(1)]) == [2, 3].map(along)
}

test "a tie goes to the same badger at every beat" {
  expect play(3, corridor(length), [3, 4], [eastward(5), westward(5)]) == [6, 7].map(along)
}

test "whoever has been trying longer gets a spot that both want" {
  expect play(1, corridor(length), [3, 5], [eastward(2), westward(1)]) == [3, 4].map(along)
}

test "a newcomer that's pushed has its pusher's priority" {
  wishes = [eastward(1), eastward(9), westward(2)]
  expect play(1, corridor(length), [2, 3, 4], wishes) == [3, 4, 5].map(along)
}

test "with no room at the end, they all stay put" {
  wishes = [eastward(1), westward(2), westward(3)]
  expect play(5, corridor(length), [6, 7, 8], wishes) == [6, 7, 8].map(along)
}

test "a badger backs into a side room, and comes out when the other has passed" {
  (tunnels, wishes) = (with_side_rooms([4]), [eastward(1), westward(2)])
  expect play(2, tunnels, [2, 3], wishes) == [along(4), beneath(4)]
  expect play(7, tunnels, [2, 3], wishes) == [along(8), along(0)]
}

test "a side room that's taken sends the next badger farther back" {
  (tunnels, wishes) = (with_side_rooms([4, 6]), [eastward(1), westward(2), westward(3)])
  expect play(2, tunnels, [2, 3, 4], wishes) == [along(4), along(5), beneath(4)]
  expect play(4, tunnels, [2, 3, 4], wishes) == [along(6), beneath(6), along(3)]
}

test "a sleeper stays where it is until it's pushed" {
  wishes = [eastward(9), Wish { goal: 1, since: 0, is_resting: true }]
  expect play(1, with_side_rooms([4]), [2, 4], wishes) == [along(3), along(4)]
  expect play(4, with_side_rooms([4]), [2, 4], wishes) == [along(6), beneath(4)]
}

test "one badger can push the whole colony, which is the deepest that a search goes" {
  winding = List.filled_by(colony.badger_count + 1, k => {
    (row, across) = (k / grid.columns, k % grid.columns)
    grid.spot_at(if row % 2 == 0 { across } else { grid.columns - 1 - across }, row)
  })

  var tunnels = Tunnels(), crowd = crowd_at(winding[..colony.badger_count])
  tunnels.dig_along(winding)
  ends = [winding[colony.badger_count], winding[0]]
  ways = ends.map(end => Routes.to([end], tunnels.exits, (_, _) => plain_step))
  wishes = List.filled_by(colony.badger_count, k => if k == 0 { eastward(0) } else { westward(1) })
  expect advance(edit crowd, tunnels, wishes, ways) == [Chain { leader: 0, spots: winding }]
  expect spots_of(crowd) == winding[1..]
}
