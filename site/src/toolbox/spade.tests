import shading { vec2 }
import ../rules/helpers { along, beneath, corridor }
import ../rules/layout

const old_tunnels = layout.old_burrow(1).tunnels

test "a tap on a tunnel's floor digs one side room beneath it" {
  expect path_for_tap(center_of(along(3)).mix(center_of(beneath(3)), 0.3), corridor(9))
    == [along(3), beneath(3)]
}

test "a tap in the sky digs nothing" { expect path_for_tap(vec2(5, -4), corridor(9)) == [] }

test "a tap anywhere digs a connected path from the burrow" (x: i8, y: i8) {
  path = path_for_tap(vec2(F32(x), F32(y)), corridor(9))
  if path.first() is some(start) { expect corridor(9).is_open(start) }
  for k in 1..path.size { expect grid.are_neighbors(path[k - 1], path[k]) }
}

test "a tap deep in the earth is dug all the way" {
  far = grid.spot_at(20, 20)
  expect path_for_tap(center_of(far), corridor(9)).last() == far
}

test "a long drag breaks through to make a loop, and a short one stays a side room" {
  var tunnels = corridor(9)
  trail = [along(1), beneath(1), beneath(2), beneath(3)]
  tunnels.dig_along(trail[..2])
  expect path_to_finish(center_of(beneath(1)), trail[..2], tunnels) == [beneath(1)]
  tunnels.dig_along(trail)
  expect path_to_finish(center_of(beneath(3)) + vec2(0.2, 0), trail, tunnels)
    == [beneath(3), along(4)]
}

test "a loop that's drawn again ends by its old breakthrough, if an undo has yet to fill that in" {
  var tunnels = corridor(9)
  trail = [along(1), beneath(1), beneath(2), beneath(3)]
  tunnels.dig_along(trail + [along(4)])
  undone = tunnels.passages_not_in(corridor(9))
  near_door = center_of(beneath(3)) + vec2(0.2, 0)
  expect path_to_finish(near_door, trail, tunnels, undone: undone) == [beneath(3), along(4)]
  expect path_to_finish(near_door, trail, tunnels) == [beneath(3)]

  // It doesn't break through a second time, to a tunnel that's now nearer.
  expect path_to_finish(near_door - vec2(0.4, 0), trail, tunnels, undone: undone) == [beneath(3)]
}

test "a drag that's let go in a side room doesn't break out of its far side" {
  var tunnels = corridor(9)
  trail = [along(1), beneath(1), beneath(2), beneath(3), beneath(4)]
  tunnels.dig_along(trail)
  tunnels.dig(along(5), beneath(5))
  expect path_to_finish(center_of(beneath(5)) + vec2(0.2, 0), trail, tunnels)
    == [beneath(4), beneath(5)]
}

test "a drag that's let go in any part of the burrow ends just there" (from: Spot, to: Spot) {
  set_time_limit(120s)
  var tunnels = copy old_tunnels
  (start, end) = (open_spot_near(center_of(from), tunnels), open_spot_near(center_of(to), tunnels))
  trail = path_toward(center_of(end), start, within: 1.5)
  tunnels.dig_along(trail)
  expect path_to_finish(center_of(end), trail, tunnels).last() == end
}
