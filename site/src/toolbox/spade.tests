import random
import shading { vec2 }
import ../rules/helpers { along, at, beneath, corridor, cuts_off_a_tunnel, door_of, passages_of }
import ../rules/layout
import ../world { Heading, aim_ring }
import ../world_helpers {
  dig_elsewhere, dig_room_for_a_badger, drag_spade_through, expect_as_it_began, expect_settled,
  hold_drag, move_through, opening_scene, play_beats, scene_in_full_view, tap_trowel_between,
  waiting_in,
}

const old_tunnels = layout.old_burrow(1).tunnels

test "a tap on a tunnel's floor digs one side room beneath it" {
  expect path_for_tap(center_of(along(3)).mix(center_of(beneath(3)), 0.3), corridor(9))
    == [along(3), beneath(3)]
}

test "a tap in the sky digs nothing" { expect path_for_tap(vec2(5, -4), corridor(9)) == [] }

test "a tap anywhere digs a connected path from the burrow" (x: i8, y: i8) {
  path = path_for_tap(vec2(F32(x), F32(y)), corridor(9))
  if path.first() is some(start) { expect corridor(9).is_open(start) }
  for k in 1..path.size { expect grid.are_neighbors(path[k - 1], path[k]) }
}

test "a tap deep in the earth is dug all the way" {
  far = grid.spot_at(20, 20)
  expect path_for_tap(center_of(far), corridor(9)).last() == far
}

test "a long drag breaks through to make a loop, and a short one stays a side room" {
  var tunnels = corridor(9)
  trail = [along(1), beneath(1), beneath(2), beneath(3)]
  tunnels.dig_along(trail[..2])
  expect path_to_finish(center_of(beneath(1)), trail[..2], tunnels) == [beneath(1)]
  tunnels.dig_along(trail)
  expect path_to_finish(center_of(beneath(3)) + vec2(0.2, 0), trail, tunnels)
    == [beneath(3), along(4)]
}

test "a loop that's drawn again ends by its old breakthrough, if an undo has yet to fill that in" {
  var tunnels = corridor(9)
  trail = [along(1), beneath(1), beneath(2), beneath(3)]
  tunnels.dig_along(trail + [along(4)])
  undone = tunnels.passages_not_in(corridor(9))
  near_door = center_of(beneath(3)) + vec2(0.2, 0)
  expect path_to_finish(near_door, trail, tunnels, undone: undone) == [beneath(3), along(4)]
  expect path_to_finish(near_door, trail, tunnels) == [beneath(3)]

  // It doesn't break through a second time, to a tunnel that's now nearer.
  expect path_to_finish(near_door - vec2(0.4, 0), trail, tunnels, undone: undone) == [beneath(3)]
}

test "a drag that's let go in a side room doesn't break out of its far side" {
  var tunnels = corridor(9)
  trail = [along(1), beneath(1), beneath(2), beneath(3), beneath(4)]
  tunnels.dig_along(trail)
  tunnels.dig(along(5), beneath(5))
  expect path_to_finish(center_of(beneath(5)) + vec2(0.2, 0), trail, tunnels)
    == [beneath(4), beneath(5)]
}

test "a drag that's let go in any part of the burrow ends just there" (from: Spot, to: Spot) {
  set_time_limit(120s)
  var tunnels = copy old_tunnels
  (start, end) = (open_spot_near(center_of(from), tunnels), open_spot_near(center_of(to), tunnels))
  trail = path_toward(center_of(end), start, within: 1.5)
  tunnels.dig_along(trail)
  expect path_to_finish(center_of(end), trail, tunnels).last() == end
}

// ## In the opening scene

test "a drag that fills the heap digs no further, and then nor does a tap or the ring" {
  var world = opening_scene()
  dig_elsewhere(edit world, until: 198)
  drag_spade_through(edit world, [at(12, 16), at(17, 16)])
  expect world.burrow.colony.heap == 200
  expect world.burrow.colony.tunnels.is_alcove(at(14, 16))
    and not world.burrow.colony.tunnels.is_open(at(15, 16))

  full = copy world.burrow.colony.tunnels
  world.tap(:spade, center_of(at(15, 16)))
  for heading in Heading.all { world.dig_by_ring(heading) }
  expect world.burrow.colony.tunnels == full
}

test "filling one passage in makes room for one more, but not for the drag that filled the heap" {
  var world = opening_scene()
  dig_elsewhere(edit world, until: 198)
  hold_drag(edit world, :spade, [at(12, 16), at(17, 16)])
  world.toggle_mark(door_of(at(14, 16), world.burrow.colony))
  move_through(edit world, [at(17, 16), at(20, 16)])
  world.let_go(center_of(at(20, 16)))
  expect world.burrow.colony.heap == 199

  drag_spade_through(edit world, [at(13, 16), at(17, 16)])
  expect world.burrow.colony.heap == 200 and passages_of(world.burrow.colony.tunnels).size == 1170
}

test "a spade whose tunnel closes round it starts again from the burrow" {
  var world = opening_scene()
  hold_drag(edit world, :spade, [at(12, 16), at(13, 16)])
  world.toggle_mark(door_of(at(13, 16), world.burrow.colony))
  expect_settled(world, 0)
  move_through(edit world, [at(13, 16), at(14, 16)])
  world.let_go(center_of(at(14, 16)))
  expect world.burrow.colony.tunnels.is_open(at(14, 16))
    and not cuts_off_a_tunnel(world.burrow.colony.tunnels)
}

// ## Keeping what an undo has yet to fill in

test "a tunnel that's undone and drawn again stays" {
  (line, before_undo, after_undo, barrows) =
    each(([at(12, 22), at(17, 25)], 4, 0, 6), ([at(16, 52), at(16, 55)], 6, 2, 3))
  var world = opening_scene()
  drag_spade_through(edit world, line)
  first = copy world.burrow.colony.tunnels
  play_beats(edit world, before_undo)
  world.undo()
  play_beats(edit world, after_undo)
  expect not world.burrow.marks.waiting.is_empty()
  drag_spade_through(edit world, line)
  expect_settled(world, barrows, like: first)
  play_beats(edit world, 40)
  expect_settled(world, barrows, like: first)
}

test "keeping a room is a stroke, though it digs nothing" {
  var world = dig_room_for_a_badger()
  first = copy world.burrow.colony.tunnels
  world.undo()
  drag_spade_through(edit world, [at(12, 16), at(13, 16)])
  expect waiting_in(world) == (0, none) and world.burrow.can_undo()

  var undone = copy world
  play_beats(edit world, 20)
  expect_settled(world, 1, like: first)
  undone.undo()
  expect waiting_in(undone) == (1, "A badger is in the way.")
  play_beats(edit undone, 20)
  expect_as_it_began(undone)
}

test "the part of an undone tunnel that isn't drawn again is still filled in" {
  var world = opening_scene(), short = opening_scene()
  drag_spade_through(edit world, [at(12, 22), at(17, 25)])
  play_beats(edit world, 4)
  world.undo()
  drag_spade_through(edit world, [at(12, 22), at(13, 22)])
  drag_spade_through(edit short, [at(12, 22), at(13, 22)])
  play_beats(edit world, 60)
  expect_settled(world, 1, like: short.burrow.colony.tunnels)
}

test "the spade leaves the trowel's marks alone" {
  var world = opening_scene()
  tap_trowel_between(edit world, at(7, 23), at(7, 24))
  drag_spade_through(edit world, [at(7, 22), at(7, 23), at(7, 24)])
  expect waiting_in(world) == (1, "No earth on the heap.")
}

test "any drag from the burrow that's undone and drawn again leaves all that it first dug" {
  set_time_limit(240s)
  var rng = random.new(each(0..4)), waits = 0
  opening = opening_scene()
  for start in rng.sample(opening.burrow.colony.tunnels.open_spots(), 80) {
    end = at(grid.row_of(start) + rng.between(-4, 4), grid.column_of(start) + rng.between(-4, 4))
    var world = copy opening
    drag_spade_through(edit world, [start, end])
    first = copy world.burrow.colony.tunnels
    play_beats(edit world, 6)
    world.undo()
    play_beats(edit world, rng.below(3))
    if world.burrow.marks.waiting.is_empty() { continue }
    waits += 1
    drag_spade_through(edit world, [start, end])
    expect first.passages_not_in(world.burrow.colony.tunnels) == []
      and world.burrow.marks.waiting == []
  }

  expect waits > 5
}

type Redrawing = one_sweep | small_moves | backward | ring

test "however the spade goes through what an undo has yet to fill in, it stays" {
  set_time_limit(240s)
  (way, is_heap_full) = (each(Redrawing.all), each(false, true))
  var world = scene_in_full_view()
  drag_spade_through(edit world, [at(12, 22), at(17, 25)])
  world.advance(2.0)
  world.undo()
  if is_heap_full { dig_elsewhere(edit world, until: 200) }
  crossed = copy world.burrow.marks.waiting
  expect crossed.size > 1

  // The undone shaft goes down from its mouth, and so do its spots' numbers.
  spots = [at(12, 22)] + crossed.map(passage => passage.b).sorted()
  points = spots.map(center_of)
  match way {
    :one_sweep => drag_spade_through(edit world, spots)
    :backward => drag_spade_through(edit world, spots.reversed())
    :small_moves => {
      world.begin_drag(:spade, 1)
      for k in 0..10 * (points.size - 1) {
        (from, to, share) = (points[k / 10], points[k / 10 + 1], F32(k % 10) / 10)
        world.move_drag(from.mix(to, share), from.mix(to, share + 0.1))
      }

      world.let_go(points[points.size - 1])
    }
    :ring => for passage in crossed {
      heading = aim_ring(edit world, passage)
      world.dig_by_ring(heading)
    }
  }

  expect world.burrow.marks.waiting == []
  world.advance(20.0)
  expect crossed.all(passage => world.burrow.colony.tunnels.has(passage))
}
