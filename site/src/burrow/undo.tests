// What a press of Undo takes back. rewind.tests has the undos that have to wait.
import random
import ../rules/helpers { at, door_of, passages_of }
import ../scene/land { center_of }
import ../world { forget_strokes }
import ../world_helpers {
  Seen, dig_elsewhere, drag_spade_through, expect_as_it_began, opening_scene, play_beats,
  scene_in_full_view, see, stroke_at_random, tap_trowel_between, waiting_in,
}

test "one press takes back a whole drag, and then there's nothing to undo" {
  var world = opening_scene()
  world.undo()
  expect_as_it_began(world)
  drag_spade_through(edit world, List.filled_by(4, k => at(12 + k, 16)))
  expect world.burrow.colony.heap == 3 and world.burrow.can_undo()
  world.undo()
  expect_as_it_began(world)
}

test "a tunnel that the spade only ran along stays" {
  var world = opening_scene()
  drag_spade_through(edit world, [at(7, 22), at(7, 23), at(7, 24), at(8, 24)])
  expect world.burrow.colony.heap == 1 and world.burrow.colony.tunnels.is_open(at(8, 24))
  world.undo()
  expect_as_it_began(world)
}

test "undoing the trowel reopens a tunnel for a barrow, and the next press undoes the spade" {
  var world = opening_scene()
  drag_spade_through(edit world, [at(12, 16), at(14, 16)])
  tap_trowel_between(edit world, at(7, 23), at(7, 24))
  expect world.burrow.colony.heap == 1
  world.undo()
  expect world.burrow.colony.tunnels.joins(at(7, 23), at(7, 24)) and world.burrow.colony.heap == 2
  expect waiting_in(world) == (0, none)
  world.undo()
  expect_as_it_began(world)
}

test "marks that were cleared or unmarked come back in their old order" {
  var world = opening_scene()
  door = door_of(at(2, 11), world.burrow.colony)
  world.toggle_mark(door)
  tap_trowel_between(edit world, at(0, 4), at(1, 4))
  world.clear_marks()
  world.undo()
  expect waiting_in(world) == (2, "No earth on the heap.")
  world.toggle_mark(door)
  expect waiting_in(world) == (1, "Chambers and haystacks need two ways in.")
  world.undo()
  expect waiting_in(world) == (2, "No earth on the heap.")
  for _ in 0..2 { world.undo() }
  expect_as_it_began(world)
}

test "time doesn't go back" {
  var world = opening_scene()
  world.tap(:spade, center_of(at(8, 23)))
  for _ in 0..40 {
    play_beats(edit world, 1)
    expect world.burrow.colony.crowd.is_free(at(8, 23))
  }

  was = copy world.burrow.colony
  expect was.heap == 1 and was.tunnels.is_open(at(8, 23))
  world.undo()
  expect_as_it_began(world)
  expect world.burrow.colony.beat == 640 and world.burrow.colony.crowd == was.crowd
  expect world.burrow.colony.chores.errands == was.chores.errands
  expect world.burrow.colony.chores.straw == was.chores.straw
}

test "twenty strokes can be undone, and one that changed nothing doesn't count" {
  var world = opening_scene(), trial = opening_scene()
  rooms = dig_elsewhere(edit trial, until: 21).map(spots => spots[0])
  world.tap(:spade, center_of(rooms[0]))
  first = copy world.burrow.colony.tunnels
  for room in rooms[1..] { world.tap(:spade, center_of(room)) }
  tap_trowel_between(edit world, at(0, 26), at(0, 27))
  drag_spade_through(edit world, [at(7, 22), at(7, 23)])
  world.clear_marks()
  for barrows in reverse 1..=20 {
    world.undo()
    expect world.burrow.colony.heap == barrows
  }

  expect not world.burrow.can_undo()
  world.undo()
  expect world.burrow.colony.tunnels == first and passages_of(first).size == 971
}

test "undoing the drag that filled the heap makes room again" {
  var world = opening_scene()
  dig_elsewhere(edit world, until: 198)
  before = copy world.burrow.colony.tunnels
  drag_spade_through(edit world, [at(12, 16), at(17, 16)])
  world.tap(:spade, center_of(at(15, 16)))
  expect world.burrow.colony.is_heap_full()
  world.undo()
  expect world.burrow.colony.heap == 198 and world.burrow.colony.tunnels == before
}

// ## Random strokes

test "with no beat in between, each press leaves things just as they were before its stroke" {
  set_time_limit(240s)
  (seed, barrows) = (each(1, 2), each(0, 195))
  var world = scene_in_full_view(), rng = random.new(seed), undone = 0
  dig_elsewhere(edit world, until: barrows)
  for _ in 0..10 {
    world.advance(1.0)
    var earlier = List<Seen>()
    for _ in 0..30 {
      if rng.chance(0.4) and earlier.pop() is some(before) {
        world.undo()
        expect see(world) == before
        undone += 1
        continue
      }

      before = see(world)
      stroke_at_random(edit world, edit rng)
      if see(world) != before { earlier.push(before) }
    }
  }

  expect undone > 60
}

test "with beats in between, undoing every stroke still leads back to the burrow as it was" {
  set_time_limit(240s)
  (seed, barrows) = (each(1, 2, 3), each(0, 195))
  var world = scene_in_full_view(), rng = random.new(seed), waits = 0
  dig_elsewhere(edit world, until: barrows)
  forget_strokes(edit world)
  first = see(world)
  for _ in 0..3 {
    while world.burrow.history.size < 20 {
      if rng.chance(0.2) and world.burrow.history.size > 1 { world.undo() }
      stroke_at_random(edit world, edit rng)
      world.advance(rng.float() * 2.0)
    }

    while world.burrow.can_undo() {
      world.undo()
      if world.burrow.rewind is not none { waits += 1 }
      world.advance(rng.float() / 2.0)
    }

    for _ in 0..200 {
      if world.burrow.rewind is not none { world.advance(0.5) }
    }

    expect see(world) == first
  }

  // Little can be dug with the heap nearly full, so few undos have to wait there.
  expect waits > (if barrows == 0 { 5 } else { 0 })
}
