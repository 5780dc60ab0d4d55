// Undo, played in the opening scene's world.
import random
import ./world_helpers {
  between, dig_elsewhere, drag_spade_through, expect_as_it_began, expect_settled, hold_drag,
  move_through, opening_scene, play_beats, waiting_in,
}
import ./rules/grid { Spot }
import ./rules/helpers { at, door_of, passages_of }
import ./rules/tunnels { Passage, Tunnels }
import ./scene/land { center_of }
import ./world { World }

fn tap_between(edit world: World, a: Spot, b: Spot) { world.tap(:trowel, between(a, b)) }

test "one press takes back a whole drag, and then there's nothing to undo" {
  var world = opening_scene()
  world.undo()
  expect_as_it_began(world)
  drag_spade_through(edit world, List.filled_by(4, k => at(12 + k, 16)))
  expect world.burrow.colony.heap == 3 and world.burrow.can_undo()
  world.undo()
  expect_as_it_began(world)
}

test "a tunnel that the spade only ran along stays" {
  var world = opening_scene()
  drag_spade_through(edit world, [at(7, 22), at(7, 23), at(7, 24), at(8, 24)])
  expect world.burrow.colony.heap == 1 and world.burrow.colony.tunnels.is_open(at(8, 24))
  world.undo()
  expect_as_it_began(world)
}

test "undoing the trowel reopens a tunnel for a barrow, and the next press undoes the spade" {
  var world = opening_scene()
  drag_spade_through(edit world, [at(12, 16), at(14, 16)])
  tap_between(edit world, at(7, 23), at(7, 24))
  expect world.burrow.colony.heap == 1
  world.undo()
  expect world.burrow.colony.tunnels.joins(at(7, 23), at(7, 24)) and world.burrow.colony.heap == 2
  expect waiting_in(world) == (0, none)
  world.undo()
  expect_as_it_began(world)
}

test "marks that were cleared or unmarked come back in their old order" {
  var world = opening_scene()
  door = door_of(at(2, 11), world.burrow.colony)
  world.toggle_mark(door)
  tap_between(edit world, at(0, 4), at(1, 4))
  world.clear_marks()
  world.undo()
  expect waiting_in(world) == (2, "No earth on the heap.")
  world.toggle_mark(door)
  expect waiting_in(world) == (1, "Chambers and haystacks need two ways in.")
  world.undo()
  expect waiting_in(world) == (2, "No earth on the heap.")
  for _ in 0..2 { world.undo() }
  expect_as_it_began(world)
}

test "time doesn't go back" {
  var world = opening_scene()
  world.tap(:spade, center_of(at(8, 23)))
  for _ in 0..40 {
    play_beats(edit world, 1)
    expect world.burrow.colony.crowd.is_free(at(8, 23))
  }

  was = copy world.burrow.colony
  expect was.heap == 1 and was.tunnels.is_open(at(8, 23))
  world.undo()
  expect_as_it_began(world)
  expect world.burrow.colony.beat == 640 and world.burrow.colony.crowd == was.crowd
  expect world.burrow.colony.chores.errands == was.chores.errands
  expect world.burrow.colony.chores.straw == was.chores.straw
}

test "twenty strokes can be undone, and one that changed nothing doesn't count" {
  var world = opening_scene(), trial = opening_scene()
  rooms = dig_elsewhere(edit trial, until: 21).map(spots => spots[0])
  world.tap(:spade, center_of(rooms[0]))
  first = copy world.burrow.colony.tunnels
  for room in rooms[1..] { world.tap(:spade, center_of(room)) }
  tap_between(edit world, at(0, 26), at(0, 27))
  drag_spade_through(edit world, [at(7, 22), at(7, 23)])
  world.clear_marks()
  for barrows in reverse 1..=20 {
    world.undo()
    expect world.burrow.colony.heap == barrows
  }

  expect not world.burrow.can_undo()
  world.undo()
  expect world.burrow.colony.tunnels == first and passages_of(first).size == 971
}

test "undoing the drag that filled the heap makes room again" {
  var world = opening_scene()
  dig_elsewhere(edit world, until: 198)
  before = copy world.burrow.colony.tunnels
  drag_spade_through(edit world, [at(12, 16), at(17, 16)])
  world.tap(:spade, center_of(at(15, 16)))
  expect world.burrow.colony.is_heap_full()
  world.undo()
  expect world.burrow.colony.heap == 198 and world.burrow.colony.tunnels == before
}

test "a drag is one stroke, whatever beats and keys come in the middle of it" {
  var world = opening_scene()
  hold_drag(edit world, :spade, [at(7, 23), at(9, 23)])
  play_beats(edit world, 1)
  tap_between(edit world, at(0, 4), at(1, 4))
  move_through(edit world, [at(9, 23), at(10, 23)])
  world.let_go(center_of(at(10, 23)))
  expect world.burrow.colony.heap >= 3 and world.burrow.marks.waiting.size == 1
  world.undo()
  expect_as_it_began(world)
}

// ## When a badger has moved in

fn dig_room_for_a_badger() -> World {
  var world = opening_scene()
  drag_spade_through(edit world, [at(12, 16), at(13, 16)])
  play_beats(edit world, 1)
  expect not world.burrow.colony.crowd.is_free(at(13, 16))
  world
}

test "a room that a badger has entered is marked, and filled in once it has left" {
  var world = dig_room_for_a_badger()
  world.undo()
  expect waiting_in(world) == (1, "A badger is in the way.") and not world.burrow.can_undo()
  play_beats(edit world, 20)
  expect_as_it_began(world)
}

test "a mark that took the room's barrow is reopened once the room has been left" {
  var world = opening_scene()
  door = door_of(at(2, 11), world.burrow.colony)
  world.toggle_mark(door)
  drag_spade_through(edit world, [at(12, 16), at(13, 16)])
  play_beats(edit world, 1)
  world.undo()
  expect world.burrow.colony.tunnels.is_open(at(13, 16))
  play_beats(edit world, 40)
  expect world.burrow.marks.waiting == [door]
    and world.burrow.colony.tunnels == opening_scene().burrow.colony.tunnels
}

test "an undo that's waiting never takes back a later stroke" {
  var world = dig_room_for_a_badger()
  world.undo()
  world.tap(:spade, center_of(at(8, 23)))
  play_beats(edit world, 20)
  expect world.burrow.colony.tunnels.is_open(at(8, 23))
    and not world.burrow.colony.tunnels.is_open(at(13, 16))
  world.undo()
  expect_as_it_began(world)
}

test "clearing the marks keeps a room that an undo was waiting for" {
  var world = dig_room_for_a_badger()
  world.undo()
  world.clear_marks()
  play_beats(edit world, 20)
  expect world.burrow.colony.heap == 1 and waiting_in(world) == (0, none)
}

// ## Strokes that are made while an undo waits

const old_entrance = Passage(at(0, 4), at(1, 4))
const new_entrance = Passage(at(0, 5), at(1, 4))

fn undo_a_new_entrance() -> World {
  var world = opening_scene()
  world.toggle_mark(old_entrance)
  drag_spade_through(edit world, [at(1, 4), at(0, 5)])
  play_beats(edit world, 2)
  world.undo()
  expect world.burrow.marks.waiting == [new_entrance]
    and not world.burrow.colony.tunnels.has(old_entrance)
  world
}

fn expect_the_old_entrance_back(world: World) {
  expect not world.burrow.colony.tunnels.has(new_entrance)
    and world.burrow.marks.waiting == [old_entrance]
  expect waiting_in(world) == (1, "Chambers and haystacks need two ways in.")
}

test "an undo that's waiting outlasts a tap far away" {
  var world = undo_a_new_entrance()
  world.tap(:spade, center_of(at(8, 23)))
  play_beats(edit world, 40)
  expect_the_old_entrance_back(world)
  expect world.burrow.colony.tunnels.is_open(at(8, 23)) and world.burrow.colony.heap == 1
}

test "an undo that's waiting outlasts the undoing of a later tap, whenever that comes" {
  var world = undo_a_new_entrance()
  world.tap(:spade, center_of(at(8, 23)))
  play_beats(edit world, each(0, 1, 40))
  world.undo()
  play_beats(edit world, 40)
  expect_the_old_entrance_back(world)
  expect world.burrow.colony.tunnels == opening_scene().burrow.colony.tunnels
    and world.burrow.colony.heap == 0
  world.undo()
  expect_as_it_began(world)
}

test "the entrances change back even if later strokes have filled the heap" {
  var world = undo_a_new_entrance()
  dig_elsewhere(edit world, until: 200)
  play_beats(edit world, 40)
  expect_the_old_entrance_back(world)
  expect world.burrow.colony.heap == 200
}

test "an entrance that's unmarked while an undo waits stays open" {
  var world = undo_a_new_entrance()
  world.toggle_mark(new_entrance)
  play_beats(edit world, 40)
  expect world.burrow.colony.tunnels.has(new_entrance)
    and not world.burrow.colony.tunnels.has(old_entrance)
  expect waiting_in(world) == (0, none)
}

test "a tunnel that the trowel closed with an undone room's earth stays closed" {
  var world = dig_room_for_a_badger()
  world.undo()
  tap_between(edit world, at(7, 23), at(7, 24))
  play_beats(edit world, 40)
  expect not world.burrow.colony.tunnels.joins(at(7, 23), at(7, 24))
  expect waiting_in(world) == (1, "No earth on the heap.")
}

test "undoing a dig that let an undone room close reopens the room, and marks it again" {
  var world = dig_room_for_a_badger()
  world.undo()
  tap_between(edit world, at(7, 23), at(7, 24))
  before = copy world.burrow.colony.tunnels
  world.tap(:spade, center_of(at(8, 23)))
  play_beats(edit world, 20)
  expect not world.burrow.colony.tunnels.is_open(at(13, 16))
  world.undo()
  play_beats(edit world, 20)
  expect passages_of(world.burrow.colony.tunnels) == passages_of(before)
  expect waiting_in(world) == (1, "No earth on the heap.")
}

test "a room that a new tunnel hangs from stays marked, and the rest of the undo is done" {
  var world = opening_scene()
  world.toggle_mark(old_entrance)
  drag_spade_through(edit world, [at(1, 4), at(0, 5)])
  play_beats(edit world, 1)
  drag_spade_through(edit world, [at(12, 16), at(13, 16)])
  play_beats(edit world, 1)
  for _ in 0..2 { world.undo() }
  (room, beyond) = (Passage(at(12, 16), at(13, 16)), Passage(at(13, 16), at(14, 16)))
  expect Set.of(world.burrow.marks.waiting).has_all(Set.of([room, new_entrance]))

  drag_spade_through(edit world, [beyond.a, beyond.b])
  play_beats(edit world, 40)
  expect world.burrow.marks.waiting == [old_entrance, room]
    and not world.burrow.colony.tunnels.has(new_entrance)
  world.toggle_mark(old_entrance)
  expect waiting_in(world) == (1, "That would cut off a tunnel.")

  world.toggle_mark(beyond)
  play_beats(edit world, 40)
  expect world.burrow.colony.tunnels == opening_scene().burrow.colony.tunnels
    and waiting_in(world) == (0, none)
}

// ## Digging again what was undone

test "a tunnel that's undone and drawn again stays" {
  (line, before_undo, after_undo, barrows) =
    each(([at(12, 22), at(17, 25)], 4, 0, 6), ([at(16, 52), at(16, 55)], 6, 2, 3))
  var world = opening_scene()
  drag_spade_through(edit world, line)
  first = copy world.burrow.colony.tunnels
  play_beats(edit world, before_undo)
  world.undo()
  play_beats(edit world, after_undo)
  expect not world.burrow.marks.waiting.is_empty()
  drag_spade_through(edit world, line)
  expect_settled(world, barrows, like: first)
  play_beats(edit world, 40)
  expect_settled(world, barrows, like: first)
}

test "keeping a room is a stroke, though it digs nothing" {
  var world = dig_room_for_a_badger()
  first = copy world.burrow.colony.tunnels
  world.undo()
  drag_spade_through(edit world, [at(12, 16), at(13, 16)])
  expect waiting_in(world) == (0, none) and world.burrow.can_undo()

  var undone = copy world
  play_beats(edit world, 20)
  expect_settled(world, 1, like: first)
  undone.undo()
  expect waiting_in(undone) == (1, "A badger is in the way.")
  play_beats(edit undone, 20)
  expect_as_it_began(undone)
}

test "the part of an undone tunnel that isn't drawn again is still filled in" {
  var world = opening_scene(), short = opening_scene()
  drag_spade_through(edit world, [at(12, 22), at(17, 25)])
  play_beats(edit world, 4)
  world.undo()
  drag_spade_through(edit world, [at(12, 22), at(13, 22)])
  drag_spade_through(edit short, [at(12, 22), at(13, 22)])
  play_beats(edit world, 60)
  expect_settled(world, 1, like: short.burrow.colony.tunnels)
}

test "the spade leaves the trowel's marks alone" {
  var world = opening_scene()
  tap_between(edit world, at(7, 23), at(7, 24))
  drag_spade_through(edit world, [at(7, 22), at(7, 23), at(7, 24)])
  expect waiting_in(world) == (1, "No earth on the heap.")
}

test "any drag from the burrow that's undone and drawn again leaves all that it first dug" {
  set_time_limit(240s)
  var rng = random.new(each(0..4)), waits = 0
  opening = opening_scene()
  for start in rng.sample(opening.burrow.colony.tunnels.open_spots(), 80) {
    end = at(grid.row_of(start) + rng.between(-4, 4), grid.column_of(start) + rng.between(-4, 4))
    var world = copy opening
    drag_spade_through(edit world, [start, end])
    first = copy world.burrow.colony.tunnels
    play_beats(edit world, 6)
    world.undo()
    play_beats(edit world, rng.below(3))
    if world.burrow.marks.waiting.is_empty() { continue }
    waits += 1
    drag_spade_through(edit world, [start, end])
    expect first.passages_not_in(world.burrow.colony.tunnels) == []
      and world.burrow.marks.waiting == []
  }

  expect waits > 5
}
