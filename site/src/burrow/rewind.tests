// Undos that are made after a beat, and so may have to wait.
import random
import ../rules/helpers {
  after, any_dig, at, can_be_parted, cuts_off_a_tunnel, door_of, passages_of,
}
import ../scene/land { center_of }
import ../world { World }
import ../world_helpers {
  dig_elsewhere, dig_room_for_a_badger, drag_spade_through, expect_as_it_began, opening_scene,
  play_beats, tap_trowel_between, waiting_in,
}
import ./burrow { Burrow }

// ## When a badger has moved in

test "a room that a badger has entered is marked, and filled in once it has left" {
  var world = dig_room_for_a_badger()
  world.undo()
  expect waiting_in(world) == (1, "A badger is in the way.") and not world.burrow.can_undo()
  play_beats(edit world, 20)
  expect_as_it_began(world)
}

test "a mark that took the room's barrow is reopened once the room has been left" {
  var world = opening_scene()
  door = door_of(at(2, 11), world.burrow.colony)
  world.toggle_mark(door)
  drag_spade_through(edit world, [at(12, 16), at(13, 16)])
  play_beats(edit world, 1)
  world.undo()
  expect world.burrow.colony.tunnels.is_open(at(13, 16))
  play_beats(edit world, 40)
  expect world.burrow.marks.waiting == [door]
    and world.burrow.colony.tunnels == opening_scene().burrow.colony.tunnels
}

test "an undo that's waiting never takes back a later stroke" {
  var world = dig_room_for_a_badger()
  world.undo()
  world.tap(:spade, center_of(at(8, 23)))
  play_beats(edit world, 20)
  expect world.burrow.colony.tunnels.is_open(at(8, 23))
    and not world.burrow.colony.tunnels.is_open(at(13, 16))
  world.undo()
  expect_as_it_began(world)
}

test "clearing the marks keeps a room that an undo was waiting for" {
  var world = dig_room_for_a_badger()
  world.undo()
  world.clear_marks()
  play_beats(edit world, 20)
  expect world.burrow.colony.heap == 1 and waiting_in(world) == (0, none)
}

// ## Strokes that are made while an undo waits

const old_entrance = Passage(at(0, 4), at(1, 4))
const new_entrance = Passage(at(0, 5), at(1, 4))

fn undo_a_new_entrance() -> World {
  var world = opening_scene()
  world.toggle_mark(old_entrance)
  drag_spade_through(edit world, [at(1, 4), at(0, 5)])
  play_beats(edit world, 2)
  world.undo()
  expect world.burrow.marks.waiting == [new_entrance]
    and not world.burrow.colony.tunnels.has(old_entrance)
  world
}

fn expect_the_old_entrance_back(world: World) {
  expect not world.burrow.colony.tunnels.has(new_entrance)
    and world.burrow.marks.waiting == [old_entrance]
  expect waiting_in(world) == (1, "Chambers and haystacks need two ways in.")
}

test "an undo that's waiting outlasts a tap far away" {
  var world = undo_a_new_entrance()
  world.tap(:spade, center_of(at(8, 23)))
  play_beats(edit world, 40)
  expect_the_old_entrance_back(world)
  expect world.burrow.colony.tunnels.is_open(at(8, 23)) and world.burrow.colony.heap == 1
}

test "an undo that's waiting outlasts the undoing of a later tap, whenever that comes" {
  var world = undo_a_new_entrance()
  world.tap(:spade, center_of(at(8, 23)))
  play_beats(edit world, each(0, 1, 40))
  world.undo()
  play_beats(edit world, 40)
  expect_the_old_entrance_back(world)
  expect world.burrow.colony.tunnels == opening_scene().burrow.colony.tunnels
    and world.burrow.colony.heap == 0
  world.undo()
  expect_as_it_began(world)
}

test "the entrances change back even if later strokes have filled the heap" {
  var world = undo_a_new_entrance()
  dig_elsewhere(edit world, until: 200)
  play_beats(edit world, 40)
  expect_the_old_entrance_back(world)
  expect world.burrow.colony.heap == 200
}

test "an entrance that's unmarked while an undo waits stays open" {
  var world = undo_a_new_entrance()
  world.toggle_mark(new_entrance)
  play_beats(edit world, 40)
  expect world.burrow.colony.tunnels.has(new_entrance)
    and not world.burrow.colony.tunnels.has(old_entrance)
  expect waiting_in(world) == (0, none)
}

test "a tunnel that the trowel closed with an undone room's earth stays closed" {
  var world = dig_room_for_a_badger()
  world.undo()
  tap_trowel_between(edit world, at(7, 23), at(7, 24))
  play_beats(edit world, 40)
  expect not world.burrow.colony.tunnels.joins(at(7, 23), at(7, 24))
  expect waiting_in(world) == (1, "No earth on the heap.")
}

test "undoing a dig that let an undone room close reopens the room, and marks it again" {
  var world = dig_room_for_a_badger()
  world.undo()
  tap_trowel_between(edit world, at(7, 23), at(7, 24))
  before = copy world.burrow.colony.tunnels
  world.tap(:spade, center_of(at(8, 23)))
  play_beats(edit world, 20)
  expect not world.burrow.colony.tunnels.is_open(at(13, 16))
  world.undo()
  play_beats(edit world, 20)
  expect passages_of(world.burrow.colony.tunnels) == passages_of(before)
  expect waiting_in(world) == (1, "No earth on the heap.")
}

test "a room that a new tunnel hangs from stays marked, and the rest of the undo is done" {
  var world = opening_scene()
  world.toggle_mark(old_entrance)
  drag_spade_through(edit world, [at(1, 4), at(0, 5)])
  play_beats(edit world, 1)
  drag_spade_through(edit world, [at(12, 16), at(13, 16)])
  play_beats(edit world, 1)
  for _ in 0..2 { world.undo() }
  (room, beyond) = (Passage(at(12, 16), at(13, 16)), Passage(at(13, 16), at(14, 16)))
  expect Set.of(world.burrow.marks.waiting).has_all(Set.of([room, new_entrance]))

  drag_spade_through(edit world, [beyond.a, beyond.b])
  play_beats(edit world, 40)
  expect world.burrow.marks.waiting == [old_entrance, room]
    and not world.burrow.colony.tunnels.has(new_entrance)
  world.toggle_mark(old_entrance)
  expect waiting_in(world) == (1, "That would cut off a tunnel.")

  world.toggle_mark(beyond)
  play_beats(edit world, 40)
  expect world.burrow.colony.tunnels == opening_scene().burrow.colony.tunnels
    and waiting_in(world) == (0, none)
}

test "an undo that can't finish leaves the badgers to play as they would without it" {
  var world = dig_room_for_a_badger(has_spare_barrow: true)
  world.undo()
  expect world.burrow.rewind is not none
  drag_spade_through(edit world, [at(13, 16), at(14, 16)])
  world.advance(2.0)
  plain = after(60, world.burrow.colony)
  play_beats(edit world, 60)
  expect world.burrow.rewind is not none and world.burrow.colony.crowd == plain.crowd
}

// ## Strokes that no one tool could make

fn lived_in(seed: Int = 2, beats: Int = 600) -> Burrow { Burrow(after(beats, Colony(seed))) }

fn Burrow.play_until(edit self, is_over: fn(Burrow) -> Bool) {
  for _ in 0..100 {
    if is_over(self) { return }
    @play_beat()
  }

  panic("it never came about")
}

fn Burrow.is_back_at(self, earlier: Burrow) -> Bool {
  @rewind is none
    and (@colony.tunnels, @colony.heap) == (earlier.colony.tunnels, earlier.colony.heap)
    and @marks.waiting == earlier.marks.waiting
}

test "a mark that a dig let close is open and waiting again, even if it closed beats later" {
  var scene = lived_in()
  door = door_of(at(34, 34), scene.colony)
  scene.toggle_mark(door)
  before = copy scene
  scene.as_stroke((edit it) => it.dig([at(7, 23), at(8, 23)]))
  scene.play_until(it => it.colony.beat == 603)
  expect scene.colony.tunnels.is_open(at(8, 23))
  expect not scene.colony.tunnels.has(door) and scene.colony.heap == 0

  scene.undo()
  expect scene.is_back_at(before) and scene.marks.waiting == [door]
}

test "a mark that has closed by itself stays closed through an undo, though an older one now could" {
  var scene = lived_in()
  scene.dig([at(12, 16), at(13, 16)])

  // Of these two rooms, Hazel's is the first to be left, and takes the only barrow.
  later = after(3, scene.colony)
  slow = scene.colony.tunnels.open_spots().first_where(spot => {
    scene.colony.tunnels.is_alcove(spot)
      and spot > at(2, 0)
      and scene.colony.crowd.occupants[spot] is some(badger)
      and later.crowd.spot_of(badger) == spot
  })

  rooms = [slow else panic("nobody stays"), at(34, 34)].map(room => door_of(room, scene.colony))
  for room in rooms { scene.toggle_mark(room) }
  scene.as_stroke((edit it) => it.toggle_mark(old_entrance))
  scene.play_until(it => it.colony.heap == 0 and not it.colony.has_badger_in(rooms[0]))
  expect scene.marks.waiting == [rooms[0], old_entrance]
  tunnels = copy scene.colony.tunnels
  scene.undo()
  expect scene.rewind is none
  expect scene.marks.waiting == [rooms[0]] and scene.colony.tunnels == tunnels
}

test "a room that a badger has entered stays, with a mark, while the rest is filled in" {
  var scene = lived_in()
  (before, door, room) = (copy scene, at(12, 16), at(13, 16))
  scene.as_stroke((edit it) => {
    it.dig([door, room])
    it.dig([at(7, 23), at(8, 23)])
  })

  expect scene.colony.heap == 2
  scene.play_until(it => not it.colony.crowd.is_free(room))
  scene.undo()
  expect scene.rewind is not none
  expect scene.colony.heap == 1 and scene.marks.waiting == [Passage(door, room)]
  expect scene.colony.obstacle_to(Passage(door, room)) == :badger
  scene.play_until(it => it.rewind is none)
  expect scene.is_back_at(before) and scene.colony.heap == 0
}

test "an undo never overfills the heap, and what it had no room for reopens once it has" {
  var scene = lived_in(), rng = random.new(1)
  (door, room, dead_end) = (at(12, 16), at(13, 16), List.filled_by(4, k => at(7 + k, 23)))
  scene.dig(dead_end)
  while not scene.colony.is_heap_full() {
    spot = at(28 + rng.below(8), rng.below(66))
    scene.dig([spot, rng.choice(grid.neighbors(spot)) else panic("a spot has no neighbors")])
  }

  before = copy scene
  scene.as_stroke((edit it) => {
    for k in 0..3 { it.toggle_mark(Passage(dead_end[k], dead_end[k + 1])) }
    it.dig([door, room])
  })

  scene.play_until(it => not it.colony.crowd.is_free(room))
  expect scene.colony.heap == 198

  scene.undo()
  expect scene.rewind is not none
  expect scene.colony.heap == 200 and scene.marks.waiting == [Passage(door, room)]
  expect scene.colony.tunnels.is_alcove(dead_end[2])
  scene.play_until(it => it.rewind is none)
  expect scene.is_back_at(before) and scene.colony.heap == 200
}

fn Burrow.meddle(edit self, digs: Int, edit rng: random.Rng) {
  for _ in 0..digs { @dig(any_dig(@colony.tunnels, edit rng)) }
  for passage in rng.sample(passages_of(@colony.tunnels), 30) { @toggle_mark(passage) }
}

test "going back at any time keeps the rules, and only marked passages end up different" {
  set_time_limit(240s)
  (seed, digs, beats) = (each(1, 2), each(20, 400), each(0, 1, 30))
  var scene = lived_in(seed: seed, beats: 50), rng = random.new(seed)
  scene.meddle(digs, edit rng)
  earlier = copy scene
  scene.as_stroke((edit it) => it.meddle(digs, edit rng))
  scene.play_until(it => it.colony.beat == 50 + beats)

  // `was` is the colony just before each try.
  var was = copy scene.colony
  scene.undo()
  for _ in 0..200 {
    now = scene.colony
    expect now.crowd == was.crowd and now.beat == was.beat
    expect now.crowd.strides.all(stride => now.tunnels.is_open(stride.to))
    expect not cuts_off_a_tunnel(now.tunnels) and not can_be_parted(now.sites, now.tunnels)
    expect scene.marks.waiting.all(passage => now.obstacle_to(passage) is not none)

    extra = passages_of(now.tunnels).filter(passage => not earlier.colony.tunnels.has(passage))
    kept = earlier.marks.waiting.filter(passage => now.tunnels.has(passage))
    expect scene.marks.waiting[..kept.size] == kept
    expect Set.of(scene.marks.waiting[kept.size..]) == Set.of(extra)
    if scene.rewind is none {
      lost = passages_of(earlier.colony.tunnels).filter(passage => not now.tunnels.has(passage))
      expect extra.is_empty() and lost.all(passage => earlier.marks.waiting.has(passage))
      expect beats > 0 or (now.tunnels == earlier.colony.tunnels and kept == earlier.marks.waiting)
      return
    }

    expect beats > 0
    was = after(1, now)
    scene.play_beat()
  }

  panic("it never got back")
}
