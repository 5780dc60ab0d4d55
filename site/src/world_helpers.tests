// Helpers that play the opening scene without a page.
import random
import shading { Vec2 }
import ./burrow/walls { Walls }
import ./play { first_seed }
import ./report { name_of }
import ./rules/colony { badger_count }
import ./rules/grid { Spot }
import ./rules/helpers { at, passages_of }
import ./rules/tunnels { Passage, Tunnels }
import ./scene/land { center_of }
import ./world { Heading, Tool, World, put_ring_at }

pub const window_width = 1280
pub const window_height = 800

// The first burrow as the page opens on it, at beat 600.
pub fn opening_scene() -> World {
  var world = World(first_seed)
  world.camera.resize(F64(window_width), F64(window_height))
  world
}

pub fn scene_in_full_view() -> World {
  var world = opening_scene()
  world.camera.zoom_by(0.0)
  world
}

pub fn between(a: Spot, b: Spot) -> Vec2 { center_of(a).mix(center_of(b), 0.5) }

pub fn badger_named(name: Str) -> Size {
  List.filled_by(badger_count, badger => name_of(badger)).find(name)
    else panic("nobody has that name")
}

pub fn play_beats(edit world: World, count: Int) {
  for _ in 0..count {
    world.begin_beat()
    world.advance(0.5, is_paused: true)
  }
}

pub fn tap_trowel_between(edit world: World, a: Spot, b: Spot) { world.tap(:trowel, between(a, b)) }

// Goes on with a drag that's under way.
pub fn move_through(edit world: World, spots: [Spot]) {
  for k in 1..spots.size {
    world.move_drag(center_of(spots[k - 1]), center_of(spots[k]))
  }
}

pub fn hold_drag(edit world: World, tool: Tool, spots: [Spot]) {
  world.begin_drag(tool, 1)
  move_through(edit world, spots)
}

pub fn drag_spade_through(edit world: World, spots: [Spot]) {
  hold_drag(edit world, :spade, spots)
  world.let_go(center_of(spots[spots.size - 1]))
}

// Digs in the lower right of the hill, until the heap has so many barrows. Returns the spots that
// each drag or tap went through.
pub fn dig_elsewhere(edit world: World, until: Int) -> ignorable List<List<Spot>> {
  var gestures = List<List<Spot>>()
  for row in 18..30 {
    if world.burrow.colony.heap + 45 > until { break }
    gestures.push([at(row, 30), at(row, 63)])
    drag_spade_through(edit world, gestures[gestures.size - 1])
  }

  for spot in grid.all_spots()[at(25, 0)..at(30, 0)] {
    tunnels = world.burrow.colony.tunnels
    is_next = not tunnels.is_open(spot) and grid.neighbors(spot).any(near => tunnels.is_open(near))
    if world.burrow.colony.heap < until and is_next {
      gestures.push([spot])
      world.tap(:spade, center_of(spot))
    }
  }

  expect world.burrow.colony.heap == until
  gestures
}

// Makes any kind of stroke, in a part of the hill that's small enough for them to meet.
pub fn stroke_at_random(edit world: World, edit rng: random.Rng) {
  spots = List.filled_by(3, _ => at(rng.below(14), 10 + rng.below(16)))
  points = spots.map(center_of)
  heading = Heading.all[rng.below(6)]
  put_ring_at(edit world, spots[0])
  match rng.below(13) {
    0 | 1 => world.tap(:spade, points[0])
    2 | 3 => drag_spade_through(edit world, spots[..2])
    4 | 5 => world.tap(:trowel, points[0])
    6..=9 => {
      hold_drag(edit world, :trowel, spots)
      world.let_go(points[2])
    }
    10 => world.dig_by_ring(heading)
    11 => world.mark_by_ring(heading)
    else => world.clear_marks()
  }
}

// Digs a room, and plays until a badger is in it. A spare barrow comes from an older stroke.
pub fn dig_room_for_a_badger(has_spare_barrow: Bool = false) -> World {
  var world = opening_scene()
  if has_spare_barrow { world.tap(:spade, center_of(at(8, 23))) }
  drag_spade_through(edit world, [at(12, 16), at(13, 16)])
  play_beats(edit world, 1)
  expect not world.burrow.colony.crowd.is_free(at(13, 16))
  world
}

// ## Reading the world back

pub fn waiting_in(world: World) -> (Int, Text?) {
  (world.burrow.marks.waiting.size, report.holdup(world.burrow.marks, world.burrow.colony))
}

// All that a stroke can change, and that Undo has to put back.
pub data Seen { tunnels: Tunnels, heap: Int, marks: List<Passage>, walls: Walls }

pub fn see(world: World) -> Seen {
  (scene, marks) = (world.burrow.colony, world.burrow.marks.waiting)
  Seen { tunnels: scene.tunnels, heap: scene.heap, marks, walls: world.burrow.walls }
}

// Nothing is waiting, and the heap has so many barrows. The same passages are open as in `like`.
pub fn expect_settled(world: World, barrows: Int, like: Tunnels? = none) {
  passages = passages_of(world.burrow.colony.tunnels)
  expect waiting_in(world) == (0, none)
  expect world.burrow.colony.heap == barrows and passages.size == 970 + barrows
  if like is some(tunnels) { expect Set.of(passages) == Set.of(passages_of(tunnels)) }
}

// Even the exits are in their first order, and there's nothing left to undo.
pub fn expect_as_it_began(world: World) {
  expect_settled(world, 0)
  expect world.burrow.colony.tunnels == opening_scene().burrow.colony.tunnels
    and not world.burrow.can_undo()
}
