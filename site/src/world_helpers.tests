// The scene that the page opens on, and its badgers by name.
import ./play { first_seed }
import ./report { name_of }
import ./rules/colony { badger_count }
import ./rules/grid { Spot }
import ./rules/helpers { at }
import ./scene/land { center_of }
import ./world { World }

pub fn opening_scene() -> World { World(first_seed) }

pub fn badger_named(name: Str) -> Size {
  List.filled_by(badger_count, badger => name_of(badger)).find(name)
    else panic("nobody has that name")
}

pub fn play_beat(edit world: World) {
  world.begin_beat()
  world.advance(0.5, is_paused: true)
}

pub fn waiting_in(world: World) -> (Int, Text?) {
  (world.marks.waiting.size, report.holdup(world.marks, world.colony))
}

pub fn drag_spade_through(edit world: World, spots: [Spot]) {
  for k in 1..spots.size {
    world.drag_spade(center_of(spots[k - 1]), center_of(spots[k]))
  }

  world.lift_spade(center_of(spots[spots.size - 1]))
}

// Digs in the lower right of the hill, until the heap has so many barrows. Returns the spots that
// each drag or tap went through.
pub fn dig_elsewhere(edit world: World, until: Int) -> ignorable List<List<Spot>> {
  var gestures = List<List<Spot>>()
  for row in 18..30 {
    if world.colony.heap + 45 > until { break }
    gestures.push([at(row, 30), at(row, 63)])
    drag_spade_through(edit world, gestures[gestures.size - 1])
  }

  for spot in grid.all_spots()[at(25, 0)..at(30, 0)] {
    tunnels = world.colony.tunnels
    is_next = not tunnels.is_open(spot) and grid.neighbors(spot).any(near => tunnels.is_open(near))
    if world.colony.heap < until and is_next {
      gestures.push([spot])
      world.tap(center_of(spot))
    }
  }

  expect world.colony.heap == until
  gestures
}
