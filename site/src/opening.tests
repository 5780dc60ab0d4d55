// The scene that the page opens on, and its badgers by name.
import ./play { first_seed }
import ./report { name_of }
import ./rules/colony { badger_count }
import ./rules/grid
import ./rules/helpers { at }
import ./scene/land { center_of }
import ./world { World }

pub fn opening_scene() -> World { World(first_seed) }

pub fn badger_named(name: Str) -> Size {
  List.filled_by(badger_count, badger => name_of(badger)).find(name)
    else panic("nobody has that name")
}

// Taps in the lower right of the hill, one passage at a time, until the heap has so many barrows.
pub fn dig_elsewhere(edit world: World, until: Int) {
  for row in 18..30 {
    for column in 30..66 {
      spot = at(row, column)
      is_next = grid.neighbors(spot).any(near => world.colony.tunnels.is_open(near))
      if world.colony.heap < until and is_next and not world.colony.tunnels.is_open(spot) {
        world.tap(center_of(spot))
      }
    }
  }

  expect world.colony.heap == until
}
