// The scene that the page opens on, and its badgers by name.
import ./play { first_seed }
import ./report { name_of }
import ./rules/colony { badger_count }
import ./world { World }

pub fn opening_scene() -> World { World(first_seed) }

pub fn badger_named(name: Str) -> Size {
  List.filled_by(badger_count, badger => name_of(badger)).find(name)
    else panic("nobody has that name")
}
