// The walls that Undo puts back. scene/rammed_earth.tests has how they are drawn.
import ../rules/colony { Colony }
import ../rules/helpers { at }
import ../scene/rammed_earth
import ../scene/sky { Sky }
import ../scene/strokes { Stroke }
import ../world_helpers { dig_room_for_a_badger, drag_spade_through, opening_scene }

test "a passage that stays closed through an undo keeps its wall" {
  var world = opening_scene()
  door = Passage(at(13, 28), at(14, 29))
  drag_spade_through(edit world, [at(7, 23), at(9, 23)])
  world.advance(0.01)
  while not world.burrow.colony.has_badger_in(door) { world.advance(0.5) }
  world.toggle_mark(door)
  world.toggle_mark(Passage(at(0, 4), at(1, 4)))
  while world.burrow.colony.tunnels.has(door) { world.advance(0.5) }
  walls = copy world.burrow.walls
  world.undo()
  expect world.burrow.walls == walls
    and walls != Walls()
    and not world.burrow.colony.tunnels.has(door)
}

fn drawing_of(walls: Walls, scene: Colony) -> List<Stroke> {
  rammed_earth.strokes_of(walls, scene.tunnels, scene.sites, Sky(0))
}

test "a passage that a later stroke closed while an undo waited keeps its wall" {
  var world = dig_room_for_a_badger(has_spare_barrow: true)
  world.undo()
  expect world.burrow.rewind is not none
  drag_spade_through(edit world, [at(8, 23), at(8, 24), at(7, 24)])
  world.toggle_mark(Passage(at(8, 23), at(8, 24)))
  walls = copy world.burrow.walls
  while world.burrow.rewind is not none { world.advance(0.5) }
  (kept, drawn) =
    (drawing_of(walls, world.burrow.colony), drawing_of(world.burrow.walls, world.burrow.colony))
  expect walls != Walls() and kept.size > 0
  expect kept.all(wall => drawn.has(wall))
}
