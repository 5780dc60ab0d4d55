import ../rules/helpers { at }
import ../world_helpers {
  expect_as_it_began, hold_drag, move_through, opening_scene, play_beats, tap_trowel_between,
}

test "a drag is one stroke, whatever beats and keys come in the middle of it" {
  var world = opening_scene()
  hold_drag(edit world, :spade, [at(7, 23), at(9, 23)])
  play_beats(edit world, 1)
  tap_trowel_between(edit world, at(0, 4), at(1, 4))
  move_through(edit world, [at(9, 23), at(10, 23)])
  world.let_go(center_of(at(10, 23)))
  expect world.burrow.colony.heap >= 3 and world.burrow.marks.waiting.size == 1
  world.undo()
  expect_as_it_began(world)
}
