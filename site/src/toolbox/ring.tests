import ../rules/helpers { at, passages_of }
import ../rules/routes
import ../world_helpers { scene_in_full_view }

test "the view keeps up with the ring to each edge, and all that it digs joins the burrow" {
  set_time_limit(120s)
  var world = World(1)
  world.camera.resize(390.0, 600.0)
  world.camera.zoom_by(each(1.0, 100.0))
  world.dig_by_ring(:down)
  expect not world.burrow.has_been_dug

  for heading in [Heading.down, :left, :up, :right] {
    for _ in 0..70 {
      world.dig_by_ring(heading)
      expect world.ring_in_view() is some(spot) and world.burrow.colony.tunnels.is_open(spot)
    }
  }

  world.begin_beat()
  costs = world.burrow.colony.routes[0].costs
  expect world.burrow.colony.tunnels.open_spots().all(spot => costs[spot] < routes.unreachable)
}

test "the ring can mark every passage that the pointer can, and unmark it" {
  set_time_limit(120s)
  var world = scene_in_full_view()
  passages = passages_of(world.burrow.colony.tunnels)
  for expected in [passages.filter(passage => world.burrow.colony.can_mark(passage)), []] {
    for passage in passages {
      heading = aim_ring(edit world, passage)
      world.mark_by_ring(heading)
    }

    expect world.burrow.marks.waiting == expected
  }
}

test "a step of the ring is one stroke, even if it has to dig its way out to the ring" {
  var world = scene_in_full_view()
  put_ring_at(edit world, at(14, 16))
  for _ in 0..2 { world.dig_by_ring(:down) }
  expect world.burrow.colony.heap == 4
  for barrows in [3, 0] {
    world.undo()
    expect world.burrow.colony.heap == barrows
  }
}
