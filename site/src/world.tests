import ./rules/routes

const frame = 1.0 / 60.0

test "a second is two beats, and a pause finishes the beat that has begun" {
  var world = World(1)
  for _ in 0..50 { world.advance(frame) }
  for _ in 0..120 { world.advance(frame, is_paused: true) }
  expect world.colony.beat == head_start + 2
  for badger, pose in world.poses {
    expect (pose.at - center_of(world.colony.crowd.spot_of(badger))).length() < 0.01
  }
}

test "badgers keep their distance between spots too" {
  set_time_limit(120s)
  var world = World(1)
  for _ in 0..200 {
    world.advance(3.0 * frame)
    for k, pose in world.poses {
      expect world.poses[..k].all(other => (other.at - pose.at).length() > 0.33)
    }
  }
}

test "a badger walks nose first, and is pushed back tail first" {
  var world = World(1)
  for _ in 0..29 { world.advance(frame) }
  for badger, stride in world.colony.crowd.strides {
    if stride.from == stride.to { continue }
    travel = center_of(stride.to) - center_of(stride.from)
    expect (travel.x * world.poses[badger].facing < 0) == world.colony.is_reversing(badger)
  }
}

test "the view drifts to the badger that's followed" {
  var world = World(1)
  world.camera.resize(600.0, 400.0)
  badger = world.poses.find_where(pose => (pose.at - shading.vec2(45, 18)).length() < 6)
    else panic("nobody is there")
  expect world.badger_at(world.poses[badger].at) == badger
  expect world.badger_at(shading.vec2(30, -6)) is none
  world.follow(badger)
  for _ in 0..300 { world.advance(frame, is_paused: true) }
  expect (world.camera.point_under(300.0, 200.0) - world.poses[badger].at).length() < 0.05
}

test "asking for a step in the middle of one skips nothing" {
  var world = World(1)
  world.begin_beat()
  world.advance(frame, is_paused: true)
  world.begin_beat()
  expect world.colony.beat == head_start + 1
}

test "the view keeps up with the marker to each edge, and all that it digs joins the burrow" {
  set_time_limit(120s)
  var world = World(1)
  world.camera.resize(390.0, 600.0)
  world.camera.zoom_by(each(1.0, 100.0))
  world.move_marker(:down, true)
  expect not world.has_been_dug

  for heading in [Heading.down, :left, :up, :right] {
    for _ in 0..70 {
      world.move_marker(heading, true)
      expect world.marker_in_view() is some(spot) and world.colony.tunnels.is_open(spot)
    }
  }

  world.begin_beat()
  costs = world.colony.routes[0].costs
  expect world.colony.tunnels.open_spots().all(spot => costs[spot] < routes.unreachable)
}
