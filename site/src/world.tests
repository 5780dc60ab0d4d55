import ./scene/land { center_of }

const frame = 1.0 / 60.0

test "a second is two beats, and a pause finishes the beat that has begun" {
  var world = World(1)
  for _ in 0..50 { world.advance(frame) }
  for _ in 0..120 { world.advance(frame, is_paused: true) }
  expect world.colony.beat == head_start + 2
  for badger, pose in world.poses {
    expect (pose.at - center_of(world.colony.crowd.spot_of(badger))).length() < 0.01
  }
}

test "badgers keep their distance between spots too" {
  set_time_limit(120s)
  var world = World(1)
  for _ in 0..200 {
    world.advance(3.0 * frame)
    for k, pose in world.poses {
      expect world.poses[..k].all(other => (other.at - pose.at).length() > 0.33)
    }
  }
}

test "a badger walks nose first, and is pushed back tail first" {
  var world = World(1)
  for _ in 0..29 { world.advance(frame) }
  for badger, stride in world.colony.crowd.strides {
    if stride.from == stride.to { continue }
    travel = center_of(stride.to) - center_of(stride.from)
    expect (travel.x * world.poses[badger].facing < 0) == world.colony.is_reversing(badger)
  }
}
