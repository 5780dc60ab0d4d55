test "the view drifts to the badger that's followed" {
  var world = World(1)
  world.camera.resize(600.0, 400.0)
  badger = world.poses.find_where(pose => (pose.at - shading.vec2(45, 18)).length() < 6)
    else panic("nobody is there")
  expect world.badger_at(world.poses[badger].at) == badger
  expect world.badger_at(shading.vec2(30, -6)) is none
  world.follow(badger)
  for _ in 0..300 { world.advance(frame, is_paused: true) }
  expect (world.camera.point_under(300.0, 200.0) - world.poses[badger].at).length() < 0.05
}
