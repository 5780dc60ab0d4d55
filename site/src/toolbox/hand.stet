// The hand, which picks a badger to follow. Its drags only move the camera.
part of world

pub fn World.follow(edit self, badger: Size?) {
  require if badger is some(picked) { picked < @poses.size }

  @followed = badger
}

pub fn World.badger_at(self, point: Vec2, within: F32 = 0.8) -> Size? {
  gaps = @poses.map(pose => (pose.at - point).length())
  least = try gaps.min()
  if least < within { gaps.find(least) } else { none }
}
