// How each badger holds itself. The colony jumps from spot to spot, and a pose glides after it.
import math
import shading { Vec2, clamp, exp, mix, sign }
import ../rules/colony { Colony }
import ./land { center_of }

pub data Pose {
  at: Vec2,
  quirk: F32,       // This is a number from 0 to 1 that makes each badger a little different.
  facing: F32 = 1,  // It goes from 1 to -1 as the badger turns from right to left.
  pitch: F32 = 0,   // This is how far its nose points down, in radians.
  gait: F32 = 0,    // This is the angle that its legs have reached in their cycle.
  sleep: F32 = 0,
  alarm: F32 = 0,
  load: F32 = 0,
  is_musty: Bool = false,
}

pub fn Pose.new(colony: Colony, badger: Size) -> Pose {
  var pose = Pose { at: center_of(colony.crowd.spot_of(badger)), quirk: shading.random(badger) }
  pose.follow(colony, badger, 1, 10)
  pose
}

// `phase` is how much of the current beat has been played, and `beats` is the time since last call.
pub fn Pose.follow(edit self, colony: Colony, badger: Size, phase: F32, beats: F32) {
  require badger < colony.crowd.strides.size
  claim never panics

  (stride, task) = (colony.crowd.strides[badger], colony.errand(badger).task)
  (is_reversing, is_napping) = (colony.is_reversing(badger), task is :nap(_))
  ease = 1 - exp(-beats * 5)

  step = (center_of(stride.from).mix(center_of(stride.to), phase) - @at) * ease
  @at += step
  @gait = shading.modulo(@gait + step.length() * (if is_reversing { -12 } else { 12 }), math.tau)
  @sleep = mix(@sleep, if is_napping and stride.from == stride.to { 1 } else { 0 }, ease * 0.6)
  @alarm = mix(@alarm, if is_reversing { 1 } else { 0 }, ease)
  @load = mix(@load, F32(colony.chores.straw.loads[badger]), ease)
  if task is :air_out | :deliver { @is_musty = task == :air_out }

  if heading(colony, badger) is some(toward) {
    @facing = mix(@facing, sign(toward.x), ease)
    @pitch = mix(@pitch, clamp(toward.y.atan2(toward.x.abs()), -1.2, 1.2), ease)
  } else {
    @facing = mix(@facing, if @facing < 0 { -1 } else { 1 }, ease)
    @pitch = mix(@pitch, 0, ease)
  }
}

// A badger that's reversing faces its pusher, and one that's waiting looks where it wants to go.
inline fn heading(colony: Colony, badger: Size) -> Vec2? {
  (stride, errand) = (colony.crowd.strides[badger], colony.errand(badger))
  travel = center_of(stride.to) - center_of(stride.from)
  if colony.is_reversing(badger) { return -travel }
  if colony.crowd.has_moved(badger) { return travel }
  if errand.task is :nap(_) { return none }
  center_of(try colony.routes[errand.site].next[stride.to]) - center_of(stride.to)
}
