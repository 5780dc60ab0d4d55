// The burrow and the scene that shows it, and the clock that they run by. Its parts have the order
// of drawing, and how the viewer works on it.
import shading { Vec2 }
import ./burrow/burrow { Burrow, takes_back_latest }
import ./rules/colony { Colony, beats_per_second, keeps_time }
import ./rules/counting { count_up }
import ./rules/grid { Spot }
import ./rules/tunnels { Passage }
import ./scene/camera { Camera }
import ./scene/hill { Hill }
import ./scene/land { center_of }
import ./scene/poses { Pose }
import ./scene/pushes { Pushes }
import ./scene/spoil { Spoil }
import ./toolbox/spade { Trail }
import ./toolbox/trowel

part drawing, toolbox/drag, toolbox/hand, toolbox/ring, toolbox/tool

// The burrow has been lived in before anyone looks, so it opens busy and with some polish.
const head_start = 600

pub type World {
  pub readonly burrow: Burrow,

  // These are the clock. `phase` is how much of the latest beat has been shown, from 0 to 1.
  phase: F32 = 1,
  time: F64 = 0.0,

  // These show the burrow.
  pub camera: Camera = Camera(),
  pub readonly hill: Hill,
  pub readonly poses: List<Pose>,
  pushes: Pushes,
  spoil: Spoil = Spoil(),

  // These are what the viewer is doing, and each belongs to one file of toolbox/.
  pub readonly drag: Drag? = none,
  pub readonly followed: Size? = none,
  hint: Hint = :nothing,
  ring_spot: Spot? = none,
}
  // Each badger has a pose, and only a real one is followed.
  claim @poses.size == @burrow.colony.crowd.strides.size
  claim if @followed is some(badger) { badger < @poses.size }

pub fn World.new(seed: Int) -> World {
  var colony = Colony(seed)
  for _ in 0..head_start { colony.step() }
  poses = List.filled_by(colony.crowd.strides.size, badger => Pose(colony, badger))
  World { hill: Hill(seed, colony.tunnels), poses, pushes: Pushes(colony), burrow: Burrow(colony) }
}

// A paused world still finishes its beat, so that nobody stops between two spots.
pub fn World.advance(edit self, seconds: F64, is_paused: Bool = false) {
  claim never panics except [count_up, "deep recursion"]

  beats = F32(seconds) * F32(beats_per_second)
  if is_paused {
    @phase = min(@phase + beats, 1)
  } else {
    @time += seconds
    @phase += beats
  }

  while @phase > 1 {
    @phase -= 1
    @burrow.play_beat()
  }

  @show_news()
  for badger, edit pose in @poses { pose.follow(@burrow.colony, badger, @phase, beats) }
  @pushes.follow(@burrow.colony, @phase, beats)
  @spoil.settle(F32(seconds))
  if @followed is some(badger) { @camera.drift_toward(@poses[badger].at, min(beats, 1)) }
}

// Plays the next beat, even in a world that's paused. A beat that's under way has to finish first,
// or the badgers would cut through walls and each other to catch up.
pub fn World.begin_beat(edit self) {
  claim never panics except [count_up, "deep recursion"]

  if @phase < 1 { return }
  @burrow.play_beat()
  @phase = 0
}

fn World.show_news(edit self) {
  for change in @burrow.take_news() {
    match change {
      :opened(spot) => @spoil.add(spot)
      :closed(passage) => {
        @spoil.add(passage.b)
        @pushes.cut(passage)
      }
    }
  }
}
