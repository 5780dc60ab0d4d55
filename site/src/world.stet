// The colony and the scene that shows it.
import browser
import graphics { Frame, RenderPass }
import shading { Vec2 }
import ./burrow/burrow { Burrow, takes_back_latest }
import ./rules/colony { Colony, beats_per_second, keeps_time }
import ./rules/counting { count_up }
import ./rules/grid { Spot }
import ./rules/tunnels { Passage }
import ./scene/badgers
import ./scene/bedding
import ./scene/camera { Camera }
import ./scene/drifters
import ./scene/earth
import ./scene/finds
import ./scene/furniture
import ./scene/heap
import ./scene/hollows
import ./scene/land { center_of }
import ./scene/ring { Heading }
import ./scene/meadow { Meadow }
import ./scene/poses { Pose }
import ./scene/pushes { Pushes }
import ./scene/sky { Sky }
import ./toolbox/spade { Trail }
import ./scene/spoil { Spoil }
import ./scene/spotlight { Spotlight }
import ./scene/strokes
import ./toolbox/trowel
import ./scene/rammed_earth

part toolbox/drag, toolbox/tool

// The burrow has been lived in before anyone looks, so it opens busy and with some polish.
const head_start = 600

// `phase` is how much of the colony's latest beat has been shown, from 0 to 1.
pub type World {
  pub readonly burrow: Burrow,
  pub readonly poses: List<Pose>,
  pub readonly followed: Size? = none,
  pub camera: Camera,
  meadow: Meadow,
  pub readonly buried: List<Spot>,
  pushes: Pushes,
  spoil: Spoil = Spoil(),
  pub readonly drag: Drag? = none,
  hint: Hint = :nothing,
  ring_spot: Spot? = none,  // This is where the keys' ring is.
  phase: F32 = 1,
  time: F64 = 0.0,
}
  // Each badger has a pose, and only a real one is followed.
  claim @poses.size == @burrow.colony.crowd.strides.size
  claim if @followed is some(badger) { badger < @poses.size }

pub fn World.new(seed: Int) -> World {
  var colony = Colony(seed)
  for _ in 0..head_start { colony.step() }
  poses = List.filled_by(colony.crowd.strides.size, badger => Pose(colony, badger))
  buried = finds.hiding_places(colony.tunnels)
  World {
    buried,
    pushes: Pushes(colony),
    burrow: Burrow(colony),
    poses,
    camera: Camera(),
    meadow: Meadow(seed),
  }
}

// ## Time

// A paused world still finishes its beat, so that nobody stops between two spots.
pub fn World.advance(edit self, seconds: F64, is_paused: Bool = false) {
  claim never panics except [count_up, "deep recursion"]

  beats = F32(seconds) * F32(beats_per_second)
  if is_paused {
    @phase = min(@phase + beats, 1)
  } else {
    @time += seconds
    @phase += beats
  }

  while @phase > 1 {
    @phase -= 1
    @burrow.play_beat()
  }

  @show_news()
  for badger, edit pose in @poses { pose.follow(@burrow.colony, badger, @phase, beats) }
  @pushes.follow(@burrow.colony, @phase, beats)
  @spoil.settle(F32(seconds))
  if @followed is some(badger) { @camera.drift_toward(@poses[badger].at, min(beats, 1)) }
}

// Plays the next beat, even in a world that's paused. A beat that's under way has to finish first,
// or the badgers would cut through walls and each other to catch up.
pub fn World.begin_beat(edit self) {
  claim never panics except [count_up, "deep recursion"]

  if @phase < 1 { return }
  @burrow.play_beat()
  @phase = 0
}

fn World.show_news(edit self) {
  for change in @burrow.take_news() {
    match change {
      :opened(spot) => @spoil.add(spot)
      :closed(passage) => {
        @spoil.add(passage.b)
        @pushes.cut(passage)
      }
    }
  }
}

// ## Following

pub fn World.follow(edit self, badger: Size?) {
  require if badger is some(picked) { picked < @poses.size }

  @followed = badger
}

pub fn World.badger_at(self, point: Vec2, within: F32 = 0.8) -> Size? {
  gaps = @poses.map(pose => (pose.at - point).length())
  least = try gaps.min()
  if least < within { gaps.find(least) } else { none }
}

// ## The ring

// Returns the step that the ring took. One that can't be seen only comes to the middle of the
// view, so nothing is dug or marked unseen.
pub fn World.move_ring(edit self, heading: Heading) -> ignorable (Spot, Spot)? {
  @followed = none
  from = @ring_in_view() else {
    @ring_spot = ring.spot_near(@camera.middle())
    return none
  }

  to = ring.step(from, heading)
  @ring_spot = to
  if not @camera.shows(center_of(to), share: 0.6) { @camera.drift_toward(center_of(to), 0.5) }
  (from, to)
}

pub fn World.dig_by_ring(edit self, heading: Heading) {
  (from, to) = @move_ring(heading) else return
  @as_stroke((edit it) => {
    if not it.colony.tunnels.is_open(from) { spade.tap(center_of(from), edit it) }
    it.dig([from, to])
  })
}

pub fn World.mark_by_ring(edit self, heading: Heading) {
  (from, to) = @move_ring(heading) else return
  @toggle_mark(Passage(from, to))
}

pub fn World.follow_from_ring(edit self) {
  point = @ring_in_view().map(center_of) else @camera.middle()
  @follow(@badger_at(point, within: land.size.length()))
}

pub fn World.hide_ring(edit self) { @ring_spot = none }

fn World.ring_in_view(self) -> Spot? {
  if @camera.shows(center_of(try @ring_spot)) { @ring_spot } else { none }
}

// ## Drawing

pub fn World.draw(self, canvas: HTMLCanvasElement) {
  var frame = Frame.new(canvas)
  view = @camera.view()
  blur = view.size.y / F32(frame.height)

  // The shaders' clock starts over each hour, since an F32 would get too coarse.
  sky = Sky(F32(@time % 3600.0))
  map = hollows.draw_map(edit frame, view, @burrow.colony)
  frame.render_to_screen(shading.black, (edit pass) => {
    pass.camera = view
    @draw_hill(edit pass, sky, blur)
    hollows.draw(edit pass, map, sky, blur)
    @draw_colony(edit pass, sky, blur)
    outline = if @hint is :would_dig(path) { spade.outline(path) } else { [] }
    strokes.draw(edit pass, outline + @spoil.crumbs(), blur)
    if @ring_spot is some(spot) { strokes.draw(edit pass, ring.around(spot), blur) }
  })
}

fn World.draw_hill(self, edit pass: RenderPass, sky: Sky, blur: F32) {
  sky.draw(edit pass, blur)
  strokes.draw(edit pass, heap.mound(@burrow.colony.heap, sky) + @meadow.under(sky), blur)
  earth.draw(edit pass, sky, blur)
  strokes.draw(edit pass, @meadow.roots_under(sky), blur)
  strokes.draw(edit pass, @buried.flat_map(spot => finds.at(spot, sky)), blur)
}

fn World.draw_colony(self, edit pass: RenderPass, sky: Sky, blur: F32) {
  (time, lights) = (sky.time, @spotlights())
  strokes.draw(edit pass, furniture.of_chambers(@burrow.colony.sites, time), blur)
  bedding.draw(edit pass, @burrow.colony, sky.light, blur)
  strokes.draw(edit pass, lights.map(light => light.halo()), blur)

  // Any straw or halo would break a ribbon, but a ribbon mustn't hide a badger.
  @pushes.draw(edit pass, blur)
  strokes.draw(edit pass, lights.flat_map(light => light.trail(@burrow.colony, time)), blur)
  badgers.draw(edit pass, @poses, time, blur)
  strokes.draw(
    edit pass,
    rammed_earth.strokes_of(@burrow.walls, @burrow.colony.tunnels, @burrow.colony.sites, sky),
    blur,
  )
  if @hint is :would_mark(passage) { strokes.draw(edit pass, [trowel.highlight(passage)], blur) }
  strokes.draw(edit pass, @burrow.marks.waiting.flat_map(trowel.cross), blur)
  strokes.draw(edit pass, drifters.snores(@poses, time) + drifters.fireflies(sky), blur)
  for k, light in lights {
    pins_below = lights[..k].count(other => other.badger == light.badger)
    strokes.draw(edit pass, light.pin(time, pins_below), blur)
  }
}

fn World.spotlights(self) -> List<Spotlight> {
  subjects = [
    (@burrow.colony.eldest(), spotlight.eldest_color),
    (@followed, spotlight.followed_color),
  ]
  subjects.filter_map(((subject, color)) => subject.map(badger => Spotlight {
    badger,
    at: @poses[badger].at,
    color,
  }))
}
