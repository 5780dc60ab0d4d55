// The colony and the scene that shows it.
import browser
import graphics { Frame, RenderPass }
import shading { Vec2 }
import ./burrow/walls { Walls }
import ./history { Checkpoint, History }
import ./rules/colony { Colony, beats_per_second, full_heap, keeps_time }
import ./rules/counting { count_up }
import ./rules/grid { Spot }
import ./rules/marks { Marks }
import ./rules/snapshot { Snapshot }
import ./rules/tunnels { Passage, Tunnels }
import ./scene/badgers
import ./scene/bedding
import ./scene/camera { Camera }
import ./scene/drifters
import ./scene/earth
import ./scene/finds
import ./scene/furniture
import ./scene/heap
import ./scene/hollows
import ./scene/land { center_of }
import ./scene/ring { Heading }
import ./scene/meadow { Meadow }
import ./scene/poses { Pose }
import ./scene/pushes { Pushes }
import ./scene/sky { Sky }
import ./scene/spade
import ./scene/spoil { Spoil }
import ./scene/spotlight { Spotlight }
import ./scene/strokes
import ./scene/trowel
import ./scene/rammed_earth

// The burrow has been lived in before anyone looks, so it opens busy and with some polish.
const head_start = 600

// `phase` is how much of the colony's latest beat has been shown, from 0 to 1.
pub type World {
  pub readonly colony: Colony,
  pub readonly marks: Marks = Marks(),
  pub readonly poses: List<Pose>,
  pub readonly followed: Size? = none,
  pub readonly has_been_dug: Bool = false,
  pub camera: Camera,
  meadow: Meadow,
  pub readonly buried: List<Spot>,
  pushes: Pushes,
  history: History = History(),
  spoil: Spoil = Spoil(),
  pub readonly walls: Walls = Walls(),
  trail: List<Spot> = [],     // These are the spots that the current drag has been through.
  planned: List<Spot> = [],   // These are the spots that a tap would dig through.
  has_run_out: Bool = false,  // The current drag has met a full heap.
  trowel_tip: Spot? = none,   // This is the last spot that the trowel's drag came to.
  hovered: Passage? = none,   // This is the passage that a tap would mark.
  ring_spot: Spot? = none,    // This is where the keys' ring is.
  phase: F32 = 1,
  time: F64 = 0.0,
}
  // Each badger has a pose, and only a real one is followed.
  claim @poses.size == @colony.crowd.strides.size
  claim if @followed is some(badger) { badger < @poses.size }

pub fn World.new(seed: Int) -> World {
  var colony = Colony(seed)
  for _ in 0..head_start { colony.step() }
  poses = List.filled_by(colony.crowd.strides.size, badger => Pose(colony, badger))
  buried = finds.hiding_places(colony.tunnels)
  World { buried, pushes: Pushes(colony), colony, poses, camera: Camera(), meadow: Meadow(seed) }
}

// ## Time

// A paused world still finishes its beat, so that nobody stops between two spots.
pub fn World.advance(edit self, seconds: F64, is_paused: Bool = false) {
  claim never panics except [count_up, "deep recursion"]

  beats = F32(seconds) * F32(beats_per_second)
  if is_paused {
    @phase = min(@phase + beats, 1)
  } else {
    @time += seconds
    @phase += beats
  }

  while @phase > 1 {
    @phase -= 1
    @play_beat()
  }

  for badger, edit pose in @poses { pose.follow(@colony, badger, @phase, beats) }
  @pushes.follow(@colony, @phase, beats)
  @spoil.settle(F32(seconds))
  if @followed is some(badger) { @camera.drift_toward(@poses[badger].at, min(beats, 1)) }
}

// Plays the next beat, even in a world that's paused. A beat that's under way has to finish first,
// or the badgers would cut through walls and each other to catch up.
pub fn World.begin_beat(edit self) {
  claim never panics except [count_up, "deep recursion"]

  if @phase < 1 { return }
  @play_beat()
  @phase = 0
}

fn World.play_beat(edit self) {
  @colony.step()

  // A mark that closes may be just what a stuck undo was waiting for.
  if not @can_go_back() { @fill_in() }
  if @can_go_back() { @go_back() }
}

fn World.can_go_back(self) -> Bool {
  @history.unfinished is some(rest) and not rest.rewind.is_stuck(@colony.tunnels)
}

// ## Following

pub fn World.follow(edit self, badger: Size?) {
  require if badger is some(picked) { picked < @poses.size }

  @followed = badger
}

pub fn World.badger_at(self, point: Vec2, within: F32 = 0.8) -> Size? {
  gaps = @poses.map(pose => (pose.at - point).length())
  least = try gaps.min()
  if least < within { gaps.find(least) } else { none }
}

// ## Digging

pub fn World.hover(edit self, point: Vec2?) {
  claim never panics

  @planned = if point is some(at) { spade.path_for_tap(at, @colony.tunnels) } else { [] }

  // Each step of a tap is a new passage, and the heap may not have room for them all.
  @planned.truncate(1 + full_heap - @colony.heap)
}

pub fn World.tap(edit self, point: Vec2) {
  claim never panics

  @as_stroke((edit world) => world.dig_for_tap(point))
}

fn World.dig_for_tap(edit self, point: Vec2) { @dig(spade.path_for_tap(point, @colony.tunnels)) }

pub fn World.drag_spade(edit self, from: Vec2, to: Vec2) {
  claim never panics

  // The view has to hold still under the spade.
  @followed = none
  @as_stroke((edit world) => world.dig_for_drag(from, to), is_drag: true)
}

fn World.dig_for_drag(edit self, from: Vec2, to: Vec2) {
  if not @has_spade_down() {
    @trail = spade.path_toward(from, spade.start_near(from, @colony.tunnels))
    @dig(copy @trail)
  }

  path = spade.path_toward(to, @trail[@trail.size - 1])
  @trail.extend(path[1..])
  @drag_along(path)

  // The rest of this drag would be out of the spade's reach, even if the heap had room again.
  if @colony.is_heap_full() { @has_run_out = true }
}

fn World.drag_along(edit self, path: [Spot]) {
  if @has_run_out { @keep(path) } else { @dig(path) }
}

pub fn World.lift_spade(edit self, point: Vec2) {
  claim never panics

  if @has_spade_down() {
    path = spade.path_to_finish(point, @trail, @colony.tunnels)
    @as_stroke((edit world) => {
      world.keep_breakthrough(point)
      world.drag_along(path)
    })
  }

  @end_drag()
}

// A loop that's drawn again keeps the passage that it would otherwise have had to break through.
fn World.keep_breakthrough(edit self, point: Vec2) {
  rest = @history.unfinished else return
  var undone = copy @colony.tunnels
  for passage in @marks.waiting {
    if rest.rewind.would_fill_in(passage) { undone = undone.without(passage) }
  }

  @keep(spade.path_to_finish(point, @trail, undone))
}

pub fn World.end_drag(edit self) {
  @trail.clear()
  @trowel_tip = none
  @has_run_out = false
  @history.end_drag()
}

// A mark may close behind a spade that's resting, and leave it in the earth, where it can't dig.
fn World.has_spade_down(self) -> Bool {
  claim if result { not @trail.is_empty() }

  @trail.last() is some(tip) and (@has_run_out or @colony.tunnels.is_open(tip))
}

// The spade takes an undo's crosses off what it goes through, which needs no room on the heap.
fn World.keep(edit self, path: [Spot]) {
  rest = @history.unfinished else return
  for k in 1..path.size {
    passage = Passage(path[k - 1], path[k])
    if rest.rewind.would_fill_in(passage) { @marks.remove(passage) }
  }
}

fn World.dig(edit self, path: [Spot]) {
  @keep(path)
  for k in 1..path.size {
    if not @colony.dig(path[k - 1], path[k]) { continue }
    @spoil.add(path[k])
    @has_been_dug = true
    @fill_in()
  }
}

// ## Filling in

pub fn World.hover_trowel(edit self, point: Vec2?) {
  claim never panics

  @hovered = if point is some(at) { trowel.passage_under(at, @colony) } else { none }
}

pub fn World.tap_trowel(edit self, point: Vec2) {
  claim never panics

  if trowel.passage_under(point, @colony) is some(passage) { @toggle_mark(passage) }
}

pub fn World.drag_trowel(edit self, from: Vec2, to: Vec2) {
  claim never panics

  @followed = none
  passages = trowel.drag(edit @trowel_tip, from, to, @colony.tunnels)
  @as_stroke((edit world) => world.mark_all(passages), is_drag: true)
}

fn World.mark_all(edit self, passages: [Passage]) {
  for passage in passages { @marks.add(passage, @colony) }
  @fill_in()
}

pub fn World.toggle_mark(edit self, passage: Passage) {
  claim never panics

  @as_stroke((edit world) => {
    world.marks.toggle(passage, world.colony)
    world.fill_in()
  })
}

pub fn World.clear_marks(edit self) { @as_stroke((edit world) => world.marks.clear()) }

// This follows whatever might let a mark close, which is a beat, a dig or a new mark.
fn World.fill_in(edit self) {
  for passage in @marks.close_all_that_can(edit @colony) { @show_closed(passage) }
}

fn World.show_closed(edit self, passage: Passage) {
  @spoil.add(passage.b)
  @walls.add([passage], @colony.tunnels)
  @pushes.cut(passage)
}

// ## Undoing

// Does some work, which Undo can take back if it changed anything. Once a drag has done so, all
// that follows is part of it until it ends.
fn World.as_stroke(edit self, work: fn(edit World), is_drag: Bool = false) {
  if @history.has_counted_drag and @history.unfinished is none { return work(edit self) }
  snapshot = Snapshot(@colony, @marks)
  before = Checkpoint { snapshot, walls: @walls, unfinished: @history.unfinished }
  work(edit self)
  if before.snapshot.matches(@colony, @marks) { return }
  if edit @history.unfinished is some(rest) {
    rest.rewind.leave_alone(before.snapshot, @colony.tunnels, @marks)
  }

  if not @history.has_counted_drag { @history.add(before, is_drag) }
}

pub fn World.can_undo(self) -> Bool { not @history.strokes.is_empty() }

pub fn World.undo(edit self) {
  claim never panics except [count_up]
  claim keeps_time(old @colony, @colony)

  // It's the latest stroke that's taken back, and exactly so if there has been no beat since.
  claim @history.strokes == (old @history.strokes)[..max(old @history.strokes.size - 1, 0)]
  claim match old @history.strokes.last() {
    some(latest) => if latest.snapshot.has_same_badgers_as(old @colony) {
      latest.snapshot.shows(@colony, @marks)
    }
    none => identical(@colony, old @colony) and @marks.waiting == old @marks.waiting
  }

  @end_drag()
  latest = @history.take_latest() else return
  if latest.snapshot.has_same_badgers_as(@colony) {
    was = copy @colony.tunnels
    latest.snapshot.bring_back(edit @colony, edit @marks)
    @show_changes_since(was)
    (@walls, @history.unfinished) = (latest.walls, latest.unfinished)
  } else {
    @history.unfinished = latest.begin_undo()
    @go_back()
  }
}

// Does as much of an unfinished undo as it can.
fn World.go_back(edit self) {
  var rest = @history.unfinished.take() else return
  was = copy @colony.tunnels
  is_done = rest.rewind.carry_on(edit @colony, edit @marks)
  @show_changes_since(was)
  if not is_done {
    @history.unfinished = rest
    return
  }

  // The stroke leaves no walls behind, but any older mark that has closed since has its own.
  @walls = rest.walls_in(@colony.tunnels)
  @walls.add(rest.rewind.tunnels.passages_not_in(@colony.tunnels), @colony.tunnels)
}

fn World.show_changes_since(edit self, was: Tunnels) {
  for passage in was.passages_not_in(@colony.tunnels) { @show_closed(passage) }
  for passage in @colony.tunnels.passages_not_in(was) { @spoil.add(passage.b) }
}

// ## The ring

// Returns the step that the ring took. One that can't be seen only comes to the middle of the
// view, so nothing is dug or marked unseen.
pub fn World.move_ring(edit self, heading: Heading) -> ignorable (Spot, Spot)? {
  @followed = none
  from = @ring_in_view() else {
    @ring_spot = ring.spot_near(@camera.middle())
    return none
  }

  to = ring.step(from, heading)
  @ring_spot = to
  if not @camera.shows(center_of(to), share: 0.6) { @camera.drift_toward(center_of(to), 0.5) }
  (from, to)
}

pub fn World.dig_by_ring(edit self, heading: Heading) {
  (from, to) = @move_ring(heading) else return
  @as_stroke((edit world) => {
    if not world.colony.tunnels.is_open(from) { world.dig_for_tap(center_of(from)) }
    world.dig([from, to])
  })
}

pub fn World.mark_by_ring(edit self, heading: Heading) {
  (from, to) = @move_ring(heading) else return
  @toggle_mark(Passage(from, to))
}

pub fn World.follow_from_ring(edit self) {
  point = @ring_in_view().map(center_of) else @camera.middle()
  @follow(@badger_at(point, within: land.size.length()))
}

pub fn World.hide_ring(edit self) { @ring_spot = none }

fn World.ring_in_view(self) -> Spot? {
  if @camera.shows(center_of(try @ring_spot)) { @ring_spot } else { none }
}

// ## Drawing

pub fn World.draw(self, canvas: HTMLCanvasElement) {
  var frame = Frame.new(canvas)
  view = @camera.view()
  blur = view.size.y / F32(frame.height)

  // The shaders' clock starts over each hour, since an F32 would get too coarse.
  sky = Sky(F32(@time % 3600.0))
  map = hollows.draw_map(edit frame, view, @colony)
  frame.render_to_screen(shading.black, (edit pass) => {
    pass.camera = view
    @draw_hill(edit pass, sky, blur)
    hollows.draw(edit pass, map, sky, blur)
    @draw_colony(edit pass, sky, blur)
    strokes.draw(edit pass, spoil.preview(@planned) + @spoil.crumbs(), blur)
    if @ring_spot is some(spot) { strokes.draw(edit pass, ring.around(spot), blur) }
  })
}

fn World.draw_hill(self, edit pass: RenderPass, sky: Sky, blur: F32) {
  sky.draw(edit pass, blur)
  strokes.draw(edit pass, heap.mound(@colony.heap, sky) + @meadow.under(sky), blur)
  earth.draw(edit pass, sky, blur)
  strokes.draw(edit pass, @meadow.roots_under(sky), blur)
  strokes.draw(edit pass, @buried.flat_map(spot => finds.at(spot, sky)), blur)
}

fn World.draw_colony(self, edit pass: RenderPass, sky: Sky, blur: F32) {
  (time, lights) = (sky.time, @spotlights())
  strokes.draw(edit pass, furniture.of_chambers(@colony.sites, time), blur)
  bedding.draw(edit pass, @colony, sky.light, blur)
  strokes.draw(edit pass, lights.map(light => light.halo()), blur)

  // Any straw or halo would break a ribbon, but a ribbon mustn't hide a badger.
  @pushes.draw(edit pass, blur)
  strokes.draw(edit pass, lights.flat_map(light => light.trail(@colony, time)), blur)
  badgers.draw(edit pass, @poses, time, blur)
  strokes.draw(
    edit pass,
    rammed_earth.strokes_of(@walls, @colony.tunnels, @colony.sites, sky),
    blur,
  )
  if @hovered is some(passage) { strokes.draw(edit pass, [trowel.highlight(passage)], blur) }
  strokes.draw(edit pass, @marks.waiting.flat_map(trowel.cross), blur)
  strokes.draw(edit pass, drifters.snores(@poses, time) + drifters.fireflies(sky), blur)
  for k, light in lights {
    pins_below = lights[..k].count(other => other.badger == light.badger)
    strokes.draw(edit pass, light.pin(time, pins_below), blur)
  }
}

fn World.spotlights(self) -> List<Spotlight> {
  subjects = [(@colony.eldest(), spotlight.eldest_color), (@followed, spotlight.followed_color)]
  subjects.filter_map(((subject, color)) => subject.map(badger => Spotlight {
    badger,
    at: @poses[badger].at,
    color,
  }))
}
