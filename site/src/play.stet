// The page's state: the world, how fast it runs, and what the pointer is doing to it.
import browser
import graphics
import router
import shading { Vec2 }
import extra/gestures { Motion }
import widgets/dialog
import ./scene/land
import ./world { Heading, Tool, World }

pub const first_seed = 2
const hurried_pace = 4.0
const warning = "All that you've dug will be lost."

// The world keeps nothing on the GPU, so it outlasts the loss of one.
pub var world = World(first_seed)
pub var is_paused = Window.matches_media("(prefers-reduced-motion: reduce)")
pub var is_hurried = false
pub var tool = Tool.spade
var pointers = gestures.Pointers()
var gesture = Gesture {}
var hovered_pixel: (F64, F64)? = none
var first_drawn: F64? = none

pub fn show_frame(canvas: HTMLCanvasElement, seconds: F64) {
  graphics.resize_to_display(canvas)
  @world.camera.resize(F64(canvas.client_width), F64(canvas.client_height))
  @world.advance(if @is_hurried { seconds * hurried_pace } else { seconds }, is_paused: @is_paused)

  // The view can move under a pointer that's at rest.
  @world.hover(@tool, @hovered_pixel.map(((x, y)) => point_under(x, y)))
  @world.draw(canvas)

  // A frame's own time may be from before the page was busy laying out the burrow.
  if @first_drawn is none { @first_drawn = window.performance.now() }
}

// A busy page hears events late, so this goes by when one was made.
fn was_drawn_by(time_stamp: F64) -> Bool { @first_drawn is some(time) and time <= time_stamp }

// ## Commands

// The rest of a drag moves the view, as a drag with no tool does.
pub fn hold(next: Tool) {
  if next != @tool { @world.end_drag() }
  @tool = next
}

pub fn clear_marks() { @world.clear_marks() }

pub fn is_dragging() -> Bool { @world.drag is not none }

// Ends a drag and forgets its pointer, so that the rest of it doesn't move the view instead.
pub fn abandon_drag() {
  if is_dragging() { @pointers = gestures.Pointers() }
  @world.end_drag()
}

pub fn undo() {
  abandon_drag()
  @world.undo()
}

pub fn toggle_pause() { @is_paused = not @is_paused }
pub fn toggle_hurry() { @is_hurried = not @is_hurried }

pub action start_over() {
  skip if running

  abandon_drag()
  if @world.burrow.has_been_dug {
    is_sure = await dialog.confirm(
      "Start a new burrow?",
      detail: warning,
      accept: "Start over",
      is_destructive: true,
    )
    if not is_sure { return }
  }

  @world = World(Random.below(1_000_000))
  @first_drawn = none
}

task ask_before_leaving {
  run while @world.burrow.has_been_dug

  await router.ask_before_leaving(warning)
}

pub fn take_one_step() {
  @is_paused = true
  @world.begin_beat()
}

// Zooming keeps hold of a badger that's being followed, and panning lets it go.
pub fn move_camera(motion: Motion) {
  if motion.scale == 1.0 { follow(none) }
  @world.camera.follow(motion)
}

pub fn follow(badger: Size?) { @world.follow(badger) }
pub fn follow_from_ring() { @world.follow_from_ring() }
pub fn zoom_by(factor: F64) { @world.camera.zoom_by(factor) }

// Runs a key's or a button's command. If that moves the view, or follows a badger, the earth would
// slide under a drag, so the drag ends.
pub fn steer(command: fn()) {
  view = @world.camera.view()
  command()
  if @world.camera.view() != view or @world.followed is not none { abandon_drag() }
}

pub fn move_ring(heading: Heading, works: Bool, time_stamp: F64) {
  if not was_drawn_by(time_stamp) { return }
  if not works {
    @world.move_ring(heading)
  } else if @tool == :trowel {
    @world.mark_by_ring(heading)
  } else {
    @world.dig_by_ring(heading)
  }
}

// ## The pointer

// All that the pointers have done since one was last pressed. Fingers move in turn, so no single
// motion tells a pan from a pinch.
type Gesture { dx: F64 = 0.0, dy: F64 = 0.0, scale: F64 = 1.0 }

fn Gesture.add(edit self, motion: Motion) {
  (@dx, @dy, @scale) = (@dx + motion.dx, @dy + motion.dy, @scale * motion.scale)
}

// A pinch slides too if one finger stays still, but not so far for its change of scale.
fn Gesture.is_pan(self) -> Bool { @dx.hypot(@dy) > 20.0 + 400.0 * @scale.ln().abs() }

fn point_under(x: F64, y: F64) -> Vec2 { @world.camera.point_under(x, y) }

// Whatever the tool, a second finger, another button or a drag in the sky moves the view.
pub fn press(event: PointerEvent) {
  if not was_drawn_by(event.time_stamp) { return }
  @pointers.press(event)
  @gesture = Gesture {}
  @hovered_pixel = none
  @world.hide_ring()
  is_plain = @pointers.count() == 1 and event.button == 0 and not event.shift
  is_work = is_plain and land.is_underground(point_under(event.x, event.y))
  @world.begin_drag(if is_work { @tool } else { :hand }, event.id)
}

// There's no `pointerup` while another button is held, and none if the release was lost.
fn has_let_go(event: PointerEvent) -> Bool {
  raw = browser.event_of(event.handle)?.as<MouseEvent>() else return false
  event.id == @world.drag?.pointer and raw.buttons & 1 == 0
}

pub fn move(event: PointerEvent) {
  if is_dragging() and has_let_go(event) { abandon_drag() }
  point = point_under(event.x, event.y)
  if @pointers.count() == 0 { @hovered_pixel = (event.x, event.y) }
  motion = @pointers.move(event) else return
  if is_dragging() {
    @world.move_drag(point_under(motion.x - motion.dx, motion.y - motion.dy), point)
  } else {
    @gesture.add(motion)
    if @gesture.is_pan() { follow(none) }
    @world.camera.follow(motion)
  }
}

pub fn lift(event: PointerEvent) {
  (is_tap, point) = (@pointers.lift(event), point_under(event.x, event.y))
  if is_tap {
    @world.tap(if is_dragging() { @tool } else { :hand }, point)
  }

  holder = @world.drag?.pointer else return
  @world.let_go(point)

  // If that was some other pointer, the drag's own is still down, and begins a new stroke.
  if holder != event.id { @world.begin_drag(@tool, holder) }
}

pub fn cancel(event: PointerEvent) {
  @pointers.cancel(event)
  @world.end_drag()
}

pub fn leave() { @hovered_pixel = none }
