// The page's state: the world, how fast it runs, and what the pointer is doing to it.
import browser
import graphics
import extra/gestures { Motion }
import ./world { World }

pub const first_seed = 2
const hurried_pace = 4.0

// The world keeps nothing on the GPU, so it outlasts the loss of one.
pub var burrow = World(first_seed)
pub var is_paused = Window.matches_media("(prefers-reduced-motion: reduce)")
pub var is_hurried = false
var pointers = gestures.Pointers()

pub fn show_frame(canvas: HTMLCanvasElement, seconds: F64) {
  graphics.resize_to_display(canvas)
  @burrow.camera.resize(F64(canvas.client_width), F64(canvas.client_height))
  @burrow.advance(if @is_hurried { seconds * hurried_pace } else { seconds }, is_paused: @is_paused)
  @burrow.draw(canvas)
}

// ## Commands

pub fn toggle_pause() { @is_paused = not @is_paused }
pub fn toggle_hurry() { @is_hurried = not @is_hurried }
pub fn start_over() { @burrow = World(Random.below(1_000_000)) }

pub fn take_one_step() {
  @is_paused = true
  @burrow.begin_beat()
}

pub fn move_camera(motion: Motion) { @burrow.camera.follow(motion) }
pub fn zoom_by(factor: F64) { @burrow.camera.zoom_by(factor) }

// ## The pointer

pub fn press(event: PointerEvent) { @pointers.press(event) }

pub fn drag(event: PointerEvent) {
  if @pointers.move(event) is some(motion) { move_camera(motion) }
}

pub fn lift(event: PointerEvent) { @pointers.lift(event) }
pub fn cancel(event: PointerEvent) { @pointers.cancel(event) }
