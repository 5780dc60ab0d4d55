// The page's state: the world, and how fast it runs.
import browser
import graphics
import ./world { World }

pub const first_seed = 2

// The world keeps nothing on the GPU, so it outlasts the loss of one.
pub var burrow = World(first_seed)
pub var is_paused = false

pub fn toggle_pause() { @is_paused = not @is_paused }

pub fn show_frame(canvas: HTMLCanvasElement, seconds: F64) {
  graphics.resize_to_display(canvas)
  @burrow.camera.resize(F64(canvas.client_width), F64(canvas.client_height))
  @burrow.advance(seconds, is_paused: @is_paused)
  @burrow.draw(canvas)
}
