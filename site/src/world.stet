// The colony and the scene that shows it.
import browser
import graphics { Frame }
import shading
import ./rules/colony { Colony }
import ./scene/camera { Camera }
import ./scene/earth
import ./scene/hollows

pub type World { pub readonly colony: Colony, pub camera: Camera }

pub fn World.new(seed: Int) -> World { World { colony: Colony(seed), camera: Camera() } }

pub fn World.draw(self, canvas: HTMLCanvasElement) {
  var frame = Frame.new(canvas)
  view = @camera.view()
  blur = view.size.y / F32(frame.height)
  map = hollows.draw_map(edit frame, view, @colony)
  frame.render_to_screen(shading.srgb(0x8fb8d8), (edit pass) => {
    pass.camera = view
    earth.draw(edit pass, blur)
    hollows.draw(edit pass, map, blur)
  })
}
