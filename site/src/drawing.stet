// The order in which a frame is drawn, from back to front.
part of world

import browser
import graphics { Frame, RenderPass }
import ./scene/badgers
import ./scene/bedding
import ./scene/drifters
import ./scene/furniture
import ./scene/hollows
import ./scene/rammed_earth
import ./scene/sky { Sky }
import ./scene/spotlight { Spotlight }
import ./scene/strokes { Stroke }

pub fn World.draw(self, canvas: HTMLCanvasElement) {
  var frame = Frame.new(canvas)
  view = @camera.view()
  blur = view.size.y / F32(frame.height)

  // The shaders' clock starts over each hour, since an F32 would get too coarse.
  sky = Sky(F32(@time % 3600.0))
  map = hollows.draw_map(edit frame, view, @burrow.colony)
  frame.render_to_screen(shading.black, (edit pass) => {
    pass.camera = view
    @hill.draw(edit pass, @burrow.colony.heap, sky, blur)
    hollows.draw(edit pass, map, sky, blur)
    @draw_colony(edit pass, sky, blur)
    outline = if @hint is :would_dig(path) { spade.outline(path) } else { [] }
    strokes.draw(edit pass, outline + @spoil.crumbs(), blur)
    if @ring_spot is some(spot) { strokes.draw(edit pass, ring_around(spot), blur) }
  })
}

fn World.draw_colony(self, edit pass: RenderPass, sky: Sky, blur: F32) {
  colony = @burrow.colony
  (time, lights) = (sky.time, @spotlights())
  strokes.draw(edit pass, furniture.of_chambers(colony.sites, time), blur)
  bedding.draw(edit pass, colony, sky.light, blur)
  strokes.draw(edit pass, lights.map(light => light.halo()), blur)

  // Any straw or halo would break a ribbon, but a ribbon mustn't hide a badger.
  @pushes.draw(edit pass, blur)
  strokes.draw(edit pass, lights.flat_map(light => light.trail(colony, time)), blur)
  badgers.draw(edit pass, @poses, time, blur)
  walls = rammed_earth.strokes_of(@burrow.walls, colony.tunnels, colony.sites, sky)
  strokes.draw(edit pass, walls, blur)
  if @hint is :would_mark(passage) { strokes.draw(edit pass, [trowel.highlight(passage)], blur) }
  strokes.draw(edit pass, @burrow.marks.waiting.flat_map(trowel.cross), blur)
  strokes.draw(edit pass, drifters.snores(@poses, time) + drifters.fireflies(sky), blur)
  for k, light in lights {
    pins_below = lights[..k].count(other => other.badger == light.badger)
    strokes.draw(edit pass, light.pin(time, pins_below), blur)
  }
}

fn World.spotlights(self) -> List<Spotlight> {
  subjects = [
    (@burrow.colony.eldest(), spotlight.eldest_color),
    (@followed, spotlight.followed_color),
  ]
  subjects.filter_map(((subject, color)) => subject.map(badger => Spotlight {
    badger,
    at: @poses[badger].at,
    color,
  }))
}
