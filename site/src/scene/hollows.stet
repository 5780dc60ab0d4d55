// The tunnels and chambers. They're drawn in two passes. The first makes a map of how far each
// pixel is from a wall, in which overlapping hollows merge. The second paints the walls from that
// map.
import gpu
import graphics { Fragment, Frame, RenderPass, Texture }
import shading {
  Camera2d, Quad, Rgb, Rgba, Vec2, exp, noise, rgba, saturate, smoothstep, srgb, vec2,
}
import ../rules/colony { Colony }
import ../rules/grid
import ../rules/layout { Site }
import ./land { center_of, tunnel_radius }
import ./shapes { Brush }

const back_wall = srgb(0x33211b)
const packed_earth = srgb(0x5e3d2a)
const lamplight = srgb(0xc9762e)

const alcove_radius: F32 = 0.5

// How far into the earth the map reaches.
const reach: F32 = 0.6

// A line with round ends, which is cut off flat at `floor` below its middle.
data Hollow { from: Vec2, to: Vec2, radius: F32, floor: F32 = 9, lamp: F32 = 0 }

fn hollows_of(colony: Colony) -> List<Hollow> {
  var hollows = colony.sites.filter(site => site.kind == :chamber).map(dome)
  for from, exits in colony.tunnels.exits {
    if colony.tunnels.is_alcove(from) and grid.row_of(from) > 0 {
      hollows.push(Hollow { from: center_of(from), to: center_of(from), radius: alcove_radius })
    }

    for to in exits {
      // The path across the meadow is in the open air.
      if from < to and grid.row_of(to) > 0 {
        hollows.push(Hollow { from: center_of(from), to: center_of(to), radius: tunnel_radius })
      }
    }
  }

  hollows
}

fn dome(chamber: Site) -> Hollow {
  (left, right) = land.ends_of(chamber.floor)
  Hollow {
    from: left + vec2(0.65, -0.2),
    to: right + vec2(-0.65, -0.2),
    radius: 1.14,
    floor: 0.62,
    lamp: 1,
  }
}

// In the map, red is how near the wall is, and blue is lamplight.
fn Hollow.measure(self, point: Vec2) -> Rgba {
  middle = @from.mix(@to, 0.5)
  below = (@to - @from).normalize_or_zero().cross(point - middle)
  distance = max(shapes.stroke(point, @from, @to, @radius), below - @floor)
  nearness = smoothstep(reach, 0, distance)
  light = @lamp * nearness * exp(-(point - middle + vec2(0, 0.7)).length() * 0.75)
  rgba(reach - distance, 0, light, 0)
}

// Distances blend well, so the map needs only half the frame's width and height.
pub fn draw_map(edit frame: Frame, view: Camera2d, colony: Colony) -> Texture {
  frame.render_to_texture(
    frame.width.ceil_div(2),
    frame.height.ceil_div(2),
    shading.transparent,
    (edit pass) => {
      pass.camera = view
      pass.draw_quads(
        gpu.Buffer.of(hollows_of(colony)),
        :max,
        hollow => Quad.stroke(hollow.from, hollow.to, hollow.radius + reach),
        (pixel, hollow) => hollow.measure(pixel.position_2d()),
      )
    },
  )
}

pub fn draw(edit pass: RenderPass, map: Texture, blur: F32) {
  size = pass.camera.size
  pass.fill_with_alpha(:premultiplied, pixel => color_at(pixel, map, size, blur))
}

fn color_at(pixel: Fragment, map: Texture, view_size: Vec2, blur: F32) -> Rgba {
  (point, here) = (pixel.position_2d(), map.sample(pixel.uv))
  if here.r <= 0 { return shading.transparent }
  roughness = noise(point * 3.1) - 0.5 + (noise(point * 9) - 0.5) * 0.5
  distance = reach - here.r + roughness * 0.07

  // The ceiling casts a shadow on the back wall.
  overhang = smoothstep(-0.12, 0.04, reach - map.sample(pixel.uv - vec2(0.06, 0.17) / view_size).r)
  daylight = exp(min(land.ground_level(point.x) - point.y, 0) * 0.9)
  wall = back_wall * (1 + daylight * 2) + lamplight * here.b * 0.8

  var brush = Brush { blur }
  brush.paint(distance - reach, shading.black, smoothstep(0.45, 0, distance) * 0.22)
  brush.paint(distance - 0.08, packed_earth * (1 + roughness * 0.5 + here.b * 3))
  brush.paint(distance, wall * (1 + roughness * 0.25) * (1 - overhang * 0.55))
  brush.color * shapes.coverage(land.ground_level(point.x) - point.y, blur)
}
