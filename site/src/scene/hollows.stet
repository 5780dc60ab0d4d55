// The tunnels and chambers. They're drawn in two passes. The first makes a map of how far each
// pixel is from a wall, in which overlapping hollows merge. The second paints the walls from that
// map.
import gpu
import graphics { Fragment, Frame, RenderPass, Texture }
import shading {
  Camera2d, Quad, Rgb, Rgba, Vec2, exp, noise, rgba, saturate, smoothstep, srgb, vec2,
}
import ../rules/colony { Colony }
import ../rules/grid { Spot }
import ../rules/layout { Site }
import ../rules/tunnels { Tunnels }
import ../rules/wear
import ./land { center_of, tunnel_radius }
import ./shapes { Brush }
import ./sky { Sky }

const back_wall = srgb(0x3a271f)
pub const packed_earth = srgb(0x6b4731)
const chestnut = srgb(0x733a16)
const copper = srgb(0xf2a254)
const gleam = srgb(0xfff3dc)
const lamplight = srgb(0xc9762e)

const widest_alcove: F32 = 1
const thinnest_wall: F32 = 0.14

// How far into the earth the map reaches.
const reach: F32 = 0.6

// A line with round ends, which is cut off flat at `floor` below its middle. `shine` is how
// polished each of its ends is, and `shade` is whether a wall keeps the lamplight from each.
data Hollow {
  from: Vec2,
  to: Vec2,
  radius: F32,
  floor: F32 = 9,
  lamp: F32 = 0,
  shine: Vec2 = Vec2.zero(),
  shade: Vec2 = Vec2.zero(),
}

// The open spots that lie beside a chamber, and have no passage into it.
pub fn passing(sites: [Site], tunnels: Tunnels) -> List<Spot> {
  sites.filter(site => site.kind == :chamber).flat_map(chamber => {
    chamber.spots.flat_map(grid.neighbors).filter(spot => {
      tunnels.is_open(spot) and not tunnels.exits[spot].any(exit => chamber.spots.has(exit))
    })
  })
}

fn hollows_of(colony: Colony) -> List<Hollow> {
  shaded = Set.of(passing(colony.sites, colony.tunnels))
  var hollows = colony.sites.filter(site => site.kind == :chamber).map(dome)
  for from, exits in colony.tunnels.exits {
    if colony.tunnels.is_alcove(from) and grid.row_of(from) > 0 {
      hollows.push(hollow_between(colony, from, from, alcove_radius(colony.tunnels, from), shaded))
    }

    for to in exits {
      // The path across the meadow is in the open air.
      if from < to and grid.row_of(to) > 0 {
        hollows.push(hollow_between(colony, from, to, tunnel_radius, shaded))
      }
    }
  }

  hollows
}

// A side room is smaller where it would otherwise seem to open into a neighbor.
fn alcove_radius(tunnels: Tunnels, room: Spot) -> F32 {
  var width = widest_alcove
  for other in grid.neighbors(room) {
    if tunnels.is_open(other) and not tunnels.joins(room, other) {
      width = min(width, (center_of(other) - center_of(room)).length() - thinnest_wall)
    }
  }

  width / 2
}

fn hollow_between(colony: Colony, from: Spot, to: Spot, radius: F32, shaded: Set<Spot>) -> Hollow {
  shine = vec2(shine_of(colony.wear.polish[from]), shine_of(colony.wear.polish[to]))
  shade = vec2(if shaded.has(from) { 1 } else { 0 }, if shaded.has(to) { 1 } else { 0 })
  Hollow { from: center_of(from), to: center_of(to), radius, shine, shade }
}

// A few reversals leave no shine, so that the worst places stand out.
fn shine_of(polish: Size) -> F32 { smoothstep(12, 70, F32(polish) / F32(wear.rub)) }

fn dome(chamber: Site) -> Hollow {
  (left, right) = land.ends_of(chamber.floor)
  Hollow {
    from: left + vec2(0.65, -0.2),
    to: right + vec2(-0.65, -0.2),
    radius: 1.14,
    floor: 0.62,
    lamp: 1,
  }
}

// In the map, red is how near the wall is, green is polish, blue is lamplight, and alpha is shade.
fn Hollow.measure(self, point: Vec2) -> Rgba {
  middle = @from.mix(@to, 0.5)
  below = (@to - @from).normalize_or_zero().cross(point - middle)
  distance = max(shapes.stroke(point, @from, @to, @radius), below - @floor)
  nearness = smoothstep(reach, 0, distance)
  light = @lamp * nearness * exp(-(point - middle + vec2(0, 0.7)).length() * 0.75)
  along = shapes.progress(point, @from, @to)
  shine = shading.mix(@shine.x, @shine.y, along) * smoothstep(0.45, 0.2, distance)
  shade = shading.mix(@shade.x, @shade.y, along) * smoothstep(0.55, 0.45, distance + @radius)
  rgba(reach - distance, shine, light, shade)
}

// Distances blend well, so the map needs only half the frame's width and height.
pub fn draw_map(edit frame: Frame, view: Camera2d, colony: Colony) -> Texture {
  frame.render_to_texture(
    frame.width.ceil_div(2),
    frame.height.ceil_div(2),
    shading.transparent,
    (edit pass) => {
      pass.camera = view
      pass.draw_quads(
        gpu.Buffer.of(hollows_of(colony)),
        :max,
        hollow => Quad.stroke(hollow.from, hollow.to, hollow.radius + reach),
        (pixel, hollow) => hollow.measure(pixel.position_2d()),
      )
    },
  )
}

pub fn draw(edit pass: RenderPass, map: Texture, sky: Sky, blur: F32) {
  size = pass.camera.size
  pass.fill_with_alpha(:premultiplied, pixel => color_at(pixel, map, size, sky, blur))
}

fn color_at(pixel: Fragment, map: Texture, view_size: Vec2, sky: Sky, blur: F32) -> Rgba {
  (point, here) = (pixel.position_2d(), map.sample(pixel.uv))
  if here.r <= 0 { return shading.transparent }
  (shine, lamp) = (here.g, here.b * (1 - here.a))
  roughness = (noise(point * 3.1) + noise(point * 9) * 0.5 - 0.75) * (1 - shine)
  distance = reach - here.r + roughness * 0.09

  // The light comes from above, so the ceiling casts a shadow and the floor gleams.
  above = reach - map.sample(pixel.uv - vec2(0.06, 0.17) / view_size).r
  upturn = saturate((distance - above) * 2.8 + 0.5)
  wall =
    (back_wall * (0.85 - sky.night * 0.55)).mix(chestnut * 0.55, shine) + lamplight * lamp * 0.8
  rim = (packed_earth * (1 + roughness * 0.5 + lamp * 3)).mix(
    gloss(point, distance, upturn, sky.time),
    shine,
  )

  var brush = Brush { blur }
  brush.paint(distance - reach, shading.black, smoothstep(0.45, 0, distance) * (0.22 + shine * 0.6))
  brush.paint(distance - 0.08 - shine * 0.1, rim)
  brush.paint(distance, wall * (1 + roughness * 0.25) * (1 - smoothstep(-0.12, 0.04, above) * 0.55))
  brush.color * shapes.coverage(land.ground_level(point.x) - point.y, blur)
}

// A polished wall is as glossy as a conker, with a bright streak along which glints slide.
fn gloss(point: Vec2, distance: F32, upturn: F32, time: F32) -> Rgb {
  streak = smoothstep(0.075, 0.01, (distance - 0.07).abs())
  glint = smoothstep(0.4, 0.85, noise(point * 1.6 + vec2(time * 0.35, time * 0.2)))
  chestnut.mix(copper, streak * (0.5 + upturn * 0.5)) + gleam * (streak.powi(3) * glint)
}
