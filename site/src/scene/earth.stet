// The cut face of the hill, with its layers of loam, sand, clay and slate.
import graphics { RenderPass }
import shading { Rgb, Vec2, fract, noise, sin, smoothstep, srgb, vec2 }
import ./land
import ./shapes { cell_random, coverage, ellipse }
import ./sky { Sky }

const turf = srgb(0x5f8f38)
const loam = srgb(0x5c402e)
const subsoil = srgb(0x7a5336)
const sand = srgb(0x8f6a40)
const clay = srgb(0x7d4834)
const marl = srgb(0x6e4a42)
const slate = srgb(0x524858)
const flint = srgb(0x8d8076)

pub fn draw(edit pass: RenderPass, sky: Sky, blur: F32) {
  pass.fill_with_alpha(:alpha, pixel => {
    point = pixel.position_2d()
    depth = point.y - land.ground_level(point.x)
    if depth < -blur { return shading.transparent }
    turf_cover = coverage(depth - 0.12 - noise(vec2(point.x * 7, 0)) * 0.14, blur)
    soil = soil_at(point, depth, blur) * sky.light_on_earth()
    soil.mix(turf * sky.light, turf_cover).with_alpha(coverage(-depth, blur))
  })
}

fn soil_at(point: Vec2, depth: F32, blur: F32) -> Rgb {
  fold = (noise(point * vec2(0.07, 0.1)) - 0.5) * min(depth * 0.6, 4.5) + noise(point * 1.3) * 0.25
  bands = noise(vec2(point.x * 0.05, (depth + fold) * 1.7))
  grit = (noise(point * 13) - 0.5) * smoothstep(0.09, 0.02, blur)
  soil = stratum(depth + fold) * (0.86 + smoothstep(0.4, 0.5, bands) * 0.14 + grit * 0.2)
  with_pebbles(with_pebbles(soil, point * 2.6, blur * 2.6), point * 0.8, blur * 0.8)
}

pub fn stratum(depth: F32) -> Rgb {
  loam
    .mix(subsoil, smoothstep(1.7, 2.1, depth))
    .mix(sand, smoothstep(7, 7.2, depth))
    .mix(clay, smoothstep(13.5, 13.7, depth))
    .mix(marl, smoothstep(20.5, 20.7, depth))
    .mix(slate, smoothstep(27, 27.2, depth))
}

// A few of the unit squares have a pebble, which is lit from above and has a shadow below.
fn with_pebbles(soil: Rgb, point: Vec2, blur: F32) -> Rgb {
  (chance, shape) = (cell_random(point, 1), cell_random(point, 2))
  if chance > 0.16 { return soil }
  inside = point.map(fract) - vec2(0.35 + chance * 1.9, 0.35 + shape * 0.25)
  (radii, tilt) =
    (vec2(0.14 + shape * 0.18, 0.1 + chance * 0.6), shading.direction(sin(shape * 40) * 0.7))
  shadow = coverage(ellipse((inside - vec2(0.02, 0.05)).rotate(tilt), Vec2.zero(), radii), blur)
  stone = coverage(ellipse(inside.rotate(tilt), Vec2.zero(), radii), blur)
  (soil * (1 - shadow * 0.4)).mix(
    soil.mix(flint, 0.15 + shape * 0.4) * (1.1 - inside.y * 1.8),
    stone,
  )
}
