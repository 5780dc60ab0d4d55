// The turf, the flowers and the oaks, whose roots reach down among the tunnels.
import math { pi }
import random { Rng }
import shading { Rgb, Vec2, direction, sin, srgb, vec2 }
import ./land { ground_level }
import ./sky { Sky }
import ./strokes { Stroke, dot }

const bark = srgb(0x4a3426)
const root = srgb(0x9a7652)
const deep_green = srgb(0x2f5a2c)
const fresh_green = srgb(0x9cbf4a)
const russet = srgb(0xe09a34)
const petals: [Rgb; _] = [srgb(0xfffaf0), srgb(0xe8503a), srgb(0x8f9cf0)]

pub const oak_places: [F32; _] = [1.5, 18.5, 35.2, 46.4, 63]

pub type Meadow { plants: List<Stroke> = [], roots: List<Stroke> = [], rng: Rng }

pub fn Meadow.new(seed: Int) -> Meadow {
  var meadow = Meadow { rng: random.new(seed) }
  for x in oak_places { meadow.plant_oak(vec2(x, ground_level(x) + 0.2)) }
  for k in 0..700 { meadow.plant_tuft(F32(k) * 0.12 - 9) }
  meadow
}

fn Meadow.between(edit self, low: F32, high: F32) -> F32 {
  shading.mix(low, high, F32(@rng.float()))
}

fn Meadow.plant_tuft(edit self, x: F32) {
  from = vec2(x, ground_level(x) + 0.05)
  to = from + vec2(@between(-0.15, 0.15), -@between(0.2, 0.55))
  color = deep_green.mix(fresh_green, @between(0.1, 1)).opaque()
  @plants.push(Stroke { from, to, radius: 0.055, tip: 0.1, color })
  if @rng.chance(0.1) {
    @plants.push(dot(to, 0.065, petals[@rng.below(petals.size)].opaque()))
  }
}

fn Meadow.plant_oak(edit self, foot: Vec2) {
  (size, autumn) = (@between(1.25, 1.55), @between(0, 0.8))
  boughs = @branch(foot, -pi / 2, size, 0.36, 4, bark)
  twigs = boughs.filter(bough => bough.radius < 0.13)
  for twig in twigs {
    @plants.push(dot(twig.to, @between(0.55, 0.8), (deep_green * 0.8).opaque()))
  }

  @plants.extend(boughs)

  // Each layer of leaves is smaller, lighter and nearer to the sun.
  for layer in 0..6 {
    height = F32(layer) / 5
    for twig in twigs {
      at = twig.to + vec2(@between(-0.65, 0.65), @between(-0.4, 0.4) - height * 0.35)
      color = deep_green.mix(
        fresh_green.mix(russet, autumn * @between(0.4, 1)),
        height * @between(0.4, 1) + 0.05,
      )
      @plants.push(dot(at, @between(0.8, 1.2) * (0.42 - height * 0.26), color.opaque()))
    }
  }

  for k in -1..=1 {
    @roots.extend(@branch(foot, pi / 2 + F32(k) * 0.9, size, 0.17, 4, root))
  }
}

// A limb, and all those that fork from it.
fn Meadow.branch(
  edit self,
  from: Vec2,
  angle: F32,
  length: F32,
  radius: F32,
  forks: Size,
  color: Rgb,
) -> List<Stroke> {
  to = from + direction(angle + @between(-0.15, 0.15)) * length
  var limbs: List<Stroke> = [Stroke { from, to, radius, tip: 0.66, color: color.opaque() }]
  if forks == 0 { return limbs }
  for side in [-1, 1] {
    turned = angle + F32(side) * @between(0.3, 0.75)
    limbs.append(@branch(to, turned, length * @between(0.65, 0.9), radius * 0.6, forks - 1, color))
  }

  limbs
}

// The plants as they look now, in the wind and the light.
pub fn Meadow.under(self, sky: Sky) -> List<Stroke> {
  @plants.map(plant => Stroke {
    ..plant,
    from: swayed(plant.from, sky.time),
    to: swayed(plant.to, sky.time),
    color: plant.color * sky.light.opaque(),
  })
}

pub fn Meadow.roots_under(self, sky: Sky) -> List<Stroke> {
  @roots.map(limb => Stroke { ..limb, color: limb.color * sky.light_on_earth().opaque() })
}

fn swayed(point: Vec2, time: F32) -> Vec2 {
  height = shading.saturate((ground_level(point.x) - point.y) * 2)
  point + vec2(sin(time * 1.4 + point.x * 0.6 + point.y) * 0.05 * height, 0)
}
