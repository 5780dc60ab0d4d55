// Worms and fossils, which lie wherever the old burrow left a wide stretch of earth.
import shading { Vec2, direction, exp, random, sin, srgb, vec2 }
import ../rules/grid { Spot }
import ../rules/tunnels { Tunnels }
import ./land { center_of }
import ./sky { Sky }
import ./strokes { Stroke, dot }

const bone = srgb(0xcdb896)
const socket = srgb(0x4d3527)
const worm_pink = srgb(0xd98f86)

pub fn hiding_places(tunnels: Tunnels) -> List<Spot> {
  var places = List<Spot>()
  for spot in grid.all_spots().sorted_by(spot => spot * 7919 % 2003) {
    around = grid.neighbors(spot)
    if around.size < 6 or places.any(place => grid.steps_between(place, spot) < 8) { continue }
    if not around.flat_map(grid.neighbors).any(near => tunnels.is_open(near)) { places.push(spot) }
  }

  places
}

pub fn at(spot: Spot, sky: Sky) -> List<Stroke> {
  parts = if grid.row_of(spot) < 11 {
    worm(sky.time + F32(spot))
  } else if spot % 2 == 0 {
    ammonite()
  } else {
    fish()
  }

  (center, tilt) = (center_of(spot), direction(random(spot) * 1.6 - 0.8))
  parts.map(part => Stroke {
    ..part,
    from: center + part.from.rotate(tilt),
    to: center + part.to.rotate(tilt),
    color: part.color * sky.light_on_earth().opaque(),
  })
}

fn worm(time: F32) -> List<Stroke> {
  joints = List.filled_by(11, k => vec2(F32(k - 5) * 0.11, sin(F32(k) * 0.8 + time * 2) * 0.1))
  List.filled_by(10, k => Stroke {
    from: joints[k],
    to: joints[k + 1],
    radius: 0.055,
    color: worm_pink.opaque(),
  })
}

// Its ribs get smaller as they wind inward.
fn ammonite() -> List<Stroke> {
  List.filled_by(44, k => {
    size = 0.75 * exp(F32(k) * -0.045)
    outward = direction(F32(k) * 0.36) * size
    Stroke {
      from: outward * 0.95,
      to: outward * 0.62,
      radius: size * 0.14,
      tip: 0.6,
      color: bone.opaque(),
    }
  })
}

fn fish() -> List<Stroke> {
  color = bone.opaque()
  var parts: List<Stroke> = [
    Stroke { from: vec2(0.5, 0), to: vec2(-0.75, 0), radius: 0.04, color },
    Stroke { from: vec2(0.58, 0), to: vec2(0.92, 0.03), radius: 0.23, tip: 0.25, color },
    dot(vec2(0.66, -0.05), 0.065, socket.opaque()),
  ]

  for k, length in [0.33, 0.34, 0.3, 0.23, 0.15, 0.08, 0.3] {
    from = vec2(0.27 - F32(k) * 0.17, 0)
    for side in [-1, 1] {
      to = from + vec2(F32(k + 2) * -0.1, F32(side)) * F32(length)
      parts.push(Stroke { from, to, radius: 0.04, tip: 0.4, color })
    }
  }

  parts
}
