// The crumbs and dust that fly where a passage has just been dug or filled in.
import math { tau }
import shading { Vec2, direction, random, srgb, vec2 }
import ../rules/grid { Spot }
import ./land { center_of }
import ./strokes { Stroke, dot, glow }

pub const dust = srgb(0xe0b884)
const clod = srgb(0x4d3020)
const crumbs_per_burst = 14
const burst_seconds: F32 = 0.8

// `age` goes from 0 to 1.
data Burst { spot: Spot, age: F32 = 0 }

pub type Spoil { bursts: List<Burst> = [] }

pub fn Spoil.new() -> Spoil { Spoil {} }
pub fn Spoil.add(edit self, spot: Spot) { @bursts.push(Burst { spot }) }

pub fn Spoil.settle(edit self, seconds: F32) {
  for edit burst in @bursts { burst.age += seconds / burst_seconds }
  @bursts.retain(burst => burst.age < 1)
}

pub fn Spoil.crumbs(self) -> List<Stroke> {
  var crumbs = List<Stroke>()
  for burst in @bursts {
    (center, age) = (center_of(burst.spot), burst.age)
    crumbs.push(glow(center, 0.8 + age * 0.6, dust.with_alpha((1 - age).powi(2) * 0.7)))
    for k in 0..crumbs_per_burst { crumbs.push(crumb(center, age, burst.spot * 100 + k * 3)) }
  }

  crumbs
}

fn crumb(center: Vec2, age: F32, seed: Int) -> Stroke {
  fling = direction(random(seed) * tau) * (0.6 + random(seed + 1) * 1.4) - vec2(0, 1)
  color = clod.mix(dust, random(seed + 2)).opaque()
  dot(
    center + fling * age + vec2(0, 2 * age * age),
    (1 - age) * (0.05 + random(seed + 1) * 0.07),
    color,
  )
}
