// Each chamber has a lantern, and a plank on posts for its upper row of badgers.
import shading { Vec2, sin, srgb, vec2 }
import ../rules/layout { Site }
import ./land
import ./strokes { Stroke, dot, glow }

const timber = srgb(0x4a2a18)
const plank = srgb(0xb07a48)
const flame = srgb(0xfff0b8)
const halo = srgb(0xffb85c)

pub fn of_chambers(sites: [Site], time: F32) -> List<Stroke> {
  sites.filter(site => site.kind == :chamber).flat_map(chamber => {
    (left, right) = land.ends_of(chamber.spots[chamber.floor.size..])
    ledge(left + vec2(-0.4, 0.33), right + vec2(0.4, 0.33))
      + lantern(left.mix(right, 0.5) - vec2(0, 0.44), time)
  })
}

fn ledge(left: Vec2, right: Vec2) -> List<Stroke> {
  (first, second, drop) = (left.mix(right, 0.12), left.mix(right, 0.88), vec2(0, 0.94))
  [
    Stroke { from: first, to: first + drop, radius: 0.04, color: timber.opaque() },
    Stroke { from: second, to: second + drop, radius: 0.04, color: timber.opaque() },
    Stroke {
      from: left + vec2(0, 0.03),
      to: right + vec2(0, 0.03),
      radius: 0.05,
      color: timber.opaque(),
    },
    Stroke { from: left, to: right, radius: 0.025, color: plank.opaque() },
  ]
}

fn lantern(hook: Vec2, time: F32) -> List<Stroke> {
  light = hook + vec2(sin(time * 1.3 + hook.x) * 0.02, 0.19)
  flicker = sin(time * 7 + hook.y * 9) * sin(time * 4.3 + hook.x) * 0.05
  [
    glow(light, 0.6 + flicker, halo.with_alpha(0.55)),
    Stroke { from: hook, to: light, radius: 0.014, color: timber.opaque() },
    dot(light - vec2(0, 0.04), 0.08, timber.opaque()),
    dot(light, 0.072, flame.opaque()),
  ]
}
