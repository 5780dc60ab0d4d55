// Picks out one badger, with a pin over its head and a dotted line to where it's going.
import shading { Rgb, Vec2, fract, sin, srgb, vec2, white }
import ../rules/colony { Colony }
import ./land { center_of }
import ./strokes { Stroke, dot, glow }

pub const eldest_color = srgb(0xff5fa8)
pub const followed_color = srgb(0x6fa8ff)

pub data Spotlight { badger: Size, at: Vec2, color: Rgb }

pub fn Spotlight.halo(self) -> Stroke { glow(@at, 1.1, @color.with_alpha(0.4)) }

pub fn Spotlight.trail(self, colony: Colony, time: F32) -> List<Stroke> {
  var dots = List<Stroke>()
  path = colony.path_of(@badger).map(center_of)
  for k in 2..path.size * 2 {
    along = (F32(k % 2) + fract(time * 1.5)) / 2
    dots.push(dot(path[k / 2 - 1].mix(path[k / 2], along), 0.065, @color.opaque()))
  }

  dots
}

// It stands on top of any other pins that its badger has.
pub fn Spotlight.pin(self, time: F32, pins_below: Int) -> List<Stroke> {
  from = @at + vec2(0, sin(time * 4) * 0.05 - 0.7 - F32(pins_below) * 0.55)
  outline = Stroke { from, to: from + vec2(0, 0.3), radius: 0.2, tip: 0.15, color: white.opaque() }
  [outline, Stroke { ..outline, to: from + vec2(0, 0.24), radius: 0.15, color: @color.opaque() }]
}
