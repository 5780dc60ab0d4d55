// The spoil heap, a mound of clods that stands behind the meadow's path.
import shading { random, sqrt, srgb, vec2 }
import ../rules/colony { Barrows, full_heap }
import ./land
import ./sky { Sky }
import ./strokes { Stroke, dot }

// It's between two haystacks, and in the opening view of even a narrow window.
pub const middle: F32 = 28
const widest: F32 = 2.5
const tallest: F32 = 2.3

const damp = srgb(0x5c3d28)
const dry = srgb(0xa87a4c)
const slices = 60

pub fn mound(barrows: Barrows, sky: Sky) -> List<Stroke> {
  if barrows == 0 { return [] }
  scale = 0.15 + 0.85 * sqrt(F32(barrows) / F32(full_heap))
  body = List.filled_by(slices, k => {
    across = (F32(k) + 0.5) / F32(slices) * 2 - 1
    (from, to) = (point_in(across, 0, scale), point_in(across, 1, scale))
    Stroke { from, to, radius: 0.07, color: (damp * sky.light).opaque() }
  })

  // Each barrow is a clod, and those that are higher up have dried.
  body + List.filled_by(barrows, k => {
    (across, up, size) =
      (random(k * 4) + random(k * 4 + 1) - 1, random(k * 4 + 2), random(k * 4 + 3))
    color = damp.mix(dry, 0.15 + up * 0.5 + size * 0.35) * sky.light
    dot(point_in(across, up, scale), 0.06 + size * 0.09, color.opaque())
  })
}

// `across` runs from -1 to 1, and `up` from 0 at the ground to 1 at the mound's surface.
fn point_in(across: F32, up: F32, scale: F32) -> shading.Vec2 {
  x = middle + across * widest * scale
  vec2(x, land.ground_level(x) - up * (1 - across * across).powi(2) * tallest * scale)
}
