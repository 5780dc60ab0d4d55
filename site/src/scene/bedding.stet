// The beds in the chambers and the haystacks in the meadow. Each straw that a site holds is drawn,
// over a mound that grows with their number.
import gpu
import graphics { RenderPass }
import shading { Quad, Rgb, Rgba, Vec2, direction, noise, random, sqrt, vec2 }
import ../rules/colony { Colony }
import ./badgers { fresh_straw, musty_straw }
import ./land
import ./shapes
import ./strokes { Stroke }

// `base` is the middle of a mound's foot, and `across` reaches from there to its right edge.
pub data Mound { base: Vec2, across: Vec2, height: F32, is_stack: Bool, light: Rgb = shading.white }

fn mound_at(colony: Colony, site: Size, daylight: Rgb) -> Mound {
  (left, right) = land.ends_of(colony.sites[site].floor)
  (base, across) = (left.mix(right, 0.5) + vec2(0, 0.42), (right - left) / 2)
  count = F32(colony.chores.straw.fresh[site])
  match colony.sites[site].kind {
    :haystack => Mound {
      base,
      across: across * sqrt(count) * 0.17,
      height: sqrt(count) * 0.3,
      is_stack: true,
      light: daylight,
    }
    :chamber => {
      height = min(count * 0.017 / (across.length() + 0.5), 1.2)
      Mound { base, across: across + across.normalize_or_zero() * 0.35, height, is_stack: false }
    }
  }
}

pub fn draw(edit pass: RenderPass, colony: Colony, daylight: Rgb, blur: F32) {
  mounds = List.filled_by(colony.sites.size, site => mound_at(colony, site, daylight))
  pass.draw_quads(
    gpu.Buffer.of(mounds.filter(mound => mound.height > 0)),
    :alpha,
    mound => Quad {
      center: mound.base - vec2(0, mound.height / 2),
      across: mound.across,
      down: vec2(0, mound.height / 2),
    },
    (pixel, mound) => mound.color_at(vec2(pixel.uv.x * 2 - 1, 1 - pixel.uv.y), blur),
  )
  strokes.draw(edit pass, loose_straws(colony, daylight), blur)
}

// A point's x runs from -1 to 1 across the mound, and its y from 0 to 1 up it.
fn Mound.color_at(self, point: Vec2, blur: F32) -> Rgba {
  thatch = vec2(point.x.atan2(1.25 - point.y) * 22, point.y * 3)
  weave = vec2(point.x * 7, (point.y + noise(point * 5) * 0.4) * @height * 22)
  grain = noise((if @is_stack { thatch } else { weave }) + @base)
  edge = (point.length() - 1 + grain * 0.08) * @height
  shade = shading.rgb(0.42, 0.27, 0.2).mix(shading.gray(0.8), point.y * 0.7 + grain * 0.5 - 0.2)
  (fresh_straw * shade * @light).with_alpha(shapes.coverage(edge, blur))
}

fn loose_straws(colony: Colony, daylight: Rgb) -> List<Stroke> {
  var straws = List<Stroke>()
  for site, fresh in colony.chores.straw.fresh {
    mound = mound_at(colony, site, daylight)
    for k in 0..fresh { straws.push(mound.straw(site * 10_000 + k, fresh_straw)) }
    for k in 0..colony.chores.straw.musty[site] {
      straws.push(mound.straw(site * 10_000 + 5000 + k, musty_straw))
    }
  }

  straws
}

// Straws hang down the sides of a stack, and lie nearly flat in a bed.
fn Mound.straw(self, seed: Int, color: Rgb) -> Stroke {
  (x, rise, twist) = (random(seed * 3) * 1.8 - 0.9, random(seed * 3 + 1), random(seed * 3 + 2))
  middle = @base + @across * x - vec2(0, 0.08 + sqrt(1 - x * x) * rise * @height * 0.92)
  angle = if @is_stack { 1.57 - x * 0.6 + (twist - 0.5) * 0.6 } else { (twist - 0.5) * 1.3 }
  half = direction(angle) * 0.2
  Stroke {
    from: middle - half,
    to: middle + half,
    radius: 0.017,
    color: (color * @light * (0.65 + rise * 0.5)).opaque(),
  }
}
