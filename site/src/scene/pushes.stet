// A ribbon of light runs through each chain in which someone gives way, so that the viewer can see
// who is pushing.
import gpu
import graphics { RenderPass }
import shading { Quad, Rgba, Vec2, exp, mix, srgb }
import ../rules/colony { Colony }
import ./land { center_of }
import ./shapes

const turquoise = srgb(0x1fb5aa)
const opacity: F32 = 0.9

// Even its soft edge is narrower than a tunnel, which leaves the walls clear.
const radius: F32 = 0.27
const softness: F32 = 0.1

// The piece of ribbon from one badger to the next. It keeps to the passages that they're in, by way
// of the `bend` where those meet.
pub data Link { from: Vec2, bend: Vec2, to: Vec2, strength: F32 = 0 }

// A link is known by its two badgers, so it holds steady for as long as one pushes the other. Then
// it fades where it lies.
pub type Pushes { pub readonly links: Map<(Size?, Size?), Link> = Map() }

pub fn Pushes.new(colony: Colony) -> Pushes {
  var pushes = Pushes {}
  pushes.follow(colony, 1, 10)
  pushes
}

// `phase` is how much of the current beat has been played, and `beats` is the time since last call.
pub fn Pushes.follow(edit self, colony: Colony, phase: F32, beats: F32) {
  (earlier, ease) = (replace(edit @links, Map()), 1 - exp(-beats * 6))
  for pair, link in earlier {
    strength = mix(link.strength, 0, ease)
    if strength > 0.015 { @links[pair] = Link { ..link, strength } }
  }

  for chain in colony.contested_chains() {
    points = chain.spots.map(center_of)
    badgers = chain.spots.map(spot => colony.crowd.occupants[spot])
    for k in 2..points.size {
      pair = (badgers[k - 1], badgers[k])
      @links[pair] = Link {
        from: points[k - 2].mix(points[k - 1], phase),
        bend: points[k - 1],
        to: points[k - 1].mix(points[k], phase),
        strength: mix(earlier.get(pair)?.strength else 0, 1, ease),
      }
    }
  }
}

pub fn Pushes.draw(self, edit pass: RenderPass, blur: F32) {
  pass.draw_quads(
    gpu.Buffer.of(@links.values()),
    :alpha,
    link => Quad.square(link.bend, link.reach() + blur),
    (pixel, link) => link.color_at(pixel.position_2d(), blur),
  )
}

fn Link.reach(self) -> F32 {
  max((@from - @bend).length(), (@to - @bend).length()) + radius + softness
}

pub fn Link.color_at(self, point: Vec2, blur: F32) -> Rgba {
  distance =
    min(shapes.stroke(point, @from, @bend, radius), shapes.stroke(point, @bend, @to, radius))
  turquoise.with_alpha(@strength * opacity * shapes.coverage(distance, blur + softness))
}
