// A ribbon of light runs through each chain in which someone gives way, so that the viewer can see
// who is pushing. It's brightest at the leader's end.
import gpu
import graphics { RenderPass }
import shading { Quad, Rgba, Vec2, exp, mix, srgb, vec2 }
import ../rules/colony { Colony }
import ../rules/tunnels { Passage }
import ./land { center_of }
import ./shapes

// A ribbon is nearly opaque, so that what's behind it can't change which end is the brighter.
const leaders_end = srgb(0x3cffe6)
const far_end = srgb(0x068a8c)
const opacity: F32 = 0.94

// Even its soft edge is narrower than a tunnel, which leaves the walls clear.
const radius: F32 = 0.27
const softness: F32 = 0.1

// The piece of ribbon from one badger to the next. It keeps to the passages that they're in, by way
// of the `bend` where those meet. `glow` is how bright each of its ends is.
pub data Link {
  from: Vec2,
  bend: Vec2,
  to: Vec2,
  glow: Vec2,
  strength: F32,
  passages: [Passage; 2],
}

// A link is known by its two badgers, so it holds steady for as long as one pushes the other. Then
// it fades where it lies.
pub type Pushes { pub readonly links: Map<(Size?, Size?), Link> = Map() }

pub fn Pushes.new(colony: Colony) -> Pushes {
  var pushes = Pushes {}
  pushes.follow(colony, 1, 10)
  pushes
}

// `phase` is how much of the current beat has been played, and `beats` is the time since last call.
pub fn Pushes.follow(edit self, colony: Colony, phase: F32, beats: F32) {
  (earlier, ease) = (replace(edit @links, Map()), 1 - exp(-beats * 6))
  for pair, link in earlier {
    strength = mix(link.strength, 0, ease)
    if strength > 0.015 { @links[pair] = Link { ..link, strength } }
  }

  for chain in colony.contested_chains() {
    points = chain.spots.map(center_of)
    badgers = chain.spots.map(spot => colony.crowd.occupants[spot])
    for k in 2..points.size {
      pair = (badgers[k - 1], badgers[k])
      glow = vec2(glow_at(k - 1, points.size - 1), glow_at(k, points.size - 1))
      was = earlier.get(pair)
      @links[pair] = Link {
        from: points[k - 2].mix(points[k - 1], phase),
        bend: points[k - 1],
        to: points[k - 1].mix(points[k], phase),
        glow: (was?.glow else glow).mix(glow, ease),
        strength: mix(was?.strength else 0, 1, ease),
        passages: [
          Passage(chain.spots[k - 2], chain.spots[k - 1]),
          Passage(chain.spots[k - 1], chain.spots[k]),
        ],
      }
    }
  }
}

// A link can still be fading in a passage when that's filled in.
pub fn Pushes.cut(edit self, closed: Passage) {
  @links.retain((_, link) => not link.passages.has(closed))
}

// It's 1 for the first badger and 0 for the last, and falls fastest by the leader.
fn glow_at(place: Int, last: Int) -> F32 { (F32(last - place) / F32(last - 1)).powi(2) }

pub fn Pushes.draw(self, edit pass: RenderPass, blur: F32) {
  pass.draw_quads(
    gpu.Buffer.of(@links.values()),
    :alpha,
    link => Quad.square(link.bend, link.reach() + blur),
    (pixel, link) => link.color_at(pixel.position_2d(), blur),
  )
}

fn Link.reach(self) -> F32 {
  max((@from - @bend).length(), (@to - @bend).length()) + radius + softness
}

pub fn Link.color_at(self, point: Vec2, blur: F32) -> Rgba {
  distance =
    min(shapes.stroke(point, @from, @bend, radius), shapes.stroke(point, @bend, @to, radius))
  (behind, ahead) = ((point - @from).length(), (point - @to).length())
  glow = mix(@glow.x, @glow.y, behind / (behind + ahead))
  far_end.mix(leaders_end, glow)
    .with_alpha(@strength * opacity * shapes.coverage(distance, blur + softness))
}
