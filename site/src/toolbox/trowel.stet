// The trowel, which turns taps and drags into passages to mark, and draws the marks.
import shading { Vec2, srgb, vec2, white }
import ../rules/colony { Colony }
import ../rules/grid { Spot }
import ../rules/tunnels { Passage, Tunnels }
import ../scene/land { center_of, gap, nearest, open_spot_near }
import ../scene/shapes
import ../scene/strokes { Stroke }

const scarlet = srgb(0xe8141e)

// A tap can be this far from the middle of a passage, which takes in all of a side room.
const tap_reach: F32 = 0.6

// The meadow's path and a chamber's inside seem this much nearer, so that a tap on them isn't
// taken for one on a door.
const doorstep: F32 = 0.25

pub fn passage_under(point: Vec2, colony: Colony) -> Passage? {
  if not land.is_underground(point) { return none }
  start = open_spot_near(point, colony.tunnels)
  passages = (grid.neighbors(start) + [start]).flat_map(
    spot => colony.tunnels.exits[spot].map(exit => Passage(spot, exit))
  )
  picked = try passages.min_by(passage => {
    distance_to(passage, point) - (if colony.can_mark(passage) { 0 } else { doorstep })
  })

  if colony.can_mark(picked) and distance_to(picked, point) < tap_reach { picked } else { none }
}

fn distance_to(passage: Passage, point: Vec2) -> F32 {
  shapes.stroke(point, center_of(passage.a), center_of(passage.b), 0)
}

// ## Dragging

// A drag comes to a spot when it's `close`, which it can't be to a side turning without going in.
// Once it has `left` the last spot, it only has to be `near`, and when that's `lost` it starts
// over.
const close: F32 = 0.45
const near: F32 = 0.7
const left: F32 = 0.85
const lost: F32 = 1.5

// Returns the passages that a drag runs along, and moves `tip` to the last spot that it came to.
pub fn passages_along(edit tip: Spot?, from: Vec2, to: Vec2, tunnels: Tunnels) -> List<Passage> {
  spots = tunnels.open_spots().filter(spot => shapes.stroke(center_of(spot), from, to, near) < 0)
  steps = ((to - from).length() * 10).to_int_clamped(1, 1000)
  var passages = List<Passage>()
  for k in 0..=steps {
    point = from.mix(to, F32(k) / F32(steps))
    behind = tip.map(last => gap(last, point)) else lost
    if behind >= lost { tip = none }
    spot = nearest(spots, point) else break
    if gap(spot, point) > (if behind < left { close } else { near }) { continue }
    if tip is some(last) and tunnels.joins(last, spot) { passages.push(Passage(last, spot)) }
    tip = spot
  }

  passages
}

// ## Drawing

// A mark is a red cross with a white edge, which no light or darkness changes.
pub fn cross(passage: Passage) -> List<Stroke> {
  middle = center_of(passage.a).mix(center_of(passage.b), 0.5)
  edges = [vec2(0.17, 0.17), vec2(0.17, -0.17)].map(arm => Stroke {
    from: middle - arm,
    to: middle + arm,
    radius: 0.105,
    color: white.opaque(),
  })

  edges + edges.map(edge => Stroke { ..edge, radius: 0.065, color: scarlet.opaque() })
}

// A pale band over the passage that a tap would mark or unmark.
pub fn highlight(passage: Passage) -> Stroke {
  (from, to) = (center_of(passage.a), center_of(passage.b))
  Stroke {
    from: from.mix(to, 0.2),
    to: to.mix(from, 0.2),
    radius: 0.3,
    color: white.with_alpha(0.3),
  }
}
