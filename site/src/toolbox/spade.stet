// The spade, which turns taps and drags into paths to dig. Every path begins at a spot that's
// already open, so whatever is dug is part of the burrow.
import shading { Vec2 }
import ../burrow/burrow { Burrow }
import ../rules/colony { Colony, full_heap }
import ../rules/grid { Spot }
import ../rules/tunnels { Passage, Tunnels }
import ../scene/land { center_of, gap, nearest, open_spot_near }
import ../scene/spoil { dust }
import ../scene/strokes { Stroke, dot }

// A drag gets this far ahead of the spade, so that a shaky hand still digs a clean tunnel.
const slack: F32 = 0.85

// The spots from `start` toward a point, until it's `within` reach or no step would get nearer.
fn path_toward(point: Vec2, start: Spot, within: F32 = slack) -> List<Spot> {
  var path: List<Spot> = [start], tip = start
  while gap(tip, point) > within {
    next = nearest(grid.neighbors(tip), point) else break
    if gap(next, point) >= gap(tip, point) { break }
    path.push(next)
    tip = next
  }

  path
}

// ## Tapping

// A tap in the earth digs to there from the nearest tunnel. One in a tunnel digs a side room.
fn path_for_tap(point: Vec2, tunnels: Tunnels) -> List<Spot> {
  proved require any spot: Spot { tunnels.is_open(spot) }

  if not land.is_underground(point) { return [] }
  start = open_spot_near(point, tunnels)
  path = path_toward(point, start, within: 0)
  if path.size > 1 { return path }
  room =
    nearest(grid.neighbors(start).filter(spot => not tunnels.is_open(spot)), point) else return []
  [start, room]
}

pub fn tap(point: Vec2, edit burrow: Burrow) {
  burrow.dig(path_for_tap(point, burrow.colony.tunnels))
}

// The spots that a tap would really dig through. Each step is a new passage, and the heap may not
// have room for them all.
pub fn plan_tap(point: Vec2, colony: Colony) -> List<Spot> {
  var path = path_for_tap(point, colony.tunnels)
  path.truncate(1 + full_heap - colony.heap)
  path
}

// ## Dragging

// The spots that a drag has been through. It `has_run_out` once it has met a full heap.
pub type Trail { spots: List<Spot> = [], has_run_out: Bool = false }

pub fn Trail.new() -> Trail { Trail {} }

// A mark may close behind a spade that's resting, and leave it in the earth, where it can't dig.
pub fn Trail.has_spade_down(self, burrow: Burrow) -> Bool {
  claim if result { not @spots.is_empty() }

  @spots.last() is some(tip) and (@has_run_out or burrow.colony.tunnels.is_open(tip))
}

pub fn Trail.dig_to(edit self, from: Vec2, to: Vec2, edit burrow: Burrow) {
  if not @has_spade_down(burrow) {
    @spots = path_toward(from, open_spot_near(from, burrow.colony.tunnels))
    burrow.dig(@spots)
  }

  path = path_toward(to, @spots[@spots.size - 1])
  @spots.extend(path[1..])
  @go_along(path, edit burrow)

  // The rest of this drag would be out of the spade's reach, even if the heap had room again.
  if burrow.colony.is_heap_full() { @has_run_out = true }
}

pub fn Trail.finish(self, point: Vec2, edit burrow: Burrow) {
  path = path_to_finish(point, @spots, burrow.colony.tunnels, undone: burrow.undone())
  @go_along(path, edit burrow)
}

fn Trail.go_along(self, path: [Spot], edit burrow: Burrow) {
  if @has_run_out { burrow.keep(path) } else { burrow.dig(path) }
}

// A long drag that stops just short of another tunnel breaks through to it, and so makes a loop.
// `undone` are the passages that an undo has yet to fill in.
fn path_to_finish(
  point: Vec2,
  trail: [Spot],
  tunnels: Tunnels,
  undone: [Passage] = [],
) -> List<Spot> {
  var path = path_toward(point, trail[trail.size - 1], within: 0)
  drag = trail + path[1..]
  if drag.size < 3 { return path }
  (behind, tip) = (drag[drag.size - 2], drag[drag.size - 1])
  onward = tunnels.exits[tip].filter(exit => exit != behind)
  others = grid.neighbors(tip).filter(spot => tunnels.is_open(spot) and not drag.has(spot))
  if onward.is_empty() {
    if nearest(others, point) is some(other) { path.push(other) }
  } else if onward.all(exit => undone.has(Passage(tip, exit))) {
    // A loop that's drawn again goes through where it first broke through, and so keeps that too.
    lasting =
      others.filter(spot => tunnels.exits[spot].any(to => not undone.has(Passage(spot, to))))
    if nearest(lasting, point) is some(other) and onward.has(other) { path.push(other) }
  }

  path
}

// ## Drawing

// A pale outline of what a tap would dig.
pub fn outline(path: [Spot]) -> List<Stroke> {
  var dots = List<Stroke>()
  for k in 1..path.size {
    (from, to) = (center_of(path[k - 1]), center_of(path[k]))
    dots.push(dot(from.mix(to, 0.5), 0.07, dust.with_alpha(0.6)))
    dots.push(dot(to, if k == path.size - 1 { 0.36 } else { 0.07 }, dust.with_alpha(0.6)))
  }

  dots
}
