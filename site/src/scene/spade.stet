// Turns what the pointer does into paths to dig. Every path begins at a spot that's already open,
// so whatever is dug is part of the burrow.
import shading { Vec2 }
import ../burrow/burrow { Burrow }
import ../rules/grid { Spot }
import ../rules/tunnels { Passage, Tunnels }
import ./land { center_of }

// A drag gets this far ahead of the spade, so that a shaky hand still digs a clean tunnel.
const slack: F32 = 0.85

pub fn gap(spot: Spot, point: Vec2) -> F32 { (center_of(spot) - point).length() }

pub fn nearest(spots: [Spot], point: Vec2) -> Spot? { spots.min_by(spot => gap(spot, point)) }

pub fn start_near(point: Vec2, tunnels: Tunnels) -> Spot {
  proved require any spot: Spot { tunnels.is_open(spot) }
  claim never panics
  claim tunnels.is_open(result)

  nearest(tunnels.open_spots(), point) else panic("there's no burrow to dig from")
}

// The spots from `start` toward a point, until it's `within` reach or no step would get nearer.
pub fn path_toward(point: Vec2, start: Spot, within: F32 = slack) -> List<Spot> {
  var path: List<Spot> = [start], tip = start
  while gap(tip, point) > within {
    next = nearest(grid.neighbors(tip), point) else break
    if gap(next, point) >= gap(tip, point) { break }
    path.push(next)
    tip = next
  }

  path
}

// A tap in the earth digs to there from the nearest tunnel. One in a tunnel digs a side room.
pub fn path_for_tap(point: Vec2, tunnels: Tunnels) -> List<Spot> {
  proved require any spot: Spot { tunnels.is_open(spot) }

  if not land.is_underground(point) { return [] }
  start = start_near(point, tunnels)
  path = path_toward(point, start, within: 0)
  if path.size > 1 { return path }
  room =
    nearest(grid.neighbors(start).filter(spot => not tunnels.is_open(spot)), point) else return []
  [start, room]
}

// A long drag that stops just short of another tunnel breaks through to it, and so makes a loop.
pub fn path_to_finish(point: Vec2, trail: [Spot], tunnels: Tunnels) -> List<Spot> {
  var path = path_toward(point, trail[trail.size - 1], within: 0)
  drag = trail + path[1..]
  if drag.size < 3 { return path }
  (behind, tip) = (drag[drag.size - 2], drag[drag.size - 1])
  if tunnels.exits[tip].any(exit => exit != behind) { return path }
  others = grid.neighbors(tip).filter(spot => tunnels.is_open(spot) and not drag.has(spot))
  if nearest(others, point) is some(other) { path.push(other) }
  path
}

// ## Dragging

// The spots that a drag has been through. It `has_run_out` once it has met a full heap.
pub type Trail { spots: List<Spot> = [], has_run_out: Bool = false }

pub fn Trail.new() -> Trail { Trail {} }

// A mark may close behind a spade that's resting, and leave it in the earth, where it can't dig.
pub fn Trail.has_spade_down(self, burrow: Burrow) -> Bool {
  claim if result { not @spots.is_empty() }

  @spots.last() is some(tip) and (@has_run_out or burrow.colony.tunnels.is_open(tip))
}

pub fn Trail.dig_to(edit self, from: Vec2, to: Vec2, edit burrow: Burrow) {
  if not @has_spade_down(burrow) {
    @spots = path_toward(from, start_near(from, burrow.colony.tunnels))
    burrow.dig(@spots)
  }

  path = path_toward(to, @spots[@spots.size - 1])
  @spots.extend(path[1..])
  @go_along(path, edit burrow)

  // The rest of this drag would be out of the spade's reach, even if the heap had room again.
  if burrow.colony.is_heap_full() { @has_run_out = true }
}

pub fn Trail.finish(self, point: Vec2, edit burrow: Burrow) {
  path = path_to_finish(point, @spots, burrow.colony.tunnels)
  @keep_breakthrough(point, edit burrow)
  @go_along(path, edit burrow)
}

// A loop that's drawn again keeps the passage that it would otherwise have had to break through.
fn Trail.keep_breakthrough(self, point: Vec2, edit burrow: Burrow) {
  undo = burrow.rewind else return
  var undone = copy burrow.colony.tunnels
  for passage in burrow.marks.waiting {
    if undo.would_fill_in(passage) { undone = undone.without(passage) }
  }

  burrow.keep(path_to_finish(point, @spots, undone))
}

fn Trail.go_along(self, path: [Spot], edit burrow: Burrow) {
  if @has_run_out { burrow.keep(path) } else { burrow.dig(path) }
}
