// Turns what the pointer does into paths to dig. Every path begins at a spot that's already open,
// so whatever is dug is part of the burrow.
import shading { Vec2 }
import ../rules/grid { Spot }
import ../rules/tunnels { Tunnels }
import ./land { center_of }

// A drag gets this far ahead of the spade, so that a shaky hand still digs a clean tunnel.
const slack: F32 = 0.85

pub fn gap(spot: Spot, point: Vec2) -> F32 { (center_of(spot) - point).length() }

pub fn nearest(spots: [Spot], point: Vec2) -> Spot? { spots.min_by(spot => gap(spot, point)) }

pub fn start_near(point: Vec2, tunnels: Tunnels) -> Spot {
  proved require any spot: Spot { tunnels.is_open(spot) }
  claim never panics
  claim tunnels.is_open(result)

  nearest(tunnels.open_spots(), point) else panic("there's no burrow to dig from")
}

// The spots from `start` toward a point, until it's `within` reach or no step would get nearer.
pub fn path_toward(point: Vec2, start: Spot, within: F32 = slack) -> List<Spot> {
  var path: List<Spot> = [start], tip = start
  while gap(tip, point) > within {
    next = nearest(grid.neighbors(tip), point) else break
    if gap(next, point) >= gap(tip, point) { break }
    path.push(next)
    tip = next
  }

  path
}

// A tap in the earth digs to there from the nearest tunnel. One in a tunnel digs a side room.
pub fn path_for_tap(point: Vec2, tunnels: Tunnels) -> List<Spot> {
  proved require any spot: Spot { tunnels.is_open(spot) }

  if not land.is_underground(point) { return [] }
  start = start_near(point, tunnels)
  path = path_toward(point, start, within: 0)
  if path.size > 1 { return path }
  room =
    nearest(grid.neighbors(start).filter(spot => not tunnels.is_open(spot)), point) else return []
  [start, room]
}

// A long drag that stops just short of another tunnel breaks through to it, and so makes a loop.
pub fn path_to_finish(point: Vec2, trail: [Spot], tunnels: Tunnels) -> List<Spot> {
  var path = path_toward(point, trail[trail.size - 1], within: 0)
  drag = trail + path[1..]
  if drag.size < 3 { return path }
  (behind, tip) = (drag[drag.size - 2], drag[drag.size - 1])
  if tunnels.exits[tip].any(exit => exit != behind) { return path }
  others = grid.neighbors(tip).filter(spot => tunnels.is_open(spot) and not drag.has(spot))
  if nearest(others, point) is some(other) { path.push(other) }
  path
}
