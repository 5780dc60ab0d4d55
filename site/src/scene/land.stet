// Where things are in the picture. One unit is the distance between neighboring spots, and y runs
// down from about the level of the meadow.
import shading { Vec2, exp, noise, sin, vec2 }
import ../rules/grid { Spot }
import ../rules/tunnels { Tunnels }

const row_height: F32 = 0.9
const margin: F32 = 1.2
pub const tunnel_radius: F32 = 0.34

// The part of the world that the viewer can look at. It goes on below the last row, to leave room
// for the card and the buttons.
pub const top_left: Vec2 = vec2(-margin, -8)
pub const size: Vec2 = vec2(F32(grid.columns) + 2 * margin, F32(grid.rows) * row_height + 14.5)

fn hill(x: F32) -> F32 { sin(x * 0.21 + 1) * 0.35 - sin(x * 0.048) * 1.3 + 0.8 }

// The y of the turf, on which the badgers in the top row stand.
pub fn ground_level(x: F32) -> F32 { hill(x) + 0.3 }

pub fn is_underground(point: Vec2) -> Bool { point.y > ground_level(point.x) }

// The honeycomb is bent to follow the hill, and warped so that it doesn't look ruled.
pub fn center_of(spot: Spot) -> Vec2 {
  ruled = vec2(F32(grid.halves_across(spot)) / 2, F32(grid.row_of(spot)) * row_height)
  warp = vec2(noise(ruled * 0.3) - 0.5, noise(ruled * vec2(0.3, 0.12) + 40) - 0.5)
  at = ruled + warp * min(ruled.y * 0.3, 0.7)
  at + vec2(0, hill(at.x) * exp(-ruled.y * 0.07))
}

pub fn ends_of(row: [Spot]) -> (Vec2, Vec2) { (center_of(row[0]), center_of(row[row.size - 1])) }

pub fn gap(spot: Spot, point: Vec2) -> F32 { (center_of(spot) - point).length() }

pub fn nearest(spots: [Spot], point: Vec2) -> Spot? { spots.min_by(spot => gap(spot, point)) }

pub fn open_spot_near(point: Vec2, tunnels: Tunnels) -> Spot {
  proved require any spot: Spot { tunnels.is_open(spot) }
  claim never panics
  claim tunnels.is_open(result)

  nearest(tunnels.open_spots(), point) else panic("there's no burrow to dig from")
}
