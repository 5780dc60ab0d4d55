// The walls of rammed earth where passages have been filled in, and where a tunnel passes a
// chamber. Without them, a side room or a chamber's dome could reach across the gap, and so could a
// nose or a bed.
import shading { Vec2 }
import ../burrow/walls { Walls }
import ../rules/grid { Spot }
import ../rules/layout { Site }
import ../rules/tunnels { Tunnels }
import ./earth
import ./hollows { packed_earth }
import ./land { center_of }
import ./sky { Sky }
import ./strokes { Stroke }

const radius: F32 = 0.15
const rim: F32 = 0.05

// Each end, and each spot that passes a chamber, is walled off from every open neighbor that it
// isn't joined to, since a chamber's door can lie across two of its spots.
pub fn strokes_of(walls: Walls, tunnels: Tunnels, sites: [Site], sky: Sky) -> List<Stroke> {
  var rims = List<Stroke>(), ends = copy walls.ends
  ends.extend(hollows.passing(sites, tunnels))
  for end in ends {
    around = grid.neighbors(end)
    for other in around.filter(spot => tunnels.is_open(spot) and not tunnels.joins(end, spot)) {
      from = center_of(end).mix(center_of(other), 0.5)
      for side in around.filter(spot => grid.are_neighbors(spot, other)) {
        to = corner([end, other, side], tunnels)
        rims.push(Stroke { from, to, radius, color: packed_earth.opaque() })
      }
    }
  }

  rims + rims.map(wall => {
    soil = earth.stratum(wall.from.y - land.ground_level(wall.from.x)) * sky.light_on_earth()
    Stroke { ..wall, radius: radius - rim, color: soil.opaque() }
  })
}

// Where walls meet among three spots, which is clear of any passage between them. If one is earth,
// the wall goes well into it, since a dome can reach round a shorter one.
fn corner(spots: [Spot], tunnels: Tunnels) -> Vec2 {
  var sum = Vec2.zero(), total: F32 = 0
  for spot in spots {
    joins = spots.count(other => tunnels.joins(spot, other))
    weight = F32(if tunnels.is_open(spot) { 2 - joins } else { 6 })
    sum += center_of(spot) * weight
    total += weight
  }

  sum / total
}
