// A ring that the keys move from spot to spot, for someone who has no pointer.
import math { tau }
import shading { Vec2, direction, white }
import ../rules/grid { Spot }
import ./land { center_of }
import ./strokes { Stroke }

const sides = 20

// A step up or down zigzags, since every other row is shifted.
pub table Heading | shortcut: Str | columns: Int | rows: Int {
  up              | "i"           | 0            | -1
  left            | "j"           | -1           | 0
  down            | "k"           | 0            | 1
  right           | "l"           | 1            | 0
}

pub fn step(from: Spot, heading: Heading) -> Spot {
  claim result == from or grid.are_neighbors(from, result)

  grid.spot_at(grid.column_of(from) + heading.columns, grid.row_of(from) + heading.rows)
}

pub fn spot_near(point: Vec2) -> Spot {
  grid.all_spots().min_by(spot => (center_of(spot) - point).length())
    else panic("there are no spots")
}

pub fn ring(spot: Spot) -> List<Stroke> {
  corners =
    List.filled_by(sides + 1, k => center_of(spot) + direction(F32(k) * tau / F32(sides)) * 0.5)
  List.filled_by(sides, k => Stroke {
    from: corners[k],
    to: corners[k + 1],
    radius: 0.07,
    color: white.opaque(),
  })
}
