// A ring that the keys move from spot to spot, for someone who has no pointer.
import math { tau }
import shading { Vec2, direction, white }
import ../rules/grid { Spot }
import ./land { center_of }
import ./strokes { Stroke }

const sides = 20

// A step up or down zigzags, since every other row is shifted. That misses half of the slanting
// passages, so two more headings take those from their lower ends.
pub table Heading | shortcut: Str | columns: Int | rows: Int | is_slanting: Bool {
  up              | "i"           | 0            | -1        | false
  left            | "j"           | -1           | 0         | false
  down            | "k"           | 0            | 1         | false
  right           | "l"           | 1            | 0         | false
  up_left         | "u"           | -1           | -1        | true
  up_right        | "o"           | 0            | -1        | true
}

pub fn step(from: Spot, heading: Heading) -> Spot {
  claim result == from or grid.are_neighbors(from, result)

  shift = if heading.is_slanting { grid.row_of(from) % 2 } else { 0 }
  (column, row) = (grid.column_of(from) + heading.columns + shift, grid.row_of(from) + heading.rows)
  if 0 <= column < grid.columns and 0 <= row < grid.rows { grid.spot_at(column, row) } else { from }
}

// The ring can go through any passage, from one end or the other.
pub proof fn takes_every_passage(a: Spot, b: Spot) {
  require grid.are_neighbors(a, b) and a < b
  claim step(b, :left) == a or step(b, :up_left) == a or step(b, :up_right) == a
}

pub fn spot_near(point: Vec2) -> Spot {
  grid.all_spots().min_by(spot => (center_of(spot) - point).length())
    else panic("there are no spots")
}

pub fn around(spot: Spot) -> List<Stroke> {
  corners =
    List.filled_by(sides + 1, k => center_of(spot) + direction(F32(k) * tau / F32(sides)) * 0.5)
  List.filled_by(sides, k => Stroke {
    from: corners[k],
    to: corners[k + 1],
    radius: 0.07,
    color: white.opaque(),
  })
}
