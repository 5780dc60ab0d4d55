// The spots where a badger could stand. They lie in rows, and every other row is shifted by half a
// spot, as in a honeycomb. So a spot has up to six neighbors, and no two passages can cross. Row 0
// is the surface.

pub const columns = 66
pub const rows = 36
pub const spot_count = columns * rows

pub type Spot = Int where 0 <= it < spot_count

// Past an edge of the grid, this is the nearest spot inside it.
pub fn spot_at(column: Int, row: Int) -> Spot {
  row.clamp(0, rows - 1) * columns + column.clamp(0, columns - 1)
}

pub fn all_spots() -> List<Spot> { List.filled_by(spot_count, spot => Spot(spot)) }
pub fn row_of(spot: Spot) -> Int { spot / columns }
pub fn column_of(spot: Spot) -> Int { spot % columns }

// How far a spot is from the left edge, in halves of a spot.
pub fn halves_across(spot: Spot) -> Int { 2 * column_of(spot) + row_of(spot) % 2 }

pub fn are_neighbors(a: Spot, b: Spot) -> Bool {
  across = (halves_across(a) - halves_across(b)).abs()
  down = (row_of(a) - row_of(b)).abs()
  (across == 2 and down == 0) or (across == 1 and down == 1)
}

pub fn neighbors(spot: Spot) -> List<Spot> {
  [-columns - 1, -columns, 1 - columns, -1, 1, columns - 1, columns, columns + 1]
    .filter_map(offset => Spot.of(spot + offset))
    .filter(other => are_neighbors(spot, other))
}

// How many steps apart two spots would be if there were no earth in the way.
pub fn steps_between(a: Spot, b: Spot) -> Int {
  across = (halves_across(a) - halves_across(b)).abs()
  down = (row_of(a) - row_of(b)).abs()
  max(down, (across + down) / 2)
}
