// Whether the map has any earth on the straight line between two spots.
fn has_wall(hollows: [Hollow], a: Spot, b: Spot) -> Bool {
  (from, to) = (center_of(a), center_of(b))
  near = hollows.filter(hollow => (hollow.from - from).length() < 6)
  List
    .filled_by(40, k => from.mix(to, F32(k) / 40))
    .any(point => near.all(hollow => hollow.measure(point).r < reach))
}

test "two side rooms that lie close together have a wall between them" {
  var colony = Colony(1)
  rooms = grid.all_spots()
    .filter(spot => grid.row_of(spot) == 9 and grid.column_of(spot) < 60)
    .filter(spot => not colony.tunnels.is_open(spot) and not colony.tunnels.is_open(spot + 1))
  room = rooms.min_by(spot => (center_of(spot) - center_of(spot + 1)).length())
    else panic("there's no earth")
  for spot in [room, room + 1] { colony.dig(spot, spot - grid.columns) }
  expect has_wall(hollows_of(colony), room, room + 1)
}
