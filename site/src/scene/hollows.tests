import random
import ../rules/tunnels { Passage }
import ./walls { Walls }

// Whether the map has any earth on the straight line between two spots.
fn has_wall(hollows: [Hollow], a: Spot, b: Spot) -> Bool {
  (from, to) = (center_of(a), center_of(b))
  near = hollows.filter(hollow => (hollow.from - from).length() < 6)
  List
    .filled_by(40, k => from.mix(to, F32(k) / 40))
    .any(point => near.all(hollow => hollow.measure(point).r < reach))
}

test "two side rooms that lie close together have a wall between them" {
  var colony = Colony(1)
  rooms = grid.all_spots()
    .filter(spot => grid.row_of(spot) == 9 and grid.column_of(spot) < 60)
    .filter(spot => not colony.tunnels.is_open(spot) and not colony.tunnels.is_open(spot + 1))
  room = rooms.min_by(spot => (center_of(spot) - center_of(spot + 1)).length())
    else panic("there's no earth")
  colony.dig(room - grid.columns, room + 1 - grid.columns)
  for spot in [room, room + 1] { expect colony.dig(spot, spot - grid.columns) }
  expect has_wall(hollows_of(colony), room, room + 1)
}

test "wherever a side room is dug, it only opens toward its door" {
  set_time_limit(120s)
  seed = each(0..12)
  var colony = Colony(seed), rng = random.new(seed), checked = 0
  for door in rng.sample(colony.tunnels.open_spots(), 400) {
    earth = grid.neighbors(door).filter(spot => not colony.tunnels.is_open(spot))
    if rng.choice(earth) is some(room) { colony.dig(door, room) }
  }

  // A chamber's dome takes in the spots around it.
  domed = colony.sites.flat_map(site => site.spots).flat_map(grid.neighbors)
  (hollows, tunnels) = (hollows_of(colony), colony.tunnels)
  open = tunnels.open_spots().filter(spot => not domed.has(spot))
  for room in open.filter(spot => tunnels.is_alcove(spot)) {
    door = tunnels.exits[room][0]
    for other in grid.neighbors(room) {
      if not open.has(other) or other == door or tunnels.joins(other, door) { continue }
      expect has_wall(hollows, room, other)
      checked += 1
    }
  }

  expect checked > 100
}

// Whether a straight line meets the map's earth, or one of the walls that are drawn over it.
fn is_shut(colony: Colony, door: Passage, from: Spot, to: Spot) -> Bool {
  var rammed = Walls()
  rammed.add(door, colony.tunnels)
  line = List.filled_by(100, k => center_of(from).mix(center_of(to), F32(k) / 100))
  rammed.strokes(colony.tunnels, Sky(0))
      .any(wall => line.any(point => shapes.stroke(point, wall.from, wall.to, wall.radius) < 0))
    or has_wall(hollows_of(colony), from, to)
}

test "no straight line gets into a chamber from outside a door that's been closed" {
  set_time_limit(120s)
  var scene = Colony(each(1, 2, 3)), checked = 0
  scene.dig(0, grid.columns)
  for chamber in scene.sites.filter(site => site.kind == :chamber) {
    for inside in chamber.spots {
      for outside in scene.tunnels.exits[inside] {
        var colony = copy scene
        door = Passage(inside, outside)
        if not colony.fill(door) or not colony.tunnels.is_open(outside) { continue }
        if colony.tunnels.exits[outside].any(spot => chamber.spots.has(spot)) { continue }
        for spot in chamber.spots { expect is_shut(colony, door, outside, spot) }
        checked += 1
      }
    }
  }

  expect checked > 30
}
