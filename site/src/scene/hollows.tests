import random
import ../burrow/walls { Walls }
import ../rules/tunnels { Passage }
import ./rammed_earth

// Whether the map has any earth on the straight line between two spots.
fn has_wall(hollows: [Hollow], a: Spot, b: Spot) -> Bool {
  (from, to) = (center_of(a), center_of(b))
  near = hollows.filter(hollow => (hollow.from - from).length() < 6)
  List
    .filled_by(40, k => from.mix(to, F32(k) / 40))
    .any(point => near.all(hollow => hollow.measure(point).r < reach))
}

test "two side rooms that lie close together have a wall between them" {
  var colony = Colony(1)
  rooms = grid.all_spots()
    .filter(spot => grid.row_of(spot) == 9 and grid.column_of(spot) < 60)
    .filter(spot => not colony.tunnels.is_open(spot) and not colony.tunnels.is_open(spot + 1))
  room = rooms.min_by(spot => (center_of(spot) - center_of(spot + 1)).length())
    else panic("there's no earth")
  colony.dig(room - grid.columns, room + 1 - grid.columns)
  for spot in [room, room + 1] { expect colony.dig(spot, spot - grid.columns) }
  expect has_wall(hollows_of(colony), room, room + 1)
}

test "wherever a side room is dug, it only opens toward its door" {
  set_time_limit(120s)
  seed = each(0..12)
  var colony = Colony(seed), rng = random.new(seed), checked = 0
  for door in rng.sample(colony.tunnels.open_spots(), 400) {
    earth = grid.neighbors(door).filter(spot => not colony.tunnels.is_open(spot))
    if rng.choice(earth) is some(room) { colony.dig(door, room) }
  }

  // A chamber's dome takes in the spots around it.
  domed = colony.sites.flat_map(site => site.spots).flat_map(grid.neighbors)
  (hollows, tunnels) = (hollows_of(colony), colony.tunnels)
  open = tunnels.open_spots().filter(spot => not domed.has(spot))
  for room in open.filter(spot => tunnels.is_alcove(spot)) {
    door = tunnels.exits[room][0]
    for other in grid.neighbors(room) {
      if not open.has(other) or other == door or tunnels.joins(other, door) { continue }
      expect has_wall(hollows, room, other)
      checked += 1
    }
  }

  expect checked > 100
}

// Whether a straight line meets the map's earth, or one of the walls that are drawn over it.
fn is_shut(colony: Colony, door: Passage, from: Spot, to: Spot) -> Bool {
  var rammed = Walls()
  rammed.add([door], colony.tunnels)
  line = List.filled_by(100, k => center_of(from).mix(center_of(to), F32(k) / 100))
  rammed_earth.strokes_of(rammed, colony.tunnels, colony.sites, Sky(0))
      .any(wall => line.any(point => shapes.stroke(point, wall.from, wall.to, wall.radius) < 0))
    or has_wall(hollows_of(colony), from, to)
}

test "no straight line gets into a chamber from outside a door that's been closed" {
  set_time_limit(120s)
  var scene = Colony(each(1, 2, 3)), checked = 0
  scene.dig(0, grid.columns)
  for chamber in scene.sites.filter(site => site.kind == :chamber) {
    for inside in chamber.spots {
      for outside in scene.tunnels.exits[inside] {
        var colony = copy scene
        door = Passage(inside, outside)
        if not colony.fill(door) or not colony.tunnels.is_open(outside) { continue }
        if colony.tunnels.exits[outside].any(spot => chamber.spots.has(spot)) { continue }
        for spot in chamber.spots { expect is_shut(colony, door, outside, spot) }
        checked += 1
      }
    }
  }

  expect checked > 30
}

// ## Tunnels that pass a chamber

const grain: F32 = 0.06

// A wall's roughness can open this much more than the map says.
const rough: F32 = 0.07

// A plug fills the spot outside each door, and the inside of any sharp bend from there to a
// chamber.
fn plugs_for(chamber: Site, tunnels: Tunnels) -> List<Hollow> {
  var plugs = List<Hollow>()
  exits = chamber.spots.flat_map(spot => tunnels.exits[spot])
  for door in exits.filter(spot => not chamber.spots.has(spot)) {
    from = center_of(door)
    plugs.push(Hollow { from, to: from, radius: 0.6 })
    for inside in grid.neighbors(door).filter(spot => chamber.spots.has(spot)) {
      for next in tunnels.exits[door].filter(spot => grid.are_neighbors(spot, inside)) {
        plugs.push(Hollow { from, to: center_of(next).mix(center_of(inside), 0.5), radius: grain })
      }
    }
  }

  plugs
}

// Floods the picture from a chamber's floor with its real doors plugged, and returns the wet
// grains.
fn flood_from(chamber: Site, colony: Colony) -> Set<(Int, Int)> {
  start = center_of(chamber.floor[1])
  hollows = hollows_of(colony).filter(hollow => (hollow.from - start).length() < 7)
  rammed = rammed_earth.strokes_of(Walls(), colony.tunnels, colony.sites, Sky(0))
    .filter(wall => (wall.from - start).length() < 7)
  plugs = plugs_for(chamber, colony.tunnels)
  var wet = Set<(Int, Int)>(), edge: List<(Int, Int)> = [grain_at(start)]
  while edge.pop() is some((x, y)) {
    point = vec2(F32(x), F32(y)) * grain
    is_dry = wet.has((x, y))
      or (point - start).length() > 5.5
      or plugs.any(plug => shapes.stroke(point, plug.from, plug.to, plug.radius) < 0)
      or rammed.any(wall => shapes.stroke(point, wall.from, wall.to, wall.radius) < 0)
      or hollows.all(hollow => hollow.measure(point).r < reach - rough)
    if is_dry { continue }
    wet.add((x, y))
    edge.extend([(x - 1, y), (x + 1, y), (x, y - 1), (x, y + 1)])
  }

  wet
}

fn grain_at(point: Vec2) -> (Int, Int) {
  ((point.x / grain).to_int_clamped(-99, 9999), (point.y / grain).to_int_clamped(-99, 9999))
}

test "whatever is dug round a chamber, it only opens at its doors" {
  set_time_limit(240s)
  (seed, digs) = (each(1, 2, 3, 4), each(0, 4, 12, 30))
  var rng = random.new(seed), checked = 0
  first = Colony(seed)
  for chamber in first.sites.filter(site => site.kind == :chamber) {
    var colony = copy first
    beside = chamber.spots.flat_map(grid.neighbors).filter(spot => not chamber.spots.has(spot))
    while colony.heap < digs {
      from = rng.choice(beside.flat_map(grid.neighbors)) else panic("nothing is beside it")
      to = rng.choice(grid.neighbors(from)) else panic("a spot has no neighbors")
      is_door = chamber.spots.has(from) or chamber.spots.has(to)
      if not is_door or rng.chance(0.05) { colony.dig(from, to) }
    }

    wet = flood_from(chamber, colony)
    expect chamber.spots.all(spot => wet.has(grain_at(center_of(spot))))
    for spot in colony.tunnels.open_spots().filter(open => not chamber.spots.has(open)) {
      expect not wet.has(grain_at(center_of(spot)))
      if beside.has(spot) { checked += 1 }
    }
  }

  expect checked > 40
}
