// Digs the old burrow that the world begins with. Its chambers and forks are scattered over a loose
// lattice, and joined by winding tunnels so that there are always two ways to get anywhere.
import random { Rng }
import ./grid { Spot, column_of, row_of, spot_at, spot_count }
import ./routes { Routes }
import ./tour
import ./tunnels { Tunnels }
import ./ways

const hubs_across = 8
const levels = 5
const side_room_count = 70
const crossing_effort = 5000

// The path across the meadow begins here, so there's always somewhere to dig from.
pub const meadows_end: Spot = 0

pub type SiteKind = haystack | chamber

// A place where straw is kept. `floor` is its lowest row of spots, from left to right.
pub data Site { kind: SiteKind, floor: List<Spot>, spots: List<Spot> }
  where 0 < floor.size <= grid.columns

pub data Layout { tunnels: Tunnels, sites: List<Site> }
  where has_somewhere_to_go(sites) and tunnels.is_open(meadows_end)

// Wherever a badger stands, there's a chamber and a haystack somewhere else.
pub fn has_somewhere_to_go(sites: [Site]) -> Bool {
  every spot in 0..spot_count {
    sites.any(site => site.kind == :chamber and not site.floor.has(spot))
      and sites.any(site => site.kind == :haystack and not site.floor.has(spot))
  }
}

// Tunnels wind because they go round the ground that's hardest.
type Builder {
  rng: Rng,
  neighbors: List<List<Spot>>,
  hardness: List<Int>,
  tunnels: Tunnels,
  sites: List<Site> = [],
  has_crossing: Bool = false,
}

pub fn old_burrow(seed: Int) -> Layout {
  claim ways.is_sound(result.tunnels, result.sites)

  var rng = random.new(seed)
  hardness = List.filled_by(spot_count, _ => 2 + rng.below(4).pow(3))
  var builder = Builder {
    rng,
    neighbors: List.filled_by(spot_count, grid.neighbors),
    hardness,
    tunnels: Tunnels(),
  }

  builder.tunnels.dig_along(row_from(meadows_end, grid.columns))
  hubs =
    List.filled_by(levels, level => List.filled_by(hubs_across, k => builder.dig_hub(k, level)))
  builder.dig_entrances(hubs[0])
  for level in 0..levels {
    for k in 1..hubs_across { builder.connect(hubs[level][k - 1], hubs[level][k]) }
    if level > 0 { builder.dig_shafts(hubs[level - 1], hubs[level]) }
  }

  // Where two tunnels cross, one badger could block them both.
  if builder.has_crossing { return old_burrow(builder.rng.below(1_000_000_000)) }

  builder.dig_side_rooms()
  if tour.flaw_in(builder.tunnels, builder.sites) is not none {
    return old_burrow(builder.rng.below(1_000_000_000))
  }

  // allow(slow-guard): a layout is checked just once, as it's made.
  Layout { tunnels: builder.tunnels, sites: builder.sites }
}

fn row_from(first: Spot, count: Size) -> List<Spot> {
  List.filled_by(count, k => spot_at(column_of(first) + k, row_of(first)))
}

// The column above which the lattice has its kth hub.
fn lattice_column(k: Int) -> Int { 4 + k * (grid.columns - 9) / (hubs_across - 1) }

// A hub is a chamber, or else a single spot where tunnels will meet.
fn Builder.dig_hub(edit self, k: Int, level: Int) -> List<Spot> {
  stagger = if 0 < k < hubs_across - 1 { level % 2 * 2 - 1 } else { 0 }
  column = lattice_column(k) + stagger + @rng.between(-1, 1)
  row = 5 + level * 7 + @rng.between(-1, 1)
  is_chamber = (k + level) % 2 == 0 or (level > 0 and @rng.chance(0.3))
  if is_chamber { @dig_chamber(column, row) } else { [spot_at(column, row)] }
}

// A chamber has a floor, and a ledge above it that's one spot shorter.
fn Builder.dig_chamber(edit self, column: Int, row: Int) -> List<Spot> {
  width = @rng.between(3, 5)
  left = column - width / 2
  floor = row_from(spot_at(left, row), width)
  spots = floor + row_from(spot_at(left + row % 2, row - 1), width - 1)
  for a in spots {
    for b in spots { @tunnels.dig(a, b) }
  }

  @sites.push(Site { kind: :chamber, floor, spots })
  spots
}

// Each of the top hubs has a way up to the meadow, and a haystack stands between each two of those.
fn Builder.dig_entrances(edit self, hubs: [List<Spot>]) {
  for k, hub in hubs {
    @connect(hub, [spot_at(lattice_column(k), 0)])
    if k > 0 {
      floor = row_from(spot_at(lattice_column(k) - 5, 0), 3)
      @sites.push(Site { kind: :haystack, floor, spots: floor })
    }
  }
}

// The shafts at both ends are always there, which makes a ring of each two levels.
fn Builder.dig_shafts(edit self, upper: [List<Spot>], lower: [List<Spot>]) {
  for k in 0..hubs_across {
    if k == 0 or k == hubs_across - 1 or @rng.chance(0.75) { @connect(upper[k], lower[k]) }
  }
}

fn Builder.connect(edit self, hub: [Spot], other_hub: [Spot]) {
  (from, to) = (@room_for_doors(hub), @room_for_doors(other_hub))
  routes = Routes.to(to, @neighbors, (spot, _) => if from.has(spot) { 1 } else { @effort(spot) })
  start = from.min_by(spot => routes.costs[spot]) else panic("a hub has no spots")
  if routes.costs[start] >= crossing_effort { @has_crossing = true }
  @tunnels.dig_along(routes.path_from(start))
}

// A chamber's second door can't share the spot of its first, or one badger could block them both.
fn Builder.room_for_doors(self, hub: [Spot]) -> List<Spot> {
  doors = hub.filter(spot => @tunnels.exits[spot].any(exit => not hub.has(exit)))
  hub.filter(spot => hub.size == 1 or doors != [spot])
}

// A new tunnel keeps clear of those that are already there.
fn Builder.effort(self, spot: Spot) -> Int {
  if @tunnels.is_open(spot) { crossing_effort } else { @hardness[spot] + 40 * @open_around(spot) }
}

fn Builder.open_around(self, spot: Spot) -> Int {
  @neighbors[spot].count(other => @tunnels.is_open(other))
}

// Side rooms open off plain stretches of tunnel, where there's earth to spare.
fn Builder.dig_side_rooms(edit self) {
  var rooms = grid.all_spots(), dug = 0
  @rng.shuffle(edit rooms)
  for room in rooms {
    if row_of(room) < 2 or @tunnels.is_open(room) or @open_around(room) != 1 { continue }
    door = @neighbors[room].first_where(spot => @tunnels.exits[spot].size == 2) else continue
    @tunnels.dig(door, room)
    dug += 1
    if dug == side_room_count { return }
  }
}
