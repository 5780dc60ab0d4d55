// Small burrows for the tests, and an onlooker's view of a large one.
import random
import ./colony { Colony }
import ./crowd { Crowd }
import ./grid { Spot, spot_at }
import ./layout { Site }
import ./tunnels { Passage, Tunnels }

pub fn at(row: Int, column: Int) -> Spot { spot_at(column, row) }

// The spots of a level corridor, and those just beneath it, where a test can dig side rooms.
pub fn along(column: Int) -> Spot { spot_at(column, 4) }
pub fn beneath(column: Int) -> Spot { spot_at(column, 5) }

pub fn corridor(length: Size) -> Tunnels {
  var tunnels = Tunnels()
  tunnels.dig_along(List.filled_by(length, along))
  tunnels
}

pub fn crowd_at(spots: [Spot]) -> Crowd {
  var crowd = Crowd()
  for spot in spots { crowd.add(spot) }
  crowd
}

pub fn spots_of(crowd: Crowd) -> List<Spot> { crowd.strides.map(stride => stride.to) }

pub fn after(beats: Int, take colony: Colony) -> Colony {
  for _ in 0..beats { colony.step() }
  colony
}

// An open spot and one of its neighbors, which may be joined already.
pub fn any_dig(tunnels: Tunnels, edit rng: random.Rng) -> [Spot; 2] {
  from = rng.choice(tunnels.open_spots()) else panic("nothing is open")
  [from, rng.choice(grid.neighbors(from)) else panic("a spot has no neighbors")]
}

pub fn dig_anywhere(edit colony: Colony, edit rng: random.Rng, tries: Int = 1) {
  for _ in 0..tries {
    ends = any_dig(colony.tunnels, edit rng)
    colony.dig(ends[0], ends[1])
  }
}

// Tries to close one of the passages, which may have an obstacle.
pub fn fill_anywhere(edit colony: Colony, edit rng: random.Rng) -> ignorable Bool {
  colony.fill(rng.choice(passages_of(colony.tunnels)) else panic("there are no passages"))
}

// ## A plain model of a sound burrow, which floods it once for each spot that could be blocked

fn flood(from: [Spot], blocked: Spot?, tunnels: Tunnels) -> List<Bool> {
  var is_wet = List.filled(grid.spot_count, false), edge = from.list()
  while edge.pop() is some(spot) {
    if is_wet[spot] or spot == blocked { continue }
    is_wet[spot] = true
    edge.extend(tunnels.exits[spot])
  }

  is_wet
}

pub fn cuts_off_a_tunnel(tunnels: Tunnels) -> Bool {
  is_wet = flood([at(0, 0)], none, tunnels)
  tunnels.open_spots().any(spot => not is_wet[spot])
}

// Whatever a spot in a plain stretch of tunnel parts, so does the fork or the site at its end.
pub fn can_be_parted(sites: [Site], tunnels: Tunnels) -> Bool {
  forks = grid.all_spots().filter(spot => tunnels.exits[spot].size > 2)
  (forks + sites.flat_map(site => site.spots)).any(blocked => {
    whole = sites.first_where(site => not site.spots.has(blocked)) else panic("there's one site")
    is_wet = flood(whole.spots, blocked, tunnels)
    sites.any(site => not site.spots.any(spot => is_wet[spot]))
  })
}

pub fn door_of(room: Spot, colony: Colony) -> Passage {
  expect colony.tunnels.is_alcove(room)
  Passage(room, colony.tunnels.exits[room][0])
}

pub fn passages_of(tunnels: Tunnels) -> List<Passage> {
  grid.all_spots()
    .flat_map(from => tunnels.exits[from].filter(to => to > from).map(to => Passage(from, to)))
}

// ## Chains

// The badgers from a chain's leader up to this one, judged from the moves and not from the colony's
// chains. Of those who moved up behind it, the leader is the one that has been trying longest.
pub fn line_to(badger: Size, colony: Colony) -> List<Size> {
  var line: List<Size> = [badger]
  if not colony.crowd.has_moved(badger) { return line }
  while colony.crowd.occupants[colony.crowd.strides[line[0]].from] is some(behind) {
    line.insert(0, behind)
  }

  leader = line.min_by(b => (colony.errand(b).task is :nap(_), colony.errand(b).since, b))
  line[(line.find_where(b => b == leader) else panic("nobody leads"))..].list()
}

// The badgers of each chain in which someone was pushed, from its leader to its last.
pub fn chains_seen(colony: Colony) -> List<List<Size>> {
  lines = List.filled_by(colony.crowd.strides.size, badger => line_to(badger, colony))
  lines.filter(line => {
    line.size > 1 and not lines.any(other => other.size > line.size and other[0] == line[0])
  })
}
