// Small burrows for the tests, and an onlooker's view of a large one.
import random
import ./colony { Colony }
import ./crowd { Crowd }
import ./grid { Spot, spot_at }
import ./tunnels { Tunnels }

pub fn at(row: Int, column: Int) -> Spot { spot_at(column, row) }

// The spots of a level corridor, and those just beneath it, where a test can dig side rooms.
pub fn along(column: Int) -> Spot { spot_at(column, 4) }
pub fn beneath(column: Int) -> Spot { spot_at(column, 5) }

pub fn corridor(length: Size) -> Tunnels {
  var tunnels = Tunnels()
  tunnels.dig_along(List.filled_by(length, along))
  tunnels
}

pub fn crowd_at(spots: [Spot]) -> Crowd {
  var crowd = Crowd()
  for spot in spots { crowd.add(spot) }
  crowd
}

pub fn spots_of(crowd: Crowd) -> List<Spot> { crowd.strides.map(stride => stride.to) }

pub fn dig_anywhere(edit colony: Colony, edit rng: random.Rng) {
  from = rng.choice(colony.tunnels.open_spots()) else panic("nothing is open")
  colony.dig(from, rng.choice(grid.neighbors(from)) else panic("a spot has no neighbors"))
}

// The badgers from a chain's leader up to this one, judged from the moves and not from the colony's
// chains. Of those who moved up behind it, the leader is the one that has been trying longest.
pub fn line_to(badger: Size, colony: Colony) -> List<Size> {
  var line: List<Size> = [badger]
  if not colony.crowd.has_moved(badger) { return line }
  while colony.crowd.occupants[colony.crowd.strides[line[0]].from] is some(behind) {
    line.insert(0, behind)
  }

  leader = line.min_by(b => (colony.errand(b).task is :nap(_), colony.errand(b).since, b))
  line[(line.find_where(b => b == leader) else panic("nobody leads"))..].list()
}

// The badgers of each chain in which someone was pushed, from its leader to its last.
pub fn chains_seen(colony: Colony) -> List<List<Size>> {
  lines = List.filled_by(colony.crowd.strides.size, badger => line_to(badger, colony))
  lines.filter(line => {
    line.size > 1 and not lines.any(other => other.size > line.size and other[0] == line[0])
  })
}
