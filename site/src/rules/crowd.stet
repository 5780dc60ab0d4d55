// Where the badgers stand. Time passes in beats, and in each one a badger takes at most one step.
// Other modules can only move a badger by `push`, so these rules hold whatever they ask for.
import ./grid { Spot, spot_count }
import ./tunnels { Tunnels }

// Where a badger was when this beat began, and where it is now.
pub data Stride { from: Spot, to: Spot }

// A badger is known by its position in `strides`.
pub type Crowd { pub readonly strides: List<Stride>, pub readonly occupants: List<Size?> }
  where occupants.size == spot_count
  // Two badgers never share a spot, or slip through each other by trading spots.
  claim every a, first in @strides {
    every b, second in @strides {
      a == b or (first.to != second.to and (first.to != second.from or second.to != first.from))
    }
  }
  // The occupants are just the badgers, each at its own spot.
  claim every badger, stride in @strides { @occupants[stride.to] == badger }
  claim every spot, occupant in @occupants {
    if occupant is some(badger) { badger < @strides.size and @strides[badger].to == spot }
  }

pub fn Crowd.new() -> Crowd {
  Crowd { strides: [], occupants: List.filled(spot_count, none) }
}

pub fn Crowd.spot_of(self, badger: Size) -> Spot { @strides[badger].to }
pub fn Crowd.is_free(self, spot: Spot) -> Bool { @occupants[spot] is none }
pub fn Crowd.has_moved(self, badger: Size) -> Bool { @strides[badger].from != @strides[badger].to }

// Adds a badger, unless the spot is taken.
pub fn Crowd.add(edit self, spot: Spot) {
  claim if old @is_free(spot) { @strides == old @strides + [Stride { from: spot, to: spot }] }
  claim if not old @is_free(spot) { identical(self, old self) }

  if not @is_free(spot) { return }
  @occupants[spot] = @strides.size
  @strides.push(Stride { from: spot, to: spot })
}

pub fn Crowd.begin_beat(edit self) {
  claim @strides == (old @strides).map(stride => Stride { from: stride.to, to: stride.to })

  @strides = @strides.map(stride => Stride { from: stride.to, to: stride.to })
}

// A chain is a row of different spots along a tunnel. The last has to be free, and each of the
// others has to hold a badger that hasn't yet moved in this beat.
pub fn Crowd.can_push(self, chain: [Spot], tunnels: Tunnels) -> Bool {
  claim result
    == (chain.size >= 2 and @is_free(chain[chain.size - 1]) and every k in 1..chain.size {
      @can_leave(chain[k - 1])
        and tunnels.joins(chain[k - 1], chain[k])
        and not chain[..k].has(chain[k])
    })

  if chain.size < 2 or not @is_free(chain[chain.size - 1]) { return false }
  for k in 1..chain.size {
    (from, to) = (chain[k - 1], chain[k])
    if not @can_leave(from) or not tunnels.joins(from, to) or chain[..k].has(to) { return false }
  }

  true
}

fn Crowd.can_leave(self, spot: Spot) -> Bool {
  @occupants[spot] is some(badger) and not @has_moved(badger)
}

// Moves each badger in the chain on to the chain's next spot, or else moves nobody.
pub fn Crowd.push(edit self, chain: [Spot], tunnels: Tunnels) -> Bool {
  claim result == old @can_push(chain, tunnels)

  // It happens only if the last badger has somewhere to go, and otherwise they all stay put.
  claim if result { (old self).is_free(chain[chain.size - 1]) } else { identical(self, old self) }
  claim if result {
    every k in 1..chain.size { @occupants[chain[k]] == (old @occupants)[chain[k - 1]] }
  }

  claim if result { @is_free(chain[0]) }
  claim every spot in 0..spot_count {
    chain.has(spot) or @occupants[spot] == (old @occupants)[spot]
  }

  // Nobody outside the chain moves, and nobody moves twice or goes through a wall.
  claim @strides.size == old @strides.size
  claim every badger, before in old @strides {
    now = @strides[badger]
    now == before
      or (chain.has(before.to)
        and now.from == before.from == before.to
        and tunnels.joins(now.from, now.to))
  }

  if not @can_push(chain, tunnels) { return false }

  // The last badger goes first, so each one steps into a spot that's free.
  for k in reverse 1..chain.size {
    invariant every j in k..chain.size { @occupants[chain[j]] == (old @occupants)[chain[j - 1]] }

    invariant every j in 0..k - 1 { @occupants[chain[j]] == (old @occupants)[chain[j]] }

    @step(chain[k - 1], chain[k])
  }

  true
}

fn Crowd.step(edit self, from: Spot, to: Spot) {
  proved require @can_leave(from) and @is_free(to)

  badger = @occupants[from].take() else panic("nobody is there to move")
  @occupants[to] = badger
  @strides[badger].to = to
}
