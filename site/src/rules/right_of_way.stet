// The rules of a beat's traffic, as an onlooker would judge them from the crowd before and after.
// None of this runs. The claims on `traffic.advance` and `Colony.step` are written in these terms.
import ./crowd { Crowd }
import ./grid { Spot }
import ./routes { Routes }
import ./traffic { Chain, Wish }
import ./tunnels { Tunnels }

// ## Chains

// The leader and each badger in front of it moved up one spot.
pub spec fn took_place(chain: Chain, after: Crowd) -> Bool {
  after.occupants[chain.spots[1]] == chain.leader and every k in 1..chain.spots.size {
    after.occupants[chain.spots[k]] is some(badger)
      and after.has_moved(badger)
      and after.strides[badger].from == chain.spots[k - 1]
  }
}

// Nobody moved except as a link of a chain.
pub spec fn explain_every_move(chains: [Chain], after: Crowd) -> Bool {
  every stride in after.strides {
    stride.from == stride.to or any chain in chains { chain.spots[1..].has(stride.to) }
  }
}

// Each chain's last spot was free all along, or had been left by an earlier chain's leader.
pub spec fn had_room(chains: [Chain], before: Crowd) -> Bool {
  every k, chain in chains {
    chain.spots.last() is some(end)
      and (before.is_free(end) or any j in 0..k { chains[j].spots.first() == end })
  }
}

// ## Priority

// The step that a badger would like to take. A sleeper wants none.
pub spec fn wanted_step(badger: Int, before: Crowd, wishes: [Wish], routes: [Routes]) -> Spot? {
  (wish, stride) = (try wishes.get(badger), try before.strides.get(badger))
  if wish.is_resting { none } else { (try routes.get(wish.goal)).next[stride.to] }
}

// A badger gives way to one that has been trying longer. A tie goes to the lower number, and a
// sleeper gives way to anyone who's awake.
pub spec fn gives_way(badger: Int, other: Int, wishes: [Wish]) -> Bool {
  wishes.get(badger) is some(own)
    and wishes.get(other) is some(others)
    and not others.is_resting
    and (own.is_resting
      or others.since < own.since
      or (others.since == own.since and other < badger))
}

pub spec fn is_eldest(badger: Int, wishes: [Wish]) -> Bool {
  wishes.get(badger) is some(wish)
    and not wish.is_resting
    and every other in 0..wishes.size { other == badger or gives_way(other, badger, wishes) }
}

// Everyone that was pushed has to give way to the chain's leader.
spec fn is_fair(chain: Chain, after: Crowd, wishes: [Wish]) -> Bool {
  every k in 2..chain.spots.size {
    after.occupants[chain.spots[k]] is some(pushed) and gives_way(pushed, chain.leader, wishes)
  }
}

// Each leader took the step that it wanted, and pushed only those who have to give way to it.
pub spec fn obey_priority(
  chains: [Chain],
  before: Crowd,
  after: Crowd,
  wishes: [Wish],
  routes: [Routes],
) -> Bool {
  every chain in chains {
    wanted_step(chain.leader, before, wishes, routes) == chain.spots[1]
      and is_fair(chain, after, wishes)
  }
}

// ## Getting on

// The eldest led the first chain, if there was any room for one.
pub spec fn eldest_went_first(
  chains: [Chain],
  before: Crowd,
  tunnels: Tunnels,
  wishes: [Wish],
  routes: [Routes],
) -> Bool {
  every badger, stride in before.strides {
    if is_eldest(badger, wishes)
        and wanted_step(badger, before, wishes, routes) is some(ahead)
        and has_room(stride.to, ahead, before, tunnels) {
      chains.size > 0 and chains[0].leader == badger
    }
  }
}

// A badger that had a free spot ahead only stayed put if that went to a chain with priority.
pub spec fn nobody_dawdled(
  chains: [Chain],
  before: Crowd,
  after: Crowd,
  wishes: [Wish],
  routes: [Routes],
) -> Bool {
  every badger in 0..after.strides.size {
    after.has_moved(badger) or had_to_wait(badger, chains, before, wishes, routes)
  }
}

pub spec fn had_to_wait(
  badger: Int,
  chains: [Chain],
  before: Crowd,
  wishes: [Wish],
  routes: [Routes],
) -> Bool {
  if wanted_step(badger, before, wishes, routes) is some(ahead) and before.is_free(ahead) {
    any chain in chains {
      chain.spots.last() == ahead and gives_way(badger, chain.leader, wishes)
    }
  }
}

// A walk from the spot ahead of a badger to a free one, which doesn't come back through `here`.
pub spec fn finds_room(
  walk: [Spot],
  here: Spot,
  ahead: Spot,
  before: Crowd,
  tunnels: Tunnels,
) -> Bool {
  walk.size > 0
    and walk[0] == ahead
    and before.is_free(walk[walk.size - 1])
    and not walk.has(here)
    and every k in 1..walk.size { tunnels.joins(walk[k - 1], walk[k]) }
}

pub spec fn has_room(here: Spot, ahead: Spot, before: Crowd, tunnels: Tunnels) -> Bool {
  any walk: List<Spot> { finds_room(walk, here, ahead, before, tunnels) }
}
