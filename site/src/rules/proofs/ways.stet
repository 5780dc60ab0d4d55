// How ways are put together, and why digging spoils none.
part of ways

proof fn found_way(walk: Walk, from: Spot, to: Spot, blocked: Spot?, tunnels: Tunnels) {
  require is_way(walk, from, to, blocked, tunnels)
  claim has_way(from, to, blocked, tunnels)
}

pub proof fn stay_put(spot: Spot, blocked: Spot?, tunnels: Tunnels) {
  require spot != blocked
  claim has_way(spot, spot, blocked, tunnels)

  found_way(Walk { spots: [spot] }, spot, spot, blocked, tunnels)
}

pub proof fn step_first(from: Spot, next: Spot, to: Spot, blocked: Spot?, tunnels: Tunnels) {
  require from != blocked and tunnels.joins(from, next) and has_way(next, to, blocked, tunnels)
  claim has_way(from, to, blocked, tunnels)

  prove every walk: Walk {
    if is_way(walk, next, to, blocked, tunnels) { has_way(from, to, blocked, tunnels) }
  } by {
    found_way(Walk { spots: [from] + walk.spots }, from, to, blocked, tunnels)
  }
}

// Two spots that have ways to a third have a way to each other.
pub proof fn meet_at(hub: Spot, from: Spot, to: Spot, blocked: Spot?, tunnels: Tunnels) {
  require has_way(from, hub, blocked, tunnels) and has_way(to, hub, blocked, tunnels)
  claim has_way(from, to, blocked, tunnels)

  prove every there: Walk {
    every back: Walk {
      if is_way(there, from, hub, blocked, tunnels) and is_way(back, to, hub, blocked, tunnels) {
        has_way(from, to, blocked, tunnels)
      }
    }
  } by {
    join_walks(there, back, hub, from, to, blocked, tunnels)
  }
}

proof fn join_walks(
  there: Walk,
  back: Walk,
  hub: Spot,
  from: Spot,
  to: Spot,
  blocked: Spot?,
  tunnels: Tunnels,
) {
  require is_way(there, from, hub, blocked, tunnels) and is_way(back, to, hub, blocked, tunnels)
  claim has_way(from, to, blocked, tunnels)
  decreases back.spots.size

  last = back.spots.size - 1
  if last > 0 {
    next = back.spots[last - 1]
    join_walks(
      Walk { spots: there.spots + [next] },
      Walk { spots: back.spots[..last] },
      next,
      from,
      to,
      blocked,
      tunnels,
    )
  }
}

spec fn keeps_passages(before: Tunnels, after: Tunnels) -> Bool {
  every a in 0..spot_count {
    every b in 0..spot_count {
      if before.joins(a, b) { after.joins(a, b) }
    }
  }
}

proof fn keep_way(from: Spot, to: Spot, blocked: Spot?, before: Tunnels, after: Tunnels) {
  require keeps_passages(before, after)
  claim if has_way(from, to, blocked, before) { has_way(from, to, blocked, after) }
}

proof fn keep_link(one: Site, other: Site, blocked: Spot, before: Tunnels, after: Tunnels) {
  require keeps_passages(before, after) and are_linked(one, other, blocked, before)
  claim are_linked(one, other, blocked, after)
}

// Each spot that's open after a dig was open before, or has a passage to one that was.
pub proof fn digging_keeps_sound(
  from: Spot,
  to: Spot,
  before: Tunnels,
  after: Tunnels,
  sites: [Site],
) {
  require is_sound(before, sites) and (before.is_open(from) or before.is_open(to))
  require every a in 0..spot_count {
    every b in 0..spot_count {
      after.joins(a, b) == (before.joins(a, b) or (a, b) == (from, to) or (a, b) == (to, from))
    }
  }

  claim is_sound(after, sites)

  prove keeps_passages(before, after)
  prove after.joins(meadows_end, before.exits[meadows_end][0])
  prove every spot in 0..spot_count {
    if before.is_open(spot) { has_way(spot, meadows_end, none, after) }
  } by {
    keep_way(spot, meadows_end, none, before, after)
  }

  prove every spot in 0..spot_count {
    if after.is_open(spot) and not before.is_open(spot) { has_way(spot, meadows_end, none, after) }
  } by {
    step_first(spot, after.exits[spot][0], meadows_end, none, after)
  }

  prove every blocked in 0..spot_count {
    every one in sites {
      every other in sites { are_linked(one, other, blocked, after) }
    }
  } by {
    keep_link(one, other, blocked, before, after)
  }
}
