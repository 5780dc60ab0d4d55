// What makes a burrow sound, as a walker would judge it. None of this runs.
import ./grid { Spot, spot_count }
import ./layout { Site, meadows_end }
import ./tunnels { Tunnels }

pub spec fn is_way(walk: [Spot], from: Spot, to: Spot, blocked: Spot?, tunnels: Tunnels) -> Bool {
  walk.size > 0
    and walk[0] == from
    and walk[walk.size - 1] == to
    and (every k in 0..walk.size { walk[k] != blocked })
    and every k in 1..walk.size { tunnels.joins(walk[k - 1], walk[k]) }
}

pub spec fn has_way(from: Spot, to: Spot, blocked: Spot?, tunnels: Tunnels) -> Bool {
  any walk: List<Spot> { is_way(walk, from, to, blocked, tunnels) }
}

// Every open spot has a way to the meadow.
pub spec fn cuts_nothing_off(tunnels: Tunnels) -> Bool {
  every spot in 0..spot_count {
    if tunnels.is_open(spot) { has_way(spot, meadows_end, none, tunnels) }
  }
}

// Whichever spot is blocked, there's still a way from each chamber or haystack to each other.
pub spec fn has_two_ways_in(sites: [Site], tunnels: Tunnels) -> Bool {
  every blocked in 0..spot_count {
    every one in sites {
      every other in sites { are_linked(one, other, blocked, tunnels) }
    }
  }
}

pub spec fn are_linked(one: Site, other: Site, blocked: Spot, tunnels: Tunnels) -> Bool {
  any from in one.spots {
    any to in other.spots { has_way(from, to, blocked, tunnels) }
  }
}

pub spec fn is_sound(tunnels: Tunnels, sites: [Site]) -> Bool {
  opaque
  tunnels.is_open(meadows_end) and cuts_nothing_off(tunnels) and has_two_ways_in(sites, tunnels)
}
