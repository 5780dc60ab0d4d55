// What makes a burrow sound, as a walker would judge it. None of this runs.
import ./grid { Spot, spot_count }
import ./layout { Site, meadows_end }
import ./tunnels { Tunnels }

part proofs/ways

pub spec data Walk { spots: List<Spot> }

pub spec fn is_way(walk: Walk, from: Spot, to: Spot, blocked: Spot?, tunnels: Tunnels) -> Bool {
  spots = walk.spots
  spots.size > 0
    and spots[0] == from
    and spots[spots.size - 1] == to
    and (every k in 0..spots.size { spots[k] != blocked })
    and every k in 1..spots.size { tunnels.joins(spots[k - 1], spots[k]) }
}

pub spec fn has_way(from: Spot, to: Spot, blocked: Spot?, tunnels: Tunnels) -> Bool {
  opaque
  any walk: Walk { is_way(walk, from, to, blocked, tunnels) }
}

// Every open spot has a way to the meadow.
pub spec fn cuts_nothing_off(tunnels: Tunnels) -> Bool {
  every spot in 0..spot_count {
    if tunnels.is_open(spot) { has_way(spot, meadows_end, none, tunnels) }
  }
}

// Whichever spot is blocked, there's still a way from each chamber or haystack to each other.
pub spec fn has_two_ways_in(sites: [Site], tunnels: Tunnels) -> Bool {
  every blocked in 0..spot_count {
    every one in sites {
      every other in sites { are_linked(one, other, blocked, tunnels) }
    }
  }
}

pub spec fn are_linked(one: Site, other: Site, blocked: Spot, tunnels: Tunnels) -> Bool {
  any from in one.spots {
    any to in other.spots { has_way(from, to, blocked, tunnels) }
  }
}

pub spec fn is_sound(tunnels: Tunnels, sites: [Site]) -> Bool {
  opaque
  tunnels.is_open(meadows_end) and cuts_nothing_off(tunnels) and has_two_ways_in(sites, tunnels)
}
