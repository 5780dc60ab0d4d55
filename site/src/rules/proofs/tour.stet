// Why a burrow that passes the checks is sound, however the tour came by its evidence.
part of tour

proof fn follow_parents(tour: Tour, spot: Spot, tunnels: Tunnels) {
  require tour.reaches_all(tunnels) and tunnels.is_open(spot)
  claim has_way(spot, meadows_end, none, tunnels)
  decreases tour.visits[spot].rank

  if spot == meadows_end {
    ways.stay_put(spot, none, tunnels)
  } else {
    parent = tour.visits[spot].parent
    follow_parents(tour, parent, tunnels)
    ways.step_first(spot, parent, meadows_end, none, tunnels)
  }
}

// The core's first spot that isn't blocked.
spec fn Tour.hub(self, head: Spot, blocked: Spot) -> Spot {
  if blocked == @visits[head].parent { head } else { @visits[head].parent }
}

// A way to the hub goes back to the blocked spot's child, on to a passage that gets round the
// block, and then back again. This says which of those legs a spot is on, counting down.
spec fn Tour.leg(self, spot: Spot, blocked: Spot) -> Int {
  (visit, block) = (@visits[spot], @visits[blocked])
  if visit.rank < block.rank { 0 } else if visit.rank > block.rank > visit.low { 1 } else { 2 }
}

proof fn reach_hub(tour: Tour, head: Spot, spot: Spot, blocked: Spot, tunnels: Tunnels) {
  require tour.holds_together(head, tunnels) and tour.is_in_core(head, spot) and spot != blocked
  claim has_way(spot, tour.hub(head, blocked), blocked, tunnels)
  decreases (
    tour.leg(spot, blocked),
    if tour.leg(spot, blocked) == 1 {
      (1 << 56) - tour.visits[spot].rank
    } else {
      tour.visits[spot].rank
    },
  )

  hub = tour.hub(head, blocked)
  if spot == head or spot == tour.visits[head].parent {
    ways.stay_put(hub, blocked, tunnels)
    if spot != hub { ways.step_first(spot, hub, hub, blocked, tunnels) }
  } else {
    round = tunnels.exits[spot].first_where(
      exit => tour.is_in_core(head, exit) and tour.heads_low(spot, exit)
    )
    next = if tour.leg(spot, blocked) == 1 and round is some(exit) {
      exit
    } else {
      tour.visits[spot].parent
    }

    reach_hub(tour, head, next, blocked, tunnels)

    // That step, and then the way on from there, make a way from here.
    ways.step_first(spot, next, hub, blocked, tunnels)
  }
}

proof fn link_sites(
  tour: Tour,
  head: Spot,
  one: Site,
  other: Site,
  blocked: Spot,
  tunnels: Tunnels,
) {
  require tour.holds_together(head, tunnels)
  require tour.takes_in(head, one) and tour.takes_in(head, other)
  claim are_linked(one, other, blocked, tunnels)

  if one.spots.first_where(spot => tour.is_in_core(head, spot) and spot != blocked) is some(from)
      and other.spots.first_where(spot => tour.is_in_core(head, spot) and spot != blocked)
        is some(to) {
    reach_hub(tour, head, from, blocked, tunnels)

    // The other site gets there in the same way.
    reach_hub(tour, head, to, blocked, tunnels)
    ways.meet_at(tour.hub(head, blocked), from, to, blocked, tunnels)
  }
}

proof fn checks_suffice(tour: Tour, head: Spot, tunnels: Tunnels, sites: [Site]) {
  require tunnels.is_open(meadows_end) and tour.reaches_all(tunnels)
  require tour.holds_together(head, tunnels) and every site in sites { tour.takes_in(head, site) }
  claim ways.is_sound(tunnels, sites)

  prove every spot in 0..spot_count {
    if tunnels.is_open(spot) { has_way(spot, meadows_end, none, tunnels) }
  } by {
    follow_parents(tour, spot, tunnels)
  }

  prove every blocked in 0..spot_count {
    every one in sites {
      every other in sites { are_linked(one, other, blocked, tunnels) }
    }
  } by {
    link_sites(tour, head, one, other, blocked, tunnels)
  }
}
