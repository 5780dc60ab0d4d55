// Finds out whether a burrow is sound, from one depth-first tour of it, by Hopcroft and Tarjan's
// method. The tour only gathers evidence, and the checks below it decide.
import ./grid { Spot, spot_count }
import ./layout { Site, meadows_end }
import ./tunnels { Passage, Tunnels }
import ./ways { are_linked, has_way }

part proofs/tour

pub type Flaw = cut_off | one_way_in

// What the tour found out about one spot.
data Visit {
  rank: Size,    // This counts up from 1 at the start of the tour, and is 0 until it gets here.
  parent: Spot,  // The tour came here from there.
  low: Size,     // This is the lowest rank that one passage leads back to, from here or beyond.
  head: Spot,    // Spots that no one spot can part have the same head, or are its parent.
}

pub type Tour { visits: List<Visit> } where visits.size == spot_count

// It starts from the meadow. A spot that it never gets to is its own parent.
pub fn Tour.new(tunnels: Tunnels) -> Tour {
  claim never panics
  claim terminates

  var visits = List.filled_by(spot_count, k => {
    Visit { rank: if k == meadows_end { 1 } else { 0 }, parent: k, low: 0, head: k }
  })

  var untried: List<Size> = tunnels.exits.map(exits => exits.size)
  var order: List<Spot> = [meadows_end], here = meadows_end
  loop {
    invariant every spot in 0..spot_count { untried[spot] <= tunnels.exits[spot].size }
    invariant visits[here].rank > 0 and visits[meadows_end].rank > 0
    invariant every spot, visit in visits {
      visit.rank <= order.size
        and (visit.rank == 0 or spot == meadows_end or 0 < visits[visit.parent].rank < visit.rank)
    }

    decreases (untried.sum(), visits[here].rank)

    Visit { parent, low, .. } = copy visits[here]
    if untried[here] == 0 {
      if here == meadows_end { break }
      visits[parent].low = min(visits[parent].low, low)
      here = parent
      continue
    }

    next = tunnels.exits[here][untried[here] - 1]
    untried[here] -= 1
    if visits[next].rank == 0 {
      order.push(next)
      visits[next] = Visit { rank: order.size, parent: here, low: order.size, head: next }
      here = next
    } else if next != parent {
      visits[here].low = min(low, visits[next].rank)
    }
  }

  for spot in order {
    above = copy visits[visits[spot].parent]
    if visits[spot].low < above.rank { visits[spot].head = above.head }
  }

  Tour { visits }
}

// The passages that are the only way to whatever lies beyond them.
pub fn Tour.bottlenecks(self) -> List<Passage> {
  var found = List<Passage>()
  for spot, visit in @visits {
    if visit.low > @visits[visit.parent].rank { found.push(Passage(visit.parent, spot)) }
  }

  found
}

pub fn flaw_in(tunnels: Tunnels, sites: [Site]) -> Flaw? {
  claim never panics
  claim if result is none { ways.is_sound(tunnels, sites) }

  tour = Tour(tunnels)
  if not tunnels.is_open(meadows_end) or not tour.reaches_all(tunnels) { return :cut_off }

  // All of a chamber but its way in has the same head.
  chamber = sites.first_where(site => site.kind == :chamber) else return :one_way_in
  inmost = chamber.spots.max_by(spot => tour.visits[spot].rank) else return :one_way_in
  head = tour.visits[inmost].head
  if not tour.holds_together(head, tunnels) or not sites.all(site => tour.takes_in(head, site)) {
    return :one_way_in
  }

  proof checks_suffice(tour, head, tunnels, sites)
  none
}

// ## The checks

fn Tour.leads_back(self, spot: Spot, tunnels: Tunnels) -> Bool {
  visit = @visits[spot]
  tunnels.joins(spot, visit.parent) and @visits[visit.parent].rank < visit.rank
}

fn Tour.reaches_all(self, tunnels: Tunnels) -> Bool {
  every spot in 0..spot_count {
    spot == meadows_end or not tunnels.is_open(spot) or @leads_back(spot, tunnels)
  }
}

// A core is a head, its parent, and the spots that have that head.
fn Tour.is_in_core(self, head: Spot, spot: Spot) -> Bool {
  spot == head or spot == @visits[head].parent or @visits[spot].head == head
}

// Each of a core's later spots has a way back through its parent, and another that goes round it.
fn Tour.holds_together(self, head: Spot, tunnels: Tunnels) -> Bool {
  @leads_back(head, tunnels) and every spot in 0..spot_count {
    spot == head
      or spot == @visits[head].parent
      or not @is_in_core(head, spot)
      or @has_two_ways_back(head, spot, tunnels)
  }
}

fn Tour.has_two_ways_back(self, head: Spot, spot: Spot, tunnels: Tunnels) -> Bool {
  visit = @visits[spot]
  @leads_back(spot, tunnels)
    and @is_in_core(head, visit.parent)
    and visit.low < @visits[visit.parent].rank
    and tunnels.exits[spot].any(exit => @is_in_core(head, exit) and @heads_low(spot, exit))
}

// A step gets back as low as the spot was said to, or goes on to a later spot that will.
fn Tour.heads_low(self, spot: Spot, exit: Spot) -> Bool {
  (from, to) = (@visits[spot], @visits[exit])
  to.rank <= from.low or (to.rank > from.rank and to.low <= from.low)
}

// With two spots in the core, a site still has one when the other is blocked.
fn Tour.takes_in(self, head: Spot, site: Site) -> Bool {
  site.spots.any(one => {
    @is_in_core(head, one) and site.spots.any(other => other != one and @is_in_core(head, other))
  })
}
