// The cheapest way to a goal from every spot, by Dijkstra's method.
import ./grid { Spot, spot_count }

pub const unreachable = 1_000_000

pub type Price = Size where it > 0
pub type Cost = Int where 0 <= it <= unreachable

// `next` is the step to take from each spot.
pub type Routes { pub readonly costs: List<Cost>, pub readonly next: List<Spot?> }
  where costs.size == spot_count and next.size == spot_count
  // Each step leads nearer to a goal. There's none at a goal, or where there's no way to one.
  claim leads_down(@costs, @next)

spec fn leads_down(costs: [Cost], next: [Spot?]) -> Bool {
  costs.size == spot_count and next.size == spot_count and every spot in 0..spot_count {
    match next[spot] {
      some(ahead) => costs[ahead] < costs[spot]
      none => costs[spot] == 0 or costs[spot] == unreachable
    }
  }
}

// The routes end at just these goals, and keep to these passages.
pub spec fn Routes.lead_to(self, goals: [Spot], exits: [List<Spot>]) -> Bool {
  exits.size == spot_count and every spot in 0..spot_count {
    (@costs[spot] == 0) == goals.has(spot)
      and if @next[spot] is some(ahead) { exits[ahead].has(spot) }
  }
}

// `step_cost` is the price of going from one spot to the next.
pub fn Routes.to(goals: [Spot], exits: [List<Spot>], step_cost: fn(Spot, Spot) -> Price) -> Routes {
  require exits.size == spot_count
  claim terminates
  claim result.lead_to(goals, exits)

  // No passage would be a short cut.
  claim every to in 0..spot_count {
    result.costs[to] == unreachable
      or every from in exits[to] { result.costs[from] <= result.costs[to] + step_cost(from, to) }
  }

  // Nor does a route cost more than it says.
  claim every spot in 0..spot_count {
    if result.next[spot] is some(ahead) {
      result.costs[spot] >= result.costs[ahead] + step_cost(spot, ahead)
    }
  }

  var costs: List<Cost> = List.filled(spot_count, unreachable)
  var next: List<Spot?> = List.filled(spot_count, none)
  var frontier = Heap<Reached>()
  for k, goal in goals {
    invariant every spot in 0..spot_count {
      costs[spot] == (if goals[..k].has(spot) { 0 } else { unreachable })
    }

    invariant every waiting in frontier.items() { costs[waiting.spot] <= waiting.cost }
    invariant every spot in 0..spot_count { is_waiting(spot, costs[spot], frontier.items()) }

    costs[goal] = 0
    frontier.push(Reached { spot: goal, cost: 0 }, is_cheaper)
  }

  while frontier.pop(is_cheaper) is some(reached) {
    invariant leads_down(costs, next)
    invariant every spot in 0..spot_count { (costs[spot] == 0) == goals.has(spot) }
    invariant every spot in 0..spot_count {
      if next[spot] is some(ahead) {
        exits[ahead].has(spot) and costs[spot] >= costs[ahead] + step_cost(spot, ahead)
      }
    }

    invariant every waiting in frontier.items() { costs[waiting.spot] <= waiting.cost }
    invariant every to in 0..spot_count {
      is_waiting(to, costs[to], frontier.items())
        or every from in exits[to] { costs[from] <= costs[to] + step_cost(from, to) }
    }

    decreases (costs.sum(), frontier.size)

    if reached.cost > costs[reached.spot] { continue }
    spec sum = costs.sum()
    spec size = frontier.size
    for k, spot in exits[reached.spot] {
      invariant costs[reached.spot] == reached.cost
      invariant costs.sum() < sum or (costs.sum() == sum and frontier.size == size)
      invariant leads_down(costs, next)
      invariant every at in 0..spot_count { (costs[at] == 0) == goals.has(at) }
      invariant every at in 0..spot_count {
        if next[at] is some(ahead) {
          exits[ahead].has(at) and costs[at] >= costs[ahead] + step_cost(at, ahead)
        }
      }

      invariant every waiting in frontier.items() { costs[waiting.spot] <= waiting.cost }
      invariant every to in 0..spot_count {
        to == reached.spot
          or is_waiting(to, costs[to], frontier.items())
          or every from in exits[to] { costs[from] <= costs[to] + step_cost(from, to) }
      }

      invariant every from in exits[reached.spot][..k] {
        costs[from] <= reached.cost + step_cost(from, reached.spot)
      }

      cost = reached.cost + step_cost(spot, reached.spot)
      if cost < costs[spot] {
        (costs[spot], next[spot]) = (cost, reached.spot)
        frontier.push(Reached { spot, cost }, is_cheaper)
      }
    }
  }

  Routes { costs, next }
}

// The search has yet to go on from this spot at this cost.
spec fn is_waiting(spot: Spot, cost: Cost, frontier: [Reached]) -> Bool {
  cost == unreachable or frontier.count_of(Reached { spot, cost }) > 0
}

data Reached { spot: Spot, cost: Cost }

fn is_cheaper(a: Reached, b: Reached) -> Bool { a.cost < b.cost }

// The spots from `start` to the goal, including both.
pub fn Routes.path_from(self, start: Spot) -> List<Spot> {
  claim terminates

  var path: List<Spot> = [start]
  while @next[path[path.size - 1]] is some(spot) {
    decreases @costs[path[path.size - 1]]

    path.push(spot)
  }

  path
}
