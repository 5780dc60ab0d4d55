// The cheapest way to a goal from every spot, by Dijkstra's method.
import ./grid { Spot, spot_count }

pub const unreachable = 1_000_000

// `next` is the step to take from each spot. It's none at a goal, and where there's no way to one.
pub type Routes { pub readonly costs: List<Int>, pub readonly next: List<Spot?> }

// `step_cost` is the price of going from one spot to the next, and has to be above zero.
pub fn Routes.to(goals: [Spot], exits: [List<Spot>], step_cost: fn(Spot, Spot) -> Int) -> Routes {
  var costs = List.filled(spot_count, unreachable)
  var next: List<Spot?> = List.filled(spot_count, none)
  var frontier = Heap<Reached>()
  for goal in goals {
    costs[goal] = 0
    frontier.push(Reached { spot: goal, cost: 0 }, is_cheaper)
  }

  while frontier.pop(is_cheaper) is some(reached) {
    if reached.cost > costs[reached.spot] { continue }
    for spot in exits[reached.spot] {
      cost = reached.cost + step_cost(spot, reached.spot)
      if cost < costs[spot] {
        (costs[spot], next[spot]) = (cost, reached.spot)
        frontier.push(Reached { spot, cost }, is_cheaper)
      }
    }
  }

  Routes { costs, next }
}

data Reached { spot: Spot, cost: Int }

fn is_cheaper(a: Reached, b: Reached) -> Bool { a.cost < b.cost }

// The spots from `start` to the goal, including both.
pub fn Routes.path_from(self, start: Spot) -> List<Spot> {
  var path: List<Spot> = [start]
  while @next[path[path.size - 1]] is some(spot) { path.push(spot) }
  path
}
