// Who gives way to whom. The badger that has been trying longest goes first, and lends its priority
// to whoever is in its way, and so on down the tunnel until someone finds a free spot. The search
// here only proposes each chain, and the crowd decides whether it may happen.
import ./crowd { Crowd }
import ./grid { Spot, spot_count }
import ./routes { Routes }
import ./tunnels { Tunnels }

// The cost of one step along a quiet tunnel.
pub const plain_step = 10

// `goal` says which of the routes a badger follows, and `since` is the beat when it set out.
pub data Wish { goal: Size, since: Int, is_resting: Bool = false }

// A chain of pushes that happened. Its leader stood at the first spot, and the last was free.
pub data Chain { leader: Size, spots: List<Spot> }

// The badgers that are going somewhere, beginning with the one that has been trying longest.
pub fn pecking_order(wishes: [Wish]) -> List<Size> {
  claim every badger in result { badger < wishes.size and not wishes[badger].is_resting }
  claim every badger, wish in wishes { wish.is_resting or result.has(badger) }
  claim every k in 1..result.size { wishes[result[k - 1]].since <= wishes[result[k]].since }

  var order = List<Size>()
  for badger, wish in wishes {
    if not wish.is_resting { order.push(badger) }
  }

  order.sort_by(badger => wishes[badger].since)
  order
}

// Plays one beat. A badger that just walks into a free spot counts as a chain by itself.
pub fn advance(
  edit crowd: Crowd,
  tunnels: Tunnels,
  wishes: [Wish],
  routes: [Routes],
) -> List<Chain> {
  // Nobody comes or goes, and each badger stays where it was or goes through one passage.
  claim crowd.strides.size == old crowd.strides.size
  claim every badger, stride in crowd.strides {
    stride.from == (old crowd).spot_of(badger)
      and (stride.to == stride.from or tunnels.joins(stride.from, stride.to))
  }

  crowd.begin_beat()
  var search = Search { tunnels, wishes, routes, is_settled: List.filled(spot_count, false) }
  var chains = List<Chain>()
  for leader in pecking_order(wishes) {
    spots = search.chain_for(leader, crowd) else continue
    if crowd.push(spots, tunnels) { chains.push(Chain { leader, spots }) }
  }

  chains
}

// A spot is settled once a chain has claimed it, or its badger has been found to be stuck. Nobody
// later in the pecking order can push a badger out of it.
type Search { tunnels: read Tunnels, wishes: [Wish], routes: [Routes], is_settled: List<Bool> }

// A leader only takes a step that brings it nearer to its goal.
fn Search.chain_for(edit self, leader: Size, crowd: Crowd) -> List<Spot>? {
  (here, goal) = (crowd.spot_of(leader), @wishes[leader].goal)
  if @is_settled[here] { return none }
  @is_settled[here] = true
  ahead = try @routes[goal].next[here]
  [here] + (try @make_room(ahead, goal, crowd))
}

// Finds the rest of a chain that clears a spot for a badger who is bound for `pushers_goal`.
fn Search.make_room(edit self, spot: Spot, pushers_goal: Size, crowd: Crowd) -> List<Spot>? {
  if @is_settled[spot] and not crowd.is_free(spot) { return none }
  @is_settled[spot] = true
  badger = crowd.occupants[spot] else return [spot]
  own_goal = @wishes[badger].goal
  (own, pushers) = (@routes[own_goal], @routes[pushers_goal])
  for exit in @tunnels.exits[spot].sorted_by(to => reluctance(spot, to, own, pushers, crowd)) {
    // A badger that's pushed the way it was going anyway is the one that others have to let by.
    goal = if own.next[spot] == exit { own_goal } else { pushers_goal }
    if @make_room(exit, goal, crowd) is some(rest) { return [spot] + rest }
  }

  none
}

// A pushed badger would like to carry on its own way, or else to get out of the pusher's. If it can
// do either without pushing anyone in turn, that's best, since it keeps chains short.
fn reluctance(
  from: Spot,
  to: Spot,
  own: Routes,
  pushers: Routes,
  crowd: Crowd,
) -> (Bool, Bool, Bool, Int) {
  (is_own_way, is_pushers_way) = (own.next[from] == to, pushers.next[from] == to)
  is_easy = crowd.is_free(to) and (is_own_way or not is_pushers_way)
  (not is_easy, not is_own_way, is_pushers_way, own.costs[to])
}
