// Who gives way to whom. The badger that has been trying longest goes first, and lends its priority
// to whoever is in its way, and so on down the tunnel until someone finds a free spot. The search
// here only proposes each chain, and the crowd decides whether it may happen.
import ./crowd { Crowd }
import ./grid { Spot, spot_count }
import ./right_of_way {
  eldest_went_first, explain_every_move, finds_room, gives_way, had_room, had_to_wait, has_room,
  nobody_dawdled, obey_priority, took_place, wanted_step,
}
import ./routes { Routes }
import ./tunnels { Tunnels }

part proofs/traffic

// The cost of one step along a quiet tunnel.
pub const plain_step = 10

// `goal` says which of the routes a badger follows, and `since` is the beat when it set out.
pub data Wish { goal: Size, since: Int, is_resting: Bool = false }

// A chain of pushes that happened. Its leader stood at the first spot, and the last was free.
pub data Chain { leader: Size, spots: List<Spot> } where spots.size >= 2

// The badgers that are going somewhere, beginning with the one that has been trying longest.
pub fn pecking_order(wishes: [Wish]) -> List<Size> {
  claim every badger in result { badger < wishes.size and not wishes[badger].is_resting }
  claim every badger, wish in wishes { wish.is_resting or result.has(badger) }
  claim every k in 1..result.size { wishes[result[k - 1]].since <= wishes[result[k]].since }
  claim every later in 0..result.size {
    every earlier in 0..later { gives_way(result[later], result[earlier], wishes) }
  }

  var order = List<Size>()
  for badger, wish in wishes {
    invariant every later in 0..order.size {
      order[later] < badger and every earlier in 0..later { order[earlier] < order[later] }
    }

    if not wish.is_resting { order.push(badger) }
  }

  order.sort_by(badger => wishes[badger].since)
  order
}

// Plays one beat. A badger that just walks into a free spot counts as a chain by itself.
pub fn advance(
  edit crowd: Crowd,
  tunnels: Tunnels,
  wishes: [Wish],
  routes: [Routes],
) -> List<Chain> {
  proved require fit_together(crowd, tunnels, wishes, routes)

  // Nobody comes or goes, and each badger stays where it was or goes through one passage.
  claim crowd.strides.size == old crowd.strides.size
  claim every badger, stride in crowd.strides {
    stride.from == (old crowd).spot_of(badger)
      and (stride.to == stride.from or tunnels.joins(stride.from, stride.to))
  }

  // The chains are all that happened, and each had somewhere for its last badger to go.
  claim every chain in result { took_place(chain, crowd) }
  claim explain_every_move(result, crowd)
  claim had_room(result, old crowd)

  // They obey priority, and nobody waits for nothing.
  claim obey_priority(result, old crowd, crowd, wishes, routes)
  claim eldest_went_first(result, old crowd, tunnels, wishes, routes)
  claim nobody_dawdled(result, old crowd, crowd, wishes, routes)

  crowd.begin_beat()
  var search = Search { tunnels, wishes, routes, is_settled: List.filled(spot_count, false) }
  var chains = List<Chain>()
  order = pecking_order(wishes)
  for turn, leader in order {
    invariant search.has_settled_movers(old crowd, crowd)
    invariant every k in 0..turn { search.is_settled[crowd.spot_of(order[k])] }
    invariant search.leaves_only_juniors(chains, crowd)
    invariant every badger in 0..wishes.size { search.has_served(badger, chains, old crowd, crowd) }
    invariant every chain in chains { took_place(chain, crowd) }
    invariant explain_every_move(chains, crowd)
    invariant explain_free_spots(chains, old crowd, crowd)
    invariant had_room(chains, old crowd)
    invariant obey_priority(chains, old crowd, crowd, wishes, routes)
    invariant if turn == 0 {
      chains.is_empty()
        and not search.is_settled.has(true)
        and crowd.occupants == old crowd.occupants
    }

    invariant if turn > 0 {
      eldest_went_first(chains, old crowd, tunnels, wishes, routes)
    }

    // If the spot that a badger wants has been taken so far, it went to a senior's chain.
    prove every badger, stride in crowd.strides {
      is_clear =
        wanted_step(badger, old crowd, wishes, routes) is some(ahead) and crowd.is_free(ahead)
      is_clear
        or search.is_settled[stride.to]
        or had_to_wait(badger, chains, old crowd, wishes, routes)
    }

    proposal = search.chain_for(leader, crowd)
    prove every badger, stride in crowd.strides {
      (proposal is some(claimed) and claimed.has(stride.to))
        or search.has_served(badger, chains, old crowd, crowd)
    }

    spots = proposal else continue
    prove crowd.can_push(spots, tunnels)
    if crowd.push(spots, tunnels) { chains.push(Chain { leader, spots }) }
  }

  chains
}

// A spot is settled once a chain has claimed it, or its badger has been found to be stuck. Nobody
// later in the pecking order can push a badger out of it.
type Search { tunnels: read Tunnels, wishes: [Wish], routes: [Routes], is_settled: List<Bool> }
  where is_settled.size == spot_count

// Each badger has a wish, each wish has its routes, and those keep to the tunnels.
spec fn fit_together(crowd: Crowd, tunnels: Tunnels, wishes: [Wish], routes: [Routes]) -> Bool {
  wishes.size == crowd.strides.size
    and (every wish in wishes { wish.goal < routes.size })
    and every way in routes {
      every spot in 0..spot_count {
        if way.next[spot] is some(ahead) { tunnels.joins(spot, ahead) }
      }
    }
}

// A leader only takes a step that brings it nearer to its goal.
fn Search.chain_for(edit self, leader: Size, crowd: Crowd) -> List<Spot>? {
  proved require fit_together(crowd, @tunnels, @wishes, @routes) and leader < crowd.strides.size
  spec start = crowd.spot_of(leader)
  spec wanted = (old @routes)[(old @wishes)[leader].goal].next[start]
  claim @goes_on_from(old self) and @is_settled[start]
  claim if result is some(spots) {
    spots.size >= 2
      and spots[0] == start
      and spots[1] == wanted
      and @has_claimed(spots, old self, crowd)
  }

  claim if result is none and wanted is some(step) and not (old @is_settled).has(true) {
    not has_room(start, step, crowd, @tunnels)
  }

  claim if result is none and wanted is some(step) {
    (old @is_settled)[start] or not crowd.is_free(step)
  }

  claim every tried in 0..spot_count {
    tried == start or @has_accounted_for(tried, result, old self, crowd)
  }

  (here, goal) = (crowd.spot_of(leader), @wishes[leader].goal)
  if @is_settled[here] { return none }
  @is_settled[here] = true
  ahead = try @routes[goal].next[here]
  rest = @make_room(ahead, goal, crowd)

  // If the beat's first search fails, any walk from the spot ahead stays among blocked spots.
  prove every walk: List<Spot> {
    if rest is none
        and not (old @is_settled).has(true)
        and finds_room(walk, here, ahead, crowd, @tunnels) {
      every k in 0..walk.size { @is_blocked(walk[k], crowd) }
    }
  } by {
    prove every k in 0..walk.size { @is_blocked(walk[k], crowd) }
  }

  [here] + (try rest)
}

// Finds the rest of a chain that clears a spot for a badger who is bound for `pushers_goal`.
fn Search.make_room(edit self, spot: Spot, pushers_goal: Size, crowd: Crowd) -> List<Spot>? {
  proved require fit_together(crowd, @tunnels, @wishes, @routes) and pushers_goal < @routes.size
  claim @goes_on_from(old self)
  claim if result is some(spots) {
    spots.size > 0 and spots[0] == spot and @has_claimed(spots, old self, crowd)
  }

  // It only gives up on a spot when every way on from there is blocked.
  claim if result is none { @is_blocked(spot, crowd) }
  claim every tried in 0..spot_count { @has_accounted_for(tried, result, old self, crowd) }

  claim @is_settled.count_of(false) <= old @is_settled.count_of(false)
  decreases @is_settled.count_of(false)

  if @is_settled[spot] and not crowd.is_free(spot) { return none }
  @is_settled[spot] = true
  badger = crowd.occupants[spot] else return [spot]
  own_goal = @wishes[badger].goal
  (own, pushers) = (@routes[own_goal], @routes[pushers_goal])
  exits = @tunnels.exits[spot].sorted_by(to => reluctance(spot, to, own, pushers, crowd))
  for k, exit in exits {
    invariant @goes_on_from(old self) and @is_settled[spot]
    invariant every j in 0..k { @is_blocked(exits[j], crowd) }
    invariant every tried in 0..spot_count {
      tried == spot or @has_accounted_for(tried, none, old self, crowd)
    }

    // A badger that's pushed the way it was going anyway is the one that others have to let by.
    goal = if own.next[spot] == exit { own_goal } else { pushers_goal }
    if @make_room(exit, goal, crowd) is some(rest) { return [spot] + rest }
  }

  none
}

// A pushed badger would like to carry on its own way, or else to get out of the pusher's. If it can
// do either without pushing anyone in turn, that's best, since it keeps chains short.
fn reluctance(
  from: Spot,
  to: Spot,
  own: Routes,
  pushers: Routes,
  crowd: Crowd,
) -> (Bool, Bool, Bool, Int) {
  (is_own_way, is_pushers_way) = (own.next[from] == to, pushers.next[from] == to)
  is_easy = crowd.is_free(to) and (is_own_way or not is_pushers_way)
  (not is_easy, not is_own_way, is_pushers_way, own.costs[to])
}
