// What the proofs about a beat's traffic keep track of along the way.
part of traffic

// ## During a search

spec fn Search.goes_on_from(self, earlier: Search) -> Bool {
  identical(@tunnels, earlier.tunnels)
    and identical(@wishes, earlier.wishes)
    and identical(@routes, earlier.routes)
    and every spot in 0..spot_count { @is_settled[spot] or not earlier.is_settled[spot] }
}

spec fn Search.is_blocked(self, spot: Spot, crowd: Crowd) -> Bool {
  @is_settled[spot] and not crowd.is_free(spot)
}

spec fn Search.is_hemmed_in(self, spot: Spot, crowd: Crowd) -> Bool {
  every exit in @tunnels.exits[spot] { @is_blocked(exit, crowd) }
}

// The spots run along a tunnel to a free one, through badgers that weren't settled until now.
spec fn Search.has_claimed(self, spots: [Spot], earlier: Search, crowd: Crowd) -> Bool {
  spots.size > 0
    and crowd.is_free(spots[spots.size - 1])
    and (every spot in spots { @is_settled[spot] })
    and (every k in 0..spots.size - 1 {
      not crowd.is_free(spots[k]) and not earlier.is_settled[spots[k]]
    })
    and (every k in 1..spots.size { @tunnels.joins(spots[k - 1], spots[k]) })
    and every k in 0..spots.size {
      every j in 0..k { spots[j] != spots[k] }
    }
}

// A spot that has been settled since `earlier` is in the chain, or every way on from it is blocked.
spec fn Search.has_accounted_for(
  self,
  spot: Spot,
  chain: List<Spot>?,
  earlier: Search,
  crowd: Crowd,
) -> Bool {
  if @is_settled[spot] and not earlier.is_settled[spot] {
    (chain is some(spots) and spots.has(spot)) or @is_hemmed_in(spot, crowd)
  }
}

// ## Between turns

// Whoever has moved went through one passage, and won't be pushed again.
spec fn Search.has_settled_movers(self, before: Crowd, now: Crowd) -> Bool {
  now.strides.size == before.strides.size and every badger, stride in now.strides {
    stride.from == before.spot_of(badger)
      and (stride.to == stride.from
        or (@tunnels.joins(stride.from, stride.to) and @is_settled[stride.to]))
  }
}

// A spot only comes free at the start of a chain, and only fills at the end of one.
spec fn explain_free_spots(chains: [Chain], before: Crowd, now: Crowd) -> Bool {
  (every spot in 0..spot_count {
    if now.is_free(spot) {
      before.is_free(spot) or any chain in chains { chain.spots[0] == spot }
    }
  })
    and every spot in 0..spot_count {
      if before.is_free(spot) {
        now.is_free(spot) or any chain in chains { chain.spots.last() == spot }
      }
    }
}

// Whoever can still be pushed has to give way to every leader so far.
spec fn Search.leaves_only_juniors(self, chains: [Chain], now: Crowd) -> Bool {
  every chain in chains {
    every badger, stride in now.strides {
      @is_settled[stride.to] or gives_way(badger, chain.leader, @wishes)
    }
  }
}

// A badger that's settled has moved, or had to wait.
spec fn Search.has_served(self, badger: Int, chains: [Chain], before: Crowd, now: Crowd) -> Bool {
  if now.strides.get(badger) is some(stride) and @is_settled[stride.to] {
    stride.from != stride.to or had_to_wait(badger, chains, before, @wishes, @routes)
  }
}
