// Which spots are joined by a passage. Two open spots can lie side by side with a wall between.
import ./grid { Spot, are_neighbors, spot_count }

// The same two spots always make the same Passage, whichever is named first.
pub type Passage { pub readonly a: Spot, pub readonly b: Spot } where a <= b

pub fn Passage.new(one: Spot, other: Spot) -> Passage {
  Passage { a: min(one, other), b: max(one, other) }
}

pub type Tunnels { pub readonly exits: List<List<Spot>> } where exits.size == spot_count
  // A passage joins two neighbors, and can be walked both ways.
  claim every a in 0..spot_count {
    every b in 0..spot_count {
      if @exits[a].has(b) { are_neighbors(a, b) and @exits[b].has(a) }
    }
  }
  // No passage is listed twice.
  claim every exits in @exits {
    every exit in exits { exits.count_of(exit) == 1 }
  }

pub fn Tunnels.new() -> Tunnels { Tunnels { exits: List.filled(spot_count, List<Spot>()) } }

pub fn Tunnels.joins(self, a: Spot, b: Spot) -> Bool { @exits[a].has(b) }
pub fn Tunnels.has(self, passage: Passage) -> Bool { @joins(passage.a, passage.b) }
pub fn Tunnels.is_open(self, spot: Spot) -> Bool { not @exits[spot].is_empty() }
pub fn Tunnels.is_alcove(self, spot: Spot) -> Bool { @exits[spot].size == 1 }

// It's the last passage of a dead end.
pub fn Tunnels.is_tip(self, passage: Passage) -> Bool {
  @is_alcove(passage.a) or @is_alcove(passage.b)
}

// Each passage is an exit from both of its ends.
pub fn Tunnels.passage_count(self) -> Int { @exits.sum(exits => exits.size) / 2 }

pub fn Tunnels.open_spots(self) -> List<Spot> {
  claim every spot in 0..spot_count { result.has(spot) == @is_open(spot) }

  grid.all_spots().filter(spot => @is_open(spot))
}

pub fn Tunnels.passages_not_in(self, other: Tunnels) -> List<Passage> {
  claim every passage in result { @has(passage) and not other.has(passage) }

  var passages = List<Passage>()
  for from, exits in @exits {
    for to in exits {
      if from < to and not other.joins(from, to) { passages.push(Passage(from, to)) }
    }
  }

  passages
}

// Joins two neighbors, and returns whether that made a new passage.
pub fn Tunnels.dig(edit self, from: Spot, to: Spot) -> ignorable Bool {
  claim result == (are_neighbors(from, to) and not old @joins(from, to))

  // Digging adds that one passage, and never closes another.
  claim every a in 0..spot_count {
    every b in 0..spot_count {
      @joins(a, b)
        == ((old self).joins(a, b) or (result and ((a, b) == (from, to) or (a, b) == (to, from))))
    }
  }

  claim @passage_count() == old @passage_count() + (if result { 1 } else { 0 })

  if not are_neighbors(from, to) or @joins(from, to) { return false }
  @exits[from].push(to)
  @exits[to].push(from)
  true
}

pub fn Tunnels.dig_along(edit self, path: [Spot]) {
  for k in 1..path.size { @dig(path[k - 1], path[k]) }
}

// The other exits keep their order, which settles ties in the traffic.
pub fn Tunnels.without(take self, passage: Passage) -> Tunnels {
  claim never panics
  claim result.passage_count() == old @passage_count() - (if old @has(passage) { 1 } else { 0 })

  // That one passage is closed, and no other.
  claim every a in 0..spot_count {
    every b in 0..spot_count {
      result.joins(a, b) == ((old self).joins(a, b) and Passage(a, b) != passage)
    }
  }

  // A spot stays open unless that was its last passage.
  claim every spot in 0..spot_count {
    result.is_open(spot)
      == ((old self).is_open(spot)
        and not ((old self).is_alcove(spot)
          and (old self).has(passage)
          and (spot == passage.a or spot == passage.b)))
  }

  if not @has(passage) { return self }
  remove_exit(edit @exits[passage.a], passage.b)
  remove_exit(edit @exits[passage.b], passage.a)
  self
}

fn remove_exit(edit exits: List<Spot>, exit: Spot) {
  proved require exits.count_of(exit) == 1
  claim exits.size == old exits.size - 1
  claim every spot in 0..spot_count {
    exits.count_of(spot) == (if spot == exit { 0 } else { (old exits).count_of(spot) })
  }

  claim every spot in 0..spot_count { exits.has(spot) == (spot != exit and (old exits).has(spot)) }

  exits.remove(exits.find(exit) else panic("there's no such exit"))
}
