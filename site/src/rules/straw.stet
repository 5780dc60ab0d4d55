// All the straw in the world. Other modules can only move it, so none is ever made or lost.

pub const supply = 2400

// A site has a pile of fresh straw and a pile that has been slept on, and a badger has its load.
pub type Pile = fresh(site: Size) | musty(site: Size) | load(badger: Size)

pub type Straw {
  pub readonly fresh: List<Size>,
  pub readonly musty: List<Size>,
  pub readonly loads: List<Size>,
}
  claim @fresh.sum() + @musty.sum() + @loads.sum() == supply

// It all begins at the first site.
pub fn Straw.new(site_count: Size, badger_count: Size) -> Straw {
  require site_count > 0

  var fresh: List<Size> = List.filled(site_count, 0)
  fresh[0] = supply
  Straw { fresh, musty: List.filled(site_count, 0), loads: List.filled(badger_count, 0) }
}

pub fn Straw.has(self, pile: Pile) -> Bool {
  match pile {
    :fresh(site) => site < @fresh.size
    :musty(site) => site < @musty.size
    :load(badger) => badger < @loads.size
  }
}

pub fn Straw.count(self, pile: Pile) -> Size {
  require @has(pile)

  match pile {
    :fresh(site) => @fresh[site]
    :musty(site) => @musty[site]
    :load(badger) => @loads[badger]
  }
}

// Moves as many straws as are wanted, or all that there are.
pub fn Straw.move(edit self, wanted: Size, from: Pile, to: Pile) -> ignorable Size {
  require from != to, @has(from), @has(to)
  claim never panics
  claim (@fresh.size, @musty.size, @loads.size) == old (@fresh.size, @musty.size, @loads.size)
  claim result == min(wanted, old @count(from))
  claim @count(from) == old @count(from) - result and @count(to) == old @count(to) + result

  moved = min(wanted, @count(from))
  match from {
    :fresh(site) => @fresh[site] -= moved
    :musty(site) => @musty[site] -= moved
    :load(badger) => @loads[badger] -= moved
  }

  match to {
    :fresh(site) => @fresh[site] += moved
    :musty(site) => @musty[site] += moved
    :load(badger) => @loads[badger] += moved
  }

  moved
}
