// What a badger does next. Fresh straw is hauled to a distant chamber, goes musty as it's slept on,
// and is hauled up to a haystack, where the air makes it fresh again.
import random { Rng }
import ./grid { Spot }
import ./layout { Site, SiteKind }
import ./ledger
import ./straw { Straw }

pub const armful = 4

// Old bedding is all that a haystack gains. So until it has this many straws, whoever brings some
// leaves without a load.
const full_stack = 70

// How much fresh straw a site likes to have for each spot of its floor.
table fair_share(kind: SiteKind) -> Int {
  :haystack => 80
  :chamber  => 15
}

pub type Task = fetch | deliver | air_out | nap(until: Int)

table suits(task: Task, kind: SiteKind) -> Bool {
  :fetch              | _         => true
  :deliver or :nap(_) | :chamber  => true
  :air_out            | :haystack => true
  _                   | _         => false
}

// `since` is the beat when the errand began.
pub data Errand { task: Task, site: Size, since: Int }

pub type Chores { pub readonly errands: List<Errand>, pub readonly straw: Straw, rng: Rng }
  // A badger carries at most an armful, and only while it's hauling.
  claim @straw.loads.size == @errands.size
  claim every badger, errand in @errands {
    load = @straw.loads[badger]
    load <= armful and (load > 0) == (errand.task is :deliver | :air_out)
  }
  // Old bedding doesn't pile up.
  claim every count in @straw.musty { count < armful }

// Each errand is at the right kind of site, and only chambers have old bedding.
pub spec fn Chores.fit(self, sites: [Site]) -> Bool {
  @straw.fresh.size == sites.size
    and @straw.musty.size == sites.size
    and (every errand in @errands {
      errand.site < sites.size and suits(errand.task, sites[errand.site].kind)
    })
    and every k, site in sites { site.kind == :chamber or @straw.musty[k] == 0 }
}

// Each badger begins asleep at its home, and the straw is shared out among all the sites.
pub fn Chores.new(sites: [Site], homes: [Size], take rng: Rng) -> Chores {
  proved require every home in homes { home < sites.size and sites[home].kind == :chamber }
  claim result.fit(sites) and result.errands.size == homes.size

  var stock = Straw(sites.size, homes.size)
  for site in 1..sites.size {
    stock.move(straw.supply / sites.size, :fresh(0), :fresh(site))
  }

  errands = homes.map(site => Errand { task: :nap(rng.below(120)), site, since: 0 })
  Chores { errands, straw: stock, rng }
}

// Does what a badger came to its site to do, and gives it its next errand.
pub fn Chores.finish(edit self, badger: Size, spot: Spot, sites: [Site], now: Size) {
  proved require @fit(sites) and layout.has_somewhere_to_go(sites) and badger < @errands.size
  proved require ledger.is_over(@errands[badger], spot, sites, now)
  spec done = (old @errands)[badger]
  claim never panics
  claim @fit(sites) and @errands.size == old @errands.size
  claim ledger.follows_on(done, @errands[badger], spot, sites, now)

  // Straw only passes between this badger and its site.
  claim ledger.put_down(badger, old self, self) == 0 or ledger.is_in_reach(done, spot, sites)
  claim every k in 0..sites.size {
    ledger.gain_at(k, old self, self) == ledger.brought_to(k, badger, old self, self)
  }

  claim every other in 0..@errands.size {
    other == badger
      or (@errands[other] == (old @errands)[other]
        and @straw.loads[other] == (old @straw.loads)[other])
  }

  claim ledger.has_delivered(badger, old self, self, sites) == (done.task == :deliver)

  // Nobody who came for straw leaves with less than an armful, unless there was no more.
  claim if done.task == :fetch {
    @straw.loads[badger] == min(4, (old @straw.fresh)[done.site])
  }

  here = @errands[badger].site
  task = match @errands[badger].task {
    :fetch => gather(edit @straw, badger, here)
    :deliver => {
      @straw.move(armful, :load(badger), :fresh(here))
      Task.nap(now + @rng.between(20, 70))
    }
    :nap(_) => get_up(edit @straw, badger, here, sites[here].spots.has(spot))
    :air_out => {
      @straw.move(armful, :load(badger), :fresh(here))
      if @straw.fresh[here] > full_stack { gather(edit @straw, badger, here) } else { Task.fetch }
    }
  }

  site = if task is :nap(_) {
    here
  } else {
    choose(edit @rng, task, here, spot, sites, @errands, @straw)
  }

  @errands[badger] = Errand { task, site, since: now }
}

// Someone else may have taken the last of the straw, and then the badger looks elsewhere.
inline fn gather(edit stock: Straw, badger: Size, here: Size) -> Task {
  if stock.move(armful, :fresh(here), :load(badger)) == 0 { :fetch } else { :deliver }
}

// A nap turns one straw musty, and whoever completes an armful takes it up to air. A sleeper that
// wakes outside its chamber can't reach it, and so leaves the last straw for the next.
inline fn get_up(edit stock: Straw, badger: Size, here: Size, is_inside: Bool) -> Task {
  if not is_inside and stock.musty[here] == armful - 1 { return :fetch }
  stock.move(1, :fresh(here), :musty(here))
  if stock.musty[here] < armful { return :fetch }
  stock.move(armful, :musty(here), :load(badger))
  :air_out
}

// Nobody is sent to where it already stands, so whoever is awake has a step to take.
fn is_choice(task: Task, spot: Spot, site: Site) -> Bool {
  suits(task, site.kind) and not site.floor.has(spot)
}

fn choose(
  edit rng: Rng,
  task: Task,
  here: Size,
  spot: Spot,
  sites: [Site],
  errands: [Errand],
  stock: Straw,
) -> Size {
  proved require layout.has_somewhere_to_go(sites)
    and here < sites.size
    and stock.fresh.size == sites.size
  claim never panics
  claim result < sites.size and is_choice(task, spot, sites[result])

  var choices = List<Size>()
  for k, site in sites {
    invariant every choice in choices { choice < k and is_choice(task, spot, sites[choice]) }
    invariant choices.size > 0 or every j in 0..k { not is_choice(task, spot, sites[j]) }

    if is_choice(task, spot, site) { choices.push(k) }
  }

  spec kind: SiteKind = if task == :air_out { :haystack } else { :chamber }
  prove sites.any(site => site.kind == kind and not site.floor.has(spot))
  prove choices.size > 0
  weights = choices.map(k => {
    if k == here { return 0.0 }
    distance = grid.steps_between(sites[here].floor[0], sites[k].floor[0])

    // Without this, they would all rush to the same site and jam its doors.
    crowding = F64(1 + errands.count(errand => errand.site == k)).powi(4)
    appeal(task, sites[k], stock.fresh[k], F64(distance)) / crowding
  })

  // The weights are only preferences. If none appeals, any site that suits will do.
  choices[rng.weighted(weights) else 0]
}

// Badgers fetch from nearby sites that have plenty, and deliver to bare chambers some way off.
fn appeal(task: Task, site: Site, fresh: Size, distance: F64) -> F64 {
  plenty = F64(fresh + 5) / F64(site.floor.size * fair_share(site.kind))
  match task {
    :fetch => plenty.powi(4) / distance.powi(4)
    :deliver => 1.0 / (plenty.powi(2) * (20.0 + (distance - 20.0).powi(2)))
    :air_out => 1.0 / (plenty.powi(2) * distance.powi(4))
    :nap(_) => 0.0
  }
}
