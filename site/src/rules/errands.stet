// What a badger does next. Fresh straw is hauled to a distant chamber, goes musty as it's slept on,
// and is hauled up to a haystack, where the air makes it fresh again.
import random { Rng }
import ./crowd { Stride }
import ./grid { Spot }
import ./layout { Site, SiteKind }
import ./straw { Straw }

pub const armful = 4

// How much fresh straw a site likes to have for each spot of its floor.
table fair_share(kind: SiteKind) -> Int {
  :haystack => 80
  :chamber  => 15
}

pub type Task = fetch | deliver | air_out | nap(until: Int)

// `since` is the beat when the errand began.
pub data Errand { task: Task, site: Size, since: Int }

pub type Chores { pub readonly errands: List<Errand>, pub readonly straw: Straw, rng: Rng }

// Each badger begins asleep at its home, and the straw is shared out among all the sites.
pub fn Chores.new(sites: [Site], homes: [Size], take rng: Rng) -> Chores {
  var stock = Straw(sites.size, homes.size)
  for site in 1..sites.size {
    stock.move(straw.supply / sites.size, :fresh(0), :fresh(site))
  }

  errands = homes.map(site => Errand { task: :nap(rng.below(120)), site, since: 0 })
  Chores { errands, straw: stock, rng }
}

// Does what a badger came to its site to do, and gives it its next errand.
pub fn Chores.finish(edit self, badger: Size, stride: Stride, sites: [Site], now: Int) {
  here = @errands[badger].site
  task = match @errands[badger].task {
    :fetch => @gather(badger, here)
    :deliver => {
      @straw.move(armful, :load(badger), :fresh(here))
      Task.nap(now + @rng.between(20, 70))
    }
    // A sleeper that has just been pushed out drags its bedding along. One that began the world
    // asleep in a tunnel has none.
    :nap(_) if sites[here].spots.has(stride.from) => @get_up(badger, here)
    :nap(_) => Task.fetch
    :air_out => {
      @straw.move(armful, :load(badger), :fresh(here))
      @gather(badger, here)
    }
  }

  site = if task is :nap(_) { here } else { @choose(task, here, stride.to, sites) }
  @errands[badger] = Errand { task, site, since: now }
}

// Someone else may have taken the last of the straw, and then the badger looks elsewhere.
fn Chores.gather(edit self, badger: Size, here: Size) -> Task {
  if @straw.move(armful, :fresh(here), :load(badger)) == 0 { :fetch } else { :deliver }
}

fn Chores.get_up(edit self, badger: Size, here: Size) -> Task {
  @straw.move(1, :fresh(here), :musty(here))
  if @straw.musty[here] < armful { return :fetch }
  @straw.move(armful, :musty(here), :load(badger))
  :air_out
}

// Nobody is sent to where it already stands, so whoever is awake has a step to take.
fn Chores.choose(edit self, task: Task, here: Size, spot: Spot, sites: [Site]) -> Size {
  weights = List.filled_by(sites.size, k => {
    distance = grid.steps_between(sites[here].floor[0], sites[k].floor[0])
    if k == here or sites[k].floor.has(spot) { return 0.0 }

    // Without this, they would all rush to the same site and jam its doors.
    crowding = F64(1 + @errands.count(errand => errand.site == k)).powi(4)
    appeal(task, sites[k], @straw.fresh[k], F64(distance)) / crowding
  })

  @rng.weighted(weights) else panic("no site suits the task")
}

// Badgers fetch from nearby sites that have plenty, and deliver to bare chambers some way off.
fn appeal(task: Task, site: Site, fresh: Size, distance: F64) -> F64 {
  plenty = F64(fresh + 5) / F64(site.floor.size * fair_share(site.kind))
  match (task, site.kind) {
    (:fetch, _) => plenty.powi(4) / distance.powi(4)
    (:deliver, :chamber) => 1.0 / (plenty.powi(2) * (20.0 + (distance - 20.0).powi(2)))
    (:air_out, :haystack) => 1.0 / (plenty.powi(2) * distance.powi(4))
    else => 0.0
  }
}
