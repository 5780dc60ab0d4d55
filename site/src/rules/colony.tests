import ./helpers {
  after, at, can_be_parted, cuts_off_a_tunnel, dig_anywhere, fill_anywhere, passages_of, spots_of,
}

fn straw_at_sites(colony: Colony) -> List<Int> {
  piles = colony.chores.straw
  List.filled_by(colony.sites.size, site => piles.fresh[site] + piles.musty[site])
}

// Plays a beat, and checks it from outside, by comparing where everyone was with where they are.
fn step_and_check(edit colony: Colony) {
  earlier = colony
  before = spots_of(colony.crowd)
  colony.step()
  now = spots_of(colony.crowd)
  expect Set.of(now).size == badger_count
  for badger, spot in now {
    if spot == before[badger] { continue }
    expect colony.tunnels.joins(before[badger], spot)
    if before.find(spot) is some(other) { expect now[other] != before[badger] }
  }

  check_priority(colony, before)
  check_loads(colony)
  check_straw(colony, earlier)
  check_deliveries(colony, earlier)
}

fn check_priority(colony: Colony, before: [Spot]) {
  for chain in colony.chains {
    expect not colony.is_reversing(chain.leader)
    for spot in chain.spots[1..chain.spots.size - 1] {
      pushed = colony.errand(before.find(spot) else panic("a chain has a gap"))
      expect pushed.task is :nap(_) or pushed.since >= colony.errand(chain.leader).since
    }
  }

  if colony.eldest() is some(eldest) {
    expect colony.chains[0].leader == eldest
    expect colony.beat - colony.errand(eldest).since < 500
  }
}

fn check_loads(colony: Colony) {
  for badger, load in colony.chores.straw.loads {
    expect load <= errands.armful
    expect (load > 0) == (colony.errand(badger).task is :deliver | :air_out)
  }
}

// Each site gains just what the badgers who stood in it have put down, and no other load changes.
fn check_straw(colony: Colony, earlier: Colony) {
  (now, before) = (colony.chores.straw, earlier.chores.straw)
  var gains = List.filled(colony.sites.size, 0)
  for badger, stride in earlier.crowd.strides {
    put_down = Int(before.loads[badger]) - now.loads[badger]
    if put_down == 0 { continue }
    here = colony.sites.find_where(site => site.spots.has(stride.to))
      else panic("straw changed hands outside any site")
    gains[here] += put_down
  }

  for site, gain in gains {
    expect now.fresh[site] + now.musty[site] == before.fresh[site] + before.musty[site] + gain
  }
}

// A delivery is a load that leaves a badger's back on a chamber's floor.
fn check_deliveries(colony: Colony, earlier: Colony) {
  floors = colony.sites.filter(site => site.kind == :chamber).flat_map(site => site.floor)
  var laid = 0
  for badger, load in earlier.chores.straw.loads {
    if colony.chores.straw.loads[badger] < load and floors.has(earlier.crowd.spot_of(badger)) {
      laid += 1
    }
  }

  expect colony.deliveries == earlier.deliveries + laid
}

test "the eldest always gets on, nobody is pushed for a newcomer, and every errand ends" {
  set_time_limit(120s)
  var colony = Colony(each(1, 2, 3))
  for _ in 0..1200 { step_and_check(edit colony) }
  expect colony.deliveries > 1000
}

test "the eldest gets on even if it began the world asleep on a haystack" {
  var colony = Colony(each(16, 34, 81))
  step_and_check(edit colony)
}

test "the rules hold from the first beat of any burrow" (seed: u32) {
  set_time_limit(240s)
  var colony = Colony(seed)
  for _ in 0..3 { step_and_check(edit colony) }
}

test "the straw keeps going round, and doesn't end up in one place" {
  set_time_limit(120s)
  straw = after(6000, Colony(4)).chores.straw
  expect straw.fresh.all(count => 0 < count < 240)
  expect straw.musty.all(count => count < errands.armful)
  expect straw.loads.sum() > 200
}

test "the haystacks still have half of their straw after a quarter of an hour" {
  set_time_limit(120s)
  new = Colony(2)
  (first, last) = (new.chores.straw.fresh, after(1800, new).chores.straw.fresh)
  for k, site in new.sites {
    if site.kind == :haystack { expect last[k] >= first[k] / 2 }
  }
}

test "every site both gains and loses straw, or stays level, in any burrow, however much is dug" {
  set_time_limit(240s)
  (seed, digs) = (each(0..6), each(0, 1500))
  var colony = after(600, Colony(seed)), rng = random.new(seed)
  dig_anywhere(edit colony, edit rng, tries: digs)

  first = straw_at_sites(colony)
  var gainers = Set<Int>(), losers = Set<Int>()
  for _ in 0..800 {
    before = straw_at_sites(colony)
    colony.step()
    for site, count in straw_at_sites(colony) {
      if count > before[site] { gainers.add(site) }
      if count < before[site] { losers.add(site) }
    }
  }

  for site, last in straw_at_sites(colony) {
    expect (gainers.has(site) and losers.has(site)) or (last - first[site]).abs() <= errands.armful
  }
}

test "a sleeper that's pushed out of its chamber leaves the bedding behind" {
  var colony = Colony(2), evicted = 0
  for _ in 0..200 {
    earlier = copy colony
    colony.step()
    for badger, errand in earlier.chores.errands {
      is_inside = colony.sites[errand.site].spots.has(earlier.crowd.spot_of(badger))
      if errand.task is not :nap(_) or is_inside { continue }
      evicted += 1
      expect colony.chores.straw.loads[badger] == 0
    }
  }

  expect evicted > badger_count
}

test "walls are polished just where someone was pushed back" {
  var colony = after(100, Colony(1))
  before = colony.wear.polish
  colony.step()
  polished = grid.all_spots().filter(spot => colony.wear.polish[spot] > before[spot])
  pushed_from = colony.chains.flat_map(chain => chain.spots[1..chain.spots.size - 1].list())
  expect polished.size > 10
  expect polished.all(spot => pushed_from.has(spot))
  for badger, stride in colony.crowd.strides {
    expect polished.has(stride.from) == colony.is_reversing(badger)
  }
}

test "the rules hold while someone digs at random" {
  set_time_limit(120s)
  var colony = Colony(5), rng = random.new(each(1, 2))
  for _ in 0..800 {
    dig_anywhere(edit colony, edit rng)
    step_and_check(edit colony)
  }
}

test "every route takes in a new side room at the next beat" {
  var colony = after(5, Colony(1))
  door = grid.spot_at(0, 0)
  room = grid.spot_at(0, 1)
  expect colony.routes.all(way => way.next[room] is none)
  expect colony.dig(door, room)
  expect not colony.dig(door, room)
  colony.step()
  expect colony.routes.all(way => way.next[room] == door)
}

test "passing places beside the polished walls get more straw delivered, with less reversing" {
  set_time_limit(120s)
  untouched = after(600, Colony(each(1, 2)))
  var widened = copy untouched
  for spot in grid.all_spots().sorted_by(spot => -untouched.wear.polish[spot])[..80] {
    for near in grid.neighbors(spot) { widened.dig(spot, near) }
  }

  (plain, helped) = (after(1500, untouched), after(1500, widened))
  expect helped.deliveries > plain.deliveries + 100
  expect helped.wear.polish.sum() < plain.wear.polish.sum() * 9 / 10
}

test "each new passage puts a barrow on the heap, and nothing is dug once it's full" {
  var colony = Colony(2), rng = random.new(1)
  expect colony.heap == 0 and colony.tunnels.passage_count() == 970
  for _ in 0..600 {
    dig_anywhere(edit colony, edit rng)
    expect colony.tunnels.passage_count() == 970 + colony.heap
  }

  expect colony.heap == 200 and colony.is_heap_full()
}

test "nothing is dug that wouldn't open off the burrow" {
  var colony = Colony(2)
  expect not colony.dig(at(13, 16), at(14, 16))
  expect colony.dig(at(13, 16), at(12, 16))
  expect colony.heap == 1
}

// These numbers were recorded, so that no change to how the badgers play goes unnoticed.
test "2,000 beats of an untouched burrow give the recorded numbers" {
  set_time_limit(120s)
  (seed, sums) = each((2, (3541, 12_114_452, 292_875)), (7, (3379, 10_354_759, 278_676)))
  colony = after(2000, Colony(seed))
  expect (colony.deliveries, colony.wear.polish.sum(), spots_of(colony.crowd).sum()) == sums
}

test "the rules hold while someone digs and fills in at random" {
  set_time_limit(240s)
  seed = each(2, 5)
  var colony = Colony(seed), rng = random.new(seed), filled = 0
  passages = passages_of(colony.tunnels).size
  for beat in 0..400 {
    dig_anywhere(edit colony, edit rng)
    if fill_anywhere(edit colony, edit rng) { filled += 1 }
    expect passages_of(colony.tunnels).size == passages + colony.heap
    expect spots_of(colony.crowd).all(spot => colony.tunnels.is_open(spot))
    expect not cuts_off_a_tunnel(colony.tunnels)
    expect beat % 20 != 0 or not can_be_parted(colony.sites, colony.tunnels)
    step_and_check(edit colony)
  }

  expect filled > 60
}

test "a spot loses its polish with its last passage, and is dug afresh without any scent" {
  var colony = after(600, Colony(2))
  colony.dig(at(12, 16), at(13, 16))
  colony.dig(at(13, 16), at(14, 16))
  earlier = copy colony
  worn = grid.all_spots().sorted_by(spot => -earlier.wear.polish[spot]).first_where(spot => {
    exits = earlier.tunnels.exits[spot]
    exits.size == 2
      and exits.all(exit => earlier.obstacle_to(Passage(spot, exit)) is none)
      and earlier.crowd.is_free(spot)
  })

  spot = worn else panic("nothing can be closed")
  (left, right) = (earlier.tunnels.exits[spot][0], earlier.tunnels.exits[spot][1])
  expect earlier.wear.polish[spot] > 10_000 and earlier.wear.toll(left, spot) > 0

  expect colony.fill(Passage(spot, left))
  expect colony.wear.polish == earlier.wear.polish
  expect colony.fill(Passage(spot, right))
  expect colony.wear.polish[spot] == 0 and colony.wear.polish[right] == earlier.wear.polish[right]
  expect colony.dig(left, spot)
  expect colony.wear.toll(left, spot) == 0 and colony.wear.toll(spot, left) == 0
}

test "a route goes round a closed passage at once, and who is backing up stays the same" {
  earlier = after(600, Colony(2))
  var colony = copy earlier, rerouted = 0
  closed = Passage(at(7, 23), at(7, 24))
  colony.dig(at(12, 16), at(13, 16))
  expect colony.fill(closed)
  for badger in 0..badger_count {
    expect colony.gave_way_to(badger) == earlier.gave_way_to(badger)
    (path, was) = (colony.path_of(badger), earlier.path_of(badger))
    expect colony.sites[colony.errand(badger).site].floor.has(path[path.size - 1])
    for k in 1..path.size { expect colony.tunnels.joins(path[k - 1], path[k]) }
    if path != was { rerouted += 1 }
  }

  expect rerouted > 0
  colony.step()
  expect colony.routes.all(way => way.next[closed.a] != closed.b and way.next[closed.b] != closed.a)
}

test "a colony goes back to a survey exactly, but its lost polish and scent stay lost" {
  earlier = after(600, Colony(2))
  var colony = copy earlier, rng = random.new(1), filled = 0
  for _ in 0..200 {
    dig_anywhere(edit colony, edit rng)
    if fill_anywhere(edit colony, edit rng) { filled += 1 }
  }

  worn = copy colony.wear
  expect filled > 20 and worn.polish.sum() < earlier.wear.polish.sum()
  expect colony.restore(earlier.survey())
  expect colony.tunnels == earlier.tunnels and colony.heap == 0
  expect colony.wear == worn
  step_and_check(edit colony)
}

test "a colony goes back only when no badger is in the way, and what's closed loses its wear" {
  var colony = after(600, Colony(2)), rng = random.new(1)
  before = colony.survey()
  dig_anywhere(edit colony, edit rng, tries: 6)
  for spot in grid.neighbors(at(7, 23)) { colony.dig(at(7, 23), spot) }
  dug = colony.tunnels.passages_not_in(before.tunnels)
  expect dug.size == colony.heap

  var refusals = 0
  for _ in 0..200 {
    colony.step()
    is_in_use = colony.crowd.strides.any(stride => {
      dug.has(Passage(stride.from, stride.to)) or not before.tunnels.is_open(stride.to)
    })

    var restored = copy colony
    expect restored.restore(before) == not is_in_use
    if is_in_use {
      refusals += 1
      expect restored.tunnels == colony.tunnels and restored.heap == colony.heap
      continue
    }

    for passage in dug { expect restored.wear.toll(passage.a, passage.b) == 0 }
    for spot, was in colony.wear.polish {
      expect restored.wear.polish[spot] == (if before.tunnels.is_open(spot) { was } else { 0 })
    }
  }

  expect 20 < refusals < 180
}

test "a colony refuses the survey of another burrow" {
  var colony = Colony(2)
  expect not colony.restore(Colony(3).survey())
}
