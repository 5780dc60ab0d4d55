// The whole life of the burrow, one beat at a time. It's all in whole spots, and knows nothing of
// how it's drawn.
import random
import ./counting { count_up }
import ./crowd { Crowd }
import ./errands { Chores, Errand }
import ./grid { Spot, spot_count }
import ./layout { Site }
import ./ledger { brought_to, follows_on, gain_at, has_delivered, is_in_reach, put_down }
import ./logbook { Logbook }
import ./right_of_way {
  eldest_went_first, explain_every_move, gives_way, had_room, nobody_dawdled, obey_priority,
  took_place,
}
import ./routes { Routes }
import ./survey { Survey, has_room_for }
import ./tour { Flaw }
import ./traffic { Chain, Wish }
import ./tunnels { Passage, Tunnels }
import ./ways
import ./wear { Wear }

pub const badger_count = 240
pub const beats_per_second = 2
const beats_per_fade = 10
pub const full_heap = 200

pub type Barrows = Int where 0 <= it <= full_heap

// There's one of `routes` for each site, and `chains` are the pushes of the latest beat.
pub type Colony {
  pub readonly tunnels: Tunnels,
  pub readonly sites: List<Site>,
  pub readonly routes: List<Routes>,
  pub readonly crowd: Crowd,
  pub readonly chores: Chores,
  pub readonly wear: Wear,
  pub readonly chains: List<Chain> = [],
  pub readonly beat: Size = 0,
  pub readonly deliveries: Size = 0,
  pub readonly logbook: Logbook = Logbook(),
  pub readonly heap: Barrows = 0,
  first_passage_count: Int,
  has_new_layout: Bool = false,
}
  // The heap has a barrow for each passage more than the burrow began with.
  claim @tunnels.passage_count() == @first_passage_count + @heap
  // Each badger has an errand at one of the sites.
  claim @chores.errands.size == @crowd.strides.size
  claim @chores.fit(@sites)
  // There's always somewhere to go, and somewhere to dig from.
  claim layout.has_somewhere_to_go(@sites) and @tunnels.is_open(layout.meadows_end)
  // No badger is buried, no tunnel is cut off, and no one spot parts any two sites.
  claim every stride in @crowd.strides { @tunnels.is_open(stride.to) }
  claim ways.is_sound(@tunnels, @sites)
  // Nor is any badger gliding through earth.
  claim every stride in @crowd.strides {
    stride.from == stride.to or @tunnels.joins(stride.from, stride.to)
  }
  // Each site's routes lead to its floor, by passages that are really there. After a change to the
  // tunnels they wait for the next beat, since they also say who was backing up in the latest.
  claim @routes.size == @sites.size
  claim @has_new_layout
    or every site in 0..@sites.size { @routes[site].lead_to(@sites[site].floor, @tunnels.exits) }

pub fn Colony.new(seed: Int) -> Colony {
  claim result.heap == 0

  layout.Layout { tunnels, sites } = layout.old_burrow(seed)
  routes = sites.map(site => Routes.to(site.floor, tunnels.exits, (_, _) => traffic.plain_step))
  var rng = random.stream(seed, 1), crowd = Crowd()
  for spot in rng.sample(tunnels.open_spots(), badger_count) { crowd.add(spot) }

  homes = crowd.strides.map(stride => nearest_chamber(stride.to, sites, routes))
  (chores, first_passage_count) = (Chores(sites, homes, rng), tunnels.passage_count())
  Colony { tunnels, sites, routes, crowd, chores, wear: Wear(), first_passage_count }
}

fn nearest_chamber(spot: Spot, sites: [Site], routes: [Routes]) -> Size {
  chambers = List.filled_by(sites.size, k => k).filter(k => sites[k].kind == :chamber)
  chambers.min_by(k => routes[k].costs[spot]) else panic("the burrow has no chambers")
}

pub fn Colony.errand(self, badger: Size) -> Errand {
  require badger < @chores.errands.size

  @chores.errands[badger]
}

fn Colony.wishes(self) -> List<Wish> {
  claim result.size == @chores.errands.size
  claim every badger, errand in @chores.errands {
    wish = result[badger]
    wish.goal == errand.site
      and wish.since == errand.since
      and wish.is_resting == (errand.task is :nap(_))
  }

  @chores.errands.map(errand => Wish {
    goal: errand.site,
    since: errand.since,
    is_resting: errand.task is :nap(_),
  })
}

pub fn Colony.pecking_order(self) -> List<Size> { traffic.pecking_order(@wishes()) }

// The badger that has been trying longest, unless they're all asleep.
pub fn Colony.eldest(self) -> Size? {
  claim match result {
    some(badger) => right_of_way.is_eldest(badger, @wishes())
    none => every wish in @wishes() { wish.is_resting }
  }

  @pecking_order().first()
}

// ## Digging

pub fn Colony.is_heap_full(self) -> Bool { @heap == full_heap }

// Joins two neighbors, and returns whether that made a new passage. It has to open off the burrow,
// and its earth has to fit on the heap.
pub fn Colony.dig(edit self, from: Spot, to: Spot) -> ignorable Bool {
  claim never panics
  claim identical(self, Colony {
    ..old self,
    tunnels: @tunnels,
    heap: @heap,
    has_new_layout: @has_new_layout,
  })

  // It adds that one passage, and closes none.
  claim result
    == (grid.are_neighbors(from, to)
      and not old @tunnels.joins(from, to)
      and old @heap < 200
      and (old @tunnels.is_open(from) or old @tunnels.is_open(to)))
  claim @heap == old @heap + (if result { 1 } else { 0 })
  claim every a in 0..spot_count {
    every b in 0..spot_count {
      @tunnels.joins(a, b)
        == ((old @tunnels).joins(a, b)
          or (result and ((a, b) == (from, to) or (a, b) == (to, from))))
    }
  }

  // The news is kept for the next beat.
  claim @has_new_layout == (result or old @has_new_layout)

  if @is_heap_full() or not (@tunnels.is_open(from) or @tunnels.is_open(to)) { return false }
  if not @tunnels.dig(from, to) { return false }
  proof ways.digging_keeps_sound(from, to, old @tunnels, @tunnels, @sites)
  @heap += 1
  @has_new_layout = true
  true
}

// ## Filling in

// Why a passage can't be closed just now.
pub type Obstacle = flaw(Flaw) | no_earth | badger

// The meadow's path and the inside of a chamber are there for good.
pub fn Colony.can_mark(self, passage: Passage) -> Bool {
  @tunnels.has(passage)
    and grid.row_of(passage.b) > 0
    and not @sites.any(site => site.spots.has(passage.a) and site.spots.has(passage.b))
}

// A badger stands where this is the last passage, or went through it in the latest beat.
pub fn Colony.has_badger_in(self, passage: Passage) -> Bool {
  claim result == any stride in @crowd.strides {
    Passage(stride.from, stride.to) == passage
      or (@tunnels.is_alcove(stride.to) and (stride.to == passage.a or stride.to == passage.b))
  }

  @has_badger_at(passage.a, passage.b) or @has_badger_at(passage.b, passage.a)
}

fn Colony.has_badger_at(self, end: Spot, other_end: Spot) -> Bool {
  @crowd.occupants[end] is some(badger)
    and (@tunnels.is_alcove(end) or @crowd.strides[badger].from == other_end)
}

// The first of the reasons, if there are several.
pub fn Colony.obstacle_to(self, passage: Passage) -> Obstacle? {
  claim never panics
  claim terminates

  if tour.flaw_in((copy @tunnels).without(passage), @sites) is some(flaw) { return :flaw(flaw) }
  if @heap == 0 { return :no_earth }
  if @has_badger_in(passage) { :badger } else { none }
}

// Closes a passage unless there's an obstacle, and returns whether it did.
pub fn Colony.fill(edit self, passage: Passage) -> Bool {
  claim never panics
  claim result == (old @can_mark(passage) and old @obstacle_to(passage) is none)
  claim result or identical(self, old self)
  claim identical(self, Colony {
    ..old self,
    tunnels: @tunnels,
    heap: @heap,
    wear: @wear,
    has_new_layout: @has_new_layout,
  })

  // It closes that one passage for one barrow, and the news is kept for the next beat.
  claim if result { @heap == old @heap - 1 and @has_new_layout }
  claim every a in 0..spot_count {
    every b in 0..spot_count {
      @tunnels.joins(a, b)
        == ((old @tunnels).joins(a, b) and not (result and Passage(a, b) == passage))
    }
  }

  // It's never one that a badger is still gliding through.
  claim if result {
    every stride in @crowd.strides { Passage(stride.from, stride.to) != passage }
  }

  // Just the spots that are turned to earth lose their polish.
  claim every spot, was in old @wear.polish {
    @wear.polish[spot]
      == (if old @tunnels.is_open(spot) and not @tunnels.is_open(spot) { 0 } else { was })
  }

  if not @can_mark(passage) or @obstacle_to(passage) is not none { return false }
  @tunnels = @tunnels.without(passage)
  @heap -= 1
  @has_new_layout = true
  @wear.lose_scent(passage.a, passage.b)
  if not @tunnels.is_open(passage.a) { @wear.lose_polish(passage.a) }
  if not @tunnels.is_open(passage.b) { @wear.lose_polish(passage.b) }
  true
}

// ## Going back

// It's the same beat, no badger's place, load or errand has changed, and no wall has gained polish.
pub spec fn keeps_time(before: Colony, after: Colony) -> Bool {
  after.beat == before.beat
    and after.crowd == before.crowd
    and after.chores == before.chores
    and every spot, was in before.wear.polish { after.wear.polish[spot] <= was }
}

pub fn Colony.survey(self) -> Survey {
  claim result.tunnels == @tunnels and result.heap == @heap and @is_subject_of(result)

  Survey(@tunnels, @sites, @heap, @first_passage_count)
}

pub fn Colony.is_subject_of(self, survey: Survey) -> Bool {
  survey.sites == @sites and survey.first_passage_count == @first_passage_count
}

// Changes to a survey's tunnels all at once, and returns whether it did. They have to have room for
// the badgers, and the heap for their earth. Even the exits go back to their order, which settles
// ties in the traffic.
pub fn Colony.restore(edit self, survey: Survey) -> Bool {
  claim never panics
  claim result
    == (old @is_subject_of(survey)
      and survey.heap <= 200
      and every stride in @crowd.strides { has_room_for(stride, survey.tunnels) })
  claim result or identical(self, old self)
  claim identical(self, Colony {
    ..old self,
    tunnels: @tunnels,
    heap: @heap,
    wear: @wear,
    has_new_layout: @has_new_layout,
  })

  claim if result {
    @tunnels == survey.tunnels and @heap == survey.heap and @has_new_layout
  }

  // Just the spots that are turned to earth lose their polish, and none gets any back.
  claim every spot, was in old @wear.polish {
    @wear.polish[spot]
      == (if old @tunnels.is_open(spot) and not @tunnels.is_open(spot) { 0 } else { was })
  }

  if not @is_subject_of(survey) { return false }
  heap = Barrows.of(survey.heap) else return false
  if not @crowd.strides.all(stride => has_room_for(stride, survey.tunnels)) { return false }
  for passage in @tunnels.passages_not_in(survey.tunnels) { @wear.lose_scent(passage.a, passage.b) }

  for spot in 0..spot_count {
    if @tunnels.is_open(spot) and not survey.tunnels.is_open(spot) { @wear.lose_polish(spot) }
  }

  (@tunnels, @heap, @has_new_layout) = (survey.tunnels, heap, true)
  true
}

// ## A beat

pub fn Colony.step(edit self) {
  // The recursion is the search for a chain, which goes one call deeper for each badger in it.
  claim never panics except [count_up, "deep recursion"]
  claim terminates

  // Nobody comes or goes, and each badger stays where it was or goes through one passage.
  claim @crowd.strides.size == old @crowd.strides.size
  claim identical(@tunnels, old @tunnels) and identical(@sites, old @sites) and @heap == old @heap
  claim every badger, before in old @crowd.strides {
    @crowd.spot_of(badger) == before.to or @tunnels.joins(before.to, @crowd.spot_of(badger))
  }

  claim every badger, before in old @crowd.strides { @crowd.strides[badger].from == before.to }

  // Two badgers never end a beat on the same spot, or on each other's.
  claim every a, was_a in old @crowd.strides {
    every b, was_b in old @crowd.strides {
      (now_a, now_b) = (@crowd.spot_of(a), @crowd.spot_of(b))
      a == b or (now_a != now_b and (now_a, now_b) != (was_b.to, was_a.to))
    }
  }

  // The beat's chains are all that happened, and each had somewhere for its last badger to go.
  claim every chain in @chains { took_place(chain, @crowd) }
  claim explain_every_move(@chains, @crowd)
  claim had_room(@chains, old @crowd)

  // They obey priority, and nobody waits for nothing.
  claim obey_priority(@chains, old @crowd, @crowd, @wishes(), @routes)
  claim eldest_went_first(@chains, old @crowd, @tunnels, @wishes(), @routes)
  claim nobody_dawdled(@chains, old @crowd, @crowd, @wishes(), @routes)

  // Just those who backed up or were moved in their sleep are said to give way to someone. That one
  // has priority over them, and led the chain that pushed them, which counts as contested.
  claim every badger, stride in @crowd.strides {
    (@gave_way_to(badger) is not none)
      == (@backed_out(badger, stride.from)
        or (@wishes()[badger].is_resting and stride.to != stride.from))
  }

  claim every badger, stride in @crowd.strides {
    if @gave_way_to(badger) is some(leader) {
      gives_way(badger, leader, @wishes()) and any chain in @contested_chains() {
        chain.leader == leader and chain.spots[2..].has(stride.to)
      }
    }
  }

  // An errand ends when its badger gets there, and only there does a load change.
  claim every badger, errand in old @chores.errands {
    spot = (old @crowd).spot_of(badger)
    follows_on(errand, @chores.errands[badger], spot, @sites, @beat)
      and (put_down(badger, old @chores, @chores) == 0 or is_in_reach(errand, spot, @sites))
  }

  // Each site gains just what was put down there, and loses just what was picked up.
  spec badgers = range_list(0, old @crowd.strides.size)
  claim every site in 0..@sites.size {
    gain_at(site, old @chores, @chores)
      == badgers.sum(badger => brought_to(site, badger, old @chores, @chores))
  }

  // The deliveries that are counted are the loads that were laid in chambers.
  claim @deliveries - old @deliveries
    == badgers.count(badger => has_delivered(badger, old @chores, @chores, @sites))
  claim @beat == old @beat + 1 and @logbook.history == old @logbook.history + [@deliveries]

  // A wall gains polish only where a badger has had to reverse, which no leader does.
  claim every spot, was in old @wear.polish {
    rubbed = was + wear.rub * badgers.count(badger => @backed_out(badger, spot))
    if @beat % beats_per_fade == 0 {
      wear.has_faded(rubbed, @wear.polish[spot])
    } else {
      @wear.polish[spot] == rubbed
    }
  }

  claim every chain in @chains { not @is_reversing(chain.leader) }

  claim every site, way in @routes { way.lead_to(@sites[site].floor, @tunnels.exits) }

  // After any digging or filling, everyone goes by the best routes that there now are. Otherwise
  // one site's are brought up to date.
  claim every site, way in @routes {
    if old @has_new_layout or site == @beat % @sites.size { is_best(way, @tunnels, old @wear) }
  }

  count_up(edit @beat, 1)
  @finish_errands()
  @update_routes()
  @chains = traffic.advance(edit @crowd, @tunnels, @wishes(), @routes)
  @leave_wear()
  if @beat % beats_per_fade == 0 { @wear.fade() }
  @logbook.end_beat(@deliveries)
}

fn Colony.leave_wear(edit self) {
  claim every spot, was in old @wear.polish {
    @wear.polish[spot]
      == was
        + wear.rub * range_list(0, @crowd.strides.size).count(b => (old self).backed_out(b, spot))
  }

  for badger, stride in @crowd.strides {
    invariant every spot, was in old @wear.polish {
      @wear.polish[spot]
        == was + wear.rub * range_list(0, badger).count(b => (old self).backed_out(b, spot))
    }

    if @crowd.has_moved(badger) { @wear.tread(stride.from, stride.to, @is_reversing(badger)) }
  }
}

// A badger is awake, and has left this spot for one that's farther from its goal.
spec fn Colony.backed_out(self, badger: Int, spot: Int) -> Bool {
  @crowd.strides.get(badger) is some(stride)
    and stride.from == spot
    and @chores.errands.get(badger) is some(errand)
    and errand.task is not :nap(_)
    and @routes.get(errand.site) is some(way)
    and way.costs[stride.to] > way.costs[stride.from]
}

// Whether a badger has just been pushed away from where it's going.
pub fn Colony.is_reversing(self, badger: Size) -> Bool {
  require badger < @crowd.strides.size

  (errand, stride) = (@errand(badger), @crowd.strides[badger])
  costs = @routes[errand.site].costs
  errand.task is not :nap(_) and costs[stride.to] > costs[stride.from]
}

// Whether a badger has just been made to reverse, or been shoved along in its sleep.
fn Colony.is_giving_way(self, badger: Size) -> Bool {
  @is_reversing(badger) or (@errand(badger).task is :nap(_) and @crowd.has_moved(badger))
}

// The leader of the chain that has just made a badger give way.
pub fn Colony.gave_way_to(self, badger: Size) -> Size? {
  require badger < @crowd.strides.size

  if not @is_giving_way(badger) { return none }
  @chains.first_where(chain => chain.spots[2..].has(@crowd.spot_of(badger)))?.leader
}

// The latest beat's chains in which anyone gave way. The others are only queues moving along.
pub fn Colony.contested_chains(self) -> List<Chain> {
  claim every chain in result {
    @chains.has(chain) and any badger, stride in @crowd.strides {
      chain.spots[2..].has(stride.to) and @gave_way_to(badger) is not none
    }
  }

  @chains.filter(chain => chain.spots[2..].any(spot => {
    @crowd.occupants[spot] is some(badger) and @is_giving_way(badger)
  }))
}

// If a badger's way has been filled in since the latest beat, this is the best that's left.
pub fn Colony.path_of(self, badger: Size) -> List<Spot> {
  claim every k in 1..result.size { @tunnels.joins(result[k - 1], result[k]) }

  (site, start) = (@errand(badger).site, @crowd.spot_of(badger))
  path = @routes[site].path_from(start)
  if every k in 1..path.size { @tunnels.joins(path[k - 1], path[k]) } { return path }
  @best_routes_to(site).path_from(start)
}

// Word of any digging or filling gets round at once. Otherwise the sites take turns, as the scents
// change.
fn Colony.update_routes(edit self) {
  claim every site, way in @routes {
    if old @has_new_layout or site == @beat % @sites.size { is_best(way, @tunnels, @wear) }
  }

  for site in 0..@sites.size {
    if @has_new_layout or site == @beat % @sites.size { @routes[site] = @best_routes_to(site) }
  }

  @has_new_layout = false
}

// At the price of a step and its toll, the routes cost what they say, and no passage is a short
// cut.
spec fn is_best(way: Routes, tunnels: Tunnels, scent: Wear) -> Bool {
  every to in 0..spot_count {
    every from in tunnels.exits[to] {
      that_way = way.costs[to] + traffic.plain_step + scent.toll(from, to)
      if way.next[from] == to { way.costs[from] == that_way } else { way.costs[from] <= that_way }
    }
  }
}

fn Colony.best_routes_to(self, site: Size) -> Routes {
  Routes.to(
    @sites[site].floor,
    @tunnels.exits,
    (from, to) => traffic.plain_step + @wear.toll(from, to),
  )
}

fn Colony.finish_errands(edit self) {
  spec before = @chores
  for badger in 0..@crowd.strides.size {
    spec seen = range_list(0, badger)

    invariant every b in badger..@crowd.strides.size {
      @chores.errands[b] == before.errands[b] and put_down(b, before, @chores) == 0
    }

    invariant every b in 0..badger {
      (was, spot) = (before.errands[b], @crowd.spot_of(b))
      follows_on(was, @chores.errands[b], spot, @sites, @beat)
        and (put_down(b, before, @chores) == 0 or is_in_reach(was, spot, @sites))
    }

    invariant every site in 0..@sites.size {
      gain_at(site, before, @chores) == seen.sum(b => brought_to(site, b, before, @chores))
    }

    invariant @deliveries - old @deliveries
      == seen.count(b => has_delivered(b, before, @chores, @sites))

    if not @is_done(badger) { continue }
    if @errand(badger).task == :deliver { count_up(edit @deliveries, 1) }
    @chores.finish(badger, @crowd.spot_of(badger), @sites, @beat)
  }
}

// A sleeper wakes early if it's pushed out of its chamber.
fn Colony.is_done(self, badger: Size) -> Bool {
  (errand, spot) = (@errand(badger), @crowd.spot_of(badger))
  site = @sites[errand.site]
  if errand.task is :nap(until) {
    @beat >= until or not site.spots.has(spot)
  } else {
    site.floor.has(spot)
  }
}
