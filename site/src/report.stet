// What the page says about the colony, in numbers and words.
import ./rules/colony { Colony, Obstacle, beats_per_second }
import ./rules/errands { Task }
import ./rules/logbook { beats_per_entry }
import ./rules/marks { Marks }
import ./rules/straw

pub data StrawCount { in_stacks: Int, carried: Int, in_beds: Int }

pub fn StrawCount.total(self) -> Int { @in_stacks + @carried + @in_beds }

pub fn count_straw(colony: Colony) -> StrawCount {
  claim result.total() == straw.supply
  claim result.carried == colony.chores.straw.loads.sum()
  claim result.in_stacks == range_list(0, colony.sites.size).sum(site => stacked_at(site, colony))

  piles = colony.chores.straw
  var in_stacks = 0, in_beds = 0
  for site, fresh in piles.fresh {
    invariant in_stacks + in_beds == piles.fresh[..site].sum()
    invariant in_stacks == range_list(0, site).sum(k => stacked_at(k, colony))

    if colony.sites[site].kind == :haystack { in_stacks += fresh } else { in_beds += fresh }
  }

  StrawCount { in_stacks, carried: piles.loads.sum(), in_beds: in_beds + piles.musty.sum() }
}

spec fn stacked_at(site: Int, colony: Colony) -> Int {
  piles = colony.chores.straw
  if colony.sites.get(site)?.kind == :haystack { piles.fresh[site] + piles.musty[site] } else { 0 }
}

// For each entry in the logbook but the first minute's 12, how many loads were delivered in the
// minute before it.
pub fn delivery_rates(colony: Colony) -> List<Int> {
  spec book = colony.logbook
  claim result.size == max(book.entries.size - 12, 0)
  claim every k, rate in result {
    rate
      == book.history[book.beat_of(k + 12)]
        - book.history[book.beat_of(k + 12) - 60 * beats_per_second]
  }

  (log, minute) = (colony.logbook.entries, 60 * beats_per_second / beats_per_entry)
  List.filled_by(max(log.size - minute, 0), k => Int(log[k + minute]) - log[k])
}

pub fn count_reversing(colony: Colony) -> Int {
  List
    .filled_by(colony.crowd.strides.size, badger => badger)
    .count(badger => colony.is_reversing(badger))
}

const given_names = "Alder Barley Bramble Bryony Clover Comfrey Conker Dock Fennel Hazel Hob Juniper Madder Mallow Nettle Pippin Rowan Sedge Sorrel Tansy Teasel Vetch Woad Yarrow"

const family_names =
  "Brock Claypaw Deepdelve Grizzle Longsnout Mossback Oakroot Shuffle Stripe Trundle"

pub fn name_of(badger: Size) -> Text {
  (given, family) = (given_names.split(' ').list(), family_names.split(' ').list())
  "{given[badger % given.size]} {family[badger / given.size % family.size]}"
}

table words_for(task: Task) -> Str {
  :fetch   => "Going for straw"
  :deliver => "Hauling fresh straw"
  :air_out => "Taking old bedding up to air"
  :nap(_)  => "Napping"
}

pub fn describe(colony: Colony, badger: Size) -> Text {
  errand = colony.errand(badger)
  doing = "{words_for(errand.task)} for {(colony.beat - errand.since) / beats_per_second} s."
  if colony.gave_way_to(badger) is some(leader) {
    how = if errand.task is :nap(_) { "Shoved along" } else { "Backing up" }
    return "{doing} {how} for {name_of(leader)}."
  }

  match colony.pecking_order().find(badger) {
    none => doing
    some(0) => "{doing} Nobody has tried longer, so everyone gives way."
    some(ahead) => "{doing} Gives way to {ahead.with_noun("other", "others")}."
  }
}

table reason_for(obstacle: Obstacle) -> Str {
  :flaw(:cut_off)    => "That would cut off a tunnel."
  :flaw(:one_way_in) => "Chambers and haystacks need two ways in."
  :no_earth          => "No earth on the heap."
  :badger            => "A badger is in the way."
}

// Why the oldest mark is waiting.
pub fn holdup(marks: Marks, colony: Colony) -> Text? {
  reason_for(try colony.obstacle_to(try marks.waiting.first()))
}
