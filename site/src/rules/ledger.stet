// The rules of a beat's errands and straw, as an onlooker would judge them from the chores before
// and after. None of this runs. The claims on `Colony.step` are written in these terms. Chores are
// done before anyone moves, so a `spot` here is where the badger began the beat.
import ./errands { Chores, Errand }
import ./grid { Spot }
import ./layout { Site }

// ## Errands

pub spec fn is_over(errand: Errand, spot: Spot, sites: [Site], beat: Int) -> Bool {
  sites.get(errand.site) is some(site) and match errand.task {
    :nap(until) => until <= beat or not site.spots.has(spot)
    else => site.floor.has(spot)
  }
}

// An errand lasts until it's over, and the next is timed from then. Whoever is awake still has
// somewhere to go.
pub spec fn follows_on(was: Errand, now: Errand, spot: Spot, sites: [Site], beat: Int) -> Bool {
  (if is_over(was, spot, sites, beat) { now.since == beat } else { now == was })
    and (now.task is :nap(_) or not is_over(now, spot, sites, beat))
    and naps_fairly(was, now)
}

// A nap is earned by a delivery, is taken in that chamber, and lasts 35 seconds at most.
spec fn naps_fairly(was: Errand, now: Errand) -> Bool {
  if now != was and now.task is :nap(until) {
    was.task == :deliver and now.site == was.site and until <= now.since + 70
  }
}

// ## Straw

// A badger has to stand on its site's floor to touch the straw there. One that's waking may be
// anywhere in its chamber.
pub spec fn is_in_reach(errand: Errand, spot: Spot, sites: [Site]) -> Bool {
  sites.get(errand.site) is some(site)
    and if errand.task is :nap(_) { site.spots.has(spot) } else { site.floor.has(spot) }
}

// What a badger has taken off its back, which is negative if it picked some up.
pub spec fn put_down(badger: Int, before: Chores, after: Chores) -> Int {
  Int(before.straw.loads.get(badger) else 0) - (after.straw.loads.get(badger) else 0)
}

// The same, but only if its errand was at this site.
pub spec fn brought_to(site: Int, badger: Int, before: Chores, after: Chores) -> Int {
  if before.errands.get(badger) is some(errand) and errand.site == site {
    put_down(badger, before, after)
  } else {
    0
  }
}

pub spec fn gain_at(site: Int, before: Chores, after: Chores) -> Int {
  kept_at(site, after) - kept_at(site, before)
}

spec fn kept_at(site: Int, chores: Chores) -> Int {
  Int(chores.straw.fresh.get(site) else 0) + (chores.straw.musty.get(site) else 0)
}

// A badger had a load, and has laid all of it in a chamber.
pub spec fn has_delivered(badger: Int, before: Chores, after: Chores, sites: [Site]) -> Bool {
  before.errands.get(badger) is some(errand)
    and sites.get(errand.site)?.kind == :chamber
    and put_down(badger, before, after) > 0
    and after.straw.loads.get(badger) == 0
}
