import random
import ./helpers { at, can_be_parted, cuts_off_a_tunnel, passages_of }

test "a tour finds the same flaws as the plain model, while a burrow is dug and filled at random" {
  set_time_limit(240s)
  seed = each(0..4)
  layout.Layout { tunnels: first, sites } = layout.old_burrow(seed)
  var tunnels = first, rng = random.new(seed), seen = List<Flaw?>()
  for _ in 0..250 {
    from = rng.choice(tunnels.open_spots()) else panic("nothing is open")
    if rng.chance(0.4) {
      tunnels.dig(from, rng.choice(grid.neighbors(from)) else from)
    }

    passage = rng.choice(passages_of(tunnels)) else panic("there are no passages")
    is_inside = sites.any(site => site.spots.has(passage.a) and site.spots.has(passage.b))
    if is_inside or grid.row_of(passage.b) == 0 { continue }

    trial = tunnels.without(passage)
    expected: Flaw? = if cuts_off_a_tunnel(trial) {
      :cut_off
    } else if can_be_parted(sites, trial) {
      :one_way_in
    } else {
      none
    }

    expect flaw_in(trial, sites) == expected
    expect expected != :cut_off or Tour(tunnels).bottlenecks().has(passage)
    seen.push(expected)
    if expected is none { tunnels = trial }
  }

  expect [none, some(Flaw.cut_off), some(Flaw.one_way_in)].all(
    flaw => seen.count(found => found == flaw) > 10
  )
}

test "a haystack has two ways in if one comes up under its middle, but not under its near end" {
  layout.Layout { tunnels: first, sites } = layout.old_burrow(2)
  (column, expected) = each((7, none), (8, none), (9, some(Flaw.one_way_in)))
  var tunnels = first.without(Passage(at(0, 4), at(1, 4)))
  tunnels.dig_along(List.filled_by(column - 3, k => at(1, 4 + k)) + [at(0, column)])
  expect flaw_in(tunnels, sites) == expected
  expect can_be_parted(sites, tunnels) == (expected is not none)
}
