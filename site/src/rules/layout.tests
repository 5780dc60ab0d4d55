import ./routes { unreachable }

test "a burrow has haystacks in the meadow, and chambers and side rooms below" {
  burrow = old_burrow(each(0..20))
  for site in burrow.sites {
    expect site.spots.all(spot => (row_of(spot) == 0) == (site.kind == :haystack))
  }

  site_spots = burrow.sites.flat_map(site => site.spots)
  expect Set.of(site_spots).size == site_spots.size
  expect burrow.sites.count(site => site.kind == :haystack) == 7
  expect burrow.sites.count(site => site.kind == :chamber) >= 20
  expect burrow.tunnels.exits.count(exits => exits.size == 1) >= side_room_count
}

// If one spot could cut a chamber off, a full chamber would keep out the badger at its door.
fn expect_two_ways_everywhere(burrow: Layout) {
  for blocked in 0..spot_count {
    if burrow.tunnels.exits[blocked].size < 3 { continue }
    goals = burrow.sites[0].spots.filter(spot => spot != blocked)
    routes = Routes.to(goals[..1], burrow.tunnels.exits, (_, to) => if to == blocked {
      unreachable
    } else {
      1
    })

    expect burrow.sites.all(site => site.spots.all(spot => routes.costs[spot] < unreachable))
  }
}

test "no one spot cuts any site off from the rest" {
  set_time_limit(120s)
  expect_two_ways_everywhere(old_burrow(each(0..20)))
}

test "no one spot cuts a site off where a chamber's two tunnels would both like the same door" {
  expect_two_ways_everywhere(old_burrow(each(93, 301, 307, 335, 337, 421, 624, 932, 967)))
}

test "no one spot cuts a site off where two tunnels would have had to cross" {
  expect_two_ways_everywhere(old_burrow(3584))
}
