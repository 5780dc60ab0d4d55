import ./helpers { along, beneath, corridor }

test "a route takes a longer way round when that's cheaper" {
  var tunnels = corridor(4)
  tunnels.dig_along([along(1), beneath(1), along(2)])
  level = Routes.to([along(3)], tunnels.exits, (_, _) => 1)
  expect level.path_from(along(0)) == [0, 1, 2, 3].map(along)

  tolled = Routes.to(
    [along(3)],
    tunnels.exits,
    (from, to) => if (from, to) == (along(1), along(2)) { 9 } else { 1 },
  )
  expect tolled.path_from(along(0)) == [along(0), along(1), beneath(1), along(2), along(3)]
  expect tolled.costs[along(0)] == 4
}

test "there's no route from solid earth" {
  routes = Routes.to([along(3)], corridor(4).exits, (_, _) => 1)
  expect routes.costs[beneath(0)] == unreachable
  expect routes.path_from(beneath(0)) == [beneath(0)]
}
