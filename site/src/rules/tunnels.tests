import ./grid { spot_at }
import ./helpers { along, beneath, corridor }

test "a passage is dug once, and only between neighbors" {
  var tunnels = Tunnels()
  (here, next, far) = (spot_at(4, 4), spot_at(5, 4), spot_at(7, 4))
  expect tunnels.dig(here, next)
  expect not tunnels.dig(next, here)
  expect not tunnels.dig(next, far)
  expect tunnels.joins(next, here) and tunnels.is_alcove(next)
  expect not tunnels.is_open(far)
}

test "filling a passage in leaves the tunnels as they were before it was dug" {
  var tunnels = corridor(5)
  tunnels.dig(along(2), beneath(2))
  expect tunnels.passage_count() == 5
  expect tunnels.without(Passage(beneath(2), along(2))) == corridor(5)
}
