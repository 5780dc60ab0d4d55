import ./grid { spot_at }

test "a passage is dug once, and only between neighbors" {
  var tunnels = Tunnels()
  (here, next, far) = (spot_at(4, 4), spot_at(5, 4), spot_at(7, 4))
  expect tunnels.dig(here, next)
  expect not tunnels.dig(next, here)
  expect not tunnels.dig(next, far)
  expect tunnels.joins(next, here) and tunnels.is_alcove(next)
  expect not tunnels.is_open(far)
}
