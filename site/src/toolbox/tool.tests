import random
import ../world_helpers { dig_elsewhere, opening_scene }

test "the outline is just what a tap then digs, however little room the heap has" {
  set_time_limit(120s)
  var nearly_full = opening_scene(), rng = random.new(1)
  dig_elsewhere(edit nearly_full, until: each(0, 198, 199, 200))
  for _ in 0..60 {
    var world = copy nearly_full
    point = shading.vec2(F32(rng.float()) * 66, F32(rng.float()) * 36)
    world.hover(:spade, point)
    :would_dig(path) = copy world.hint else panic("there's no outline")
    world.tap(:spade, point)
    expect world.burrow.colony.heap - nearly_full.burrow.colony.heap == max(path.size - 1, 0)
    for k in 1..path.size {
      expect world.burrow.colony.tunnels.joins(path[k - 1], path[k])
    }
  }
}
