import random
import ../rules/colony { Colony }
import ../rules/helpers { dig_anywhere, passages_of }
import ./shapes

fn is_walled(point: Vec2, walls: [Stroke]) -> Bool {
  walls.any(wall => shapes.stroke(point, wall.from, wall.to, wall.radius) < 0)
}

fn point_along(passage: tunnels.Passage, share: F32) -> Vec2 {
  center_of(passage.a).mix(center_of(passage.b), share)
}

test "a wall lies across each closed passage between open spots, and none is in an open one's way" {
  set_time_limit(120s)
  seed = each(1, 2, 3)
  var scene = Colony(seed)
  var rng = random.new(seed)
  var walls = Walls()
  var closed = List<tunnels.Passage>()
  for _ in 0..600 {
    dig_anywhere(edit scene, edit rng)
    passage = rng.choice(passages_of(scene.tunnels)) else panic("there are no passages")
    if scene.fill(passage) {
      walls.add([passage], scene.tunnels)
      closed.push(passage)
    }
  }

  (tunnels, drawn) = (scene.tunnels, strokes_of(walls, scene.tunnels, scene.sites, Sky(0)))
  closed.retain(gap => tunnels.is_open(gap.a) and tunnels.is_open(gap.b) and not tunnels.has(gap))
  expect closed.size > 30
  for passage in closed {
    across = (center_of(passage.b) - center_of(passage.a)).perpendicular() * 0.1
    for k in -1..=1 {
      expect is_walled(point_along(passage, 0.5) + across * F32(k), drawn)
    }
  }

  for passage in passages_of(tunnels) {
    for k in 0..=4 {
      expect not is_walled(point_along(passage, F32(k) / 4), drawn)
    }
  }
}
