import random
import ../rules/helpers { at, dig_anywhere, passages_of }
import ../world_helpers { between }

fn dug_colony(seed: Int, digs: Int) -> Colony {
  var scene = Colony(seed), rng = random.new(seed)
  dig_anywhere(edit scene, edit rng, tries: digs)
  scene
}

test "a tap on the middle of any passage picks it, unless it can't be marked" {
  set_time_limit(120s)
  scene = dug_colony(each(1, 2, 3), each(0, 400))
  for passage in passages_of(scene.tunnels) {
    middle = between(passage.a, passage.b)
    expect passage_under(middle, scene) == (if scene.can_mark(passage) { passage } else { none })
  }
}

test "a tap on the meadow's path, on any spot of a chamber or in solid earth picks nothing" {
  set_time_limit(120s)
  scene = dug_colony(each(1, 2, 3), 0)
  for spot in grid.all_spots() {
    is_solid = not grid.neighbors(spot).any(other => scene.tunnels.is_open(other))
    if is_solid or grid.row_of(spot) == 0 or scene.sites.any(site => site.spots.has(spot)) {
      expect passage_under(center_of(spot), scene) is none
    } else if scene.tunnels.is_alcove(spot) {
      expect passage_under(center_of(spot), scene) == Passage(spot, scene.tunnels.exits[spot][0])
    }
  }
}

test "a shaky drag along a route picks its passages in order, and none of their side turnings" {
  set_time_limit(120s)
  var scene = dug_colony(each(1, 2), each(0, 400)), rng = random.new(1)
  scene.step()
  for way in scene.routes {
    path = way.path_from(rng.choice(scene.tunnels.open_spots()) else panic("nothing is open"))
    points = path.map(spot => center_of(spot) + shading.direction(F32(rng.float()) * 7) * 0.28)
    var tip: Spot? = none, picked = List<Passage>()
    for k in 1..points.size {
      picked.append(passages_along(edit tip, points[k - 1], points[k], scene.tunnels))
    }

    expect picked == List.filled_by(path.size - 1, k => Passage(path[k], path[k + 1]))
  }
}

test "one quick stroke picks a whole straight tunnel, and one across it picks nothing" {
  var tunnels = Tunnels(), tip: Spot? = none
  row = List.filled_by(8, k => at(20, 10 + k))
  tunnels.dig_along(row)
  for k in 0..8 { tunnels.dig(row[k], at(19 + k % 2 * 2, 10 + k)) }
  expect passages_along(edit tip, center_of(row[0]), center_of(row[7]), tunnels)
    == List.filled_by(7, k => Passage(row[k], row[k + 1]))

  plain = tunnels.without(Passage(row[3], at(21, 13))).without(Passage(row[4], at(19, 14)))
  for share in 0..=10 {
    point = center_of(row[3]).mix(center_of(row[4]), F32(share) / 10)
    tip = none
    expect passages_along(edit tip, point - vec2(0, 3), point + vec2(0, 3), plain) == []
  }
}
