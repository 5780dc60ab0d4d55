import random
import ./burrow/walls { Walls }
import ./world_helpers {
  Seen, between, dig_elsewhere, drag_spade_through, hold_drag, opening_scene, play_beats,
  scene_in_full_view, see,
}
import ./rules/helpers { after, any_dig, at, chains_seen, passages_of }
import ./rules/routes
import ./rules/tunnels { Tunnels }
import ./scene/shapes

const frame = 1.0 / 60.0

test "a second is two beats, and a pause finishes the beat that has begun" {
  var world = World(1)
  for _ in 0..50 { world.advance(frame) }
  for _ in 0..120 { world.advance(frame, is_paused: true) }
  expect world.burrow.colony.beat == head_start + 2
  for badger, pose in world.poses {
    expect (pose.at - center_of(world.burrow.colony.crowd.spot_of(badger))).length() < 0.01
  }
}

test "badgers keep their distance between spots too" {
  set_time_limit(120s)
  var world = World(1)
  for _ in 0..200 {
    world.advance(3.0 * frame)
    for k, pose in world.poses {
      expect world.poses[..k].all(other => (other.at - pose.at).length() > 0.33)
    }
  }
}

test "a badger walks nose first, and is pushed back tail first" {
  var world = World(1)
  for _ in 0..29 { world.advance(frame) }
  for badger, stride in world.burrow.colony.crowd.strides {
    if stride.from == stride.to { continue }
    travel = center_of(stride.to) - center_of(stride.from)
    expect (travel.x * world.poses[badger].facing < 0) == world.burrow.colony.is_reversing(badger)
  }
}

test "the view drifts to the badger that's followed" {
  var world = World(1)
  world.camera.resize(600.0, 400.0)
  badger = world.poses.find_where(pose => (pose.at - shading.vec2(45, 18)).length() < 6)
    else panic("nobody is there")
  expect world.badger_at(world.poses[badger].at) == badger
  expect world.badger_at(shading.vec2(30, -6)) is none
  world.follow(badger)
  for _ in 0..300 { world.advance(frame, is_paused: true) }
  expect (world.camera.point_under(300.0, 200.0) - world.poses[badger].at).length() < 0.05
}

test "asking for a step in the middle of one skips nothing" {
  var world = World(1)
  world.begin_beat()
  world.advance(frame, is_paused: true)
  world.begin_beat()
  expect world.burrow.colony.beat == head_start + 1
}

test "the view keeps up with the ring to each edge, and all that it digs joins the burrow" {
  set_time_limit(120s)
  var world = World(1)
  world.camera.resize(390.0, 600.0)
  world.camera.zoom_by(each(1.0, 100.0))
  world.dig_by_ring(:down)
  expect not world.burrow.has_been_dug

  for heading in [Heading.down, :left, :up, :right] {
    for _ in 0..70 {
      world.dig_by_ring(heading)
      expect world.ring_in_view() is some(spot) and world.burrow.colony.tunnels.is_open(spot)
    }
  }

  world.begin_beat()
  costs = world.burrow.colony.routes[0].costs
  expect world.burrow.colony.tunnels.open_spots().all(spot => costs[spot] < routes.unreachable)
}

test "the ring can mark every passage that the pointer can, and unmark it" {
  set_time_limit(120s)
  var world = scene_in_full_view()
  passages = passages_of(world.burrow.colony.tunnels)
  for expected in [passages.filter(passage => world.burrow.colony.can_mark(passage)), []] {
    for passage in passages {
      world.ring_spot = passage.b
      heading = Heading.all.first_where(way => spot_toward(passage.b, way) == passage.a)
      world.mark_by_ring(heading else panic("no key goes that way"))
    }

    expect world.burrow.marks.waiting == expected
  }
}

// ## The heap

test "a drag that fills the heap digs no further, and then nor does a tap or the ring" {
  var world = opening_scene()
  dig_elsewhere(edit world, until: 198)
  drag_spade_through(edit world, [at(12, 16), at(17, 16)])
  expect world.burrow.colony.heap == 200
  expect world.burrow.colony.tunnels.is_alcove(at(14, 16))
    and not world.burrow.colony.tunnels.is_open(at(15, 16))

  full = copy world.burrow.colony.tunnels
  world.tap(:spade, center_of(at(15, 16)))
  for heading in Heading.all { world.dig_by_ring(heading) }
  expect world.burrow.colony.tunnels == full
}

test "the outline is just what a tap then digs, however little room the heap has" {
  set_time_limit(120s)
  var nearly_full = opening_scene(), rng = random.new(1)
  dig_elsewhere(edit nearly_full, until: each(0, 198, 199, 200))
  for _ in 0..60 {
    var world = copy nearly_full
    point = shading.vec2(F32(rng.float()) * 66, F32(rng.float()) * 36)
    world.hover(:spade, point)
    :would_dig(path) = copy world.hint else panic("there's no outline")
    world.tap(:spade, point)
    expect world.burrow.colony.heap - nearly_full.burrow.colony.heap == max(path.size - 1, 0)
    for k in 1..path.size {
      expect world.burrow.colony.tunnels.joins(path[k - 1], path[k])
    }
  }
}

// ## Ribbons

// A frame at the usual pace, in a hurry, in a hurry on a slow device, and at its very longest.
const frames = [frame, 4.0 * frame, 0.21, 0.97]

fn ribbon_at(pieces: [pushes.Link], point: Vec2) -> F32 {
  pieces.map(piece => piece.color_at(point, 0).a).max() else 0
}

test "a chain has an unbroken ribbon if anyone in it is backing up or asleep, and otherwise none" {
  set_time_limit(240s)
  (seed, seconds) = (each(1, 3, 4), frames[each(0..4)])
  var world = World(seed), rng = random.new(seed), joined = 0, plain = 0
  for _ in 0..12 {
    world.burrow.dig(any_dig(world.burrow.colony.tunnels, edit rng))

    // By late in a beat, its ribbons have faded in and the last beat's have gone.
    beat = world.burrow.colony.beat
    while world.burrow.colony.beat == beat or world.phase < 0.7 { world.advance(seconds) }

    (scene, pieces) = (world.burrow.colony, world.pushes.links.values())
    for line in chains_seen(scene) {
      has_ribbon = line.any(b => scene.is_reversing(b) or scene.errand(b).task is :nap(_))
      for k in 1..line.size {
        bend = center_of(scene.crowd.spot_of(line[k - 1]))
        if not has_ribbon {
          plain += 1
          expect ribbon_at(pieces, bend) == 0
          continue
        }

        joined += 1
        for badger in line[k - 1..k + 1] {
          for step in 0..5 {
            expect ribbon_at(pieces, bend.mix(world.poses[badger].at, F32(step) / 5)) > 0.3
          }
        }
      }
    }
  }

  expect joined > 300 and plain > 100
}

test "ribbons keep off the walls and out of the earth, as they fade and at any pace" {
  set_time_limit(240s)
  (seed, seconds) = (each(1, 3), frames[each(0..4)])
  var world = World(seed), rng = random.new(seed), tinted = 0
  for _ in 0..40 {
    world.burrow.dig(any_dig(world.burrow.colony.tunnels, edit rng))
    for _ in 0..1 + rng.below(4) { world.advance(seconds) }

    tunnels = world.burrow.colony.tunnels
    passages = tunnels.open_spots()
      .flat_map(spot => tunnels.exits[spot]
        .filter(to => to > spot)
        .map(to => land.ends_of([spot, to])))
    for piece in world.pushes.links.values() {
      near = passages.filter(((from, _)) => (from - piece.from).length_squared() < 16)
      for _ in 0..20 {
        offset = shading.vec2(F32(rng.float()) - 0.5, F32(rng.float()) - 0.5)
        point = piece.from.mix(piece.to, F32(rng.float())) + offset
        if piece.color_at(point, 0).a == 0 { continue }
        tinted += 1
        expect near.any(((from, to)) => shapes.stroke(point, from, to, land.tunnel_radius) < 0)
      }
    }
  }

  expect tinted > 5000
}

test "no ribbon or badger is left in a passage that closes behind it" {
  set_time_limit(240s)
  var world = opening_scene(), checked = 0
  seconds = frames[each(0..3)]
  dig_elsewhere(edit world, until: 200)
  for _ in 0..6 {
    // These have to wait for their badgers, and so close while their ribbons are still fading.
    passages = world.burrow.colony.contested_chains()
      .map(chain => Passage(chain.spots[chain.spots.size - 2], chain.spots[chain.spots.size - 1]))
    for passage in passages.filter(p => not world.burrow.marks.waiting.has(p)) {
      world.toggle_mark(passage)
    }

    beat = world.burrow.colony.beat
    while world.burrow.colony.beat < beat + 2 {
      world.advance(seconds)
      for passage in passages.filter(p => not world.burrow.colony.tunnels.has(p)) {
        middle = between(passage.a, passage.b)
        expect ribbon_at(world.pushes.links.values(), middle) < 0.05
        expect world.poses.all(pose => (pose.at - middle).length() > 0.15)
        checked += 1
      }
    }
  }

  expect checked > 20
}

// ## Undoing

test "a step of the ring is one stroke, even if it has to dig its way out to the ring" {
  var world = scene_in_full_view()
  world.ring_spot = at(14, 16)
  for _ in 0..2 { world.dig_by_ring(:down) }
  expect world.burrow.colony.heap == 4
  for barrows in [3, 0] {
    world.undo()
    expect world.burrow.colony.heap == barrows
  }
}

// Makes any kind of stroke, in a part of the hill that's small enough for them to meet.
fn stroke_at_random(edit world: World, edit rng: random.Rng) {
  spots = List.filled_by(3, _ => at(rng.below(14), 10 + rng.below(16)))
  points = spots.map(center_of)
  heading = Heading.all[rng.below(6)]
  world.ring_spot = spots[0]
  match rng.below(13) {
    0 | 1 => world.tap(:spade, points[0])
    2 | 3 => drag_spade_through(edit world, spots[..2])
    4 | 5 => world.tap(:trowel, points[0])
    6..=9 => {
      hold_drag(edit world, :trowel, spots)
      world.let_go(points[2])
    }
    10 => world.dig_by_ring(heading)
    11 => world.mark_by_ring(heading)
    else => world.clear_marks()
  }
}

// These numbers were taken before there was an Undo.
test "a burrow in which Undo is never pressed plays just as it did" {
  set_time_limit(120s)
  var world = scene_in_full_view(), rng = random.new(1), waited = 0
  for _ in 0..300 {
    stroke_at_random(edit world, edit rng)
    world.advance(0.5)
    waited += world.burrow.marks.waiting.size
  }

  scene = world.burrow.colony
  places = scene.crowd.strides.sum(stride => stride.to)
  expect (scene.deliveries, scene.wear.polish.sum(), places, scene.heap, waited)
    == (1421, 14481370, 293498, 78, 1679)
}

test "with no beat in between, each press leaves things just as they were before its stroke" {
  set_time_limit(240s)
  (seed, barrows) = (each(1, 2), each(0, 195))
  var world = scene_in_full_view(), rng = random.new(seed), undone = 0
  dig_elsewhere(edit world, until: barrows)
  for _ in 0..10 {
    world.advance(1.0)
    var earlier = List<Seen>()
    for _ in 0..30 {
      if rng.chance(0.4) and earlier.pop() is some(before) {
        world.undo()
        expect see(world) == before
        undone += 1
        continue
      }

      before = see(world)
      stroke_at_random(edit world, edit rng)
      if see(world) != before { earlier.push(before) }
    }
  }

  expect undone > 60
}

fn forget_strokes(edit world: World) { world.burrow = Burrow(world.burrow.colony) }

test "with beats in between, undoing every stroke still leads back to the burrow as it was" {
  set_time_limit(240s)
  (seed, barrows) = (each(1, 2, 3), each(0, 195))
  var world = scene_in_full_view(), rng = random.new(seed), waits = 0
  dig_elsewhere(edit world, until: barrows)
  forget_strokes(edit world)
  first = see(world)
  for _ in 0..3 {
    while world.burrow.history.size < 20 {
      if rng.chance(0.2) and world.burrow.history.size > 1 { world.undo() }
      stroke_at_random(edit world, edit rng)
      world.advance(rng.float() * 2.0)
    }

    while world.burrow.can_undo() {
      world.undo()
      if world.burrow.rewind is not none { waits += 1 }
      world.advance(rng.float() / 2.0)
    }

    for _ in 0..200 {
      if world.burrow.rewind is not none { world.advance(0.5) }
    }

    expect see(world) == first
  }

  // Little can be dug with the heap nearly full, so few undos have to wait there.
  expect waits > (if barrows == 0 { 5 } else { 0 })
}

test "a passage that stays closed through an undo keeps its wall" {
  var world = opening_scene()
  door = Passage(at(13, 28), at(14, 29))
  drag_spade_through(edit world, [at(7, 23), at(9, 23)])
  world.advance(0.01)
  while not world.burrow.colony.has_badger_in(door) { world.advance(0.5) }
  world.toggle_mark(door)
  world.toggle_mark(Passage(at(0, 4), at(1, 4)))
  while world.burrow.colony.tunnels.has(door) { world.advance(0.5) }
  walls = copy world.burrow.walls
  world.undo()
  expect world.burrow.walls == walls
    and walls != Walls()
    and not world.burrow.colony.tunnels.has(door)
}

fn undo_a_room_with_a_badger() -> World {
  var world = opening_scene()
  world.tap(:spade, center_of(at(8, 23)))
  drag_spade_through(edit world, [at(12, 16), at(13, 16)])
  world.advance(0.5)
  world.undo()
  expect world.burrow.rewind is not none
  world
}

fn drawing_of(walls: Walls, scene: Colony) -> List<strokes.Stroke> {
  rammed_earth.strokes_of(walls, scene.tunnels, scene.sites, Sky(0))
}

test "a passage that a later stroke closed while an undo waited keeps its wall" {
  var world = undo_a_room_with_a_badger()
  drag_spade_through(edit world, [at(8, 23), at(8, 24), at(7, 24)])
  world.toggle_mark(Passage(at(8, 23), at(8, 24)))
  walls = copy world.burrow.walls
  while world.burrow.rewind is not none { world.advance(0.5) }
  (kept, drawn) =
    (drawing_of(walls, world.burrow.colony), drawing_of(world.burrow.walls, world.burrow.colony))
  expect walls != Walls() and kept.size > 0
  expect kept.all(wall => drawn.has(wall))
}

test "an undo that can't finish leaves the badgers to play as they would without it" {
  var world = undo_a_room_with_a_badger()
  drag_spade_through(edit world, [at(13, 16), at(14, 16)])
  world.advance(2.0)
  plain = after(60, world.burrow.colony)
  play_beats(edit world, 60)
  expect world.burrow.rewind is not none and world.burrow.colony.crowd == plain.crowd
}

type Redrawing = one_sweep | small_moves | backward | ring

test "however the spade goes through what an undo has yet to fill in, it stays" {
  set_time_limit(240s)
  (way, is_heap_full) = (each(Redrawing.all), each(false, true))
  var world = scene_in_full_view()
  drag_spade_through(edit world, [at(12, 22), at(17, 25)])
  world.advance(2.0)
  world.undo()
  if is_heap_full { dig_elsewhere(edit world, until: 200) }
  crossed = copy world.burrow.marks.waiting
  expect crossed.size > 1

  // The undone shaft goes down from its mouth, and so do its spots' numbers.
  spots = [at(12, 22)] + crossed.map(passage => passage.b).sorted()
  points = spots.map(center_of)
  match way {
    :one_sweep => drag_spade_through(edit world, spots)
    :backward => drag_spade_through(edit world, spots.reversed())
    :small_moves => {
      world.begin_drag(:spade, 1)
      for k in 0..10 * (points.size - 1) {
        (from, to, share) = (points[k / 10], points[k / 10 + 1], F32(k % 10) / 10)
        world.move_drag(from.mix(to, share), from.mix(to, share + 0.1))
      }

      world.let_go(points[points.size - 1])
    }
    :ring => for passage in crossed {
      world.ring_spot = passage.b
      heading = Heading.all.first_where(next => spot_toward(passage.b, next) == passage.a)
      world.dig_by_ring(heading else panic("no key goes that way"))
    }
  }

  expect world.burrow.marks.waiting == []
  world.advance(20.0)
  expect crossed.all(passage => world.burrow.colony.tunnels.has(passage))
}
