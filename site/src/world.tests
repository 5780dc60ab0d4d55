// The clock, and what glides by it from beat to beat.
import random
import ./rules/helpers { any_dig, chains_seen }
import ./scene/shapes
import ./world_helpers { between, dig_elsewhere, opening_scene }

const frame = 1.0 / 60.0

test "a second is two beats, and a pause finishes the beat that has begun" {
  var world = World(1)
  for _ in 0..50 { world.advance(frame) }
  for _ in 0..120 { world.advance(frame, is_paused: true) }
  expect world.burrow.colony.beat == head_start + 2
  for badger, pose in world.poses {
    expect (pose.at - center_of(world.burrow.colony.crowd.spot_of(badger))).length() < 0.01
  }
}

test "badgers keep their distance between spots too" {
  set_time_limit(120s)
  var world = World(1)
  for _ in 0..200 {
    world.advance(3.0 * frame)
    for k, pose in world.poses {
      expect world.poses[..k].all(other => (other.at - pose.at).length() > 0.33)
    }
  }
}

test "a badger walks nose first, and is pushed back tail first" {
  var world = World(1)
  for _ in 0..29 { world.advance(frame) }
  for badger, stride in world.burrow.colony.crowd.strides {
    if stride.from == stride.to { continue }
    travel = center_of(stride.to) - center_of(stride.from)
    expect (travel.x * world.poses[badger].facing < 0) == world.burrow.colony.is_reversing(badger)
  }
}

test "asking for a step in the middle of one skips nothing" {
  var world = World(1)
  world.begin_beat()
  world.advance(frame, is_paused: true)
  world.begin_beat()
  expect world.burrow.colony.beat == head_start + 1
}

// ## Ribbons

// A frame at the usual pace, in a hurry, in a hurry on a slow device, and at its very longest.
const frames = [frame, 4.0 * frame, 0.21, 0.97]

fn ribbon_at(pieces: [pushes.Link], point: Vec2) -> F32 {
  pieces.map(piece => piece.color_at(point, 0).a).max() else 0
}

test "a chain has an unbroken ribbon if anyone in it is backing up or asleep, and otherwise none" {
  set_time_limit(240s)
  (seed, seconds) = (each(1, 3, 4), frames[each(0..4)])
  var world = World(seed), rng = random.new(seed), joined = 0, plain = 0
  for _ in 0..12 {
    world.burrow.dig(any_dig(world.burrow.colony.tunnels, edit rng))

    // By late in a beat, its ribbons have faded in and the last beat's have gone.
    beat = world.burrow.colony.beat
    while world.burrow.colony.beat == beat or world.phase < 0.7 { world.advance(seconds) }

    (scene, pieces) = (world.burrow.colony, world.pushes.links.values())
    for line in chains_seen(scene) {
      has_ribbon = line.any(b => scene.is_reversing(b) or scene.errand(b).task is :nap(_))
      for k in 1..line.size {
        bend = center_of(scene.crowd.spot_of(line[k - 1]))
        if not has_ribbon {
          plain += 1
          expect ribbon_at(pieces, bend) == 0
          continue
        }

        joined += 1
        for badger in line[k - 1..k + 1] {
          for step in 0..5 {
            expect ribbon_at(pieces, bend.mix(world.poses[badger].at, F32(step) / 5)) > 0.3
          }
        }
      }
    }
  }

  expect joined > 300 and plain > 100
}

test "ribbons keep off the walls and out of the earth, as they fade and at any pace" {
  set_time_limit(240s)
  (seed, seconds) = (each(1, 3), frames[each(0..4)])
  var world = World(seed), rng = random.new(seed), tinted = 0
  for _ in 0..40 {
    world.burrow.dig(any_dig(world.burrow.colony.tunnels, edit rng))
    for _ in 0..1 + rng.below(4) { world.advance(seconds) }

    tunnels = world.burrow.colony.tunnels
    passages = tunnels.open_spots()
      .flat_map(spot => tunnels.exits[spot]
        .filter(to => to > spot)
        .map(to => land.ends_of([spot, to])))
    for piece in world.pushes.links.values() {
      near = passages.filter(((from, _)) => (from - piece.from).length_squared() < 16)
      for _ in 0..20 {
        offset = shading.vec2(F32(rng.float()) - 0.5, F32(rng.float()) - 0.5)
        point = piece.from.mix(piece.to, F32(rng.float())) + offset
        if piece.color_at(point, 0).a == 0 { continue }
        tinted += 1
        expect near.any(((from, to)) => shapes.stroke(point, from, to, land.tunnel_radius) < 0)
      }
    }
  }

  expect tinted > 5000
}

test "no ribbon or badger is left in a passage that closes behind it" {
  set_time_limit(240s)
  var world = opening_scene(), checked = 0
  seconds = frames[each(0..3)]
  dig_elsewhere(edit world, until: 200)
  for _ in 0..6 {
    // These have to wait for their badgers, and so close while their ribbons are still fading.
    passages = world.burrow.colony.contested_chains()
      .map(chain => Passage(chain.spots[chain.spots.size - 2], chain.spots[chain.spots.size - 1]))
    for passage in passages.filter(p => not world.burrow.marks.waiting.has(p)) {
      world.toggle_mark(passage)
    }

    beat = world.burrow.colony.beat
    while world.burrow.colony.beat < beat + 2 {
      world.advance(seconds)
      for passage in passages.filter(p => not world.burrow.colony.tunnels.has(p)) {
        middle = between(passage.a, passage.b)
        expect ribbon_at(world.pushes.links.values(), middle) < 0.05
        expect world.poses.all(pose => (pose.at - middle).length() > 0.15)
        checked += 1
      }
    }
  }

  expect checked > 20
}

// ## For tests elsewhere, which can't reach inside a World

pub fn put_ring_at(edit world: World, spot: Spot) { world.ring_spot = spot }

// Puts the ring at one end of a passage, and returns the heading that goes through it.
pub fn aim_ring(edit world: World, passage: Passage) -> Heading {
  world.ring_spot = passage.b
  Heading.all.first_where(way => spot_toward(passage.b, way) == passage.a)
    else panic("no key goes that way")
}

pub fn forget_strokes(edit world: World) { world.burrow = Burrow(world.burrow.colony) }
