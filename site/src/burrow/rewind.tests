import random
import ../rules/helpers {
  after, any_dig, at, can_be_parted, cuts_off_a_tunnel, door_of, passages_of,
}
import ./burrow { Burrow }

fn lived_in(seed: Int = 2, beats: Int = 600) -> Burrow { Burrow(after(beats, Colony(seed))) }

fn Burrow.play_until(edit self, is_over: fn(Burrow) -> Bool) {
  for _ in 0..100 {
    if is_over(self) { return }
    @play_beat()
  }

  panic("it never came about")
}

fn Burrow.is_back_at(self, earlier: Burrow) -> Bool {
  @rewind is none
    and (@colony.tunnels, @colony.heap) == (earlier.colony.tunnels, earlier.colony.heap)
    and @marks.waiting == earlier.marks.waiting
}

test "a mark that a dig let close is open and waiting again, even if it closed beats later" {
  var scene = lived_in()
  door = door_of(at(34, 34), scene.colony)
  scene.toggle_mark(door)
  before = copy scene
  scene.as_stroke((edit it) => it.dig([at(7, 23), at(8, 23)]))
  scene.play_until(it => it.colony.beat == 603)
  expect scene.colony.tunnels.is_open(at(8, 23))
  expect not scene.colony.tunnels.has(door) and scene.colony.heap == 0

  scene.undo()
  expect scene.is_back_at(before) and scene.marks.waiting == [door]
}

test "a mark that has closed by itself stays closed through an undo, though an older one now could" {
  var scene = lived_in()
  scene.dig([at(12, 16), at(13, 16)])

  // Of these two rooms, Hazel's is the first to be left, and takes the only barrow.
  later = after(3, scene.colony)
  slow = scene.colony.tunnels.open_spots().first_where(spot => {
    scene.colony.tunnels.is_alcove(spot)
      and spot > at(2, 0)
      and scene.colony.crowd.occupants[spot] is some(badger)
      and later.crowd.spot_of(badger) == spot
  })

  rooms = [slow else panic("nobody stays"), at(34, 34)].map(room => door_of(room, scene.colony))
  for room in rooms { scene.toggle_mark(room) }
  entrance = Passage(at(0, 4), at(1, 4))
  scene.as_stroke((edit it) => it.toggle_mark(entrance))
  scene.play_until(it => it.colony.heap == 0 and not it.colony.has_badger_in(rooms[0]))
  expect scene.marks.waiting == [rooms[0], entrance]
  tunnels = copy scene.colony.tunnels
  scene.undo()
  expect scene.rewind is none
  expect scene.marks.waiting == [rooms[0]] and scene.colony.tunnels == tunnels
}

test "a room that a badger has entered stays, with a mark, while the rest is filled in" {
  var scene = lived_in()
  (before, door, room) = (copy scene, at(12, 16), at(13, 16))
  scene.as_stroke((edit it) => {
    it.dig([door, room])
    it.dig([at(7, 23), at(8, 23)])
  })

  expect scene.colony.heap == 2
  scene.play_until(it => not it.colony.crowd.is_free(room))
  scene.undo()
  expect scene.rewind is not none
  expect scene.colony.heap == 1 and scene.marks.waiting == [Passage(door, room)]
  expect scene.colony.obstacle_to(Passage(door, room)) == :badger
  scene.play_until(it => it.rewind is none)
  expect scene.is_back_at(before) and scene.colony.heap == 0
}

test "an undo never overfills the heap, and what it had no room for reopens once it has" {
  var scene = lived_in(), rng = random.new(1)
  (door, room, dead_end) = (at(12, 16), at(13, 16), List.filled_by(4, k => at(7 + k, 23)))
  scene.dig(dead_end)
  while not scene.colony.is_heap_full() {
    spot = at(28 + rng.below(8), rng.below(66))
    scene.dig([spot, rng.choice(grid.neighbors(spot)) else panic("a spot has no neighbors")])
  }

  before = copy scene
  scene.as_stroke((edit it) => {
    for k in 0..3 { it.toggle_mark(Passage(dead_end[k], dead_end[k + 1])) }
    it.dig([door, room])
  })

  scene.play_until(it => not it.colony.crowd.is_free(room))
  expect scene.colony.heap == 198

  scene.undo()
  expect scene.rewind is not none
  expect scene.colony.heap == 200 and scene.marks.waiting == [Passage(door, room)]
  expect scene.colony.tunnels.is_alcove(dead_end[2])
  scene.play_until(it => it.rewind is none)
  expect scene.is_back_at(before) and scene.colony.heap == 200
}

fn Burrow.meddle(edit self, digs: Int, edit rng: random.Rng) {
  for _ in 0..digs { @dig(any_dig(@colony.tunnels, edit rng)) }
  for passage in rng.sample(passages_of(@colony.tunnels), 30) { @toggle_mark(passage) }
}

test "going back at any time keeps the rules, and only marked passages end up different" {
  set_time_limit(240s)
  (seed, digs, beats) = (each(1, 2), each(20, 400), each(0, 1, 30))
  var scene = lived_in(seed: seed, beats: 50), rng = random.new(seed)
  scene.meddle(digs, edit rng)
  earlier = copy scene
  scene.as_stroke((edit it) => it.meddle(digs, edit rng))
  scene.play_until(it => it.colony.beat == 50 + beats)

  // `was` is the colony just before each try.
  var was = copy scene.colony
  scene.undo()
  for _ in 0..200 {
    now = scene.colony
    expect now.crowd == was.crowd and now.beat == was.beat
    expect now.crowd.strides.all(stride => now.tunnels.is_open(stride.to))
    expect not cuts_off_a_tunnel(now.tunnels) and not can_be_parted(now.sites, now.tunnels)
    expect scene.marks.waiting.all(passage => now.obstacle_to(passage) is not none)

    extra = passages_of(now.tunnels).filter(passage => not earlier.colony.tunnels.has(passage))
    kept = earlier.marks.waiting.filter(passage => now.tunnels.has(passage))
    expect scene.marks.waiting[..kept.size] == kept
    expect Set.of(scene.marks.waiting[kept.size..]) == Set.of(extra)
    if scene.rewind is none {
      lost = passages_of(earlier.colony.tunnels).filter(passage => not now.tunnels.has(passage))
      expect extra.is_empty() and lost.all(passage => earlier.marks.waiting.has(passage))
      expect beats > 0 or (now.tunnels == earlier.colony.tunnels and kept == earlier.marks.waiting)
      return
    }

    expect beats > 0
    was = after(1, now)
    scene.play_beat()
  }

  panic("it never got back")
}
