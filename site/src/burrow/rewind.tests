import random
import ../rules/grid { Spot }
import ../rules/helpers {
  after, at, can_be_parted, cuts_off_a_tunnel, dig_anywhere, door_of, passages_of,
}

// A colony and its marks, which close as soon as they can.
type Scene { colony: Colony, marks: Marks = Marks() }

fn Scene.new(seed: Int = 2, beats: Int = 600) -> Scene {
  Scene { colony: after(beats, Colony(seed)) }
}

fn Scene.close(edit self) { _ = @marks.close_all_that_can(edit @colony) }
fn Scene.snapshot(self) -> Snapshot { Snapshot(@colony, @marks) }

// Makes one try, and returns whether it got there.
fn Scene.go_back(edit self, to: Snapshot) -> Bool {
  if to.has_same_badgers_as(@colony) {
    to.bring_back(edit @colony, edit @marks)
    return true
  }

  var rewind = Rewind(to)
  rewind.carry_on(edit @colony, edit @marks)
}

fn Scene.play_beat(edit self) {
  @colony.step()
  @close()
}

fn Scene.dig(edit self, path: [Spot]) {
  for k in 1..path.size {
    expect @colony.dig(path[k - 1], path[k])
    @close()
  }
}

fn Scene.toggle(edit self, passage: Passage) {
  @marks.toggle(passage, @colony)
  @close()
}

fn Scene.play_until_entered(edit self, room: Spot) {
  for _ in 0..500 {
    if not @colony.crowd.is_free(room) { return }
    @play_beat()
  }

  panic("nobody came")
}

// Tries again after each beat.
fn Scene.finish_going_back(edit self, to: Snapshot) {
  for _ in 0..100 {
    @colony.step()
    if @go_back(to) { return }
  }

  panic("it never got back")
}

test "a mark that a dig let close is open and waiting again, even if it closed beats later" {
  var scene = Scene()
  door = door_of(at(34, 34), scene.colony)
  scene.toggle(door)
  before = scene.snapshot()
  scene.dig([at(7, 23), at(8, 23)])
  for _ in 0..3 { scene.play_beat() }
  expect not scene.colony.tunnels.has(door) and scene.colony.heap == 0

  expect scene.go_back(before)
  expect before.matches(scene.colony, scene.marks) and scene.marks.waiting == [door]
}

test "a mark that has closed by itself stays closed, though an older one now could" {
  var scene = Scene(), rooms = List<Passage>()
  scene.dig([at(12, 16), at(13, 16)])

  // Of these two rooms, Hazel's is the first to be left, and takes the only barrow.
  var later = copy scene
  for _ in 0..3 { later.play_beat() }
  slow = scene.colony.tunnels.open_spots().first_where(spot => {
    scene.colony.tunnels.is_alcove(spot)
      and spot > at(2, 0)
      and scene.colony.crowd.occupants[spot] is some(badger)
      and later.colony.crowd.spot_of(badger) == spot
  })

  for room in [slow else panic("nobody stays"), at(34, 34)] {
    rooms.push(door_of(room, scene.colony))
    scene.toggle(door_of(room, scene.colony))
  }

  before = scene.snapshot()
  while scene.marks.waiting.size == 2 or scene.colony.has_badger_in(rooms[0]) { scene.play_beat() }
  expect scene.marks.waiting == [rooms[0]]
  tunnels = copy scene.colony.tunnels
  expect scene.go_back(before)
  expect scene.marks.waiting == [rooms[0]] and scene.colony.tunnels == tunnels
}

test "a room that a badger has entered stays, with a mark, while the rest is filled in" {
  var scene = Scene()
  (before, door, room) = (scene.snapshot(), at(12, 16), at(13, 16))
  scene.dig([door, room])
  scene.dig([at(7, 23), at(8, 23)])
  scene.play_until_entered(room)

  expect not scene.go_back(before)
  expect scene.colony.heap == 1 and scene.marks.waiting == [Passage(door, room)]
  expect scene.colony.obstacle_to(Passage(door, room)) == :badger
  scene.finish_going_back(before)
  expect before.matches(scene.colony, scene.marks) and scene.colony.heap == 0
}

test "the heap never overflows, and what it had no room for reopens once it has" {
  var scene = Scene(), rng = random.new(1)
  (door, room, dead_end) = (at(12, 16), at(13, 16), List.filled_by(4, k => at(7 + k, 23)))
  scene.dig(dead_end)
  while not scene.colony.is_heap_full() {
    spot = at(28 + rng.below(8), rng.below(66))
    scene.colony.dig(spot, rng.choice(grid.neighbors(spot)) else panic("a spot has no neighbors"))
  }

  before = scene.snapshot()
  for k in 0..3 { scene.toggle(Passage(dead_end[k], dead_end[k + 1])) }
  scene.dig([door, room])
  scene.play_until_entered(room)
  expect scene.colony.heap == 198

  expect not scene.go_back(before)
  expect scene.colony.heap == 200 and scene.marks.waiting == [Passage(door, room)]
  expect scene.colony.tunnels.is_alcove(dead_end[2])
  scene.finish_going_back(before)
  expect before.matches(scene.colony, scene.marks) and scene.colony.heap == 200
}

fn Scene.meddle(edit self, digs: Int, edit rng: random.Rng) {
  for _ in 0..digs {
    dig_anywhere(edit @colony, edit rng)
    @close()
  }

  for passage in rng.sample(passages_of(@colony.tunnels), 30) { @toggle(passage) }
}

test "going back at any time keeps the rules, and only marked passages end up different" {
  set_time_limit(240s)
  (seed, digs, beats) = (each(1, 2), each(20, 400), each(0, 1, 30))
  var scene = Scene(seed, 50), rng = random.new(seed)
  scene.meddle(digs, edit rng)
  (before, earlier) = (scene.snapshot(), copy scene)
  scene.meddle(digs, edit rng)
  for _ in 0..beats { scene.play_beat() }

  for _ in 0..200 {
    was = copy scene.colony
    is_done = scene.go_back(before)
    now = scene.colony
    expect now.crowd == was.crowd and now.beat == was.beat
    expect now.crowd.strides.all(stride => now.tunnels.is_open(stride.to))
    expect not cuts_off_a_tunnel(now.tunnels) and not can_be_parted(now.sites, now.tunnels)
    expect scene.marks.waiting.all(passage => now.obstacle_to(passage) is not none)

    extra = passages_of(now.tunnels).filter(passage => not earlier.colony.tunnels.has(passage))
    kept = earlier.marks.waiting.filter(passage => now.tunnels.has(passage))
    expect scene.marks.waiting[..kept.size] == kept
    expect Set.of(scene.marks.waiting[kept.size..]) == Set.of(extra)
    if is_done {
      lost = passages_of(earlier.colony.tunnels).filter(passage => not now.tunnels.has(passage))
      expect extra.is_empty() and lost.all(passage => earlier.marks.waiting.has(passage))
      expect beats > 0 or (now.tunnels == earlier.colony.tunnels and kept == earlier.marks.waiting)
      return
    }

    expect beats > 0
    scene.colony.step()
  }

  panic("it never got back")
}
