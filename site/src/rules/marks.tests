import random
import ../report
import ../world_helpers {
  badger_named, dig_elsewhere, drag_spade_through, expect_settled, opening_scene, play_beats,
  waiting_in,
}
import ./colony { Obstacle }
import ./helpers { after, at, can_be_parted, cuts_off_a_tunnel, dig_anywhere, door_of, passages_of }

// README.md's table of the reasons why a mark waits, row by row.
fn plain_obstacle(passage: Passage, scene: Colony) -> Obstacle? {
  (left, strides) = (scene.tunnels.without(passage), scene.crowd.strides)
  if cuts_off_a_tunnel(left) { return :flaw(:cut_off) }
  if can_be_parted(scene.sites, left) { return :flaw(:one_way_in) }
  if scene.heap == 0 { return :no_earth }
  if strides.any(
    stride => not left.is_open(stride.to) or Passage(stride.from, stride.to) == passage
  ) {
    return :badger
  }

  none
}

test "any passage has the obstacle that the plain model finds, with earth on the heap or without" {
  set_time_limit(240s)
  var scene = Colony(2), rng = random.new(1), seen = Set<Obstacle?>()
  (digs, kinds) = each((0, 2), (150, 4))
  dig_anywhere(edit scene, edit rng, tries: digs)
  scene = after(40, scene)
  for passage in passages_of(scene.tunnels).filter(passage => scene.can_mark(passage)) {
    expect scene.obstacle_to(passage) == plain_obstacle(passage, scene)
    seen.add(scene.obstacle_to(passage))
  }

  // An untouched burrow has no earth, and no tunnel that could be cut off.
  expect seen.size == kinds
}

// Asks about every mark afresh, after each one that closes.
fn close_plainly(edit waiting: List<Passage>, edit scene: Colony) -> List<Passage> {
  var closed = List<Passage>()
  while waiting.find_where(passage => scene.obstacle_to(passage) is none) is some(k) {
    expect scene.fill(waiting[k])
    closed.push(waiting.remove(k))
  }

  closed
}

test "marks close just as they would if each were asked about afresh, oldest first" {
  set_time_limit(240s)
  (seed, digs) = (each(1, 2, 3), each(3, 30))
  var scene = Colony(seed), rng = random.new(seed), marks = Marks(), total = 0
  for beat in 0..60 {
    scene.step()
    if beat % 3 == 0 { dig_anywhere(edit scene, edit rng, tries: digs) }

    // A run of marks is likelier than a scatter to leave some that are stuck.
    var spot = rng.choice(scene.tunnels.open_spots()) else panic("nothing is open")
    for _ in 0..25 {
      next = rng.choice(scene.tunnels.exits[spot]) else panic("a spot has no exits")
      marks.add(Passage(spot, next), scene)
      spot = next
    }

    var model = copy scene, waiting = copy marks.waiting
    closed = marks.close_all_that_can(edit scene)
    expect closed == close_plainly(edit waiting, edit model)
    expect marks.waiting == waiting and scene.tunnels == model.tunnels and scene.heap == model.heap
    total += closed.size
  }

  expect total > 15 and marks.waiting.size > 20
}

// ## In the opening scene

test "a mark waits for earth, and closes as soon as there's some" {
  var world = opening_scene()
  world.toggle_mark(door_of(at(2, 11), world.burrow.colony))
  expect waiting_in(world) == (1, "No earth on the heap.")
  drag_spade_through(edit world, [at(12, 16), at(13, 16)])
  expect not world.burrow.colony.tunnels.is_open(at(2, 11))
  expect_settled(world, 0)
}

test "a dead end closes from its tip, and leaves the tunnels as they began" {
  var world = opening_scene()
  spots = List.filled_by(4, k => at(12 + k, 16))
  drag_spade_through(edit world, spots)
  expect world.burrow.colony.heap == 3
  for k in 0..2 { world.toggle_mark(Passage(spots[k], spots[k + 1])) }
  expect waiting_in(world) == (2, "That would cut off a tunnel.")
  world.toggle_mark(Passage(spots[2], spots[3]))
  expect world.burrow.colony.tunnels == opening_scene().burrow.colony.tunnels
  expect_settled(world, 0)
}

test "a side room closes only once its badger is out, and clear of the door" {
  var world = opening_scene()
  (hazel, room) = (badger_named("Hazel Brock"), at(34, 34))
  drag_spade_through(edit world, [at(12, 16), at(13, 16)])
  world.toggle_mark(door_of(room, world.burrow.colony))
  for (beat, is_inside) in [(600, true), (601, true), (602, false)] {
    expect world.burrow.colony.beat == beat
      and (world.burrow.colony.crowd.spot_of(hazel) == room) == is_inside
    expect waiting_in(world) == (1, "A badger is in the way.")
    play_beats(edit world, 1)
  }

  expect not world.burrow.colony.tunnels.is_open(room)
  expect_settled(world, 0)
}

test "the leftmost entrance closes once there's another" {
  var world = opening_scene()
  world.toggle_mark(Passage(at(0, 4), at(1, 4)))
  expect waiting_in(world) == (1, "Chambers and haystacks need two ways in.")
  drag_spade_through(edit world, [at(0, 5), at(1, 4)])
  expect not world.burrow.colony.tunnels.joins(at(0, 4), at(1, 4))
  expect_settled(world, 0)
}

test "a tunnel closes between two spots that stay open, and can be dug again" {
  var world = opening_scene()
  closed = Passage(at(7, 23), at(7, 24))
  drag_spade_through(edit world, [at(12, 16), at(13, 16)])
  world.toggle_mark(closed)
  expect_settled(world, 0)
  expect world.burrow.colony.tunnels.is_open(closed.a)
    and world.burrow.colony.tunnels.is_open(closed.b)
  for _ in 0..200 {
    play_beats(edit world, 1)
    expect world.burrow.colony.crowd.strides.all(
      stride => Passage(stride.from, stride.to) != closed
    )
  }

  drag_spade_through(edit world, [closed.a, closed.b])
  expect world.burrow.colony.tunnels.has(closed) and world.burrow.colony.heap == 1
}

test "badgers take no notice of marks" {
  var world = opening_scene(), unmarked = opening_scene()
  for passage in passages_of(world.burrow.colony.tunnels) { world.toggle_mark(passage) }
  play_beats(edit world, 50)
  play_beats(edit unmarked, 50)
  expect world.burrow.marks.waiting.size > 600
    and world.burrow.colony.crowd == unmarked.burrow.colony.crowd
}

test "the rules hold for 2,000 beats after the heap is filled and the whole burrow is marked" {
  set_time_limit(480s)
  var world = opening_scene()
  dig_elsewhere(edit world, until: 200)
  passages = passages_of(world.burrow.colony.tunnels)
  for passage in each(passages, passages.reversed()) { world.toggle_mark(passage) }

  var delivered = List<Size>()
  for _ in 0..2000 {
    play_beats(edit world, 1)
    scene = world.burrow.colony
    spots = Set.of(
      scene.crowd.strides.map(stride => stride.to).filter(spot => scene.tunnels.is_open(spot))
    )
    expect spots.size == 240 and report.count_straw(scene).total() == 2400
    expect passages_of(scene.tunnels).size == 970 + scene.heap
    expect scene.eldest() is some(eldest) and scene.crowd.has_moved(eldest)
    delivered.push(scene.deliveries)
  }

  for k in 120..2000 { expect delivered[k] > delivered[k - 120] }
  expect world.burrow.colony.heap == 0
  expect not cuts_off_a_tunnel(world.burrow.colony.tunnels)
  expect not can_be_parted(world.burrow.colony.sites, world.burrow.colony.tunnels)
}
