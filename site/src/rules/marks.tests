import random
import ./colony { Obstacle }
import ./helpers { after, can_be_parted, cuts_off_a_tunnel, dig_anywhere, passages_of }

// README.md's table of the reasons why a mark waits, row by row.
fn plain_obstacle(passage: Passage, scene: Colony) -> Obstacle? {
  (left, strides) = (scene.tunnels.without(passage), scene.crowd.strides)
  if cuts_off_a_tunnel(left) { return :flaw(:cut_off) }
  if can_be_parted(scene.sites, left) { return :flaw(:one_way_in) }
  if scene.heap == 0 { return :no_earth }
  if strides.any(
    stride => not left.is_open(stride.to) or Passage(stride.from, stride.to) == passage
  ) {
    return :badger
  }

  none
}

test "any passage has the obstacle that the plain model finds, with earth on the heap or without" {
  set_time_limit(240s)
  var scene = Colony(2), rng = random.new(1), seen = Set<Obstacle?>()
  (digs, kinds) = each((0, 2), (150, 4))
  dig_anywhere(edit scene, edit rng, tries: digs)
  scene = after(40, scene)
  for passage in passages_of(scene.tunnels).filter(passage => scene.can_mark(passage)) {
    expect scene.obstacle_to(passage) == plain_obstacle(passage, scene)
    seen.add(scene.obstacle_to(passage))
  }

  // An untouched burrow has no earth, and no tunnel that could be cut off.
  expect seen.size == kinds
}

// Asks about every mark afresh, after each one that closes.
fn close_plainly(edit waiting: List<Passage>, edit scene: Colony) -> List<Passage> {
  var closed = List<Passage>()
  while waiting.find_where(passage => scene.obstacle_to(passage) is none) is some(k) {
    expect scene.fill(waiting[k])
    closed.push(waiting.remove(k))
  }

  closed
}

test "marks close just as they would if each were asked about afresh, oldest first" {
  set_time_limit(240s)
  (seed, digs) = (each(1, 2, 3), each(3, 30))
  var scene = Colony(seed), rng = random.new(seed), marks = Marks(), total = 0
  for beat in 0..60 {
    scene.step()
    if beat % 3 == 0 { dig_anywhere(edit scene, edit rng, tries: digs) }

    // A run of marks is likelier than a scatter to leave some that are stuck.
    var spot = rng.choice(scene.tunnels.open_spots()) else panic("nothing is open")
    for _ in 0..25 {
      next = rng.choice(scene.tunnels.exits[spot]) else panic("a spot has no exits")
      marks.add(Passage(spot, next), scene)
      spot = next
    }

    var model = copy scene, waiting = copy marks.waiting
    closed = marks.close_all_that_can(edit scene)
    expect closed == close_plainly(edit waiting, edit model)
    expect marks.waiting == waiting and scene.tunnels == model.tunnels and scene.heap == model.heap
    total += closed.size
  }

  expect total > 15 and marks.waiting.size > 20
}
