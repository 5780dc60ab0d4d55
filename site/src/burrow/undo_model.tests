// Strokes, undos and beats at random, beside a plain model of what the viewer has asked for.
import random { Rng }
import ../rules/colony { full_heap }
import ../rules/grid { Spot }
import ../rules/helpers { at, can_be_parted, cuts_off_a_tunnel, passages_of }
import ../rules/tunnels { Passage, Tunnels }
import ../world { Heading, World, spot_toward }
import ../world_helpers { dig_elsewhere, drag_spade_through, opening_scene, play_beats, see }

// What the strokes that haven't been undone ask for. A passage is to stay `open`, or has been
// `marked` by the trowel, or else is to be earth. `owed` are the marks that an undo may reopen.
data Intent { open: Set<Passage>, marked: Set<Passage> = Set(), owed: Set<Passage> = Set() }

fn Intent.keep(edit self, passage: Passage) {
  @open.add(passage)
  @marked.swap_remove(passage)
  @owed.swap_remove(passage)
}

fn Intent.mark(edit self, passage: Passage) {
  @open.swap_remove(passage)
  @marked.add(passage)
}

fn Intent.wants_earth(self, passage: Passage) -> Bool {
  not @open.has(passage) and not @marked.has(passage)
}

// `earlier` has the intent from before each stroke, and `line` is the spade's latest.
type Session {
  world: World,
  rng: Rng,
  intent: Intent,
  earlier: List<Intent> = [],
  line: List<Spot> = [],
}

fn Session.new(seed: Int, barrows: Int) -> Session {
  var world = opening_scene()
  dig_elsewhere(edit world, until: barrows)
  intent = Intent { open: Set.of(passages_of(world.burrow.colony.tunnels)) }
  Session { world, rng: random.new(seed), intent }
}

// ## Steps

// The leftmost entrance is busy, and can't close until there's another. Most picks are by a mark.
fn Session.pick_spot(edit self) -> Spot {
  if @rng.chance(0.6) and @rng.choice(@world.burrow.marks.waiting) is some(mark) {
    return if @rng.chance(0.5) { mark.a } else { mark.b }
  }

  near = [at(1, 4), at(2, 4), at(3, 4), at(4, 4), at(7, 23), at(12, 16)]
  @rng.choice(
    near.flat_map(grid.neighbors).filter(spot => @world.burrow.colony.tunnels.is_open(spot))
  ) else panic("nothing is open")
}

// The spade follows a straight line exactly.
fn Session.pick_line(edit self) -> List<Spot> {
  (start, heading) = (@pick_spot(), [Heading.left, :right, :up_left, :up_right][@rng.below(4)])
  var line: List<Spot> = [start]
  for _ in 0..1 + @rng.below(3) { line.push_unique(spot_toward(line[line.size - 1], heading)) }
  if @rng.chance(0.3) { line.reverse() }
  line
}

fn Session.use_spade(edit self) {
  if @rng.chance(0.7) { @line = @pick_line() }
  (line, was) = (copy @line, copy @world.burrow.colony.tunnels)
  if line.size < 2 or not was.is_open(line[0]) { return }
  along = List.filled_by(line.size - 1, k => Passage(line[k], line[k + 1]))
  for passage in along {
    if was.has(passage) and @intent.wants_earth(passage) { @intent.keep(passage) }
  }

  drag_spade_through(edit @world, line)
  (now, marks) = (@world.burrow.colony.tunnels, @world.burrow.marks.waiting)
  dug = passages_of(now).filter(passage => not was.has(passage))
  for passage in dug { @intent.keep(passage) }

  // A drag can let a mark close ahead of it and dig it afresh, and a long one may break through.
  tip = line[line.size - 1]
  for passage in along + now.exits[tip].map(exit => Passage(tip, exit)) {
    may_clear = not dug.is_empty() or (line.size > 2 and @intent.wants_earth(passage))
    if may_clear and now.has(passage) and not marks.has(passage) { @intent.keep(passage) }
  }
}

fn Session.use_trowel(edit self) {
  spot = @pick_spot()
  passage = Passage(spot, @rng.choice(@world.burrow.colony.tunnels.exits[spot]) else return)
  if @world.burrow.marks.waiting.has(passage) {
    @intent.keep(passage)
  } else if @world.burrow.colony.can_mark(passage) {
    @intent.mark(passage)
  }

  @world.toggle_mark(passage)
}

fn Session.clear_marks(edit self) {
  for passage in @world.burrow.marks.waiting { @intent.keep(passage) }
  @world.clear_marks()
}

fn Session.stroke(edit self) {
  (seen, intent) = (see(@world), copy @intent)
  match @rng.below(20) {
    0..=11 => @use_spade()
    12..=18 => @use_trowel()
    else => @clear_marks()
  }

  if see(@world) == seen { return }
  @earlier.push(Intent { ..intent, owed: intent.owed.union(Set.of(seen.marks)) })
  if @rng.chance(0.15) {
    @undo()
    @intent = intent
    expect see(@world) == seen
  }
}

fn Session.undo(edit self) {
  @intent = @earlier.pop() else return
  @world.undo()
}

fn Session.has_badger_in_latest_dig(self) -> Bool {
  before = @earlier.last() else return false
  @intent.open.any(
    passage => before.wants_earth(passage) and @world.burrow.colony.has_badger_in(passage)
  )
}

// ## What has to hold

fn Session.unwanted(self) -> List<Passage> {
  passages_of(@world.burrow.colony.tunnels).filter(passage => @intent.wants_earth(passage))
}

fn Session.missing(self) -> List<Passage> {
  @intent.open.keys().filter(passage => not @world.burrow.colony.tunnels.has(passage))
}

// Takes a step, after which nothing that's wanted has closed, and all else that's open has a cross.
fn Session.check(edit self, step: fn(edit Session)) {
  (was, wanted) = (copy @world.burrow.colony.tunnels, copy @intent.open)
  step(edit self)
  (scene, marks) = (@world.burrow.colony, @world.burrow.marks.waiting)
  expect @missing().all(passage => not (was.has(passage) and wanted.has(passage)))
  expect Set.of(marks) == Set.of(passages_of(scene.tunnels).filter(p => not @intent.open.has(p)))
  expect marks.all(passage => scene.obstacle_to(passage) is not none)
  if @unwanted().is_empty() and @missing().is_empty() { @intent.owed.clear() }
}

// Whether an undo has work left, and it would be safe but for the badgers to do it all.
fn Session.could_finish(self) -> Bool {
  (scene, unwanted, missing) = (@world.burrow.colony, @unwanted(), @missing())
  var tunnels = copy scene.tunnels
  for passage in missing + @intent.owed.keys().filter(p => @intent.marked.has(p)) {
    tunnels.dig(passage.a, passage.b)
  }

  for passage in unwanted { tunnels = tunnels.without(passage) }
  heap = scene.heap + tunnels.passage_count() - scene.tunnels.passage_count()
  unwanted.size + missing.size > 0
    and 0 <= heap <= full_heap
    and not cuts_off_a_tunnel(tunnels)
    and not can_be_parted(scene.sites, tunnels)
}

test "whatever strokes come between, an undo does all that it safely can, and nothing else" {
  set_time_limit(480s)
  (seed, barrows) = (each(0..8), each(0, 196))
  var overlaps = 0
  first = Session(seed, barrows)
  for round in 0..6 {
    var session = Session { ..first, rng: random.stream(seed, round) }
    if round % 2 == 0 {
      session.world.toggle_mark(Passage(at(0, 4), at(1, 4)))
      session.intent.mark(Passage(at(0, 4), at(1, 4)))
    }

    for _ in 0..16 {
      if not session.unwanted().is_empty() { overlaps += 1 }
      session.check((edit it) => it.stroke())

      // An undo only has to wait if a badger has moved in.
      for _ in 0..session.rng.below(12) {
        if session.has_badger_in_latest_dig() { break }
        session.check((edit it) => play_beats(edit it.world, 1))
      }

      chance = if session.has_badger_in_latest_dig() { 0.8 } else { 0.2 }
      if session.rng.chance(chance) { session.check((edit it) => it.undo()) }
      while session.rng.chance(0.15) { session.check((edit it) => it.undo()) }
    }

    var beats = 0
    while session.could_finish() {
      expect beats < 200
      session.check((edit it) => play_beats(edit it.world, 1))
      beats += 1
    }
  }

  expect overlaps > 0
}
