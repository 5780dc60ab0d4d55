// An undo that's under way. Badgers can hold it up, and more strokes can be made while it waits.
import ./closer { Closer, Verdict }
import ./colony { Colony, full_heap, keeps_time }
import ./counting { count_up }
import ./layout { Site }
import ./marks { Marks }
import ./snapshot { Snapshot }
import ./survey { Survey }
import ./tour
import ./tunnels { Passage, Tunnels }

// It's going back to these tunnels and marks, except that it leaves `touched` passages as they are.
pub type Undo {
  pub readonly tunnels: Tunnels,
  waiting: List<Passage>,
  // Later strokes have dug, marked or unmarked these.
  pub readonly touched: Set<Passage> = Set(),
  // An earlier undo had yet to fill these in, so they come back if this one can't do without them.
  spare: List<Passage> = [],
  // It has done all that's safe, and can do no more until these tunnels change.
  stuck_at: Tunnels? = none,
}
  claim every passage in @spare { not @tunnels.has(passage) }

pub fn Undo.new(record: Snapshot) -> Undo {
  Undo { tunnels: record.survey.tunnels, waiting: record.waiting }
}

// The undo of a stroke that was made while this one waited, which does this one's work too.
pub fn Undo.along_with(self, record: Snapshot) -> Undo {
  was = record.survey.tunnels
  aim = @aim(was)
  Undo { tunnels: aim, waiting: @marks_between([], record.waiting), spare: @unwanted(was, aim) }
}

// Takes note of what a later stroke has just done. A mark that it only let close isn't its own.
pub fn Undo.leave_alone(edit self, before: Snapshot, now: Tunnels, marks: Marks) {
  was = before.survey.tunnels
  (was_marked, is_marked) = (Set.of(before.waiting), Set.of(marks.waiting))
  @touched.extend(now.passages_not_in(was))
  @touched.extend(before.waiting.filter(passage => now.has(passage) and not is_marked.has(passage)))
  for passage in marks.waiting + was.passages_not_in(now) {
    if not was_marked.has(passage) { @touched.add(passage) }
  }

  @stuck_at = none
}

pub fn Undo.would_fill_in(self, passage: Passage) -> Bool {
  not @tunnels.has(passage) and not @touched.has(passage)
}

pub fn Undo.is_stuck(self, now: Tunnels) -> Bool { @stuck_at == now }

// Does as much as the badgers and the later strokes allow, and returns whether that was all of it.
// What's still to be filled in is marked.
pub fn Undo.carry_on(edit self, edit colony: Colony, edit marks: Marks) -> Bool {
  claim never panics except [count_up]
  claim terminates
  claim keeps_time(old colony, colony)

  // What a later stroke has dug, kept or unmarked stays open, and so does what it's going back to.
  claim every passage: Passage {
    if (old colony).tunnels.has(passage) and (old self).wants_open(passage, (old marks).waiting) {
      colony.tunnels.has(passage)
    }
  }

  now = colony.survey()
  aim = @aim(now.tunnels)
  whole = if now.with_tunnels(aim) is some(all) and all.heap <= full_heap { all } else { none }
  goal = whole else now.with_tunnels(@safest_toward(aim, now)) else now

  // The page gives the oldest mark's reason, so the tips of dead ends come first.
  left = goal.tunnels.passages_not_in(aim).sorted_by(passage => not goal.tunnels.is_tip(passage))
  waiting = @marks_between(left, marks.waiting)
  is_there = Snapshot.of(goal, waiting).bring_back(edit colony, edit marks)
  marks.replace_all(marks.waiting.sorted_by(passage => @touched.has(passage)))

  is_held_up = not is_there and goal.heap <= full_heap
  @stuck_at = if is_held_up or colony.tunnels != now.tunnels { none } else { now.tunnels }
  is_there and whole is not none
}

spec fn Undo.wants_open(self, passage: Passage, marked: [Passage]) -> Bool {
  if @touched.has(passage) {
    not marked.has(passage)
  } else {
    @tunnels.has(passage) and not @waiting.has(passage)
  }
}

// The tunnels that it would leave, which later strokes may have made unsafe.
fn Undo.aim(self, now: Tunnels) -> Tunnels {
  claim every passage: Passage {
    result.has(passage) == (if @touched.has(passage) { now } else { @tunnels }).has(passage)
  }

  var aim = copy @tunnels
  for passage in @touched {
    if now.has(passage) { aim.dig(passage.a, passage.b) } else { aim = aim.without(passage) }
  }

  aim
}

// The marks that it goes back to are older than its own, and later strokes' are newer.
fn Undo.marks_between(self, own: [Passage], now: [Passage]) -> List<Passage> {
  @waiting.filter(passage => not @touched.has(passage))
    + own
    + now.filter(passage => @touched.has(passage))
}

// What it would fill in, starting with what it most wants to. Any that are closed had best stay so.
fn Undo.unwanted(self, now: Tunnels, aim: Tunnels) -> List<Passage> {
  claim every passage in result {
    not aim.has(passage) or (@spare.has(passage) and not @touched.has(passage))
  }

  now.passages_not_in(aim).filter(passage => not @spare.has(passage))
    + @spare.filter(passage => not @touched.has(passage)).sorted_by(passage => now.has(passage))
}

// ## When there's no safe way to finish

// Reopens all that joins on to the burrow, and then fills in what it can, as if there were no
// badgers. Last come the marks that had closed, so one stays open only to let the undo go further.
fn Undo.safest_toward(self, aim: Tunnels, now: Survey) -> Tunnels {
  proved require every passage in @spare { @touched.has(passage) or not aim.has(passage) }
  claim every passage: Passage {
    if now.tunnels.has(passage) and aim.has(passage) { result.has(passage) }
  }

  (missing, unwanted) = (aim.passages_not_in(now.tunnels), @unwanted(now.tunnels, aim))
  var tunnels = copy now.tunnels, barrows = now.heap
  var closed = missing + unwanted.filter(passage => not tunnels.has(passage))
  while closed.find_where(next => tunnels.is_open(next.a) or tunnels.is_open(next.b)) is some(k) {
    invariant every was: Passage { tunnels.has(was) or not now.tunnels.has(was) }

    passage = closed.remove(k)
    if tunnels.dig(passage.a, passage.b) { count_up(edit barrows, 1) }
  }

  var open = (unwanted + missing.filter(passage => @waiting.has(passage))).filter(
    passage => tunnels.has(passage)
  )
  var closer = Closer(tunnels)
  for _ in 0..barrows {
    invariant every passage: Passage {
      if now.tunnels.has(passage) and aim.has(passage) {
        closer.tunnels.has(passage) and not open.has(passage)
      }
    }

    k = closer.close_first(open, (next, rest) => verdict_on(next, rest, now.sites)) else break
    open.remove(k)
  }

  closer.tunnels
}

// The tip of a dead end can always go, so it needs no tour.
fn verdict_on(passage: Passage, tunnels: Tunnels, sites: [Site]) -> Verdict {
  if tunnels.is_tip(passage) or tour.flaw_in((copy tunnels).without(passage), sites) is none {
    :closes
  } else {
    :leaves_a_flaw
  }
}
