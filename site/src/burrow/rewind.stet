// An undo that's made after a beat. The badgers have moved since its stroke, so they can hold it
// up, and more strokes can be made while it waits. Start with `carry_on`, which is one try at it.
import ../rules/closer { Closer, Verdict }
import ../rules/colony { Colony, full_heap, keeps_time }
import ../rules/counting { count_up }
import ../rules/grid { spot_count }
import ../rules/layout { Site }
import ../rules/marks { Marks }
import ../rules/survey { Survey, has_room_for }
import ../rules/tour
import ../rules/tunnels { Passage, Tunnels }
import ./walls { Walls }

// It's going back to these tunnels, marks and walls, but leaves `touched` passages as they are.
pub type Rewind {
  tunnels: Tunnels,
  waiting: List<Passage>,
  pub readonly walls: Walls,
  // Later strokes have dug, marked or unmarked these.
  touched: Set<Passage> = Set(),
  // An earlier undo had yet to fill these in, so they come back if this one can't do without them.
  spare: List<Passage> = [],
  // It has done all that's safe, and can do no more until these tunnels change.
  stuck_at: Tunnels? = none,
}
  claim every passage in @spare { not @tunnels.has(passage) }

pub fn Rewind.new(tunnels: Tunnels, waiting: [Passage], walls: Walls) -> Rewind {
  Rewind { tunnels, waiting, walls }
}

// The undo of a stroke that was made while this one waited, which does this one's work too. It's
// given the tunnels and marks from just before that stroke.
pub fn Rewind.along_with(self, was: Tunnels, was_marked: [Passage]) -> Rewind {
  aim = @aim(was)
  var walls = copy @walls
  walls.add(@closed_by_later_strokes(was), was)
  Rewind {
    tunnels: aim,
    waiting: @marks_between([], was_marked),
    walls,
    spare: @unwanted(was, aim),
  }
}

// Takes note of what a later stroke has just done. A mark that it only let close isn't its own.
pub fn Rewind.leave_alone(
  edit self,
  was: Tunnels,
  was_marked: [Passage],
  now: Tunnels,
  marked: [Passage],
) {
  (old_marks, new_marks) = (Set.of(was_marked), Set.of(marked))
  @touched.extend(now.passages_not_in(was))
  @touched.extend(was_marked.filter(passage => now.has(passage) and not new_marks.has(passage)))
  for passage in marked + was.passages_not_in(now) {
    if not old_marks.has(passage) { @touched.add(passage) }
  }

  @stuck_at = none
}

pub fn Rewind.would_fill_in(self, passage: Passage) -> Bool {
  not @tunnels.has(passage) and not @touched.has(passage)
}

pub fn Rewind.is_stuck(self, now: Tunnels) -> Bool { @stuck_at == now }

// What stays closed once it's done, by a later stroke or else by an older mark.
pub fn Rewind.left_closed(self, now: Tunnels) -> List<Passage> {
  @closed_by_later_strokes(now) + @tunnels.passages_not_in(now)
}

fn Rewind.closed_by_later_strokes(self, now: Tunnels) -> List<Passage> {
  @touched.keys().filter(passage => not now.has(passage))
}

// ## One try

// Does as much as the badgers and the later strokes allow, and returns whether that was all of it.
// What's still to be filled in is marked.
pub fn Rewind.carry_on(edit self, edit colony: Colony, edit marks: Marks) -> Bool {
  claim never panics except [count_up]
  claim terminates
  claim keeps_time(old colony, colony)

  // What a later stroke has dug, kept or unmarked stays open, and so does what it's going back to.
  claim every passage: Passage {
    if (old colony).tunnels.has(passage) and (old self).wants_open(passage, (old marks).waiting) {
      colony.tunnels.has(passage)
    }
  }

  now = colony.survey()
  goal = @choose_goal(now, marks.waiting)
  is_there = goal.approach(edit colony, edit marks)

  // Where a badger was in the way, that has put a cross after all the others. It belongs to this
  // undo, so it goes back in front of the marks that later strokes made.
  marks.replace_all(marks.waiting.sorted_by(passage => @touched.has(passage)))

  // Badgers move on, so they're worth another try at each beat. So is a try that changed something.
  is_badger_in_the_way = not is_there and goal.survey.heap <= full_heap
  is_stuck = not is_badger_in_the_way and colony.tunnels == now.tunnels
  @stuck_at = if is_stuck { now.tunnels } else { none }
  is_there and goal.is_whole
}

spec fn Rewind.wants_open(self, passage: Passage, marked: [Passage]) -> Bool {
  if @touched.has(passage) {
    not marked.has(passage)
  } else {
    @tunnels.has(passage) and not @waiting.has(passage)
  }
}

// ## Choosing a goal

// The tunnels and marks that one try makes for, which the burrow may never have had. It's whole if
// it leaves the undo nothing more to do.
data Goal { survey: Survey, waiting: List<Passage>, is_whole: Bool }

fn Rewind.choose_goal(self, now: Survey, marked: [Passage]) -> Goal {
  claim every passage: Passage {
    if now.tunnels.has(passage) and @wants_open(passage, marked) {
      result.survey.tunnels.has(passage) and not result.waiting.has(passage)
    }
  }

  aim = @aim(now.tunnels)
  if now.with_tunnels(aim) is some(survey) and survey.heap <= full_heap {
    return Goal { survey, waiting: @marks_between([], marked), is_whole: true }
  }

  // What can't safely be filled in stays marked. The page gives the oldest mark's reason, so the
  // tips of dead ends come first.
  survey = now.with_tunnels(@safest_toward(aim, now)) else now
  left =
    survey.tunnels.passages_not_in(aim).sorted_by(passage => not survey.tunnels.is_tip(passage))
  Goal { survey, waiting: @marks_between(left, marked), is_whole: false }
}

// The tunnels that it would leave, which later strokes may have made unsafe.
fn Rewind.aim(self, now: Tunnels) -> Tunnels {
  claim every passage: Passage {
    result.has(passage) == (if @touched.has(passage) { now } else { @tunnels }).has(passage)
  }

  var aim = copy @tunnels
  for passage in @touched {
    if now.has(passage) { aim.dig(passage.a, passage.b) } else { aim = aim.without(passage) }
  }

  aim
}

// The marks that it goes back to are older than its own, and later strokes' are newer.
fn Rewind.marks_between(self, own: [Passage], now: [Passage]) -> List<Passage> {
  @waiting.filter(passage => not @touched.has(passage))
    + own
    + now.filter(passage => @touched.has(passage))
}

// What it would fill in, starting with what it most wants to. Any that are closed had best stay so.
fn Rewind.unwanted(self, now: Tunnels, aim: Tunnels) -> List<Passage> {
  claim every passage in result {
    not aim.has(passage) or (@spare.has(passage) and not @touched.has(passage))
  }

  now.passages_not_in(aim).filter(passage => not @spare.has(passage))
    + @spare.filter(passage => not @touched.has(passage)).sorted_by(passage => now.has(passage))
}

// ## When there's no safe way to finish

// Reopens all that joins on to the burrow, and then fills in what it can, as if there were no
// badgers. Last come the marks that had closed, so one stays open only to let the undo go further.
fn Rewind.safest_toward(self, aim: Tunnels, now: Survey) -> Tunnels {
  proved require every passage in @spare { @touched.has(passage) or not aim.has(passage) }
  claim every passage: Passage {
    if now.tunnels.has(passage) and aim.has(passage) { result.has(passage) }
  }

  (missing, unwanted) = (aim.passages_not_in(now.tunnels), @unwanted(now.tunnels, aim))
  var tunnels = copy now.tunnels, barrows = now.heap
  var closed = missing + unwanted.filter(passage => not tunnels.has(passage))
  while closed.find_where(next => tunnels.is_open(next.a) or tunnels.is_open(next.b)) is some(k) {
    invariant every was: Passage { tunnels.has(was) or not now.tunnels.has(was) }

    passage = closed.remove(k)
    if tunnels.dig(passage.a, passage.b) { count_up(edit barrows, 1) }
  }

  var open = (unwanted + missing.filter(passage => @waiting.has(passage))).filter(
    passage => tunnels.has(passage)
  )
  var closer = Closer(tunnels)
  for _ in 0..barrows {
    invariant every passage: Passage {
      if now.tunnels.has(passage) and aim.has(passage) {
        closer.tunnels.has(passage) and not open.has(passage)
      }
    }

    k = closer.close_first(open, (next, rest) => verdict_on(next, rest, now.sites)) else break
    open.remove(k)
  }

  closer.tunnels
}

// The tip of a dead end can always go, so it needs no tour.
fn verdict_on(passage: Passage, tunnels: Tunnels, sites: [Site]) -> Verdict {
  if tunnels.is_tip(passage) or tour.flaw_in((copy tunnels).without(passage), sites) is none {
    :closes
  } else {
    :leaves_a_flaw
  }
}

// ## Getting round the badgers

// Goes as far as the badgers allow, and returns whether that was all the way. If it wasn't,
// the passages that are still to be filled in are marked.
fn Goal.approach(self, edit colony: Colony, edit marks: Marks) -> Bool {
  claim never panics except [count_up]
  claim terminates

  // Only a badger or the heap's limit can hold it up. Once it's there, no other passage is left,
  // and any of its own that's missing had been marked.
  claim result
    == (old colony.is_subject_of(@survey)
      and @survey.heap <= 200
      and every stride in colony.crowd.strides { has_room_for(stride, @survey.tunnels) })
  claim if result {
    every a in 0..spot_count {
      every b in 0..spot_count {
        if colony.tunnels.joins(a, b) {
          @survey.tunnels.joins(a, b)
        } else {
          not @survey.tunnels.joins(a, b) or @waiting.has(Passage(a, b))
        }
      }
    }
  }

  // Even while it's held up, it closes nothing that the goal has open and unmarked.
  claim every passage: Passage {
    if (old colony).tunnels.has(passage) and @survey.tunnels.has(passage) {
      colony.tunnels.has(passage) or @waiting.has(passage)
    }
  }

  // Time doesn't go back, and nor does polish.
  claim keeps_time(old colony, colony)

  closed_since = @waiting.filter(passage => not colony.tunnels.has(passage))
  is_there = colony.restore(@survey)
  if not is_there { restore_round_badgers(@survey, edit colony) }

  // Those that have closed since get the first chance, so that an older mark can't take their
  // place just because its badger has now gone.
  mark_and_close(closed_since, edit colony, edit marks)
  mark_and_close(@waiting + left_over(@survey, colony), edit colony, edit marks)
  is_there
}

fn restore_round_badgers(survey: Survey, edit colony: Colony) {
  claim keeps_time(old colony, colony)
  claim every passage: Passage {
    if (old colony).tunnels.has(passage) and survey.tunnels.has(passage) {
      colony.tunnels.has(passage)
    }
  }

  var roomy = copy survey
  roomy.make_room(colony.crowd.strides, colony.tunnels)
  if colony.restore(roomy) { return }

  // The heap can't hold the earth of both, so it only reopens as many as fit.
  closed = survey.tunnels.passages_not_in(colony.tunnels)
  loop {
    decreases 200 - colony.heap

    barrows = colony.heap
    for passage in closed { colony.dig(passage.a, passage.b) }
    if colony.heap == barrows { return }
  }
}

// The page gives the oldest mark's reason, so those with a badger in them come first, and of those
// the tips of dead ends.
fn left_over(survey: Survey, colony: Colony) -> List<Passage> {
  claim every passage in result { not survey.tunnels.has(passage) }

  colony.tunnels.passages_not_in(survey.tunnels).sorted_by(passage => {
    (not colony.has_badger_in(passage), not colony.tunnels.is_tip(passage))
  })
}

fn mark_and_close(passages: [Passage], edit colony: Colony, edit marks: Marks) {
  claim every a in 0..spot_count {
    every b in 0..spot_count {
      colony.tunnels.joins(a, b) == (old colony).tunnels.joins(a, b)
        or (not colony.tunnels.joins(a, b) and passages.has(Passage(a, b)))
    }
  }

  marks.replace_all(passages.filter(passage => colony.can_mark(passage)))
  _ = marks.close_all_that_can(edit colony)
}
