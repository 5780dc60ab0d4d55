// What Undo does. A snapshot is taken before each stroke, and a press goes back to the latest.
//
// If no badger has moved since, all is put back at once, just as it was. Otherwise a badger may be
// in the way, so the press begins a rewind. That does what it can, and tries again at each beat
// until it's done. rewind.stet has how it gets round the badgers and any later strokes.
part of burrow

pub const most_strokes = 20

// ## Snapshots

// A record of a real moment. The badgers never go back, and `strides` only tells if they've moved.
pub type Snapshot {
  survey: Survey,
  waiting: List<Passage>,
  walls: Walls,
  rewind: Rewind?,
  strides: List<Stride>,
}
  claim @survey.heap <= 200 and every stride in @strides { has_room_for(stride, @survey.tunnels) }

fn Snapshot.new(burrow: Burrow) -> Snapshot {
  claim result.shows(burrow) and result.has_same_badgers_as(burrow.colony)

  Snapshot {
    survey: burrow.colony.survey(),
    waiting: burrow.marks.waiting,
    walls: burrow.walls,
    rewind: burrow.rewind,
    strides: burrow.colony.crowd.strides,
  }
}

fn Snapshot.matches(self, burrow: Burrow) -> Bool {
  burrow.marks.waiting == @waiting and burrow.colony.tunnels == @survey.tunnels
}

spec fn Snapshot.shows(self, burrow: Burrow) -> Bool {
  burrow.colony.tunnels == @survey.tunnels
    and burrow.colony.heap == @survey.heap
    and burrow.marks.waiting == @waiting
}

// No dig, closing or mark can make this false, but a beat can.
fn Snapshot.has_same_badgers_as(self, colony: Colony) -> Bool {
  colony.is_subject_of(@survey) and colony.crowd.strides == @strides
}

// ## Strokes

// Does some work, which is a new stroke if it changes anything, unless it `joins` the latest one.
// Returns whether it's now part of the latest stroke, in either way.
pub fn Burrow.as_stroke(edit self, work: fn(edit Burrow), joins: Bool = false) -> ignorable Bool {
  // A snapshot is slow to take, and here there's no use for one.
  if joins and @rewind is none {
    work(edit self)
    return true
  }

  before = Snapshot(self)
  work(edit self)
  if before.matches(self) { return joins }
  if edit @rewind is some(undo) {
    undo.leave_alone(before.survey.tunnels, before.waiting, @colony.tunnels, @marks.waiting)
  }

  if not joins { @remember(before) }
  true
}

fn Burrow.remember(edit self, take before: Snapshot) {
  // Only the oldest of 20 is forgotten.
  claim @history == (old @history)[max(old @history.size - 19, 0)..] + [before]

  if @history.size == most_strokes { @history.remove(0) }
  @history.push(before)
}

// ## A press

pub fn Burrow.can_undo(self) -> Bool { not @history.is_empty() }

// It's the latest stroke that's taken back, and exactly so if there has been no beat since.
pub spec fn takes_back_latest(before: Burrow, after: Burrow) -> Bool {
  after.history == before.history[..max(before.history.size - 1, 0)]
    and match before.history.last() {
      some(latest) => not latest.has_same_badgers_as(before.colony) or latest.shows(after)
      none => identical(after.colony, before.colony) and after.marks.waiting == before.marks.waiting
    }
}

pub fn Burrow.undo(edit self) {
  claim never panics except [count_up]
  claim terminates
  claim takes_back_latest(old self, self) and keeps_time(old @colony, @colony)

  latest = @history.pop() else return
  if latest.has_same_badgers_as(@colony) { @return_to(latest) } else { @begin_rewind(latest) }
}

// Nobody has moved, so the old tunnels have room for them, and the marks wait for the same reasons.
fn Burrow.return_to(edit self, take record: Snapshot) {
  was = copy @colony.tunnels
  _ = @colony.restore(record.survey)
  @marks.replace_all(record.waiting)
  @note_changes_since(was)
  @put_back_walls(record.walls, [])
  @rewind = record.rewind
}

// If an earlier undo was waiting when the snapshot was taken, this one does its work too.
fn Burrow.begin_rewind(edit self, record: Snapshot) {
  @rewind = match record.rewind {
    some(earlier) => earlier.along_with(record.survey.tunnels, record.waiting)
    none => Rewind(record.survey.tunnels, record.waiting, record.walls)
  }

  @try_rewind()
}

fn Burrow.can_rewind(self) -> Bool { @rewind is some(undo) and not undo.is_stuck(@colony.tunnels) }

fn Burrow.try_rewind(edit self) {
  var undo = @rewind.take() else return
  was = copy @colony.tunnels
  is_done = undo.carry_on(edit @colony, edit @marks)
  @note_changes_since(was)
  if is_done {
    @put_back_walls(undo.walls, undo.left_closed(@colony.tunnels))
  } else {
    @rewind = undo
  }
}

fn Burrow.note_changes_since(edit self, was: Tunnels) {
  @note_closed(was.passages_not_in(@colony.tunnels))
  for passage in @colony.tunnels.passages_not_in(was) { @news.push(:opened(passage.b)) }
}

// Every undo ends here. The stroke leaves no walls behind, but anything else that has closed does.
fn Burrow.put_back_walls(edit self, take earlier: Walls, closed_since: [Passage]) {
  @walls = earlier
  @walls.add(closed_since, @colony.tunnels)
}
