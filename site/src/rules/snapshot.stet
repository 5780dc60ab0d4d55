// What Undo goes back to. Time isn't part of it, so the badgers may since have got in the way.
import ./colony { Colony }
import ./crowd { Stride }
import ./marks { Marks }
import ./survey { Survey }
import ./tunnels { Passage }

pub type Snapshot { pub readonly survey: Survey, waiting: List<Passage>, strides: List<Stride> }

pub fn Snapshot.new(colony: Colony, marks: Marks) -> Snapshot {
  Snapshot { survey: colony.survey(), waiting: marks.waiting, strides: colony.crowd.strides }
}

pub fn Snapshot.matches(self, colony: Colony, marks: Marks) -> Bool {
  marks.waiting == @waiting and colony.tunnels == @survey.tunnels
}

// Goes as far back as the badgers allow, and returns whether that was all the way. If it wasn't,
// the passages that are still to be filled in are marked.
pub fn Snapshot.bring_back(self, edit colony: Colony, edit marks: Marks) -> Bool {
  closed_since = @waiting.filter(passage => not colony.tunnels.has(passage))
  is_done = colony.restore(@survey)

  // If nobody has moved, the marks have the same reasons to wait as they had.
  if is_done and colony.crowd.strides == @strides {
    marks.replace_all(@waiting)
    return true
  }

  if not is_done { restore_round_badgers(@survey, edit colony) }

  // Those that have closed since get the first chance, so that an older mark can't take their
  // place just because its badger has now gone.
  mark_and_close(closed_since, edit colony, edit marks)
  mark_and_close(@waiting + left_over(@survey, colony), edit colony, edit marks)
  is_done
}

fn restore_round_badgers(survey: Survey, edit colony: Colony) {
  var roomy = copy survey
  roomy.make_room(colony.crowd.strides, colony.tunnels)
  if colony.restore(roomy) { return }

  // The heap can't hold the earth of both, so it only reopens as many as fit.
  closed = survey.tunnels.passages_not_in(colony.tunnels)
  loop {
    barrows = colony.heap
    for passage in closed { colony.dig(passage.a, passage.b) }
    if colony.heap == barrows { return }
  }
}

// The page gives the oldest mark's reason, so those with a badger in them come first, and of those
// the tips of dead ends.
fn left_over(survey: Survey, colony: Colony) -> List<Passage> {
  colony.tunnels.passages_not_in(survey.tunnels).sorted_by(passage => {
    (not colony.has_badger_in(passage), not colony.tunnels.is_tip(passage))
  })
}

fn mark_and_close(passages: [Passage], edit colony: Colony, edit marks: Marks) {
  marks.replace_all(passages.filter(passage => colony.can_mark(passage)))
  _ = marks.close_all_that_can(edit colony)
}
