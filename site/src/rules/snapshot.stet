// What Undo goes back to. Time isn't part of it, so the badgers may since have got in the way.
import ./colony { Colony, keeps_time }
import ./counting { count_up }
import ./crowd { Stride }
import ./grid { spot_count }
import ./marks { Marks }
import ./survey { Survey, has_room_for }
import ./tunnels { Passage }

pub type Snapshot {
  pub readonly survey: Survey,
  pub readonly waiting: List<Passage>,
  strides: List<Stride>?,
}
  claim if @strides is some(strides) {
    @survey.heap <= 200 and every stride in strides { has_room_for(stride, @survey.tunnels) }
  }

pub fn Snapshot.new(colony: Colony, marks: Marks) -> Snapshot {
  claim result.shows(colony, marks) and result.has_same_badgers_as(colony)

  Snapshot { survey: colony.survey(), waiting: marks.waiting, strides: colony.crowd.strides }
}

// A burrow that has never been just so, and so has no badgers.
pub fn Snapshot.of(survey: Survey, waiting: [Passage]) -> Snapshot {
  Snapshot { survey, waiting, strides: none }
}

pub spec fn Snapshot.shows(self, colony: Colony, marks: Marks) -> Bool {
  colony.tunnels == @survey.tunnels and colony.heap == @survey.heap and marks.waiting == @waiting
}

// No dig, closing or mark can make this false, but a beat can.
pub fn Snapshot.has_same_badgers_as(self, colony: Colony) -> Bool {
  colony.is_subject_of(@survey) and colony.crowd.strides == @strides
}

pub fn Snapshot.matches(self, colony: Colony, marks: Marks) -> Bool {
  marks.waiting == @waiting and colony.tunnels == @survey.tunnels
}

// Goes as far back as the badgers allow, and returns whether that was all the way. If it wasn't,
// the passages that are still to be filled in are marked.
pub fn Snapshot.bring_back(self, edit colony: Colony, edit marks: Marks) -> Bool {
  claim never panics except [count_up]
  claim terminates

  // With no beat in between, all is just as it was.
  claim if @has_same_badgers_as(old colony) { result and @shows(colony, marks) }

  // Otherwise only a badger or the heap's limit can hold it up. Once it's done, nothing newer is
  // left, and any older passage that's missing had been marked.
  claim result
    == (old colony.is_subject_of(@survey)
      and @survey.heap <= 200
      and every stride in colony.crowd.strides { has_room_for(stride, @survey.tunnels) })
  claim if result {
    every a in 0..spot_count {
      every b in 0..spot_count {
        if colony.tunnels.joins(a, b) {
          @survey.tunnels.joins(a, b)
        } else {
          not @survey.tunnels.joins(a, b) or @waiting.has(Passage(a, b))
        }
      }
    }
  }

  // Even while it's held up, it closes nothing that the snapshot has open and unmarked.
  claim every passage: Passage {
    if (old colony).tunnels.has(passage) and @survey.tunnels.has(passage) {
      colony.tunnels.has(passage) or @waiting.has(passage)
    }
  }

  // Time doesn't go back, and nor does polish.
  claim keeps_time(old colony, colony)

  closed_since = @waiting.filter(passage => not colony.tunnels.has(passage))
  is_done = colony.restore(@survey)

  // If nobody has moved, the marks have the same reasons to wait as they had.
  if is_done and colony.crowd.strides == @strides {
    marks.replace_all(@waiting)
    return true
  }

  if not is_done { restore_round_badgers(@survey, edit colony) }

  // Those that have closed since get the first chance, so that an older mark can't take their
  // place just because its badger has now gone.
  mark_and_close(closed_since, edit colony, edit marks)
  mark_and_close(@waiting + left_over(@survey, colony), edit colony, edit marks)
  is_done
}

fn restore_round_badgers(survey: Survey, edit colony: Colony) {
  claim keeps_time(old colony, colony)
  claim every passage: Passage {
    if (old colony).tunnels.has(passage) and survey.tunnels.has(passage) {
      colony.tunnels.has(passage)
    }
  }

  var roomy = copy survey
  roomy.make_room(colony.crowd.strides, colony.tunnels)
  if colony.restore(roomy) { return }

  // The heap can't hold the earth of both, so it only reopens as many as fit.
  closed = survey.tunnels.passages_not_in(colony.tunnels)
  loop {
    decreases 200 - colony.heap

    barrows = colony.heap
    for passage in closed { colony.dig(passage.a, passage.b) }
    if colony.heap == barrows { return }
  }
}

// The page gives the oldest mark's reason, so those with a badger in them come first, and of those
// the tips of dead ends.
fn left_over(survey: Survey, colony: Colony) -> List<Passage> {
  claim every passage in result { not survey.tunnels.has(passage) }

  colony.tunnels.passages_not_in(survey.tunnels).sorted_by(passage => {
    (not colony.has_badger_in(passage), not colony.tunnels.is_tip(passage))
  })
}

fn mark_and_close(passages: [Passage], edit colony: Colony, edit marks: Marks) {
  claim every a in 0..spot_count {
    every b in 0..spot_count {
      colony.tunnels.joins(a, b) == (old colony).tunnels.joins(a, b)
        or (not colony.tunnels.joins(a, b) and passages.has(Passage(a, b)))
    }
  }

  marks.replace_all(passages.filter(passage => colony.can_mark(passage)))
  _ = marks.close_all_that_can(edit colony)
}
