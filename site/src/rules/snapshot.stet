// A record of a real moment, which Undo goes back to.
import ./colony { Colony, keeps_time }
import ./crowd { Stride }
import ./marks { Marks }
import ./survey { Survey, has_room_for }
import ./tunnels { Passage }

// The badgers are never put back. Their `strides` only tell whether they've moved since.
pub type Snapshot {
  pub readonly survey: Survey,
  pub readonly waiting: List<Passage>,
  strides: List<Stride>,
}
  claim @survey.heap <= 200 and every stride in @strides { has_room_for(stride, @survey.tunnels) }

pub fn Snapshot.new(colony: Colony, marks: Marks) -> Snapshot {
  claim result.shows(colony, marks) and result.has_same_badgers_as(colony)

  Snapshot { survey: colony.survey(), waiting: marks.waiting, strides: colony.crowd.strides }
}

pub spec fn Snapshot.shows(self, colony: Colony, marks: Marks) -> Bool {
  colony.tunnels == @survey.tunnels and colony.heap == @survey.heap and marks.waiting == @waiting
}

// No dig, closing or mark can make this false, but a beat can.
pub fn Snapshot.has_same_badgers_as(self, colony: Colony) -> Bool {
  colony.is_subject_of(@survey) and colony.crowd.strides == @strides
}

pub fn Snapshot.matches(self, colony: Colony, marks: Marks) -> Bool {
  marks.waiting == @waiting and colony.tunnels == @survey.tunnels
}

// If nobody has moved, the tunnels have room for them, and the marks have the same reasons to wait.
pub fn Snapshot.bring_back(self, edit colony: Colony, edit marks: Marks) {
  proved require @has_same_badgers_as(colony)
  claim never panics
  claim terminates
  claim @shows(colony, marks) and keeps_time(old colony, colony)

  _ = colony.restore(@survey)
  marks.replace_all(@waiting)
}
