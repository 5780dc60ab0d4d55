// The strokes that Undo can take back, each as a checkpoint of how things were just before it.
import ./burrow/walls { Walls }
import ./rules/snapshot { Snapshot }
import ./rules/tunnels { Tunnels }
import ./burrow/rewind { Rewind }

pub const most_strokes = 20

// An undo that has more to do, and the walls from before the stroke that it's taking back.
pub data Unfinished { rewind: Rewind, walls: Walls }

// What later strokes have filled in keeps its walls.
pub fn Unfinished.walls_in(self, tunnels: Tunnels) -> Walls {
  var walls = copy @walls
  walls.add(@rewind.touched.keys().filter(passage => not tunnels.has(passage)), tunnels)
  walls
}

pub data Checkpoint { snapshot: Snapshot, walls: Walls, unfinished: Unfinished? }

// Going back here takes in any undo that was waiting at the time.
pub fn Checkpoint.begin_undo(self) -> Unfinished {
  earlier = @unfinished else return Unfinished { rewind: Rewind(@snapshot), walls: @walls }
  walls = earlier.walls_in(@snapshot.survey.tunnels)
  Unfinished { rewind: earlier.rewind.along_with(@snapshot), walls }
}

// The latest stroke is last.
pub type History {
  pub readonly strokes: List<Checkpoint> = [],
  pub unfinished: Unfinished? = none,
  // The latest stroke is a drag that's still going on.
  pub readonly has_counted_drag: Bool = false,
}
  claim @strokes.size <= most_strokes

pub fn History.new() -> History { History {} }

pub fn History.add(edit self, take before: Checkpoint, is_drag: Bool) {
  // Only the oldest of 20 is forgotten.
  claim @strokes == (old @strokes)[max(old @strokes.size - 19, 0)..] + [before]

  if @strokes.size == most_strokes { @strokes.remove(0) }
  @strokes.push(before)
  @has_counted_drag = is_drag
}

pub fn History.end_drag(edit self) { @has_counted_drag = false }
pub fn History.take_latest(edit self) -> Checkpoint? { @strokes.pop() }
