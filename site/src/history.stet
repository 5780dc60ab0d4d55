// The strokes that Undo can take back, each as a checkpoint of how things were just before it.
import ./rules/snapshot { Snapshot }
import ./scene/walls { Walls }

pub const most_strokes = 20

pub data Checkpoint { snapshot: Snapshot, walls: Walls }

// The latest stroke is last. `unfinished` is an undo that badgers are holding up.
pub type History {
  pub readonly strokes: List<Checkpoint> = [],
  pub readonly unfinished: Checkpoint? = none,
  // The latest stroke is a drag that's still going on.
  pub readonly has_counted_drag: Bool = false,
}
  claim @strokes.size <= most_strokes

pub fn History.new() -> History { History {} }

pub fn History.add(edit self, take before: Checkpoint, is_drag: Bool) {
  // Only the oldest of 20 is forgotten.
  claim @strokes == (old @strokes)[max(old @strokes.size - 19, 0)..] + [before]

  if @strokes.size == most_strokes { @strokes.remove(0) }
  @strokes.push(before)
  @unfinished = none
  @has_counted_drag = is_drag
}

pub fn History.end_drag(edit self) { @has_counted_drag = false }

// The stroke before is further back than any undo that's unfinished, so it takes that one's place.
pub fn History.begin_undo(edit self) -> Bool {
  latest = @strokes.pop() else return false
  @unfinished = latest
  true
}

pub fn History.finish_undo(edit self) { @unfinished = none }
