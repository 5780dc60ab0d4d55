// The colony, and all that the viewer has done to it. The tools work on this, and it knows nothing
// of pointers or of how it's drawn.
import ../rules/colony { Colony, keeps_time }
import ../rules/counting { count_up }
import ../rules/crowd { Stride }
import ../rules/grid { Spot }
import ../rules/marks { Marks }
import ../rules/survey { Survey, has_room_for }
import ../rules/tunnels { Passage, Tunnels }
import ./rewind { Rewind }
import ./walls { Walls }

part undo

// A passage has been opened that leads to this spot, or this one has been filled in.
pub type Change = opened(Spot) | closed(Passage)

pub type Burrow {
  pub readonly colony: Colony,
  pub readonly marks: Marks = Marks(),
  pub readonly walls: Walls = Walls(),
  pub readonly has_been_dug: Bool = false,
  pub readonly history: List<Snapshot> = [],  // There's one from before each stroke, oldest first.
  pub readonly rewind: Rewind? = none,        // This is an undo that has more to do.
  news: List<Change> = [],                    // The picture has yet to show these.
}
  claim @history.size <= most_strokes

pub fn Burrow.new(take colony: Colony) -> Burrow { Burrow { colony } }

pub fn Burrow.take_news(edit self) -> List<Change> { replace(edit @news, []) }

pub fn Burrow.play_beat(edit self) {
  @colony.step()

  // A rewind closes marks itself. If it's stuck, a mark that closes may set it going again.
  if not @can_rewind() { @close_marks() }
  if @can_rewind() { @try_rewind() }
}

// ## Digging

// Digs each passage along a path, for as long as the heap has room.
pub fn Burrow.dig(edit self, path: [Spot]) {
  @keep(path)
  for k in 1..path.size {
    if not @colony.dig(path[k - 1], path[k]) { continue }
    @news.push(:opened(path[k]))
    @has_been_dug = true
    @close_marks()
  }
}

// The marked passages that an undo has yet to fill in.
pub fn Burrow.undone(self) -> List<Passage> {
  undo = @rewind else return []
  @marks.waiting.filter(passage => undo.would_fill_in(passage))
}

// Takes an undo's crosses off the passages along a path, which needs no room on the heap.
pub fn Burrow.keep(edit self, path: [Spot]) {
  undo = @rewind else return
  for k in 1..path.size {
    passage = Passage(path[k - 1], path[k])
    if undo.would_fill_in(passage) { @marks.remove(passage) }
  }
}

// ## Filling in

pub fn Burrow.mark_all(edit self, passages: [Passage]) {
  for passage in passages { @marks.add(passage, @colony) }
  @close_marks()
}

pub fn Burrow.toggle_mark(edit self, passage: Passage) {
  @marks.toggle(passage, @colony)
  @close_marks()
}

pub fn Burrow.clear_marks(edit self) { @marks.clear() }

// This follows whatever might let a mark close, which is a beat, a dig or a new mark.
fn Burrow.close_marks(edit self) { @note_closed(@marks.close_all_that_can(edit @colony)) }

fn Burrow.note_closed(edit self, passages: [Passage]) {
  @walls.add(passages, @colony.tunnels)
  for passage in passages { @news.push(:closed(passage)) }
}
