// A drag of the spade or the trowel, from the press until it's over. It's over either when the
// pointer lets go, which the spade rounds off, or when something ends it where it is.
part of world

// What the tool remembers from one move to the next. The trowel only needs its last spot.
type Progress = digging(Trail) | marking(Spot?)

// It `is_stroke` once it has changed something.
pub type Drag { pub readonly pointer: Int, progress: Progress, is_stroke: Bool = false }

// This ends any other drag. The hand has none, since it only moves the view.
pub fn World.begin_drag(edit self, tool: Tool, pointer: Int) {
  claim never panics

  @drag = match tool {
    :spade => Drag { pointer, progress: :digging(Trail()) }
    :trowel => Drag { pointer, progress: :marking(none) }
    :hand => none
  }
}

pub fn World.move_drag(edit self, from: Vec2, to: Vec2) {
  claim never panics

  var drag = copy @drag else return

  // The view has to hold still under the tool.
  @followed = none
  drag.is_stroke = @as_stroke((edit it) => match edit drag.progress {
    :digging(trail) => trail.dig_to(from, to, edit it)
    :marking(tip) => it.mark_all(trowel.passages_along(edit tip, from, to, it.colony.tunnels))
  })

  @drag = drag
}

pub fn World.let_go(edit self, point: Vec2) {
  claim never panics

  if @drag?.progress is some(:digging(trail)) and trail.has_spade_down(@burrow) {
    @as_stroke((edit it) => trail.finish(point, edit it))
  }

  @end_drag()
}

// What it has done stays, as one stroke.
pub fn World.end_drag(edit self) { @drag = none }

// All the viewer's work is done through this. Once a drag is a stroke, all that follows is part of
// that stroke until the drag is over.
fn World.as_stroke(edit self, work: fn(edit Burrow)) -> ignorable Bool {
  @burrow.as_stroke(work, joins: @drag?.is_stroke else false)
}
