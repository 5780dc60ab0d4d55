// The tools, and what a hover or a tap does with each. drag.stet has their drags.
part of world

pub type Tool = spade | trowel | hand

// What a tap would do where the pointer is resting.
type Hint = nothing | would_dig(List<Spot>) | would_mark(Passage)

pub fn World.hover(edit self, tool: Tool, point: Vec2?) {
  claim never panics

  @hint = match (tool, point) {
    (:spade, some(at)) => :would_dig(spade.plan_tap(at, @burrow.colony))
    (:trowel, some(at)) if trowel.passage_under(at, @burrow.colony) is some(passage) =>
      :would_mark(passage)
    else => :nothing
  }
}

pub fn World.tap(edit self, tool: Tool, point: Vec2) {
  claim never panics

  match tool {
    :spade => @as_stroke((edit it) => spade.tap(point, edit it))
    :trowel => if trowel.passage_under(point, @burrow.colony) is some(passage) {
      @toggle_mark(passage)
    }
    :hand => @follow(@badger_at(point))
  }
}

pub fn World.toggle_mark(edit self, passage: Passage) {
  claim never panics

  @as_stroke((edit it) => it.toggle_mark(passage))
}

pub fn World.clear_marks(edit self) { @as_stroke((edit it) => it.clear_marks()) }

pub fn World.undo(edit self) {
  claim never panics except [count_up]
  claim takes_back_latest(old @burrow, @burrow) and keeps_time(old @burrow.colony, @burrow.colony)

  @end_drag()
  @burrow.undo()
}
