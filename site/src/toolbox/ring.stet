// A ring that the keys move from spot to spot, for someone who has no pointer.
part of world

import math { tau }
import shading { direction, white }

// A step up or down zigzags, since every other row is shifted. That misses half of the slanting
// passages, so two more headings take those from their lower ends.
pub table Heading | shortcut: Str | columns: Int | rows: Int | is_slanting: Bool {
  up              | "i"           | 0            | -1        | false
  left            | "j"           | -1           | 0         | false
  down            | "k"           | 0            | 1         | false
  right           | "l"           | 1            | 0         | false
  up_left         | "u"           | -1           | -1        | true
  up_right        | "o"           | 0            | -1        | true
}

pub fn spot_toward(from: Spot, heading: Heading) -> Spot {
  claim result == from or grid.are_neighbors(from, result)

  shift = if heading.is_slanting { grid.row_of(from) % 2 } else { 0 }
  (column, row) = (grid.column_of(from) + heading.columns + shift, grid.row_of(from) + heading.rows)
  if 0 <= column < grid.columns and 0 <= row < grid.rows { grid.spot_at(column, row) } else { from }
}

// The ring can go through any passage, from one end or the other.
pub proof fn takes_every_passage(a: Spot, b: Spot) {
  require grid.are_neighbors(a, b) and a < b
  claim spot_toward(b, :left) == a
    or spot_toward(b, :up_left) == a
    or spot_toward(b, :up_right) == a
}

pub fn spot_near(point: Vec2) -> Spot {
  grid.all_spots().min_by(spot => (center_of(spot) - point).length())
    else panic("there are no spots")
}

// ## The keys

// Returns the step that the ring took. One that can't be seen only comes to the middle of the
// view, so nothing is dug or marked unseen.
pub fn World.move_ring(edit self, heading: Heading) -> ignorable (Spot, Spot)? {
  @followed = none
  from = @ring_in_view() else {
    @ring_spot = spot_near(@camera.middle())
    return none
  }

  to = spot_toward(from, heading)
  @ring_spot = to
  if not @camera.shows(center_of(to), share: 0.6) { @camera.drift_toward(center_of(to), 0.5) }
  (from, to)
}

pub fn World.dig_by_ring(edit self, heading: Heading) {
  (from, to) = @move_ring(heading) else return
  @as_stroke((edit it) => {
    if not it.colony.tunnels.is_open(from) { spade.tap(center_of(from), edit it) }
    it.dig([from, to])
  })
}

pub fn World.mark_by_ring(edit self, heading: Heading) {
  (from, to) = @move_ring(heading) else return
  @toggle_mark(Passage(from, to))
}

pub fn World.follow_from_ring(edit self) {
  point = @ring_in_view().map(center_of) else @camera.middle()
  @follow(@badger_at(point, within: land.size.length()))
}

pub fn World.hide_ring(edit self) { @ring_spot = none }

fn World.ring_in_view(self) -> Spot? {
  if @camera.shows(center_of(try @ring_spot)) { @ring_spot } else { none }
}

// ## Drawing

fn ring_around(spot: Spot) -> List<Stroke> {
  sides = 20
  corners =
    List.filled_by(sides + 1, k => center_of(spot) + direction(F32(k) * tau / F32(sides)) * 0.5)
  List.filled_by(sides, k => Stroke {
    from: corners[k],
    to: corners[k + 1],
    radius: 0.07,
    color: white.opaque(),
  })
}
