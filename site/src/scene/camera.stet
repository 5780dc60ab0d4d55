// Which part of the land is in the window.
import shading { Camera2d, Vec2, vec2 }
import extra/gestures { Motion }
import extra/zoomable/zoom { Extent, Zoom }
import ./land

const opening_pixels_per_unit = 30.0
const most_pixels_per_unit = 140.0

// The window is measured in CSS pixels, as the pointer is.
pub type Camera {
  pub readonly zoom: Zoom = Zoom.new(),
  width: F64 = 1.0,
  height: F64 = 1.0,
  has_opened: Bool = false,
}

pub fn Camera.new() -> Camera { Camera {} }

// Whatever its size, the first window shows the meadow, near enough to make out a badger's stripes.
pub fn Camera.resize(edit self, width: F64, height: F64) {
  (@width, @height) = (max(width, 1.0), max(height, 1.0))
  if not replace(edit @has_opened, true) {
    @zoom = Zoom(opening_pixels_per_unit / @fit(), 0.45, 0.0)
  }

  @keep_on_land()
}

pub fn Camera.zoom_by(edit self, scale: F64) {
  @follow(Motion { x: @width / 2.0, y: @height / 2.0, scale })
}

pub fn Camera.follow(edit self, motion: Motion) {
  @zoom.follow(motion, @across(), @down(), @most_scale())
}

pub fn Camera.most_scale(self) -> F64 { max(most_pixels_per_unit / @fit(), 2.0) }

// How many pixels there are to a unit when the whole land is shown.
fn Camera.fit(self) -> F64 { min(@width / F64(land.size.x), @height / F64(land.size.y)) }

fn Camera.across(self) -> Extent { Extent(@width, F64(land.size.x) * @fit()) }
fn Camera.down(self) -> Extent { Extent(@height, F64(land.size.y) * @fit()) }

pub fn Camera.point_under(self, x: F64, y: F64) -> Vec2 {
  across = zoom.point_at(x, @zoom.x, @zoom.scale, @across())
  down = zoom.point_at(y, @zoom.y, @zoom.scale, @down())
  land.top_left + vec2(F32(across), F32(down)) * land.size
}

pub fn Camera.view(self) -> Camera2d {
  top_left = @point_under(0.0, 0.0)
  Camera2d { top_left, size: @point_under(@width, @height) - top_left }
}

pub fn Camera.middle(self) -> Vec2 { @point_under(@width / 2.0, @height / 2.0) }

// Whether a point is in the window, or in some share of it around the middle.
pub fn Camera.shows(self, point: Vec2, share: F32 = 1) -> Bool {
  offset = (point - @middle()) / @view().size
  max(offset.x.abs(), offset.y.abs()) <= share / 2
}

// Moves the middle of the window some share of the way to a point.
pub fn Camera.drift_toward(edit self, point: Vec2, share: F32) {
  goal = (point - land.top_left) / land.size
  middle = vec2(F32(@zoom.x), F32(@zoom.y)).mix(goal, share)
  @zoom = Zoom(@zoom.scale, F64(middle.x), F64(middle.y))
  @keep_on_land()
}

// Any motion, even this empty one, keeps the land's edges out of the window.
fn Camera.keep_on_land(edit self) { @zoom_by(1.0) }
