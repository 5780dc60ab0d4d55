// Distances to simple shapes, from which the shaders cut everything out. Each is negative inside.
import shading { Rgb, Rgba, Vec2, mix, saturate, vec2 }

pub fn circle(point: Vec2, center: Vec2, radius: F32) -> F32 { (point - center).length() - radius }

// This is only exact on the ellipse's edge, which is all that painting needs.
pub fn ellipse(point: Vec2, center: Vec2, radii: Vec2) -> F32 {
  (((point - center) / radii).length() - 1) * min(radii.x, radii.y)
}

// How far along a line its nearest point is, from 0 to 1.
pub fn progress(point: Vec2, from: Vec2, to: Vec2) -> F32 {
  saturate((point - from).dot(to - from) / max((to - from).length_squared(), 0.000001))
}

// A line with round ends, whose thickness changes along it.
pub fn taper(point: Vec2, from: Vec2, to: Vec2, from_radius: F32, to_radius: F32) -> F32 {
  along = progress(point, from, to)
  circle(point, from.mix(to, along), mix(from_radius, to_radius, along))
}

pub fn stroke(point: Vec2, from: Vec2, to: Vec2, radius: F32) -> F32 {
  taper(point, from, to, radius, radius)
}

// How much of a pixel a shape covers. `blur` is the size of a pixel.
pub fn coverage(distance: F32, blur: F32) -> F32 { saturate(0.5 - distance / blur) }

// One pixel that's being painted from back to front. Its color is premultiplied.
pub data Brush { blur: F32, color: Rgba = shading.transparent }

pub fn Brush.paint(edit self, distance: F32, color: Rgb, opacity: F32 = 1) {
  @color = @color.mix(color.opaque(), coverage(distance, @blur) * opacity)
}

// A number from 0 to 1 that's the same throughout each unit square.
pub fn cell_random(point: Vec2, salt: Int) -> F32 {
  shading.noise(point.map(shading.floor) + vec2(F32(salt) * 37, F32(salt) * 17))
}
