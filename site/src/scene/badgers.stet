// A badger, seen from the side. Its parts are measured from its middle, with its nose to the right.
import gpu
import graphics { RenderPass }
import math { pi }
import shading { Quad, Rgba, Vec2, cos, direction, mix, noise, sin, smoothstep, srgb, vec2 }
import ./poses { Pose }
import ./shapes { Brush, circle, ellipse, stroke, taper }

const silver = srgb(0xb4b7c2)
const smoke = srgb(0x62636f)
const soot = srgb(0x15131a)
const cream = srgb(0xfffaf0)
const sweat = srgb(0x9fdcff)
const twine = srgb(0x8a3f1c)
pub const fresh_straw = srgb(0xffd04d)
pub const musty_straw = srgb(0x8f9a55)

pub fn draw(edit pass: RenderPass, poses: [Pose], time: F32, blur: F32) {
  pass.draw_quads(
    gpu.Buffer.of(poses),
    :premultiplied,
    pose => Quad.square(pose.at, 0.62),
    (pixel, pose) => color_at(pixel.position_2d(), pose, time, blur),
  )
}

fn color_at(point: Vec2, pose: Pose, time: F32, blur: F32) -> Rgba {
  // A badger looks shorter as it turns round, and is squashed a little when it's pushed.
  length = mix(0.6, 1, pose.facing.abs()) * (1 - pose.alarm * 0.1)
  side: F32 = if pose.facing < 0 { -1 } else { 1 }
  upright = ((point - pose.at) * vec2(side, 1)).rotate(direction(-pose.pitch)) / vec2(length, 1)
  breath = sin(time * 1.8 + pose.quirk * 40) * 0.012
  body = upright - vec2(0, sin(pose.gait * 2) * 0.012 + pose.sleep * (0.09 + breath))

  var brush = Brush { blur }
  paint_legs(edit brush, upright, pose)
  paint_coat(edit brush, body, pose)
  if pose.load > 0.3 { paint_sheaf(edit brush, body, pose) }
  paint_head(edit brush, body, pose, time)
  brush.paint(taper(body, vec2(0.2, -0.36), vec2(0.17, -0.28), 0.004, 0.032), sweat, pose.alarm)
  brush.color
}

fn paint_legs(edit brush: Brush, point: Vec2, pose: Pose) {
  for leg in 0..4 {
    (is_front, is_near) = (F32(leg % 2), F32(leg / 2))
    swing = pose.gait + (is_front + is_near) * pi
    hip = vec2(-0.28 + is_front * 0.36 + is_near * 0.04, 0.12)
    paw = hip + vec2(cos(swing) * 0.09, 0.15 + min(sin(swing), 0) * 0.04)
    brush.paint(
      taper(point, hip, paw, 0.07, 0.045),
      soot.mix(smoke, is_near * 0.15),
      1 - pose.sleep,
    )
  }
}

fn paint_coat(edit brush: Brush, point: Vec2, pose: Pose) {
  fur = (noise(point * vec2(12, 46) + pose.quirk * 50) - 0.5) * smoothstep(0.06, 0.015, brush.blur)
  trunk = ellipse(point, vec2(-0.09, 0), vec2(0.34, 0.215)) + fur * 0.02
  tail = taper(point, vec2(-0.38, 0.01), vec2(-0.48, 0.05 + sin(pose.gait) * 0.03), 0.055, 0.02)
  back = silver * (0.7 + pose.quirk * 0.3)
  coat = back.mix(smoke, smoothstep(-0.2, 0.08, point.y)) * (1 + fur * 0.7)
  brush.paint(min(trunk, tail) - 0.018, soot)
  brush.paint(tail, silver)
  brush.paint(trunk, coat.mix(soot, smoothstep(0.04, 0.2, point.y + point.x * 0.25 + fur * 0.08)))
}

fn paint_head(edit brush: Brush, body: Vec2, pose: Pose, time: F32) {
  nod = pose.sleep * 0.3 - pose.alarm * 0.4 + sin(time * 2.3 + pose.quirk * 90) * 0.07
  point = (body - vec2(0.19 - pose.sleep * 0.04, pose.sleep * 0.03)).rotate(direction(-nod))
  head = taper(point, Vec2.zero(), vec2(0.26, 0.07), 0.155, 0.04)
  brush.paint(head - 0.018, soot)
  brush.paint(head, cream)
  brush.paint(max(head, taper(point, vec2(-0.12, -0.05), vec2(0.23, 0.055), 0.07, 0.014)), soot)
  brush.paint(circle(point, vec2(0.285, 0.068), 0.034), soot)
  brush.paint(circle(point, vec2(-0.07, -0.125), 0.056), cream)
  brush.paint(circle(point, vec2(-0.065, -0.105), 0.042), soot)

  eye = vec2(0.085, 0.008)
  openness = (1 + pose.alarm * 0.5) * 0.022
  brush.paint(
    ellipse(point, eye, vec2(openness, openness * (1.05 - pose.sleep))),
    cream,
    1 - pose.sleep * 0.6,
  )
  brush.paint(circle(point, eye + vec2(0.006, 0), 0.014), soot, 1 - pose.sleep)
}

// The sheaf is tied in the middle, and is thicker the more straws it has.
fn paint_sheaf(edit brush: Brush, body: Vec2, pose: Pose) {
  along = body.x + 0.14
  across = body.y + 0.2 - along * along * 0.5
  spread = (0.035 + along.abs() * 0.2) * (0.5 + pose.load * 0.2)
  strand = noise(vec2(across / spread * 4, pose.quirk * 90 + shading.sign(along)))
  sheaf = max(across.abs() - spread, along.abs() - 0.2 - strand * 0.12)
  color = if pose.is_musty { musty_straw } else { fresh_straw }
  brush.paint(sheaf - 0.014, soot, 0.6)
  brush.paint(sheaf, color * (0.6 + strand * 0.55))
  brush.paint(stroke(vec2(along, across), vec2(0, -0.035), vec2(0, 0.035), 0.016), twine)
}
