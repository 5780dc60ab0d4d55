// Plain strokes of color, from which straws, roots, crumbs and the like are made.
import gpu
import graphics { RenderPass }
import shading { Quad, Rgba, Vec2 }
import ./shapes

// `tip` is how thick its far end is, as a share of `radius`. `softness` blurs its edge.
pub data Stroke { from: Vec2, to: Vec2, radius: F32, color: Rgba, tip: F32 = 1, softness: F32 = 0 }

pub fn dot(at: Vec2, radius: F32, color: Rgba) -> Stroke {
  Stroke { from: at, to: at, radius, color }
}

pub fn glow(at: Vec2, radius: F32, color: Rgba) -> Stroke {
  Stroke { ..dot(at, radius / 2, color), softness: radius }
}

pub fn draw(edit pass: RenderPass, strokes: [Stroke], blur: F32) {
  pass.draw_quads(
    gpu.Buffer.of(strokes),
    :alpha,
    stroke => Quad.stroke(stroke.from, stroke.to, stroke.radius + stroke.softness / 2 + blur),
    (pixel, stroke) => stroke.color_at(pixel.position_2d(), blur),
  )
}

fn Stroke.color_at(self, point: Vec2, blur: F32) -> Rgba {
  distance = shapes.taper(point, @from, @to, @radius, @radius * @tip)
  cover = shading.smoothstep(0, 1, shapes.coverage(distance, blur * 1.3 + @softness))
  @color.rgb().with_alpha(@color.a * cover)
}
