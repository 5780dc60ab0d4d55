// Small things in the air: the snores of sleeping badgers, and fireflies at night.
import shading { fract, noise, sin, srgb, vec2 }
import ./land
import ./poses { Pose }
import ./sky { Sky }
import ./strokes { Stroke, dot, glow }

const firefly = srgb(0xe6ff8a)

// Each is a letter z, which rises and fades.
pub fn snores(poses: [Pose], time: F32) -> List<Stroke> {
  poses.filter(pose => pose.sleep > 0.05).flat_map(pose => {
    age = fract(time * 0.4 + pose.quirk * 9)
    center = pose.at + vec2(pose.facing * 0.3 + sin(age * 6) * 0.05, -0.2 - age * 0.4)
    corners = [vec2(-1, -1), vec2(1, -1), vec2(-1, 1), vec2(1, 1)].map(
      corner => center + corner * (0.035 + age * 0.05)
    )
    color = shading.white.with_alpha(pose.sleep * age * (1 - age) * 3.5)
    List.filled_by(3, k => Stroke { from: corners[k], to: corners[k + 1], radius: 0.014, color })
  })
}

pub fn fireflies(sky: Sky) -> List<Stroke> {
  var lights = List<Stroke>()
  for k in 0..70 {
    x = F32(k) + noise(vec2(F32(k), sky.time * 0.2)) * 4 - 4
    at = vec2(x, land.ground_level(x) - 0.4 - noise(vec2(sky.time * 0.25, F32(k))) * 3)
    brightness = sky.night * shading.saturate(sin(sky.time * 1.3 + F32(k * k)) + 0.4)
    lights.push(glow(at, 0.35, firefly.with_alpha(brightness * 0.4)))
    lights.push(dot(at, 0.04, firefly.with_alpha(brightness)))
  }

  lights
}
