// The sky and the far hills, through day and night.
import graphics { RenderPass }
import math { tau }
import shading { Rgb, Vec2, cos, exp, fract, noise, rgb, sin, smoothstep, srgb, vec2 }
import ./land
import ./shapes { cell_random, circle, coverage }

pub const seconds_per_day = 180

const noon_zenith = srgb(0x5c9fd6)
const noon_horizon = srgb(0xf6ecc8)
const dusk_zenith = srgb(0x6a5c9c)
const dusk_horizon = srgb(0xffa25e)
const night_zenith = srgb(0x0c1230)
const night_horizon = srgb(0x2c3d6b)
const pasture = srgb(0x55803f)

// `light` is the tint of everything out of doors.
pub data Sky { time: F32, angle: F32, night: F32, zenith: Rgb, horizon: Rgb, light: Rgb }

pub fn Sky.new(time: F32) -> Sky {
  angle = (time / F32(seconds_per_day) + 0.19) * tau
  (day, night) = (smoothstep(-0.2, 0.45, sin(angle)), smoothstep(-0.2, -0.65, sin(angle)))
  Sky {
    time,
    angle,
    night,
    zenith: dusk_zenith.mix(noon_zenith, day).mix(night_zenith, night),
    horizon: dusk_horizon.mix(noon_horizon, day).mix(night_horizon, night),
    light: rgb(0.85, 0.52, 0.42).mix(shading.white, day).mix(rgb(0.09, 0.14, 0.38), night),
  }
}

// The cut face takes on some of the daylight, so that the lit chambers stand out at night.
pub fn Sky.light_on_earth(self) -> Rgb { @light.mix(shading.gray(0.85), 0.6) }

pub fn Sky.draw(self, edit pass: RenderPass, blur: F32) {
  pass.fill(pixel => {
    point = pixel.position_2d()
    is_hidden = point.y > land.ground_level(point.x) + 0.5
    if is_hidden { shading.black } else { @with_hills(@heavens(point, blur), point, blur) }
  })
}

// The sun and the moon are at opposite ends of one wheel.
fn orbit(angle: F32) -> Vec2 { vec2(33 - cos(angle) * 17, -2.3 - sin(angle) * 2.7) }

fn Sky.heavens(self, point: Vec2, blur: F32) -> Rgb {
  (sun, moon) = (orbit(@angle), orbit(@angle + tau / 2))
  crescent = max(circle(point, moon, 0.6), -circle(point, moon + vec2(0.28, -0.12), 0.55))
  twinkle = 0.7 + 0.3 * sin(@time * 2 + cell_random(point, 5) * 60)
  star_at = vec2(cell_random(point, 3), cell_random(point, 4)) * 0.8 + 0.1
  star =
    coverage(circle(point.map(fract), star_at, 0.025), blur * 2) * cell_random(point, 5).powi(3)
  sunshine =
    exp(-(point - sun).length() * 0.7) * 0.7 + coverage(circle(point, sun, 0.65), blur) * 1.5
  clear = @horizon.mix(@zenith, smoothstep(0.5, -9, point.y))
    + rgb(1, 0.7, 0.3) * sunshine * (1 - @night)
    + rgb(0.9, 0.9, 0.75) * (coverage(crescent, blur) + star * twinkle) * @night

  drift = point * vec2(0.16, 0.7) - vec2(@time * 0.025, 0)
  vapor =
    noise(drift) * 0.65 + noise(drift * vec2(3.7, 2.3)) * 0.25 + noise(drift * vec2(11, 5)) * 0.1
  clear.mix(@horizon.mix(@light, 0.6 - @night * 0.5), smoothstep(0.58, 0.7, vapor) * 0.7)
}

// Three ridges stand behind the meadow, each less hazy than the last and fringed with woods.
fn Sky.with_hills(self, behind: Rgb, point: Vec2, blur: F32) -> Rgb {
  var color = behind
  for k in 0..3 {
    ridge = F32(k)
    woods = smoothstep(0.5, 0.7, noise(vec2(point.x * 0.3, ridge * 7)))
      * (0.15 + noise(vec2(point.x * 4, ridge)) * 0.2)
    top = -1.3 + ridge * 0.8 - noise(vec2(point.x * 0.11, ridge * 9 + 3)) * 1.9 - woods
    color = color.mix(
      @horizon.mix(@zenith, 0.4).mix(pasture * @light, 0.35 + ridge * 0.26),
      coverage(top - point.y, blur),
    )
  }

  color
}
