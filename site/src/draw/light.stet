// The light at one moment. Everything is colored by it, which makes the parts look like one place.
import math { tau }
import shading { Rgb, Vec2, Vec3, cos, rgb, saturate, sin, smoothstep, vec3 }
import ../map/viewport { Viewport }

// `sun` points toward the sun, or the moon, with z up. `night` runs from 0 to 1, `seconds` is for
// things that ripple and twinkle, and `pixel` is the size of one on the map.
pub data Light {
  sun: Vec3,
  direct: Rgb,
  ambient: Rgb,
  night: F32,
  seconds: F32,
  pixel: F32,
  viewport: Viewport,
}

// `hour` is the time of day. The sun rises over the sea at six, and sets behind the mountains.
pub fn Light.new(hour: F32, seconds: F32, pixel: F32, viewport: Viewport) -> Light {
  angle = (hour - 6.25) / 24 * tau
  height = sin(angle) + 0.08
  (day, night) = (smoothstep(0.15, 0.8, height), smoothstep(0.06, -0.3, height))
  sunlight = rgb(1.5, 0.42, 0.42)
    .mix(rgb(2, 1.05, 0.48), smoothstep(-0.1, 0.22, height))
    .mix(rgb(1.15, 1.05, 0.85), day)

  // At dusk the light swings across the north, from where the sun set to where the moon rises.
  toward = cos(angle) * (smoothstep(-0.6, -0.1, height) * 2 - 1)
  Light {
    sun: vec3(toward, -0.55, 0.32 + height.abs() * 0.6).normalize_or_zero(),
    direct: sunlight.mix(rgb(0.1, 0.17, 0.3), night),
    ambient: rgb(0.25, 0.25, 0.48)
      .mix(rgb(0.27, 0.35, 0.46), day)
      .mix(rgb(0.04, 0.065, 0.15), night),
    night,
    seconds,
    pixel,
    viewport,
  }
}

// The light on a surface that faces this way, when `exposure` of the sun reaches it.
pub fn Light.on_slope(self, normal: Vec3, exposure: F32) -> Rgb {
  @ambient * (0.5 + normal.z * 0.5) + @direct * (saturate(normal.dot(@sun)) * exposure)
}

pub fn Light.on_level(self) -> Rgb { @ambient + @direct * @sun.z }

// Where the shadow of something this high falls.
pub fn Light.shadow_offset(self, height: F32) -> Vec2 { @sun.xy() * (-height / @sun.z) }

pub fn Light.shadow_strength(self) -> F32 { saturate(@direct.g * 0.9) }

// How much of a pixel a shape covers, given how far outside the shape its center is.
pub fn Light.cover(self, outside: F32) -> F32 { smoothstep(@pixel * 0.75, @pixel * -0.75, outside) }
