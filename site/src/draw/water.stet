// The river's water and banks, and the scales that shimmer in it.
import gpu
import graphics as g
import shading { Quad, Rgb, Rgba, Vec2, abs, noise, rgb, rgba, sin, smoothstep, srgb, vec2 }
import ../map/dragon { stretches }
import ./capsules { Capsule }
import ./light { Light }

// Depths are recorded out to this far beyond the water's edge.
pub const margin: F32 = 14

const shallows = srgb(0x35c2b4)
const deeps = srgb(0x07607c)
const night_glow = rgb(0.004, 0.06, 0.085)

// Draws a picture of how far inside the water each place is, which `depth_at` reads.
pub fn draw_depths(edit pass: g.RenderPass, capsules: gpu.Buffer<Capsule>) {
  pass.draw_quads(
    capsules,
    :max,
    capsule => capsule.quad(margin),
    (pixel, capsule) => record_depth(capsule.depth(pixel.position_2d())),
  )
}

pub fn record_depth(depth: F32) -> Rgba { rgba(max(depth + margin, 0), 0, 0, 0) }

pub fn depth_at(depths: g.Texture, at: Vec2, light: Light) -> F32 {
  depths.sample(light.viewport.to_picture(at)).r - margin
}

// Paints the banks and the water over the color of the land.
pub fn over_land(land: Rgb, depth: F32, at: Vec2, light: Light) -> Rgb {
  if depth <= 0.1 - margin { return land }

  shaded = land * (1 - 0.45 * smoothstep(-margin, 0, depth).powi(2))
  bank = srgb(0xf3dc9a) * (light.on_level() + night_glow * 1.5)
  ripple = noise(at * 0.11 + vec2(light.seconds * 0.5, noise(at * 0.05) * 3))
  body = shallows
    .mix(deeps, smoothstep(-2, 15, depth + ripple * 3))
    .mix(srgb(0x083e70), smoothstep(20, 44, depth))
  water = body * light.on_level() + night_glow * (light.night * (0.5 + smoothstep(9, 0, depth)))
  shaded.mix(bank, light.cover(-depth - 1.6)).mix(water, light.cover(-depth))
}

// `forward` points downstream, and is as long as the scale's radius.
pub data Scale { at: Vec2, forward: Vec2, hours_to_sea: F32 }

// Rows of scales cover the body, with every other row set half a scale to the side.
pub fn scales() -> List<Scale> {
  rows_per_reach = 8
  var all = List<Scale>()
  for stretch in stretches {
    if stretch.part != :body or stretch.hours_to_sea < 6 { continue }
    for row in 0..rows_per_reach {
      along = F32(row) / F32(rows_per_reach)
      forward = stretch.heading(along) * 6
      for column in -2..=2 {
        aside = (F32(column) + F32(row % 2) * 0.5 - 0.25) * 1.9
        at = stretch.point(along) + forward.perpendicular() * aside
        all.push(Scale { at, forward, hours_to_sea: F32(stretch.hours_to_sea) - along })
      }
    }
  }

  all
}

pub fn Scale.quad(self) -> Quad {
  Quad { center: @at, across: @forward * 1.2, down: @forward.perpendicular() * 1.2 }
}

// A scale is only its rim, on the side toward the tail. Slow waves of light run down the rows.
pub fn Scale.color_at(self, pixel: g.Fragment, depths: g.Texture, light: Light) -> Rgba {
  point = (pixel.uv * 2 - vec2(1, 1)) * 1.2
  rim = light.cover(abs(point.length() - 0.95) * 6 - 0.45) * smoothstep(0.1, -0.4, point.x)
  shimmer = 0.6 + 0.4 * sin(@hours_to_sea * 0.9 + light.seconds * 1.2)
  is_wet = smoothstep(0.5, 3, depth_at(depths, pixel.position_2d(), light))
  (shallows * (light.on_level() + night_glow * 3)).with_alpha(rim * shimmer * is_wet * 0.35)
}
