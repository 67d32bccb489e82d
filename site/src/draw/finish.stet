// The last passes, which make bright things glow and put the picture on the screen.
import graphics as g
import shading { Rgb, Vec2, black, direction, smoothstep, tanh, transparent, vec2 }
import ../map/viewport { Viewport }

const glow_samples = 20

// Turning by this much each time spreads samples evenly around a point.
const golden_angle: F32 = 2.4

pub fn show(take frame: g.Frame, scene: g.Texture, viewport: Viewport) {
  (width, height) = (max(scene.width / 3, 1), max(scene.height / 3, 1))
  bright = frame.render_to_texture(width, height, transparent, (edit pass) => {
    pass.fill(pixel => blur(pixel.uv, 3, viewport, uv => highlights(scene.sample(uv).rgb())))
  })

  glow = frame.render_to_texture(width, height, transparent, (edit pass) => {
    pass.fill(pixel => blur(pixel.uv, 15, viewport, uv => bright.sample(uv).rgb()))
  })

  frame.render_to_screen(black, (edit pass) => pass.fill(pixel => {
    uv = viewport.unturn(pixel.uv)
    vignette = 1.15 - (uv - vec2(0.5, 0.5)).length_squared() * 0.6
    color = scene.sample(uv).rgb() + bright.sample(uv).rgb() * 0.25 + glow.sample(uv).rgb() * 0.8
    (color * vignette).map(tanh)
  }))
}

fn highlights(color: Rgb) -> Rgb { color * smoothstep(0.9, 2, max(color.r, color.g)) }

// The average color around a point, out to a radius on the map. The middle counts for most.
fn blur(uv: Vec2, radius: F32, viewport: Viewport, color_at: fn(Vec2) -> Rgb) -> Rgb {
  var sum = black
  for k in 0..glow_samples {
    offset = direction(F32(k) * golden_angle) * (radius * (F32(k) + 0.5) / F32(glow_samples))
    sum += color_at(uv + offset / viewport.camera.size)
  }

  sum / F32(glow_samples)
}
