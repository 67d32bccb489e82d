// Clouds, which float above the place that they rain on, and darken as they rain harder.
import gpu
import graphics as g
import math { tau }
import shading {
  Quad, Rgba, Vec2, abs, direction, fract, noise, random, rgb, saturate, smoothstep, vec2, white,
}
import ../game/weather { Cloud, altitude, shower_radius }
import ./light { Light }

const puffs_per_cloud = 11

pub fn draw(edit pass: g.RenderPass, clouds: [Cloud], light: Light) {
  pass.draw_quads(
    gpu.Buffer.of(clouds),
    :multiply,
    cloud => Quad.square(cloud.at, shower_radius * 1.3),
    (pixel, cloud) => shadow_at(pixel.uv, cloud),
  )
  pass.draw_quads(
    gpu.Buffer.of(clouds.flat_map(cloud => drops(cloud, light))),
    :alpha,
    drop => drop.quad(light),
    (pixel, drop) => drop.color_at(pixel.uv, light),
  )
  pass.draw_quads(
    gpu.Buffer.of(clouds.flat_map(cloud => puffs(cloud, light))),
    :alpha,
    puff => Quad.square(puff.at, puff.radius * 1.25),
    (pixel, puff) => puff.color_at(pixel.position_2d(), light),
  )
}

fn shadow_at(uv: Vec2, cloud: Cloud) -> Rgba {
  shade = smoothstep(0.5, 0.15, (uv - vec2(0.5, 0.5)).length()) * (0.35 + cloud.wetness * 0.45)
  white.mix(rgb(0.25, 0.33, 0.5), shade).opaque()
}

// A drop falls while `age` goes from 0 to 1, and then spreads as a ring until it's 1.5.
data Drop { lands_at: Vec2, age: F32 }

fn drops(cloud: Cloud, light: Light) -> List<Drop> {
  List.filled_by((cloud.wetness.pow(0.6) * 260).to_int_clamped(0, 260), k => {
    cycles = light.seconds * 1.1 + random(k)
    luck = k + cycles.to_int_clamped(0, 1_000_000) * 600
    spot = direction(random(luck) * tau) * (random(luck + 300).sqrt() * shower_radius * 0.85)
    Drop { lands_at: cloud.at + upright(spot * vec2(1, 0.6), light), age: fract(cycles) * 1.5 }
  })
}

// Turns an offset on the screen into one on the map.
fn upright(offset: Vec2, light: Light) -> Vec2 {
  light.viewport.down() * offset.y - light.viewport.down().perpendicular() * offset.x
}

fn Drop.quad(self, light: Light) -> Quad {
  if @age > 1 {
    size = (@age - 1) * 9 + 1
    return Quad {
      center: @lands_at,
      across: upright(vec2(size, 0), light),
      down: upright(vec2(0, size * 0.55), light),
    }
  }

  fall = upright(vec2(-0.12, 1), light)
  Quad {
    center: @lands_at - fall * ((1 - @age) * (altitude - 22) + 6),
    across: fall.perpendicular() * max(0.8, light.pixel * 0.8),
    down: fall * 7,
  }
}

fn Drop.color_at(self, uv: Vec2, light: Light) -> Rgba {
  point = uv * 2 - vec2(1, 1)
  streak = (1 - abs(point.x)) * uv.y * smoothstep(0, 0.25, @age)
  ring = smoothstep(0.3, 0, abs(point.length() - 0.7)) * (1.5 - @age) * 1.3
  (rgb(0.3, 0.42, 0.55) + light.on_level() * 0.6).with_alpha(if @age > 1 { ring } else { streak })
}

// `base` is the middle of the cloud's flat underside.
data Puff { at: Vec2, radius: F32, base: Vec2, wetness: F32 }

// The tall puffs at the back come first, and a row of low ones covers their feet.
fn puffs(cloud: Cloud, light: Light) -> List<Puff> {
  base = cloud.at + upright(vec2(6, 14 - altitude), light)
  size = 0.8 + cloud.wetness.sqrt() * 0.45
  List.filled_by(puffs_per_cloud, k => {
    is_low = k >= 4
    across = if is_low { F32(k - 7) / 3 } else { (F32(k) - 1.5) / 3 }
    billow = noise(vec2(F32(k) * 3 + cloud.at.x * 0.008, light.seconds * 0.15 + cloud.at.y * 0.008))
    radius = (13 + billow * 10 + (1 - abs(across)) * 5) * size
    rise = if is_low { radius * 0.35 } else { (16 + (0.5 - abs(across)) * 26 + billow * 9) * size }
    Puff {
      at: base + upright(vec2(across * 52 * size, -rise), light),
      radius,
      base,
      wetness: cloud.wetness,
    }
  })
}

fn Puff.color_at(self, at: Vec2, light: Light) -> Rgba {
  down = light.viewport.down()
  offset = (at - @at) / @radius
  fluff = (noise((at - @base) * 0.13 + vec2(light.seconds * 0.3, 0)) - 0.5) * 0.16
  above_base = (@base - at).dot(down)
  cover =
    smoothstep(1.04, 0.88, offset.length() + fluff) * smoothstep(-11, -2, above_base + fluff * 20)
  sunward = saturate(0.6 - offset.dot(down) * 0.4 + offset.dot(light.sun.xy()) * 0.2 + fluff)
  gloom = smoothstep(50, -8, above_base) * (0.3 + @wetness.sqrt() * 0.7)
  lit = light.ambient * 1.25 + light.direct * (sunward * 0.8) + rgb(0.05, 0.07, 0.11) * light.night
  (lit * white.mix(rgb(0.1, 0.14, 0.24), gloom)).with_alpha(cover * 0.95)
}
