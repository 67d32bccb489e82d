// Mountains, woods and sea. They never change, so they're painted once and lit afresh each frame.
import gpu
import graphics as g
import math { tau }
import shading {
  Rgb, Rgba, Vec2, abs, direction, floor, fract, mix, noise, rgb, rgba, saturate, sin, smoothstep,
  srgb, transparent, vec2, vec3, white,
}
import ../map/coast
import ../map/places
import ../map/viewport { Viewport }
import ./capsules
import ./light { Light }

const valley_width: F32 = 85
const plain_sampler = g.Sampler { repeats: false, mipmaps: false }

// `relief` holds each place's height, its slope in x and y, and how far offshore it is.
pub type Land { relief: g.Texture, colors: g.Texture }

// The size is in pixels.
pub fn Land.new(width: g.Extent, height: g.Extent, viewport: Viewport) -> Land {
  valleys = paint(width, height, viewport, (edit pass) => carve_valleys(edit pass))
  relief = paint(width, height, viewport, (edit pass) => {
    pass.fill_with_alpha(:replace, pixel => relief_at(pixel.position_2d(), valleys, viewport))
  })

  colors = paint(width, height, viewport, (edit pass) => {
    pass.fill(pixel => color_at(pixel.position_2d(), relief.sample(pixel.uv)))
  })

  Land { relief, colors }
}

fn paint(
  width: g.Extent,
  height: g.Extent,
  viewport: Viewport,
  draw: fn(edit g.RenderPass),
) -> g.Texture {
  g.create_texture_by_drawing(width, height, transparent, sampler: plain_sampler, (edit pass) => {
    pass.camera = viewport.camera
    draw(edit pass)
  })
}

// Marks how near each place is to water or a town, from 1 at its edge to 0 a valley's width away.
fn carve_valleys(edit pass: g.RenderPass) {
  clearings = places.towns.flat_map(
    town => capsules.along_path([town.at, town.at + vec2(1, 0)], [town.radius * 0.55; 2])
  )
  pass.draw_quads(
    gpu.Buffer.of(capsules.natural() + clearings),
    :max,
    capsule => capsule.quad(valley_width),
    (pixel, capsule) => rgba(
      saturate(1 + capsule.depth(pixel.position_2d()) / valley_width),
      0,
      0,
      0,
    ),
  )
}

fn relief_at(at: Vec2, valleys: g.Texture, viewport: Viewport) -> Rgba {
  step: F32 = 1.5
  here = height_at(at, valleys, viewport)
  east = height_at(at + vec2(step, 0), valleys, viewport)
  south = height_at(at + vec2(0, step), valleys, viewport)
  rgba(here, (east - here) / step, (south - here) / step, coast.offshore(at))
}

fn height_at(at: Vec2, valleys: g.Texture, viewport: Viewport) -> F32 {
  upland = smoothstep(1.1, 0, valleys.sample(viewport.to_picture(at)).r)
  inland = smoothstep(1500, -50, at.x)
  outlying = smoothstep(230, 470, abs(at.y - 410))
  tallest = 20 + 92 * inland * inland + 42 * outlying
  tallest * ridges(at) * (0.1 + 0.9 * upland) * smoothstep(0, -130, coast.offshore(at))
}

// Folded noise at five scales. Finer folds are strongest on the ridges of the coarser ones.
fn ridges(at: Vec2) -> F32 {
  var point = at / 135 + vec2(3.4, 8.1), sum: F32 = 0, weight: F32 = 0.66
  for _ in 0..5 {
    fold = saturate(1 - abs(slope_noise(point)) * 1.9)
    sum += fold * fold * weight
    weight *= 0.26 + fold * 0.22
    point = point.rotate(vec2(1.7, 1.2))
  }

  sum
}

// Noise that has a random slope at each corner of a grid. Its folds branch as real ridges do.
fn slope_noise(at: Vec2) -> F32 {
  cell = at.map(floor)
  blend = (at - cell).map(t => t * t * t * (t * (t * 6 - 15) + 10))
  top = mix(corner_slope(at, cell), corner_slope(at, cell + vec2(1, 0)), blend.x)
  bottom = mix(corner_slope(at, cell + vec2(0, 1)), corner_slope(at, cell + vec2(1, 1)), blend.x)
  mix(top, bottom, blend.y)
}

fn corner_slope(at: Vec2, corner: Vec2) -> F32 { direction(noise(corner) * tau).dot(at - corner) }

fn color_at(at: Vec2, relief: Rgba) -> Rgb {
  (height, steepness, offshore) = (relief.r, relief.gb().length(), relief.a)
  if offshore > 0 { return sea_color(offshore) }

  patchy = noise(at / 46) * 0.6 + noise(at / 13) * 0.28 + noise(at / 4) * 0.12
  level = height + (patchy - 0.5) * 14 + smoothstep(700, 0, at.x) * 12
  meadow = srgb(0x7f9f5c).mix(srgb(0xb5ae68), smoothstep(600, 1700, at.x + (patchy - 0.5) * 1100))
  ground = meadow
    .mix(srgb(0x55835a), smoothstep(5, 22, level))
    .mix(srgb(0x4d7470), smoothstep(24, 42, level))
    .mix(srgb(0x7d8494), smoothstep(42, 60, level + steepness * 6))
    .mix(srgb(0xd6dce8), smoothstep(62, 70, level - steepness * 3))
  woods = smoothstep(0.4, 0.66, noise(at / 80 + vec2(31, 5)) * 0.7 + patchy * 0.3)
    * smoothstep(1.5, 7, height) * smoothstep(50, 32, level)
  wooded = with_trees(
    with_trees(with_fields(ground, at, height), at, vec2(0.11, 0.06), woods),
    at,
    vec2(0.02, -0.14),
    woods,
  )
  wooded.mix(srgb(0xdccb9c), smoothstep(-11, -5, offshore))
}

// A patchwork of fields, with hedges between them, covers the low ground around each town.
fn with_fields(ground: Rgb, at: Vec2, height: F32) -> Rgb {
  point = at.rotate(vec2(0.052, 0.021)) + vec2(noise(at / 90), noise(at / 70)) * 0.9
  plot = point + vec2(noise(vec2(floor(point.y), 0)), 0)
  crop = noise(plot.map(floor))
  var farmed: F32 = 0
  for town in places.towns {
    farmed = max(farmed, smoothstep(1.35, 1.05, (at - town.at).length() / town.radius + crop * 0.3))
  }

  hedge = smoothstep(0.42, 0.48, (plot.map(fract) - vec2(0.5, 0.5)).max_abs_component())
  field = srgb(0x6f9a50).mix(srgb(0xd2bc68), crop).mix(srgb(0x46683f), hedge * 0.8)
  ground.mix(field, farmed * smoothstep(22, 10, height) * 0.8)
}

// One tree may stand in each cell of a slanted grid, and more of them do where the woods are thick.
fn with_trees(ground: Rgb, at: Vec2, slant: Vec2, woods: F32) -> Rgb {
  point = at.rotate(slant)
  cell = point.map(floor)
  (luck, shift) = (noise(cell + vec2(3, 9)), noise(cell))
  offset = point - cell - vec2(0.35 + shift * 0.3, 0.35 + fract(shift * 9) * 0.3)
  crown = smoothstep(0.38, 0.26, offset.length()) * smoothstep(luck, luck + 0.1, woods)
  sunny_side = 1 - offset.rotate(vec2(slant.x, -slant.y)).y * 14
  leaves = srgb(0x2a5a48).mix(srgb(0x4c7c44), shift) * sunny_side
  (ground * (1 - woods * 0.2)).mix(leaves, crown)
}

fn sea_color(offshore: F32) -> Rgb {
  srgb(0x63b4b8)
    .mix(srgb(0x246c96), smoothstep(0, 34, offshore))
    .mix(srgb(0x153e6e), smoothstep(15, 190, offshore))
}

pub fn Land.lit_color(self, at: Vec2, light: Light) -> Rgb {
  uv = light.viewport.to_picture(at)
  (relief, color) = (@relief.sample(uv), @colors.sample(uv).rgb())
  if relief.a > 0 { return with_waves(color, at, relief.a, light) }

  normal = vec3(-relief.g, -relief.b, 1).normalize_or_zero()

  // Colors drain away by moonlight.
  seen = color.mix(rgb(0.55, 0.85, 1.15) * color.g, light.night * 0.65)
  seen * light.on_slope(normal, @exposure(at, relief.r, light))
}

// Looks toward the sun for higher ground, so that the mountains cast shadows.
fn Land.exposure(self, at: Vec2, height: F32, light: Light) -> F32 {
  var exposure: F32 = 1
  for k in 1..=6 {
    rise = F32(k * k) * 1.3 + 1
    ground = @relief.sample(light.viewport.to_picture(at - light.shadow_offset(rise))).r
    exposure = min(exposure, saturate(0.75 + (height + rise - ground) / (3 + rise * 0.6)))
  }

  exposure
}

fn with_waves(color: Rgb, at: Vec2, offshore: F32, light: Light) -> Rgb {
  swell = noise(at * 0.03 + vec2(light.seconds * 0.12, 0))
  crest = smoothstep(0.75, 1, sin(offshore * 0.3 + light.seconds * 1.1 + swell * 5))
  foam = crest * smoothstep(42, 0, offshore) * 0.5 + smoothstep(3, 0, offshore) * 0.6
  chop = noise(at * vec2(0.09, 0.33) + vec2(light.seconds * 0.4, swell * 4))
  glitter = smoothstep(0.72, 1, chop) * swell * 0.07
  (color * (0.85 + swell * 0.3)).mix(white * 0.85, saturate(foam)) * light.on_level()
    + light.direct * glitter
}
