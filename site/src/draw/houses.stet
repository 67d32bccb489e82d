// The towns' houses, whose windows light up with the power that the dams send them.
import gpu
import graphics as g
import shading {
  Quad, Rgb, Rgba, Vec2, abs, direction, exp, floor, fract, mix, noise, random, rgb, smoothstep,
  srgb, vec2,
}
import ../game/towns { most_peak }
import ../game/world { World }
import ../map/places
import ./light { Light }

const lamplight = rgb(3.4, 1.9, 0.55)
const ember = rgb(0.55, 0.03, 0.02)

// `growth` is how much of each town has been built. `lit` is the share of the windows that have
// power, and `wanted` is the share that want it.
pub data Grid { growth: F32, lit: F32, wanted: F32 }

pub fn Grid.new(world: World) -> Grid {
  (now, before, ease) = (world.towns, world.earlier_towns, smoothstep(0, 1, world.fraction))
  peak = mix(F32(before.peak), F32(now.peak), ease)
  wanted = mix(F32(before.demand), F32(now.demand), ease) / peak
  lit = min(mix(F32(before.supply), F32(now.supply), ease) / peak, wanted)
  Grid { growth: 0.25 + 0.75 * peak / F32(most_peak), lit, wanted }
}

// `rank` is the growth at which it's built, and `luck` is a random number of its own.
pub data House { at: Vec2, rank: F32, luck: F32 }

// Towns grow outward in a spiral. Houses are sorted so that nearer ones cover those behind.
pub fn plots(down: Vec2) -> List<House> {
  all = places.towns.flat_map(town => {
    count = (town.radius * town.radius / 72).to_int_clamped(1, 400)
    List.filled_by(count, k => {
      (rank, seed) = (F32(k) / F32(count), k * 3 + count * 1000)
      way = direction(F32(k) * 2.4 + random(seed) * 0.3)
      sprawl = 0.75 + noise(town.at + way * 1.3) * 0.4
      House {
        at: town.at + way * (town.radius * rank.sqrt() * sprawl),
        rank,
        luck: random(seed + 1),
      }
    })
  })

  all.sorted_by(house => house.at.dot(down))
}

// Lamplight spills on the ground around each town.
pub fn draw_glow(edit pass: g.RenderPass, grid: Grid, light: Light) {
  pass.draw_quads(
    gpu.Buffer.of(places.towns),
    :add,
    town => Quad.square(town.at, town.radius * 2.2 * grid.growth.sqrt()),
    (pixel, _) => {
      distance = (pixel.uv * 2 - vec2(1, 1)).length()
      falloff = exp(-distance * distance * 6) * smoothstep(1, 0.7, distance)
      lamplight.with_alpha(falloff * grid.lit * (0.012 + light.night * 0.12))
    },
  )
}

pub fn draw(edit pass: g.RenderPass, houses: gpu.Buffer<House>, grid: Grid, light: Light) {
  pass.draw_quads(
    houses,
    :alpha,
    house => house.quad(grid, light),
    (pixel, house) => house.color_at((pixel.uv * 2 - vec2(1, 1)) * vec2(10, 20), grid, light),
  )
}

fn House.quad(self, grid: Grid, light: Light) -> Quad {
  (down, size) = (light.viewport.down(), smoothstep(0, 0.015, grid.growth - @rank) * 1.3)
  Quad { center: @at, across: down.perpendicular() * (-10 * size), down: down * (20 * size) }
}

// `point` is measured from the middle of its doorstep. The middle of a town has the tallest houses.
fn House.color_at(self, point: Vec2, grid: Grid, light: Light) -> Rgba {
  floors = 1 + floor(smoothstep(0.8, 0, @rank / grid.growth) * fract(@luck * 7) * 2.9 + @luck * 0.6)
  (height, up, half_width) = (floors * 4 + 0.6, -point.y, F32(4.4))
  wall = light.cover(max(abs(point.x) - half_width, max(-up, up - height)))
  eaves = half_width + 1.3 - (up - height) * 0.7
  roof = light.cover(max(abs(point.x) - eaves, max(height - up, up - height - 4.4)))
  shadow = smoothstep(1, 0.5, vec2(point.x / 9, point.y / 4.5).length()) * 0.45

  plaster =
    srgb(0xf0e6d0).mix(srgb(0xd9b99a), fract(@luck * 13)) * (0.55 + 0.1 * point.x * light.sun.x)
  facade =
    @with_window(plaster * (light.on_level() + lamplight * (grid.lit * 0.04)), point, grid, light)
  tiles = srgb(if @luck < 0.7 { 0xb8503a } else { 0x55607a }) * (0.7 + (up - height) * 0.12)
  color = (facade * wall).mix(tiles * (light.on_level() + lamplight * (grid.lit * 0.03)), roof)
  color.with_alpha(max(max(wall, roof), shadow))
}

// A window that wants power and has none is left with a dull red candle.
fn House.with_window(self, plaster: Rgb, point: Vec2, grid: Grid, light: Light) -> Rgb {
  cell = point / 4
  pane = light.cover((cell.map(fract) - vec2(0.5, 0.45)).max_abs_component() * 4 - 1.15)
  turn = fract(@luck * 91 + floor(cell.x) * 0.37 + floor(cell.y) * 0.61)
  unlit = rgb(0.01, 0.015, 0.03).mix(ember, smoothstep(0, 0.02, grid.wanted - turn))
  plaster.mix(
    unlit.mix(lamplight * (0.45 + light.night * 0.55), smoothstep(0, 0.02, grid.lit - turn)),
    pane,
  )
}
