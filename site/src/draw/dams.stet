// Dams, their tunnels, and the white plumes of the water that they spill.
import gpu
import graphics as g
import shading {
  Quad, Rgb, Rgba, Vec2, abs, black, fract, mix, noise, random, rgb, saturate, smoothstep, srgb,
  vec2,
}
import ../game/sites
import ../game/world { World }
import ../map/curves
import ../map/dragon { stretches }
import ../rules/reach { Reach }
import ./light { Light }

const concrete = srgb(0xe9e2d2)
const lamplight = rgb(3.2, 1.9, 0.5)

// `load` is how hard its turbine is working, and `spill` how hard it's spilling, both from 0 to 1.
pub data Wall { at: Vec2, downstream: Vec2, half_width: F32, load: F32 = 0, spill: F32 = 0 }

pub fn Wall.new(at: Size) -> Wall {
  Wall {
    at: sites.place(at),
    downstream: stretches[at].heading(0),
    half_width: stretches[at].radii[0] + 13,
  }
}

pub fn walls(world: World) -> List<Wall> {
  sites.dams(world.valley).map(at => {
    (before, now) = (effort(world.earlier_reach(at)), effort(world.valley.reaches[at]))
    eased = before.mix(now, smoothstep(0, 0.5, world.fraction))
    Wall { ..Wall(at), load: eased.x, spill: eased.y }
  })
}

fn effort(reach: Reach) -> Vec2 {
  last_release = reach.last_release() else return Vec2.zero()
  site = reach.site()
  load = F32(last_release.minimum + last_release.turbine) / F32(site.turbine)
  vec2(load, saturate(F32(last_release.spill) / F32(site.turbine)).sqrt())
}

pub fn draw_walls(edit pass: g.RenderPass, walls: [Wall], opacity: F32, light: Light) {
  pass.draw_quads(
    gpu.Buffer.of(walls),
    :premultiplied,
    wall => Quad.square(wall.at, 52),
    (pixel, wall) => wall.color_at(pixel.position_2d(), light) * opacity,
  )
}

// x is the distance downstream from the crest, which arches into the lake, and y runs along it.
fn Wall.local(self, at: Vec2) -> Vec2 {
  (x, y) = ((at - @at).dot(@downstream), (at - @at).cross(@downstream))
  vec2(x + 5 - 9 * (y / @half_width).powi(2), y)
}

// The wall's face is deepest in the middle of the valley.
fn Wall.outside(self, point: Vec2) -> F32 {
  face = 11 - 7 * (point.y / @half_width).powi(2)
  max(max(-3 - point.x, point.x - face), abs(point.y) - @half_width)
}

fn Wall.color_at(self, at: Vec2, light: Light) -> Rgba {
  point = @local(at)
  outside = @outside(point)
  shadow =
    smoothstep(3, -2, @outside(@local(at - light.shadow_offset(4)))) * light.shadow_strength()
  churn = noise(vec2(point.x * 0.22 - light.seconds * 5, point.y * 0.45))
  wake = 14 + 30 * @load
  foam = smoothstep(wake, 6, point.x + churn * 12 - 6) * smoothstep(5, 8, point.x)
    * smoothstep(5 + point.x * 0.25, 0, abs(point.y)) * saturate(@load * 3)
  var color = cover_with(black.with_alpha(shadow * 0.5), lit_white(light), foam * 0.75)
  color = cover_with(color, rgb(0.02, 0.025, 0.04), light.cover(outside - 1))
  cover_with(color, @stonework(point, churn, light), light.cover(outside))
}

// A row of lamps along the crest lights up from the middle as the turbine works harder.
fn Wall.stonework(self, point: Vec2, churn: F32, light: Light) -> Rgb {
  ribs = 0.55 + 0.17 * smoothstep(0.2, 0.3, abs(fract(point.y / 6) - 0.5)) - point.x * 0.025
  shade = mix(1, ribs, light.cover(2.5 - point.x))
  stone = concrete * shade * (light.on_level() + rgb(0.3, 0.22, 0.14) * light.night)
  overflow = @spill * smoothstep(@half_width * 0.7, @half_width * 0.5, abs(point.y)) * (0.6 + churn)
  lamp = light.cover(vec2(point.x, (fract(point.y / 6 + 0.5) - 0.5) * 6).length() - 1.5)
  is_on = smoothstep(3, 0, abs(point.y) - @load * @half_width)
  stone
    .mix(lit_white(light), saturate(overflow))
    .mix(rgb(0.05, 0.05, 0.07).mix(lamplight, is_on), lamp)
}

// White water catches what light there is, so it shows at night too.
fn lit_white(light: Light) -> Rgb { light.on_level() * 0.9 + rgb(0.42, 0.5, 0.58) }

// Lays a color over a premultiplied one.
fn cover_with(under: Rgba, color: Rgb, cover: F32) -> Rgba { under.mix(color.opaque(), cover) }

data Puff { at: Vec2, radius: F32, density: F32 }

pub fn draw_plumes(edit pass: g.RenderPass, walls: [Wall], light: Light) {
  puffs = walls
    .filter(wall => wall.spill > 0.01)
    .flat_map(wall => List.filled_by(70, k => wall.puff(k, light)))
  pass.draw_quads(
    gpu.Buffer.of(puffs),
    :alpha,
    puff => Quad.square(puff.at, puff.radius),
    (pixel, puff) => {
      wisps = 0.6 + noise(pixel.position_2d() * 0.2 + vec2(light.seconds, 0)) * 0.8
      softness = smoothstep(0.5, 0.1, (pixel.uv - vec2(0.5, 0.5)).length())
      lit_white(light).with_alpha(saturate(softness * wisps * puff.density))
    },
  )
}

// Spray shoots off the wall, slows down, and rises as mist.
fn Wall.puff(self, k: Int, light: Light) -> Puff {
  age = fract(light.seconds * (0.45 + random(k) * 0.3) + random(k + 100))
  aside = (random(k + 200) - 0.5) * @half_width * (1 + age * 0.7)
  thrown = (1 - (1 - age).powi(2)) * (30 + 60 * @spill) * (0.5 + random(k + 300) * 0.5)
  rise = light.viewport.down() * (age * age * -26 * @spill)
  Puff {
    at: @at + @downstream * (4 + thrown) + @downstream.perpendicular() * aside + rise,
    radius: 4 + age * (9 + 15 * @spill),
    density: smoothstep(0, 0.06, age) * (1 - age).pow(1.5) * (0.25 + @spill * 0.6)
      * saturate(@spill * 8),
  }
}

pub data Tunnel { from: Vec2, to: Vec2 }

pub fn tunnels(world: World) -> List<Tunnel> {
  sites.dams(world.valley).filter_map(at => {
    Tunnel { from: sites.place(at), to: sites.place(try world.valley.reaches[at].outlet()) }
  })
}

// A tunnel is drawn as on a map, as a dark bore between dashed lines, with a portal at its end.
pub fn draw_tunnels(edit pass: g.RenderPass, tunnels: [Tunnel], opacity: F32, light: Light) {
  pass.draw_quads(
    gpu.Buffer.of(tunnels),
    :alpha,
    tunnel => Quad.stroke(tunnel.from, tunnel.to, 13),
    (pixel, tunnel) => {
      at = pixel.position_2d()
      to_portal = (at - tunnel.to).length()
      outside = min(curves.distance_to_line(at, tunnel.from, tunnel.to) - 5.5, to_portal - 10)
      dash = max(smoothstep(0.3, 0.4, fract(to_portal / 11)), light.cover(to_portal - 11))
      lining = light.cover(-outside - 1.8) * dash
      stone = concrete * (light.on_level() + rgb(0.3, 0.24, 0.18) * light.night)
      rgb(0.006, 0.02, 0.04)
        .mix(stone, lining)
        .with_alpha(light.cover(outside) * (0.72 + lining * 0.28) * opacity)
    },
  )
}
