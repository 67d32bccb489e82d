// A line from each dam to the nearest town, along which its power runs as sparks.
import gpu
import graphics as g
import math { pi }
import shading { Quad, Rgba, Vec2, abs, fract, rgb, saturate, sin, smoothstep }
import ../game/sites
import ../game/world { World }
import ../map/places
import ./dams { Wall }
import ./light { Light }

// A dam that makes this many megawatts has its line at full brightness.
const full_power: F32 = 400

data Wire { from: Vec2, to: Vec2, power: F32 }

pub fn draw(edit pass: g.RenderPass, world: World, light: Light) {
  wires =
    sites.dams(world.valley).map(at => wire_from(Wall(at), F32(world.output(at)) / full_power))
  pass.draw_quads(
    gpu.Buffer.of(wires),
    :alpha,
    wire => Quad.stroke(wire.from, wire.to, 9),
    (pixel, wire) => wire.color_at(pixel.position_2d(), light),
  )
}

// It starts from whichever end of the wall is nearer the town.
fn wire_from(wall: Wall, power: F32) -> Wire {
  to = places.nearest_town(wall.at).at
  across = wall.downstream.perpendicular() * wall.half_width
  from = wall.at + if across.dot(to - wall.at) > 0 { across } else { -across }
  Wire { from, to, power: saturate(power) }
}

// The wire sags between pylons.
fn Wire.color_at(self, at: Vec2, light: Light) -> Rgba {
  (length, way) = ((@to - @from).length(), (@to - @from).normalize_or_zero())
  along = (at - @from).dot(way)
  span = along / length * (length / 42).ceil()
  hung = at - light.viewport.down() * (abs(sin(span * pi)) * 3.5)
  aside = abs((hung - @from).cross(way))
  pylon = light.cover(max(abs(fract(span + 0.5) - 0.5) * 42, aside) - 1.7)
  spark = fract(along / 30 - light.seconds * 1.6).powi(5) * @power
  cable = light.cover(aside - 0.55 - spark * 1.1)
  color = (light.on_level() * 0.06).mix(rgb(3.4, 2.1, 0.6), saturate(spark + @power * 0.1))
  color.mix(light.on_level() * 0.7, pylon)
    .with_alpha(max(cable, pylon) * smoothstep(-2, 0, min(along, length - along)))
}
