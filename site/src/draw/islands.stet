// Two islands: the dragon's eye, and the pearl that it chases.
import gpu
import graphics as g
import shading { Quad, Rgba, Vec2, abs, rgb, saturate, smoothstep, srgb, vec2, vec3 }
import ../game/world { World, gold_turns }
import ../map/coast
import ../map/dragon
import ./light { Light }

pub fn draw(edit pass: g.RenderPass, world: World, light: Light) {
  center = dragon.on_head(26, -20)
  across = dragon.on_head(44, -15) - center
  pass.draw_quads(
    gpu.Buffer.of([Quad { center, across, down: across.perpendicular() }]),
    :alpha,
    quad => quad,
    (pixel, _) => eye_color(pixel.uv, light),
  )

  pass.draw_quads(
    gpu.Buffer.of([gold_share(world)]),
    :alpha,
    _ => Quad.square(coast.pearl, 18),
    (pixel, gold) => pearl_color(pixel.position_2d() - coast.pearl, gold, light),
  )
}

// The eye is golden sand with a dark pool in it. It shines a little after dark.
fn eye_color(uv: Vec2, light: Light) -> Rgba {
  point = (uv * 2 - vec2(1, 1)) * 22
  outside = vec2(point.x, abs(point.y) + 13).length() - 22
  pupil = vec2(abs(point.x - 1) + 9, point.y).length() - 11.5
  gold = srgb(0xffe9a0).mix(srgb(0xf0a020), smoothstep(9.5, 6.5, point.length()))
  color = gold.mix(srgb(0x08202c), max(light.cover(pupil), light.cover(-outside - 0.3)))
  lit = color * (light.on_level() + rgb(1.1, 0.9, 0.6) * light.night)
  lit.with_alpha(light.cover(outside - 1.6))
}

// How much of the water that has lately come to the sea is gold.
fn gold_share(world: World) -> F32 {
  gold = world.outflows.sum(outflow => outflow.parcels.count(parcel => parcel.turns >= gold_turns))
  F32(gold) / F32(max(world.outflows.sum(outflow => outflow.parcels.size), 1))
}

// The pearl blazes while the dragon is breathing gold.
fn pearl_color(offset: Vec2, gold: F32, light: Light) -> Rgba {
  point = offset / 15
  bulge = saturate(1 - point.length_squared()).sqrt()
  normal = vec3(point.x, point.y, bulge)
  nacre = srgb(0xc9c0f0).mix(srgb(0xfff4ee), bulge)
  shine = saturate(normal.dot((light.sun + vec3(0, 0, 1)).normalize_or_zero())).powi(30)
  fire = rgb(2.2, 1.1, 0.12) * (0.25 + bulge)
  color = nacre * (light.on_slope(normal, 1) + rgb(0.15, 0.17, 0.24))
  (color.mix(fire, saturate(gold * 3)) + light.direct * shine).with_alpha(
    light.cover(offset.length() - 15)
  )
}
