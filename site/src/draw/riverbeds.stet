// Below a dam that's short, the river shrinks to a trickle and leaves its bed bare.
import gpu
import graphics as g
import shading { Quad, Rgba, Vec2, abs, mix, noise, rgb, smoothstep, srgb, vec2 }
import ../game/sites
import ../map/curves
import ../map/dragon { pieces_per_reach, stretches }
import ../rules/valley { Valley }
import ./light { Light }
import ./water

const dry_mud = srgb(0xe0b98a)
const wet_mud = srgb(0x6b4a30)

// A bed is two reaches long, which stops short of the nearest lake that there could be.
const pieces = 2 * pieces_per_reach

data Bed { path: [Vec2; pieces + 1], downstream: Vec2, radius: F32 }

pub fn short_dams(valley: Valley) -> List<Size> {
  sites.dams(valley).filter(at => valley.reaches[at].is_short())
}

// How much of the river's width has water in it. `along` runs from 0 at the dam to 1 at the end of
// the bed.
fn wet_share(along: F32) -> F32 { mix(0.13, 1, smoothstep(0.7, 1, along)) }

// The same for a place in any reach, where `along` runs down just that reach.
pub fn wet_share_at(short: [Size], at: Size, along: F32) -> F32 {
  for dam in short {
    if at == dam { return wet_share(along / 2) }
    if at == stretches[dam].below { return wet_share(0.5 + along / 2) }
  }

  1
}

fn Bed.new(at: Size) -> Bed {
  (first, second) = (stretches[at], stretches[stretches[at].below])
  var path = [Vec2.zero(); pieces + 1]
  for k, point in first.path + second.path[1..] { path[k] = point }

  Bed { path, downstream: first.heading(0), radius: max(first.radius(0), second.radius(1)) + 1 }
}

pub fn draw(edit pass: g.RenderPass, valley: Valley, depths: g.Texture, light: Light) {
  pass.draw_quads(
    gpu.Buffer.of(short_dams(valley).map(at => Bed(at))),
    :alpha,
    bed => Quad.stroke(bed.path[0], bed.path[pieces], bed.radius + 30),
    (pixel, bed) => bed.color_at(pixel.position_2d(), depths, light),
  )
}

// Returns how far a place is from the middle of the bed, and how far along it.
fn Bed.locate(self, at: Vec2) -> Vec2 {
  var nearest = vec2(1000, 0)
  for k in 0..pieces {
    share = curves.share_along(at, @path[k], @path[k + 1])
    aside = (at - @path[k].mix(@path[k + 1], share)).length()
    if aside < nearest.x { nearest = vec2(aside, (F32(k) + share) / F32(pieces)) }
  }

  nearest
}

// The mud is cracked, and dark by the water. It keeps a little light, so that it shows at night.
fn Bed.color_at(self, at: Vec2, depths: g.Texture, light: Light) -> Rgba {
  place = @locate(at + vec2(noise(at / 13) - 0.5, noise(at / 13 + vec2(7, 3)) - 0.5) * 5)
  from_water = place.x - @radius * wet_share(place.y)
  cracks = smoothstep(0.05, 0.01, abs(noise(at / 5) - 0.5))
  mud = dry_mud.mix(wet_mud, max(smoothstep(3, 0, from_water) * 0.8, cracks * 0.55))
  is_bare = light.cover(-from_water) * light.cover(-water.depth_at(depths, at, light) - 0.8)
    * light.cover((@path[0] - at).dot(@downstream)) * smoothstep(@radius + 5, @radius + 2, place.x)
    * smoothstep(1, 0.9, place.y)
  (mud * (light.on_level() + rgb(0.2, 0.13, 0.05) * light.night)).with_alpha(is_bare)
}
