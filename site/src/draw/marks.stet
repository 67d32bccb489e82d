// Marks that show the followed parcel, the chosen dam, and what a click or a drag would build.
import gpu
import graphics as g
import shading { Quad, Rgb, Vec2, abs, rgb, sin }
import ../game/hand { Hand, outlet_near }
import ../game/sites
import ../game/world { World }
import ../map/dragon { channels }
import ./beads { Bead }
import ./dams { Tunnel, Wall }
import ./light { Light }

const allowed = rgb(1.2, 1.2, 1.1)
const followed = rgb(2.4, 2, 1)
const refused = rgb(1.6, 0.12, 0.08)

data Ring { at: Vec2, radius: F32, color: Rgb }

pub fn draw(edit pass: g.RenderPass, world: World, hand: Hand, chosen: Size?, light: Light) {
  var rings = List<Ring>()
  if chosen is some(dam) { rings.push(ring_at(dam, 46, allowed)) }
  match hand {
    :hovering(:dam(dam)) | :pressing(:dam(dam), _) => rings.push(ring_at(dam, 46, allowed))
    :hovering(:river(reach)) | :pressing(:river(reach), _) => {
      if sites.refuse_dam(world.valley, reach) is none {
        dams.draw_walls(edit pass, [Wall(reach)], 0.7, light)
      } else {
        rings.push(ring_at(reach, 12, refused))
      }
    }
    :digging(dam, to) => {
      outlet = outlet_near(to)
      end = outlet.map(sites.place) else to
      can_dig = outlet is some(reach) and sites.refuse_tunnel(world.valley, dam, reach) is none
      dams.draw_tunnels(edit pass, [Tunnel { from: sites.place(dam), to: end }], 0.7, light)
      rings += outlets_for(world, dam)
      rings.push(Ring { at: end, radius: 17, color: if can_dig { allowed } else { refused } })
    }
    else => {}
  }

  draw_rings(edit pass, rings, light)
}

// Rings the parcel that's being followed.
pub fn draw_followed(edit pass: g.RenderPass, world: World, beads: [Bead], light: Light) {
  id = world.journey?.parcel.id else return
  bead = beads.first_where(bead => bead.id == id) else return
  draw_rings(
    edit pass,
    [Ring { at: bead.at, radius: 9 + sin(light.seconds * 4), color: followed }],
    light,
  )
}

fn ring_at(reach: Size, radius: F32, color: Rgb) -> Ring {
  Ring { at: sites.place(reach), radius, color }
}

// A small ring at each place where this dam's tunnel could come out.
fn outlets_for(world: World, dam: Size) -> List<Ring> {
  channels
    .filter(reach => sites.refuse_tunnel(world.valley, dam, reach) is none)
    .map(reach => ring_at(reach, 8, allowed))
}

fn draw_rings(edit pass: g.RenderPass, rings: [Ring], light: Light) {
  pass.draw_quads(
    gpu.Buffer.of(rings),
    :alpha,
    ring => Quad.square(ring.at, ring.radius + 5),
    (pixel, ring) => {
      off_line = abs((pixel.position_2d() - ring.at).length() - ring.radius)
      (ring.color * light.cover(off_line - 1.2)).with_alpha(light.cover(off_line - 2.4) * 0.9)
    },
  )
}
