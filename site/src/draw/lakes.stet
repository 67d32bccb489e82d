// The lake behind each dam, which swells and shrinks with the water in it.
import gpu
import graphics as g
import shading { Vec2, mix, noise, saturate, smoothstep }
import ../game/sites
import ../game/world { World }
import ../map/dragon { pieces_per_reach, stretches }
import ./capsules { Capsule }
import ./water

// `path` and `radii` run upstream from the dam. `downstream` is the way that the dam faces.
pub data Lake { at: Size, path: List<Vec2>, radii: List<F32>, downstream: Vec2, swell: F32 }

pub fn all(world: World) -> List<Lake> {
  sites.dams(world.valley).map(at => {
    (before, now) = (world.earlier_reach(at).lake.size, world.valley.reaches[at].lake.size)
    Lake(at, mix(F32(before), F32(now), world.fraction))
  })
}

// `level` is in parcels.
fn Lake.new(at: Size, level: F32) -> Lake {
  swell = level.sqrt() * 2.3
  var path = [sites.place(at)].list(), radii = [stretches[at].radii[0]].list(), reach = at
  for _ in 0..3 {
    reach = stretches.find_where(above => above.below == reach and above.part == stretches[at].part)
      else break
    for k in reverse 0..pieces_per_reach {
      path.push(stretches[reach].path[k])
      radii.push(stretches[reach].radii[k])
    }
  }

  // A lake is widest a little way behind the wall, and tapers off upstream.
  for k, edit radius in radii {
    back = F32(k) / F32(path.size - 1)
    radius += swell * smoothstep(-0.12, 0.25, back) * smoothstep(1, 0.2, back)
  }

  Lake { at, path, radii, downstream: stretches[at].heading(0), swell }
}

// A place in the lake. `back` runs from 0 at the wall to 1, and `aside` from -1 to 1.
pub fn Lake.point(self, back: F32, aside: F32) -> Vec2 {
  scaled = saturate(back) * F32(@path.size - 1)
  k = scaled.to_int_clamped(0, @path.size - 2)
  share = scaled - F32(k)
  radius = mix(@radii[k], @radii[k + 1], share)
  across =
    (@path[min(k + 2, @path.size - 1)] - @path[max(k - 1, 0)]).normalize_or_zero().perpendicular()
  @path[k].mix(@path[k + 1], share) + across * (aside * radius * 0.8)
}

data Pool { capsule: Capsule, wall: Vec2, downstream: Vec2, swell: F32 }

// Adds the lakes to the picture of the water's depths.
pub fn draw_depths(edit pass: g.RenderPass, lakes: [Lake]) {
  pools = lakes.flat_map(lake => capsules.along_path(lake.path, lake.radii).map(capsule => Pool {
    capsule,
    wall: lake.path[0],
    downstream: lake.downstream,
    swell: lake.swell,
  }))

  pass.draw_quads(
    gpu.Buffer.of(pools),
    :max,
    pool => pool.capsule.quad(water.margin + 8),
    (pixel, pool) => water.record_depth(pool.depth(pixel.position_2d())),
  )
}

// The shore has bays and headlands, and no water gets round the wall.
fn Pool.depth(self, at: Vec2) -> F32 {
  bays = (noise(at / 15) - 0.55) * @swell * 0.42
  offset = at - @wall
  behind_wall = -offset.dot(@downstream) * 3 - max(offset.cross(@downstream).abs() - 26, 0) * 1.6
  min(@capsule.depth(at) + bays, behind_wall)
}
