// One bead for each parcel in a river, a tunnel or a lake, colored by the turbines that it has
// turned.
import gpu
import graphics as g
import math { tau }
import shading { Quad, Rgba, Vec2, direction, exp, mix, random, smoothstep, srgb }
import ../game/sites
import ../game/world { World, gold_turns }
import ../map/dragon { stretches }
import ../rules/parcels { Parcel }
import ../rules/valley { Valley }
import ./lakes { Lake }
import ./light { Light }
import ./riverbeds

// From fresh rain to water that has made power often enough to be gold.
pub const turn_colors: [u32; gold_turns + 1] = [
  0xb5f7df, 0x6fbcff, 0xb08cff, 0xff80c8, 0xff7a55, 0xffd431,
]

pub data Bead { id: Int, at: Vec2, turns: u8, radius: F32, strength: F32 }

// The valley moves in whole hours. So that the beads stream smoothly, each parcel makes its move at
// its own moment in the hour, and until then it's drawn where it was the hour before.
pub fn all(world: World, lakes: [Lake]) -> List<Bead> {
  var beads = List<Bead>()
  now = F32(world.hour % 1000) + world.fraction
  settled = settled_parcels(world)
  add_valley(edit beads, world.earlier, lakes, now, parcel => progress(parcel, world, settled) + 1)
  add_valley(edit beads, world.valley, lakes, now, parcel => progress(parcel, world, settled))
  for outflow in world.outflows {
    for parcel in outflow.parcels {
      age = F32(world.hour - outflow.hour) + world.fraction - lateness(parcel)
      if age >= 0 { beads.push(at_sea(parcel, age)) }
    }
  }

  beads
}

// Where something has been built or taken down, the hour before shows what's no longer there. So
// the water in those reaches, and what came by their tunnels, doesn't wait for its moment.
fn settled_parcels(world: World) -> Set<Int> {
  var settled = Set<Int>()
  for at in world.rebuilt {
    reach = world.valley.reaches[at]
    parcels = reach.lake + reach.flowing + reach.tunneling + world.earlier.reaches[at].tunneling
    for parcel in parcels { settled.add(parcel.id) }
  }

  settled
}

// How far a parcel is through this hour's move, from 0 to 1, or under 0 if that hasn't begun. A
// settled one is already where the end of the hour will find it, and goes on from there.
fn progress(parcel: Parcel, world: World, settled: Set<Int>) -> F32 {
  (if settled.has(parcel.id) { 0.9999 } else { world.fraction }) - lateness(parcel)
}

// Parcels that fell one after another get moments that are far apart.
fn lateness(parcel: Parcel) -> F32 { F32(parcel.id % 987 * 610 % 987) / 987 }

// A number from 0 to 1 that's always the same for one parcel and one `kind`.
fn quirk(parcel: Parcel, kind: Int) -> F32 { random(parcel.id *% 4 +% kind) }

// `progress_of` is how far a parcel is through the move that it made in the valley's own hour.
fn add_valley(
  edit beads: List<Bead>,
  valley: Valley,
  lakes: [Lake],
  now: F32,
  progress_of: fn(Parcel) -> F32,
) {
  for lake in lakes {
    for parcel in valley.reaches[lake.at].lake {
      if 0 <= progress_of(parcel) < 1 { beads.push(in_lake(parcel, lake, now)) }
    }
  }

  short = riverbeds.short_dams(valley)
  for at, reach in valley.reaches {
    for parcel in reach.flowing {
      along = progress_of(parcel)
      if 0 <= along < 1 { beads.push(in_river(parcel, valley, short, at, along)) }
    }

    outlet = reach.outlet() else continue
    for parcel in reach.tunneling {
      along = progress_of(parcel)
      if 0 <= along < 1 { beads.push(in_tunnel(parcel, at, outlet, along)) }
    }
  }
}

fn Bead.new(parcel: Parcel, at: Vec2, size: F32, strength: F32) -> Bead {
  turns = u8(min(parcel.turns, gold_turns))
  Bead { id: parcel.id, at, turns, radius: size * (2.2 + F32(turns) * 0.13), strength }
}

// Each parcel keeps its own place in the stream, which narrows to a jet at a dam, and to a
// trickle below those that are `short`.
fn in_river(parcel: Parcel, valley: Valley, short: [Size], at: Size, along: F32) -> Bead {
  stretch = stretches[at]
  next_radius = stretches.get(stretch.below)?.radii[0] else stretch.radius(1)
  var room = max(mix(stretch.radius(along), next_radius, along.powi(4)) - 3, 0), size: F32 = 1
  room *= riverbeds.wet_share_at(short, at, along)
  if stretch.is_spring { size = smoothstep(0, 0.4, along) }
  if valley.reaches[at].dam is not none { room *= smoothstep(-0.05, 0.8, along) }
  if valley.reaches.get(stretch.below)?.dam is not none { size *= smoothstep(0.85, 0.35, along) }

  place = direction(quirk(parcel, 0) * tau) * quirk(parcel, 1).sqrt()
  Bead(parcel, stretch.point(along) + place * room, size, 1)
}

fn in_tunnel(parcel: Parcel, at: Size, outlet: Size, along: F32) -> Bead {
  Bead(parcel, sites.place(at).mix(sites.place(outlet), along), 0.85, 1)
}

fn in_lake(parcel: Parcel, lake: Lake, now: F32) -> Bead {
  back = 0.07 + quirk(parcel, 2).pow(1.2) * 0.62
  drift = direction(now * 0.5 + quirk(parcel, 0) * tau) * 2
  Bead(parcel, lake.point(back, quirk(parcel, 3) * 2 - 1) + drift, 0.62, 0.6)
}

// The dragon breathes its water out over the sea, where it fans out and fades.
fn at_sea(parcel: Parcel, age: F32) -> Bead {
  mouth = stretches[stretches.size - 1]
  bend = (quirk(parcel, 0) - 0.5) * (0.5 + age * 0.5)
  way = mouth.heading(1).rotate(direction(bend)) * (1 - exp(-age * 0.7))
    * (45 + quirk(parcel, 1) * 50)
  Bead(parcel, mouth.point(1) + way, 1 - age * 0.1, smoothstep(5, 1, age))
}

pub fn draw(edit pass: g.RenderPass, beads: [Bead], light: Light) {
  pass.draw_quads(
    gpu.Buffer.of(beads),
    :alpha,
    bead => Quad.square(bead.at, bead.radius + light.pixel),
    (pixel, bead) => bead.color_at(pixel.position_2d(), light),
  )
}

// Beads shine by their own light, and gold ones are bright enough to glow.
fn Bead.color_at(self, at: Vec2, light: Light) -> Rgba {
  offset = (at - @at) / max(@radius, 0.01)
  gleam = smoothstep(0.6, 0, (offset + light.viewport.down() * 0.3).length())
  brightness: F32 = if @turns == gold_turns { 1.9 } else { 1.15 }
  color = srgb(turn_colors[min(@turns, gold_turns)]) * (brightness + gleam * 0.6)
  color.with_alpha(light.cover((offset.length() - 1) * @radius) * @strength * min(@radius, 1))
}
