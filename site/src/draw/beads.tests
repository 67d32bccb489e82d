import random
import ../map/curves
import ./dams
import ./lakes

fn beads_of(world: World) -> Map<Int, Bead> {
  Map.of(all(world, lakes.all(world)), bead => (bead.id, bead))
}

test "at the end of an hour, each parcel in a river, a tunnel or a lake has just one bead" {
  var world = World()
  world.dig_tunnel(sites.on_body(32), sites.on_body(25))
  world.pass(2)
  world.pass(0.9999)
  shown = beads_of(world)
  expect shown.size == all(world, lakes.all(world)).size
  expect not world.valley.reaches[sites.on_body(32)].tunneling.is_empty()
  for reach in world.valley.reaches {
    for parcel in reach.lake + reach.flowing + reach.tunneling {
      expect shown.get(parcel.id)?.turns == u8(parcel.turns)
    }

    expect reach.hill.all(parcel => not shown.has(parcel.id))
  }
}

test "beads in open river glide on without a jump, even as the hour turns" {
  var world = World()
  world.pass(0.98)
  before = beads_of(world)
  watched = world.valley.reaches[sites.on_body(27)].flowing
    + world.earlier.reaches[sites.on_body(27)].flowing
  world.pass(0.04)
  after = beads_of(world)
  expect watched.size > 10
  for parcel in watched {
    expect 1 < (after[parcel.id].at - before[parcel.id].at).length() < 4
  }
}

// How far a place is outside the river's banks in one reach. It's negative in the water.
fn outside_reach(place: Vec2, at: Size) -> F32 {
  stretch = stretches[at]
  width =
    max(max(stretch.radius(0), stretch.radius(1)), stretches.get(stretch.below)?.radii[0] else 0)
  distance_to_path(place, stretch.path) - width
}

fn distance_to_path(place: Vec2, path: [Vec2]) -> F32 {
  var least: F32 = 1000
  for k in 1..path.size {
    least = min(least, curves.distance_to_line(place, path[k - 1], path[k]))
  }

  least
}

// Whether each of these parcels has a bead that can be seen in the river, in this reach. In open
// river a bead strays from its place by up to half the river's width, but none strays behind a
// wall.
fn are_in_reach(world: World, parcels: [Parcel], at: Size) -> Bool {
  shown = beads_of(world)
  stray: F32 = if world.valley.reaches[at].dam is none { stretches[at].radius(0) } else { 1 }
  parcels.all(parcel => {
    bead = shown.get(parcel.id) else return false
    bead.strength == 1
      and bead.radius > 2
      and outside_reach(bead.at, at) < 0
      and (bead.at - sites.place(at)).dot(stretches[at].heading(0)) > -stray
  })
}

test "when Throat is taken down its lake's beads are in the river, and stay if it's built again" {
  var world = World()
  throat = sites.on_body(10)
  lake = copy world.valley.reaches[throat].lake
  world.remove_dam(throat)
  expect lake.size == 178 and are_in_reach(world, lake, throat)
  world.build_dam(throat)
  expect are_in_reach(world, lake, throat) and lakes.all(world)[3].swell == 0
}

test "when a tunnel is filled, its beads are in the river below its dam" {
  var world = World()
  flank = sites.on_body(32)
  world.dig_tunnel(flank, sites.on_body(24))
  for hours in [F32(1), 1, 1, 0.1] { world.pass(hours) }
  tunneling = copy world.valley.reaches[flank].tunneling
  world.fill_tunnel(flank)
  expect tunneling.size > 10 and are_in_reach(world, tunneling, flank)
}

// Builds, takes down, digs, moves or fills something at random, mostly at a few sites so that they
// get rebuilt. It returns the reach, or none if the work was refused.
fn build_something(edit world: World, edit rng: random.Rng) -> Size? {
  hours = [42, 32, 32, 22, 16][rng.below(5)]
  at = sites.on_body(hours)
  if world.valley.reaches[at].dam is none {
    world.build_dam(at) catch _ { return none }
    return at
  }

  match rng.below(4) {
    0 => world.remove_dam(at)
    1 => world.fill_tunnel(at)
    else => world.dig_tunnel(at, sites.on_body(hours - 3 - rng.below(8))) catch _ { return none }
  }

  at
}

fn is_in_lake(bead: Bead, lake: Lake) -> Bool {
  lake.swell > 0 and distance_to_path(bead.at, lake.path) < lake.radii[0] + lake.swell + 3
}

fn is_in_tunnel(bead: Bead, tunnel: dams.Tunnel) -> Bool {
  distance_to_path(bead.at, [tunnel.from, tunnel.to]) < 1
}

fn expect_no_bead_on_land(world: World) {
  (all_lakes, tunnels) = (lakes.all(world), dams.tunnels(world))
  at_sea = Set.of(world.outflows.flat_map(outflow => outflow.parcels).map(parcel => parcel.id))
  reaches = List.filled_by(stretches.size, at => Size(at))
  for bead in all(world, all_lakes) {
    if at_sea.has(bead.id) or tunnels.any(tunnel => is_in_tunnel(bead, tunnel)) { continue }
    if bead.strength < 1 {
      expect all_lakes.any(lake => is_in_lake(bead, lake))
    } else {
      expect reaches.any(
        at => (sites.place(at) - bead.at).length() < 130 and outside_reach(bead.at, at) < 0
      )
    }
  }
}

fn expect_true_picture_of(world: World, at: Size) {
  (reach, shown) = (world.valley.reaches[at], beads_of(world))
  expect shown.size == all(world, lakes.all(world)).size and are_in_reach(world, reach.flowing, at)
  for lake in lakes.all(world).filter(lake => lake.at == at) {
    expect (lake.swell / 2.3).powi(2).round() == F32(reach.lake.size)
    expect reach.lake.all(
      parcel => shown[parcel.id].strength < 1 and is_in_lake(shown[parcel.id], lake)
    )
  }

  for parcel in reach.tunneling {
    expect dams.tunnels(world).any(tunnel => is_in_tunnel(shown[parcel.id], tunnel))
  }

  // A wall that has let no water by has no foam or plume.
  wall = dams.walls(world).first_where(wall => wall.at == sites.place(at)) else return
  expect reach.last_release() is not none or (wall.load, wall.spill) == (0, 0)
}

test "whatever is built, at any moment, its water is drawn where it is, and no bead is on land" {
  set_time_limit(240s)
  var world = World(), rng = random.new(5)
  for _ in 0..120 {
    world.pass([F32(0), 0, 0.15, 0.4, 1][rng.below(5)])
    at = build_something(edit world, edit rng) else continue
    expect_true_picture_of(world, at)
    expect_no_bead_on_land(world)
  }
}

test "a lake's beads go on from where its dam left them, without a jump as the hour turns" {
  var world = World()
  lake = copy world.valley.reaches[sites.on_body(10)].lake
  world.remove_dam(sites.on_body(10))
  world.pass(0.98)
  before = beads_of(world)
  world.pass(0.04)
  after = beads_of(world)
  expect lake.all(parcel => 0.5 < (after[parcel.id].at - before[parcel.id].at).length() < 4)
}
