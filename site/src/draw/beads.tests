import ./lakes

fn beads_of(world: World) -> Map<Int, Bead> {
  Map.of(all(world, lakes.all(world)), bead => (bead.id, bead))
}

test "at the end of an hour, each parcel in a river, a tunnel or a lake has just one bead" {
  var world = World()
  world.dig_tunnel(sites.on_body(32), sites.on_body(25))
  world.pass(2)
  world.pass(0.9999)
  shown = beads_of(world)
  expect shown.size == all(world, lakes.all(world)).size
  expect not world.valley.reaches[sites.on_body(32)].tunneling.is_empty()
  for reach in world.valley.reaches {
    for parcel in reach.lake + reach.flowing + reach.tunneling {
      expect shown.get(parcel.id)?.turns == u8(parcel.turns)
    }

    expect reach.hill.all(parcel => not shown.has(parcel.id))
  }
}

test "beads in open river glide on without a jump, even as the hour turns" {
  var world = World()
  world.pass(0.98)
  before = beads_of(world)
  watched = world.valley.reaches[sites.on_body(27)].flowing
    + world.earlier.reaches[sites.on_body(27)].flowing
  world.pass(0.04)
  after = beads_of(world)
  expect watched.size > 10
  for parcel in watched {
    expect 1 < (after[parcel.id].at - before[parcel.id].at).length() < 4
  }
}
