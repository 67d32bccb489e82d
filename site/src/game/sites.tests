import ../rules/gates { Order }

fn with_dams(hours: [Size]) -> Valley {
  var valley = dry_valley()
  for hour in hours { valley.build_dam(on_body(hour), body_site) }
  valley
}

test "dams keep five hours apart, and off the head and the legs' junctions" {
  valley = with_dams([30])
  refusals = [30, 26, 25, 34, 36, 6, 19].map(hour => refuse_dam(valley, on_body(hour)))
  expect refusals == [:crowded, :crowded, none, :crowded, none, :no_site, :no_site]
}

test "each leg has two sites, and no brook has any" {
  allowed = List.filled_by(stretches.size, at => at).filter(at => site_at(at) is not none)
  expect allowed.count(at => stretches[at].part is :leg(_)) == 8
  expect allowed.all(at => stretches[at].part != :brook)
}

test "however dams are placed, there are at most eight and each has its own name" (
  tries: List<u8>,
) {
  var valley = dry_valley()
  for at in tries.map(k => Size(k % stretches.size))
      + List.filled_by(stretches.size, k => Size(k)) {
    if refuse_dam(valley, at) is none and site_at(at) is some(site) { valley.build_dam(at, site) }
  }

  expect dams(valley).size == most_dams and Set.of(dams(valley).map(name)).size == most_dams
}

test "a tunnel goes from a dam to somewhere near and lower" {
  valley = with_dams([33])
  refusals = [25, 32, 36, 8].map(hour => refuse_tunnel(valley, on_body(33), on_body(hour)))
  expect refusals == [none, :not_lower, :not_lower, :too_long]
  expect refuse_tunnel(valley, on_body(25), on_body(22)) == :no_dam
}

test "a fourth tunnel is refused, but one of the three can be moved" {
  var valley = with_dams([43, 33, 23, 13])
  for hour in [43, 33, 23] { valley.set_tunnel(on_body(hour), on_body(hour - 3)) }
  expect refuse_tunnel(valley, on_body(13), on_body(9)) == :too_many_tunnels
  expect refuse_tunnel(valley, on_body(23), on_body(19)) is none
}

test "a dam that's given nothing to do lets three parcels an hour by on the body, and one on a leg" {
  for at, stretch in stretches {
    var valley = dry_valley()
    valley.build_dam(at, site_at(at) else continue)
    for _ in 0..160 { valley.rain_on_hill(at) }
    _ = valley.pass_hour(List.filled(valley.reaches.size, Order {}))
    expect valley.reaches[at].flowing.size == if stretch.part == :body { 3 } else { 1 }
  }
}
