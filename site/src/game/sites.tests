import ../rules/gates { Order }
import ../rules/power
import ./playing { with_dams }

test "dams keep five hours apart, and off the head and the legs' junctions" {
  valley = with_dams([30])
  refusals = [30, 26, 25, 34, 36, 6, 19].map(hour => refuse_dam(valley, on_body(hour)))
  expect refusals == [:crowded, :crowded, none, :crowded, none, :no_site, :no_site]
}

test "the body has sites from 7 hours up to 45, except where the legs join" {
  closed = List.filled_by(48, k => Size(k + 1)).filter(hours => site_at(on_body(hours)) is none)
  expect closed == [1, 2, 3, 4, 5, 6, 14, 19, 35, 40, 46, 47, 48]
}

test "each leg has two sites, and no brook has any" {
  allowed = List.filled_by(stretches.size, at => at).filter(at => site_at(at) is not none)
  expect allowed.count(at => stretches[at].part is :leg(_)) == 8
  expect allowed.all(at => stretches[at].part != :brook)
}

test "however dams are placed, there are at most eight and each has its own name" (
  tries: List<u8>,
) {
  var valley = dry_valley()
  for at in tries.map(k => Size(k % stretches.size))
      + List.filled_by(stretches.size, k => Size(k)) {
    if refuse_dam(valley, at) is none and site_at(at) is some(site) { valley.build_dam(at, site) }
  }

  expect dams(valley).size == most_dams and Set.of(dams(valley).map(name)).size == most_dams
}

test "a tunnel goes from a dam to somewhere near and lower" {
  valley = with_dams([33])
  refusals =
    [25, 32, 36, 8, 31, 21, 20].map(hour => refuse_tunnel(valley, on_body(33), on_body(hour)))
  expect refusals == [none, :not_lower, :not_lower, :too_long, none, none, :too_long]
  expect refuse_tunnel(valley, on_body(25), on_body(22)) == :no_dam
}

test "a fourth tunnel is refused, but one of the three can be moved" {
  var valley = with_dams([43, 33, 23, 13])
  for hour in [43, 33, 23] { valley.set_tunnel(on_body(hour), on_body(hour - 3)) }
  expect refuse_tunnel(valley, on_body(13), on_body(9)) == :too_many_tunnels
  expect refuse_tunnel(valley, on_body(23), on_body(19)) is none
}

test "a dam that's given nothing to do lets three parcels an hour by on the body, and one on a leg" {
  for at, stretch in stretches {
    var valley = dry_valley()
    valley.build_dam(at, site_at(at) else continue)
    for _ in 0..160 { valley.rain_on_hill(at) }
    _ = valley.pass_hour(List.filled(valley.reaches.size, Order {}))
    expect valley.reaches[at].flowing.size == if stretch.part == :body { 3 } else { 1 }
  }
}

// The page would panic on a tunnel that the valley can't have.
test "every tunnel that's allowed, from any site, runs downhill and adds to its dam's drop" {
  for at in 0..stretches.size {
    site = site_at(at) else continue
    var valley = dry_valley()
    valley.build_dam(at, site)
    for outlet in 0..stretches.size {
      if refuse_tunnel(valley, at, outlet) is not none { continue }
      expect at < outlet and power.tunnel_drop(valley, at, outlet) >= site.drop + 2
    }
  }
}
