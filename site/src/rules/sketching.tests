// Helpers for tests that run on generated rivers.
import ./gates { Order, Site }
import ./valley { Valley }

// One reach of a made-up river. Its numbers are wrapped to fit.
pub data Sketch { below: u8, rain: u8, has_dam: Bool, outlet: u8?, turbine: u8, tunnel: u8 }

// It has run for a while by `warm_up`, so there's water in its rivers and tunnels. `site_at` gives
// the site for a dam at each reach.
pub fn valley_of(sketches: [Sketch], warm_up: u8, site_at: fn(Size) -> Site) -> Valley {
  count = sketches.size
  var valley = Valley(List.filled_by(count, at => at + 1 + Int(sketches[at].below) % (count - at)))
  for at, sketch in sketches {
    for _ in 0..sketch.rain { valley.rain_on_hill(at) }
    if sketch.has_dam { valley.build_dam(at, site_at(at)) }
    if sketch.outlet is some(far) and at + 1 < count {
      valley.set_tunnel(at, at + 1 + Int(far) % (count - at - 1))
    }
  }

  for _ in 0..warm_up % 20 {
    _ = valley.pass_hour(List.filled(count, Order { tunnel: 1 }))
  }

  valley
}
