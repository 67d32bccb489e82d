// Helpers for tests that run on made-up rivers.
import ./gates { Order, Site, hours_in_day }
import ./timetable { Day }
import ./valley { Valley }

// ## Straight rivers

// These dams have no minimum flow, so that every release is the planner's own choice.
pub const plain_site = Site { min_flow: 0, turbine: 10, capacity: 100, drop: 10 }

// A straight river of 30 reaches, with dams at these reaches that have so many parcels behind them.
pub fn chain(lakes: [(Size, Size)]) -> Valley {
  var valley = Valley(List.filled_by(30, at => Size(at + 1)))
  for (at, level) in lakes {
    valley.build_dam(at, plain_site)
    for _ in 0..level { valley.rain_on_hill(at) }
  }

  while valley.reaches.any(reach => not reach.hill.is_empty()) {
    _ = valley.pass_hour([Order {}; 30])
  }

  valley
}

// The same with one dam, at its head.
pub fn river(level: Size) -> Valley { chain([(0, level)]) }

// A day on which power is wanted only in the given hours.
pub fn wanted_at(needs: [(Int, Int)]) -> List<Int> {
  List.filled_by(hours_in_day, hour => needs.sum(need => if need.0 == hour { need.1 } else { 0 }))
}

pub fn busy_hours(day: Day) -> List<Int> {
  List.filled_by(hours_in_day, hour => hour).filter(hour => day[hour].release.turbine > 0)
}

// ## Generated rivers

// One reach of a made-up river. Its numbers are wrapped to fit.
pub data Sketch { below: u8, rain: u8, has_dam: Bool, outlet: u8?, turbine: u8, tunnel: u8 }

// It has run for a while by `warm_up`, so there's water in its rivers and tunnels. `site_at` gives
// the site for a dam at each reach.
pub fn valley_of(sketches: [Sketch], warm_up: u8, site_at: fn(Size) -> Site) -> Valley {
  count = sketches.size
  var valley = Valley(List.filled_by(count, at => at + 1 + Int(sketches[at].below) % (count - at)))
  for at, sketch in sketches {
    for _ in 0..sketch.rain { valley.rain_on_hill(at) }
    if sketch.has_dam { valley.build_dam(at, site_at(at)) }
    if sketch.outlet is some(far) and at + 1 < count {
      valley.set_tunnel(at, at + 1 + Int(far) % (count - at - 1))
    }
  }

  for _ in 0..warm_up % 20 {
    _ = valley.pass_hour(List.filled(count, Order { tunnel: 1 }))
  }

  valley
}

// As on the dragon, the rivers that are nearer the sea are owed more.
pub fn widening_river(sketches: [Sketch], warm_up: u8) -> Valley {
  valley_of(sketches, warm_up, at => Site {
    min_flow: (at + 1) / 2,
    turbine: 6,
    capacity: 80,
    drop: 10,
  })
}

pub const open_reach = Sketch {
  below: 0,
  rain: 0,
  has_dam: false,
  outlet: none,
  turbine: 0,
  tunnel: 0,
}
