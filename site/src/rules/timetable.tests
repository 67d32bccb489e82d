import ./gates { Site }

const site = Site { min_flow: 1, turbine: 9, capacity: 40, drop: 10 }

fn wishing(valley: Valley, order: Order) -> List<List<Order>> {
  List.filled(valley.reaches.size, List.filled(hours_in_day, order))
}

test "a lower dam books water for the hour that it gets there" {
  var valley = Valley([1, 2, 3, 4])
  valley.build_dam(3, Site { ..site, min_flow: 0 })
  for _ in 0..17 { valley.rain_on_hill(0) }
  days = draw_up(valley, wishing(valley, Order { turbine: 9 }))
  expect days[3][..6].map(booked => booked.release.turbine) == [0, 0, 0, 2, 1, 1]
}

// One reach of a made-up river. Its numbers are wrapped to fit.
data Sketch { below: u8, rain: u8, has_dam: Bool, outlet: u8?, turbine: u8, tunnel: u8 }

fn valley_of(sketches: [Sketch]) -> Valley {
  count = sketches.size
  var valley = Valley(List.filled_by(count, at => at + 1 + Int(sketches[at].below) % (count - at)))
  for at, sketch in sketches {
    for _ in 0..sketch.rain { valley.rain_on_hill(at) }
    if sketch.has_dam { valley.build_dam(at, site) }
    if sketch.outlet is some(far) and at + 1 < count {
      valley.set_tunnel(at, at + 1 + Int(far) % (count - at - 1))
    }
  }

  valley
}

test "with no more rain, the real river does just what was booked, all day" (
  sketches: [Sketch; 7],
  warm_up: u8,
) {
  var valley = valley_of(sketches)
  for _ in 0..warm_up % 20 { _ = valley.pass_hour([Order { tunnel: 1 }; 7]) }
  wishes = sketches.map(sketch => List.filled_by(hours_in_day, hour => Order {
    turbine: Int(sketch.turbine) * hour % 11,
    tunnel: Int(sketch.tunnel) * hour % 7,
  }))

  days = draw_up(valley, wishes)
  for hour in 0..hours_in_day {
    _ = valley.pass_hour(days.map(day => day[hour].order()))
    for at, real in valley.reaches {
      booked = days[at][hour].release
      expect real.lake.size == booked.kept and real.tunneling.size == booked.tunnel
      expect real.flowing.size == booked.to_river()
    }
  }
}
