import ./gates { Site }
import ./sketching { Sketch, valley_of }

const site = Site { min_flow: 1, turbine: 9, capacity: 40, drop: 10 }

fn wishing(valley: Valley, order: Order) -> List<List<Order>> {
  List.filled(valley.reaches.size, List.filled(hours_in_day, order))
}

test "a lower dam books water for the hour that it gets there" {
  var valley = Valley([1, 2, 3, 4])
  valley.build_dam(3, Site { ..site, min_flow: 0 })
  for _ in 0..17 { valley.rain_on_hill(0) }
  days = draw_up(valley, wishing(valley, Order { turbine: 9 }))
  expect days[3][..6].map(booked => booked.release.turbine) == [0, 0, 0, 2, 1, 1]
}

test "with no more rain, the real river does just what was booked, all day" (
  sketches: [Sketch; 7],
  warm_up: u8,
) {
  var valley = valley_of(sketches, warm_up, _ => site)
  wishes = sketches.map(sketch => List.filled_by(hours_in_day, hour => Order {
    turbine: Int(sketch.turbine) * hour % 11,
    tunnel: Int(sketch.tunnel) * hour % 7,
  }))

  days = draw_up(valley, wishes)
  for hour in 0..hours_in_day {
    _ = valley.pass_hour(days.map(day => day[hour].order()))
    for at, real in valley.reaches {
      booked = days[at][hour].release
      expect real.lake.size == booked.kept and real.tunneling.size == booked.tunnel
      expect real.flowing.size == booked.to_river()
    }
  }
}
