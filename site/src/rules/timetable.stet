// The coming day's bookings for the whole valley. It counts only on rain that has already fallen.
import ./booking { Booking, Lake }
import ./gates { Order, hours_in_day }
import ./reach { Reach }
import ./valley { Valley }

// What happens at the head of one reach in each hour, starting with the next.
pub type Day = List<Booking> where it.size == hours_in_day

// Works from the hills down, so that each dam knows what those above it will send. `wishes` has a
// day of orders for each reach.
pub fn draw_up(valley: Valley, wishes: [List<Order>]) -> List<Day> {
  require wishes.size == valley.reaches.size and every day in wishes { day.size == hours_in_day }
  claim is_sound_for(valley, result)

  var days = List<Day>()
  for at, reach in valley.reaches {
    invariant days.size == at
    invariant every k, day in days { is_sound(valley.reaches, days[..k], day) }

    days.push(booking.book(lake_of(reach), arrivals(valley.reaches, days), wishes[at]))
  }

  days
}

// What each reach is told to do in one hour of a plan.
pub fn orders(days: [Day], hour: Size) -> List<Order> {
  require hour < hours_in_day
  claim are_orders_for(result, days, hour)

  days.map(day => day[hour].order())
}

pub spec fn are_orders_for(orders: [Order], days: [Day], hour: Size) -> Bool {
  hour < hours_in_day and orders.size == days.size and every at, order in orders {
    order.turbine == days[at][hour].release.turbine
      and order.tunnel == days[at][hour].release.tunnel
  }
}

pub spec fn is_sound_for(valley: Valley, days: [Day]) -> Bool {
  days.size == valley.reaches.size
    and every at, day in days { is_sound(valley.reaches, days[..at], day) }
}

// Whether a day suits the reach that comes after those whose days are `above`.
spec fn is_sound(reaches: [Reach], above: [Day], day: Day) -> Bool {
  lake = lake_of(reaches[above.size])
  (every hour, booked in day { booked.arriving == due(reaches, above, hour) })
    and booking.keeps_the_rules(lake, day)
}

// What can arrive in an hour is what its own hill gives up then, and what set out an hour earlier.
spec fn due(reaches: [Reach], above: [Day], hour: Size) -> Int {
  reach.seepage(soaked_after(reaches[above.size].hill.size, hour))
    + range_list(0, above.size).sum(from => sent(reaches[from], above[from], above.size, hour))
}

pub spec fn sent(from: Reach, day: Day, to: Size, hour: Size) -> Int {
  by_river = if hour == 0 { from.flowing.size } else { river_flow(day[hour - 1]) }
  by_tunnel = if hour == 0 { from.tunneling.size } else { day[hour - 1].release.tunnel }
  (if from.below == to { by_river } else { 0 }) + (if from.outlet() == to { by_tunnel } else { 0 })
}

pub spec fn river_flow(booked: Booking) -> Int {
  booked.release.minimum + booked.release.turbine + booked.release.spill
}

pub spec fn soaked_after(soaked: Size, hours: Size) -> Size {
  if hours == 0 { return soaked }
  before = soaked_after(soaked, hours - 1)
  before - reach.seepage(before)
}

pub fn lake_of(reach: Reach) -> Lake {
  claim result.level == reach.lake.size and result.site == reach.site()
  claim result.has_tunnel == (reach.outlet() is not none)

  Lake { site: reach.site(), has_tunnel: reach.outlet() is not none, level: reach.lake.size }
}

// What will seep out of a hill in each hour, if no more rain falls on it.
pub fn seep_forecast(soaked: Size) -> List<Size> {
  claim result.size == hours_in_day
  claim every hour, parcels in result { parcels == reach.seepage(soaked_after(soaked, hour)) }

  var forecast = List<Size>(), left = soaked
  for hour in 0..hours_in_day {
    forecast.push(reach.seepage(left))
    left -= reach.seepage(left)
  }

  forecast
}

fn arrivals(reaches: [Reach], above: [Day]) -> List<Size> {
  require above.size < reaches.size
  claim result.size == hours_in_day
  claim every hour, parcels in result { parcels == due(reaches, above, hour) }

  to = above.size
  var expected = seep_forecast(reaches[to].hill.size)
  for from in 0..to {
    invariant every hour, parcels in expected {
      parcels
        == reach.seepage(soaked_after(reaches[to].hill.size, hour))
          + range_list(0, from).sum(k => sent(reaches[k], above[k], to, hour))
    }

    add_deliveries(edit expected, reaches[from], above[from], to)
  }

  expected
}

fn add_deliveries(edit expected: [Size], from: Reach, day: Day, to: Size) {
  require expected.size == hours_in_day
  claim every hour, parcels in expected {
    parcels == (old expected)[hour] + sent(from, day, to, hour)
  }

  if from.below == to {
    expected[0] += from.flowing.size
    for hour in 1..hours_in_day { expected[hour] += day[hour - 1].release.to_river() }
  }

  if from.outlet() == to {
    expected[0] += from.tunneling.size
    for hour in 1..hours_in_day { expected[hour] += day[hour - 1].release.tunnel }
  }
}
