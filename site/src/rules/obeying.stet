// Proves that the real river can do what a plan booked. The plan and the river each have their own
// account of when water arrives, and this is what holds the two together.
import ./booking
import ./gates { Order, Release, hours_in_day }
import ./parcels { Parcel }
import ./reach { Reach }
import ./timetable { Day }
import ./valley { Valley }

// Whether a dam made just the power that was booked. Rain that the plan didn't count can only add
// to the rest.
pub spec fn honors(done: Release, booked: Release) -> Bool {
  done.turbine == booked.turbine
    and done.tunnel == booked.tunnel
    and done.minimum >= booked.minimum
    and done.spill >= booked.spill
    and done.kept >= booked.kept
}

// Whether every reach has just done what was booked for one hour of a plan.
pub spec fn has_honored(now: Valley, days: [Day], hour: Size) -> Bool {
  hour < hours_in_day
    and now.reaches.size == days.size
    and every at, reach in now.reaches { honors(reach.release(), days[at][hour].release) }
}

// Runs the real river by a plan, for any number of its hours. Before each hour, a parcel of rain
// falls on each hill that `showers` lists for it. The game doesn't call this. It's here for its
// claims.
pub fn play_out(start: Valley, days: [Day], showers: [List<Size>]) -> Valley {
  proved require timetable.is_sound_for(start, days)
  require 1 <= showers.size <= hours_in_day
  spec last = showers.size - 1
  claim has_honored(result, days, last)

  // If no more rain falls, the plan is right to the parcel.
  claim if every shower in showers { shower.is_empty() } {
    every at, reach in result.reaches { reach.release() == days[at][last].release }
  }

  spec is_dry = every shower in showers { shower.is_empty() }
  var now = start
  for hour, shower in showers {
    invariant is_on_time(now.reaches, start.reaches, days, hour, is_dry)
    invariant if hour > 0 { has_obeyed(now.reaches, days, hour - 1, is_dry) }

    for at in shower { now.rain_on_hill(at) }

    spec before = now
    orders = timetable.orders(days, hour)
    _ = now.pass_hour(orders)
    proof stays_on_time(now, before, start, days, orders, hour, is_dry)
  }

  now
}

// The game only ever obeys a plan's first hour, and then makes another.
pub proof fn honors_first_hour(
  now: Valley,
  before: Valley,
  start: Valley,
  days: [Day],
  orders: [Order],
) {
  require timetable.is_sound_for(start, days) and valley.has_only_rained(before, start)
  require timetable.are_orders_for(orders, days, 0)
  require valley.has_moved_on(now.reaches, before.reaches, orders)
  claim has_honored(now, days, 0)

  stays_on_time(now, before, start, days, orders, 0, false)
}

// A real amount is what was planned, or may be more if it has rained since.
spec fn covers(real: Int, planned: Int, is_dry: Bool) -> Bool {
  if is_dry { real == planned } else { real >= planned }
}

// Whether a reach has the water that its plan expects, as one of the plan's hours begins.
spec fn is_ready(now: Reach, start: Reach, day: Day, hour: Size, is_dry: Bool) -> Bool {
  (level, flowing, tunneling) = if hour == 0 {
    (start.lake.size, Int(start.flowing.size), start.tunneling.size)
  } else {
    (day[hour - 1].release.kept, timetable.river_flow(day[hour - 1]), day[hour - 1].release.tunnel)
  }

  reach.is_built_alike(now, start)
    and covers(now.hill.size, timetable.soaked_after(start.hill.size, hour), is_dry)
    and covers(now.lake.size, level, is_dry)
    and covers(now.flowing.size, flowing, is_dry)
    and now.tunneling.size == tunneling
}

spec fn is_on_time(now: [Reach], start: [Reach], days: [Day], hour: Size, is_dry: Bool) -> Bool {
  hour <= hours_in_day
    and now.size == start.size
    and days.size == start.size
    and every at in 0..now.size { is_ready(now[at], start[at], days[at], hour, is_dry) }
}

spec fn has_obeyed(now: [Reach], days: [Day], hour: Size, is_dry: Bool) -> Bool {
  hour < hours_in_day and now.size == days.size and every at in 0..now.size {
    honors(now[at].release(), days[at][hour].release)
      and (if is_dry { now[at].release() == days[at][hour].release })
  }
}

// The step from one hour to the next, for the whole valley and then for one reach.
proof fn stays_on_time(
  now: Valley,
  before: Valley,
  start: Valley,
  days: [Day],
  orders: [Order],
  hour: Size,
  is_dry: Bool,
) {
  require timetable.is_sound_for(start, days) and hour < hours_in_day
  require is_on_time(before.reaches, start.reaches, days, hour, is_dry)
  require valley.has_moved_on(now.reaches, before.reaches, orders)
  require timetable.are_orders_for(orders, days, hour)

  claim has_obeyed(now.reaches, days, hour, is_dry)
  claim is_on_time(now.reaches, start.reaches, days, hour + 1, is_dry)

  prove every at in 0..days.size {
    honors(now.reaches[at].release(), days[at][hour].release)
      and (if is_dry { now.reaches[at].release() == days[at][hour].release })
      and is_ready(now.reaches[at], start.reaches[at], days[at], hour + 1, is_dry)
  } by {
    arrives_as_booked(before, start, days, hour, at, is_dry)
    reach_stays_on_time(
      now.reaches[at],
      before.reaches[at],
      start.reaches[at],
      days[at],
      valley.bound_for(before.reaches, at),
      orders[at],
      hour,
      is_dry,
    )
  }
}

proof fn reach_stays_on_time(
  now: Reach,
  before: Reach,
  start: Reach,
  day: Day,
  arriving: [Parcel],
  order: Order,
  hour: Size,
  is_dry: Bool,
) {
  require hour < hours_in_day and booking.keeps_the_rules(timetable.lake_of(start), day)
  require is_ready(before, start, day, hour, is_dry)
  require covers(reach.seepage(before.hill.size) + arriving.size, day[hour].arriving, is_dry)
  require order.turbine == day[hour].release.turbine and order.tunnel == day[hour].release.tunnel
  require reach.is_hour_after(now, before, arriving, order)
  claim honors(now.release(), day[hour].release)
  claim if is_dry { now.release() == day[hour].release }
  claim is_ready(now, start, day, hour + 1, is_dry)
}

// The water that really comes to a reach in an hour is what its plan counted on.
proof fn arrives_as_booked(
  now: Valley,
  start: Valley,
  days: [Day],
  hour: Size,
  to: Size,
  is_dry: Bool,
) {
  require timetable.is_sound_for(start, days) and hour < hours_in_day and to < days.size
  require is_on_time(now.reaches, start.reaches, days, hour, is_dry)
  claim covers(
    reach.seepage(now.reaches[to].hill.size) + valley.bound_for(now.reaches, to).size,
    days[to][hour].arriving,
    is_dry,
  )

  sends_as_booked(now, start, days, hour, to, days.size, is_dry)
}

// Counts what the first reaches send to one, which only those above it can.
proof fn sends_as_booked(
  now: Valley,
  start: Valley,
  days: [Day],
  hour: Size,
  to: Size,
  count: Size,
  is_dry: Bool,
) {
  require hour < hours_in_day and to < days.size and count <= days.size
  require is_on_time(now.reaches, start.reaches, days, hour, is_dry)
  claim covers(
    valley.bound_for(now.reaches[..count], to).size,
    range_list(0, min(count, to))
      .sum(from => timetable.sent(start.reaches[from], days[from], to, hour)),
    is_dry,
  )

  if count > 0 {
    sends_as_booked(now, start, days, hour, to, count - 1, is_dry)
  }
}
