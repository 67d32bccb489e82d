// The plan that's chosen, on made-up rivers, whichever search it came from. What spending does for
// one plan is tested here. The switch is in game/world.tests, and the dragon is in whole_games.
import ./bounding { gap_to_best, unmet }
import ./gates { Order, Site }
import ./sketching {
  Sketch, busy_hours, chain, open_reach, plain_site, river, valley_of, wanted_at, widening_river,
}

// ## The rivers come first

test "a dry river below comes ahead of supper, and of a tunnel that would go past it" {
  var valley = river(12)
  valley.set_tunnel(0, 15)
  valley.build_dam(5, Site { ..plain_site, min_flow: 3 })
  days = plan(valley, wanted_at([(19, 900)]), hours_to_spend: each(0, 20))

  // The twelve parcels take five hours to get there, and then last for four.
  expect days[5][..10].map(booked => booked.release.minimum) == [0, 0, 0, 0, 0, 3, 3, 3, 3, 0]
  expect days[0].all(booked => booked.release.tunnel == 0)
}

fn total_minimum(days: [Day]) -> Int { days.sum(day => day.sum(booked => booked.release.minimum)) }

// The rivals pay no heed to power. Just one river is owed anything, since the spec doesn't say how
// two that are both short should share.
test "no other releases would give a short river more of its minimum flow" (
  sketches: [Sketch; 7],
  warm_up: u8,
  owed_at: u8,
  needs: [u8; 24],
) {
  small_site = Site { min_flow: 0, turbine: 6, capacity: 80, drop: 10 }
  valley = valley_of(sketches, warm_up, at => Site {
    ..small_site,
    min_flow: if at == owed_at % 7 { 3 } else { 0 },
  })

  planned = total_minimum(plan(valley, needs.map(need => Int(need)), each(0, 4, 23)))
  for orders in [
    List.filled(7, Order { turbine: 6 }),
    List.filled(7, Order { turbine: 6, tunnel: 6 }),
    sketches.map(sketch => Order { turbine: sketch.turbine, tunnel: sketch.tunnel }),
  ] {
    wishes = orders.map(order => List.filled(hours_in_day, order))
    expect total_minimum(timetable.draw_up(valley, wishes)) <= planned
  }
}

// The proofs say this of one plan, in which a dam may count on what's booked above it. But only a
// plan's first hour is obeyed, and the next plan may withdraw those bookings.
test "replanned every hour, a dam that makes power never runs short within a day" (
  sketches: [Sketch; 7],
  warm_up: u8,
  needs: [u8; 24],
) {
  expect_rivers_to_outlast_power(widening_river(sketches, warm_up), needs, each(false, true))
}

test "a dam doesn't spend its river's water on the promise of a lake that's about to need it" {
  var sketches = [open_reach; 7], needs = [u8(0); 24]
  sketches[1] = Sketch { ..open_reach, below: 160, rain: 77, has_dam: true, outlet: 0 }
  sketches[5] = Sketch { ..open_reach, rain: 88, has_dam: true, outlet: 0 }
  needs[13] = 111
  expect_rivers_to_outlast_power(widening_river(sketches, 0), needs, true)
}

test "a dam does spend its river's water, if a lake above has plenty and can't send it elsewhere" {
  var valley = chain([(0, 100)])
  valley.build_dam(3, Site { min_flow: 3, turbine: 40, capacity: 260, drop: 10 })
  for _ in 0..6 { _ = valley.pass_hour([Order { turbine: 8 }; 30]) }
  for _ in 0..3 { _ = valley.pass_hour([Order {}; 30]) }
  for _ in 0..200 { valley.rain_on_hill(0) }
  demand = wanted_at([(0, 900)])
  expect valley.reaches[3].lake.size > 10
  expect plan(valley, demand, 1)[3][0].release.kept == 6
  valley.set_tunnel(0, 15)
  expect plan(valley, demand, 1)[3][0].release.turbine == 0
}

fn expect_rivers_to_outlast_power(take valley: Valley, needs: [u8], is_spending: Bool) {
  var owed_until = List.filled(7, 0)
  for hour in 0..2 * hours_in_day {
    // The demand changes without warning, so that bookings do get withdrawn.
    demand = List.filled_by(hours_in_day, ahead => Int(needs[(hour * 5 + ahead) % hours_in_day]))
    hours_to_spend = if is_spending { 23 - hour % hours_in_day } else { 0 }
    _ = valley.pass_hour(timetable.orders(plan(valley, demand, hours_to_spend), 0))
    expect_owed_rivers_to_run(valley, hour, edit owed_until)
  }
}

// Call this after each hour. A dam that makes power then owes its river the minimum flow for a day,
// and `owed_until` keeps the hour in which that ends at each reach.
pub fn expect_owed_rivers_to_run(valley: Valley, hour: Int, edit owed_until: [Int]) {
  for at, reach in valley.reaches {
    done = reach.last_release() else continue
    if done.turbine + done.tunnel > 0 { owed_until[at] = hour + 24 }
    if hour < owed_until[at] {
      expect reach.flowing.size >= reach.site().min_flow and not reach.is_short()
    }
  }
}

// ## Spending

test "spending gives today the water that thrift would keep, and tomorrow gets what's left" {
  demand = wanted_at([(2, 50), (4, 30), (19, 900)])
  expect busy_hours(thrifty_plan(river(12), demand)[0]) == [19]
  day = plan(river(12), demand, hours_to_spend: 5)[0]
  expect busy_hours(day) == [2, 4, 19]
  expect [2, 4, 19].map(hour => day[hour].release.turbine) == [5, 3, 4]

  // The fifth hour is the last to be spent on.
  expect busy_hours(plan(river(12), demand, hours_to_spend: 4)[0]) == [2, 19]
}

test "water that's spent still goes to the greatest need, and in time for the next dam" {
  day = plan(river(6), wanted_at([(1, 40), (3, 80), (19, 900)]), hours_to_spend: 5)[0]
  expect [1, 3, 19].map(hour => day[hour].release.turbine) == [1, 5, 0]

  // Twice through a turbine meets more than once does, even at supper.
  var valley = river(6)
  valley.build_dam(11, plain_site)
  days = plan(valley, wanted_at([(1, 60), (10, 900), (12, 60)]), hours_to_spend: 16)
  expect busy_hours(days[0]) == [1] and busy_hours(days[11]) == [12]
}

test "spending fills the tunnel and then the turbine, down to the last parcel" {
  var valley = river(14)
  valley.set_tunnel(0, 15)
  day = plan(valley, wanted_at([(0, 400), (19, 5000)]), hours_to_spend: 1)[0]
  expect day[0].release == Release { turbine: 4, tunnel: 10, kept: 0 }
}

test "a lake that's spent lets its own water go early, if water from above can serve later" {
  // The upper lake's parcels can't get to the lower one before hour 5, and its turbine takes ten.
  valley = chain([(0, 10), (5, 10)])
  demand = wanted_at([(0, 200), (5, 900)])
  days = plan(valley, demand, hours_to_spend: 6)
  expect busy_hours(days[0]) == [0] and busy_hours(days[5]) == [0, 5]
  expect unmet(valley, days, demand) == 800
}

test "an upper lake isn't spent on an hour that a lower one can serve" {
  // Only the upper lake's ten parcels, all in one hour, can make up the last of supper.
  valley = chain([(0, 10), (25, 90)])
  demand = wanted_at([(1, 100), (2, 100), (3, 100), (4, 200)])
  days = plan(valley, demand, hours_to_spend: 5)
  expect busy_hours(days[0]) == [4] and unmet(valley, days, demand) == 0
}

test "where spending in turns meets all of today, no one lake is drained" {
  days = plan(chain([(0, 10), (25, 10)]), wanted_at([(1, 100), (9, 5000)]), hours_to_spend: 2)
  expect (days[0][1].release.turbine, days[25][1].release.turbine) == (5, 5)
}

test "on any river, spending never leaves today darker than thrift does, or any river drier" (
  sketches: [Sketch; 7],
  warm_up: u8,
  needs: [u8; 24],
) {
  (valley, demand) = (widening_river(sketches, warm_up), needs.map(need => Int(need)))
  hours = each(1, 7, 23)
  (saved, spent) = (thrifty_plan(valley, demand), plan(valley, demand, hours))
  expect_no_river_drier(spent, saved)
  expect unmet(valley, spent, demand[..hours]) <= unmet(valley, saved, demand[..hours])
}

pub fn expect_no_river_drier(spent: [Day], saved: [Day]) {
  for at, day in saved {
    for hour, booked in day {
      expect spent[at][hour].release.minimum >= booked.release.minimum
    }
  }
}

// For one dam, whose parcels all make the same, nothing beats using each as soon as it's wanted.
test "a single dam that's spent meets as much of today as any releases could" (
  level: u8,
  rain: u8,
  needs: [u8; 24],
) {
  var valley = river(level % 101)
  for _ in 0..rain { valley.rain_on_hill(0) }
  (demand, hours) = (needs.map(need => Int(need) % 15 * 10), each(1, 7, 23))
  var eager = List.filled(30, List.filled(hours_in_day, Order {}))
  eager[0] = demand.map(need => Order { turbine: need / 10 })
  expect unmet(valley, plan(valley, demand, hours), demand[..hours])
    == unmet(valley, timetable.draw_up(valley, eager), demand[..hours])
}

test "on any river, spending is within 150 MWh of the best plan that sets a day's minimum aside" (
  sketches: [Sketch; 7],
  warm_up: u8,
  needs: [u8; 24],
) {
  (valley, demand) = (widening_river(sketches, warm_up), needs.map(need => Int(need)))
  hours = each(7, 23)
  (saved, spent) = (thrifty_plan(valley, demand), plan(valley, demand, hours))
  expect gap_to_best(valley, spent, saved, demand[..hours], sets_a_day_aside: true) <= 150
}

test "spending meets today even where a short river needs a tunnel's water after midnight" {
  var sketches = [open_reach; 7]
  sketches[0] = Sketch { ..open_reach, rain: 27, has_dam: true, outlet: 0 }
  sketches[1].rain = 19
  sketches[4] = Sketch { ..open_reach, below: 1, rain: 42, has_dam: true, outlet: 0 }
  sketches[5].has_dam = true
  (valley, demand) = (widening_river(sketches, 7), wanted_at([(3, 32), (4, 141), (5, 181)]))
  expect gap_to_best(valley, plan(valley, demand, 7), thrifty_plan(valley, demand), demand[..7])
    < 50
}
