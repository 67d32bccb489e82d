import ./bounding { gap_to_best, unmet }
import ./gates { Site }
import ./sketching { Sketch, valley_of }

// These dams have no minimum flow, so that every release is the planner's own choice.
const site = Site { min_flow: 0, turbine: 10, capacity: 100, drop: 10 }

// A straight river of 30 reaches, with dams at these reaches that have so many parcels behind them.
fn chain(lakes: [(Size, Size)]) -> Valley {
  var valley = Valley(List.filled_by(30, at => Size(at + 1)))
  for (at, level) in lakes {
    valley.build_dam(at, site)
    for _ in 0..level { valley.rain_on_hill(at) }
  }

  while valley.reaches.any(reach => not reach.hill.is_empty()) {
    _ = valley.pass_hour([Order {}; 30])
  }

  valley
}

// The same with one dam, at its head.
fn river(level: Size) -> Valley { chain([(0, level)]) }

// A day on which power is wanted only in the given hours.
fn wanted_at(needs: [(Int, Int)]) -> List<Int> {
  List.filled_by(hours_in_day, hour => needs.sum(need => if need.0 == hour { need.1 } else { 0 }))
}

fn busy_hours(day: Day) -> List<Int> {
  List.filled_by(hours_in_day, hour => hour).filter(hour => day[hour].release.turbine > 0)
}

test "with water to spare, demand is met exactly and nothing else is released" {
  day = thrifty_plan(river(90), wanted_at([(7, 50), (19, 80)]))[0]
  expect busy_hours(day) == [7, 19]
  expect (day[7].release.turbine, day[19].release.turbine) == (5, 8)
}

test "scarce water goes to the hour that needs it most" {
  expect busy_hours(thrifty_plan(river(4), wanted_at([(7, 500), (19, 900)]))[0]) == [19]
}

test "water released for breakfast turns the next turbine at supper" {
  var valley = river(6)
  valley.build_dam(11, site)
  days = thrifty_plan(valley, wanted_at([(8, 800), (19, 900)]))
  expect busy_hours(days[0]) == [8] and days[0][8].release.turbine == 6
  expect busy_hours(days[11]) == [19] and days[11][19].release.turbine == 6
}

test "if the next dam is an hour too far for supper, the water waits for supper where it is" {
  var valley = river(6)
  valley.build_dam(12, site)
  days = thrifty_plan(valley, wanted_at([(8, 800), (19, 900)]))
  expect busy_hours(days[0]) == [19]
}

test "a tunnel is used for its greater drop" {
  var valley = river(90)
  valley.set_tunnel(0, 15)
  release = thrifty_plan(valley, wanted_at([(19, 200)]))[0][19].release
  expect (release.tunnel, release.turbine) == (8, 0)
}

test "a lake makes room before a flood, by meeting demand that it would otherwise save for" {
  var valley = Valley(List.filled_by(30, at => Size(at + 1)))
  valley.build_dam(10, site)
  for _ in 0..30 { valley.rain_on_hill(10) }
  while not valley.reaches[10].hill.is_empty() { _ = valley.pass_hour([Order {}; 30]) }
  demand = wanted_at([(2, 50), (23, 5000)])
  expect thrifty_plan(valley, demand)[10][2].release.turbine == 0

  for _ in 0..300 { valley.rain_on_hill(0) }
  expect thrifty_plan(valley, demand)[10][2].release.turbine == 5
}

test "a dry river below comes ahead of supper, and of a tunnel that would go past it" {
  var valley = river(12)
  valley.set_tunnel(0, 15)
  valley.build_dam(5, Site { ..site, min_flow: 3 })
  days = plan(valley, wanted_at([(19, 900)]), hours_to_spend: each(0, 20))

  // The twelve parcels take five hours to get there, and then last for four.
  expect days[5][..10].map(booked => booked.release.minimum) == [0, 0, 0, 0, 0, 3, 3, 3, 3, 0]
  expect days[0].all(booked => booked.release.tunnel == 0)
}

test "spending gives today the water that thrift would keep, and tomorrow gets what's left" {
  demand = wanted_at([(2, 50), (4, 30), (19, 900)])
  expect busy_hours(thrifty_plan(river(12), demand)[0]) == [19]
  day = plan(river(12), demand, hours_to_spend: 5)[0]
  expect busy_hours(day) == [2, 4, 19]
  expect [2, 4, 19].map(hour => day[hour].release.turbine) == [5, 3, 4]

  // The fifth hour is the last to be spent on.
  expect busy_hours(plan(river(12), demand, hours_to_spend: 4)[0]) == [2, 19]
}

test "water that's spent still goes to the greatest need, and in time for the next dam" {
  day = plan(river(6), wanted_at([(1, 40), (3, 80), (19, 900)]), hours_to_spend: 5)[0]
  expect [1, 3, 19].map(hour => day[hour].release.turbine) == [1, 5, 0]

  // Twice through a turbine meets more than once does, even at supper.
  var valley = river(6)
  valley.build_dam(11, site)
  days = plan(valley, wanted_at([(1, 60), (10, 900), (12, 60)]), hours_to_spend: 16)
  expect busy_hours(days[0]) == [1] and busy_hours(days[11]) == [12]
}

test "spending fills the tunnel and then the turbine, down to the last parcel" {
  var valley = river(14)
  valley.set_tunnel(0, 15)
  day = plan(valley, wanted_at([(0, 400), (19, 5000)]), hours_to_spend: 1)[0]
  expect day[0].release == Release { turbine: 4, tunnel: 10, kept: 0 }
}

test "a lake that's spent lets its own water go early, if water from above can serve later" {
  // The upper lake's parcels can't get to the lower one before hour 5, and its turbine takes ten.
  valley = chain([(0, 10), (5, 10)])
  demand = wanted_at([(0, 200), (5, 900)])
  days = plan(valley, demand, hours_to_spend: 6)
  expect busy_hours(days[0]) == [0] and busy_hours(days[5]) == [0, 5]
  expect unmet(valley, days, demand) == 800
}

test "an upper lake isn't spent on an hour that a lower one can serve" {
  // Only the upper lake's ten parcels, all in one hour, can make up the last of supper.
  valley = chain([(0, 10), (25, 90)])
  demand = wanted_at([(1, 100), (2, 100), (3, 100), (4, 200)])
  days = plan(valley, demand, hours_to_spend: 5)
  expect busy_hours(days[0]) == [4] and unmet(valley, days, demand) == 0
}

fn plan_as_a_whole(valley: Valley, demand: [Int], hours_to_spend: Size) -> List<Day> {
  draft = drafts.spending(:as_a_whole, valley, thrifty_plan(valley, demand), demand, hours_to_spend)
  book(valley, draft else panic("the search gave up"))
}

test "today solved as a whole still serves the greatest need, and leaves no hour dark for it" {
  demand = wanted_at([(1, 30), (2, 100), (3, 100), (4, 100)])
  day = plan_as_a_whole(river(12), demand, 5)[0]
  expect [1, 2, 3, 4].map(hour => day[hour].release.turbine) == [0, 4, 4, 4]
}

test "today solved as a whole draws on the fuller lake, and leaves tomorrow the rest" {
  days = plan_as_a_whole(chain([(0, 20), (25, 90)]), wanted_at([(1, 100), (19, 900)]), 2)
  expect busy_hours(days[0]) == [19] and busy_hours(days[25]) == [1, 19]
}

test "where spending in turns meets all of today, no one lake is drained" {
  days = plan(chain([(0, 10), (25, 10)]), wanted_at([(1, 100), (9, 5000)]), hours_to_spend: 2)
  expect (days[0][1].release.turbine, days[25][1].release.turbine) == (5, 5)
}

test "nothing is planned for a river with no dams, or for towns that want nothing" {
  expect thrifty_plan(Valley([1]), wanted_at([(3, 100)]))[0]
    .all(booked => booked.order() == Order {})
  expect busy_hours(thrifty_plan(river(90), wanted_at([]))[0]).is_empty()
}

// The search has its own account of when water arrives, which no proof covers. If that were wrong,
// the timetable would quietly mend the day, and the only sign would be a dimmer town.
fn expect_search_to_foresee(valley: Valley, demand: [Int]) {
  thrifty = thrifty_plan(valley, demand)
  var all = [drafts.thrifty(stations.survey(valley), demand)].list()
  for method in Method.all {
    for hours_to_spend in [4, 23] {
      draft = drafts.spending(method, valley, thrifty, demand, hours_to_spend)
      all.push(draft else panic("the search gave up"))
    }
  }

  for draft in all {
    days = book(valley, draft)
    for station in draft {
      for hour, load in station.loads {
        booked = days[station.at][hour].release
        expect (booked.minimum + booked.turbine, booked.tunnel, booked.kept)
          == (load.turbine, load.tunnel, load.held)
      }
    }
  }
}

test "on any river, the day that the search has in mind is the one that's booked" (
  sketches: [Sketch; 7],
  warm_up: u8,
  needs: [u8; 24],
) {
  demand = needs.map(need => Int(need))
  expect_search_to_foresee(widening_river(sketches, warm_up), demand)
  small_site = Site { min_flow: each(0, 1), turbine: 3, capacity: 24, drop: 10 }
  expect_search_to_foresee(valley_of(sketches, warm_up, _ => small_site), demand)
}

test "the search foresees a flood that comes by river, by tunnel and over the top of a dam" {
  small_site = Site { min_flow: 1, turbine: 3, capacity: 24, drop: 10 }
  var valley = Valley([1, 2, 3, 4, 5, 6, 7])
  valley.build_dam(1, small_site)
  valley.build_dam(5, Site { ..small_site, capacity: 500 })
  valley.set_tunnel(1, 4)
  for _ in 0..300 { valley.rain_on_hill(0) }
  for _ in 0..6 { _ = valley.pass_hour([Order { tunnel: 2 }; 7]) }
  demand = wanted_at([(2, 900), (9, 40), (19, 900)])

  // By then the hill gives up 12 parcels an hour, and the lake is full.
  day = thrifty_plan(valley, demand)[1]
  expect day[2].release == Release { minimum: 1, turbine: 2, tunnel: 3, spill: 6, kept: 24 }
  expect_search_to_foresee(valley, demand)
}

test "the search never counts on a spill from a lake that isn't full" {
  var valley = Valley([1, 2, 3, 5, 5, 6, 7])
  for at in [0, 1, 3] {
    valley.build_dam(at, Site { min_flow: 1, turbine: 3, capacity: 24, drop: 10 })
  }

  valley.set_tunnel(3, 4)
  for _ in 0..64 { valley.rain_on_hill(0) }
  for _ in 0..56 { valley.rain_on_hill(1) }
  expect_search_to_foresee(
    valley,
    List.filled(6, 0) + [101, 111, 111] + List.filled(12, 71) + [0, 0, 0],
  )
}

// As on the dragon, the rivers that are nearer the sea are owed more.
fn widening_river(sketches: [Sketch], warm_up: u8) -> Valley {
  valley_of(sketches, warm_up, at => Site {
    min_flow: (at + 1) / 2,
    turbine: 6,
    capacity: 80,
    drop: 10,
  })
}

const open_reach = Sketch { below: 0, rain: 0, has_dam: false, outlet: none, turbine: 0, tunnel: 0 }

fn total_minimum(days: [Day]) -> Int { days.sum(day => day.sum(booked => booked.release.minimum)) }

// The rivals pay no heed to power. Just one river is owed anything, since the spec doesn't say how
// two that are both short should share.
test "no other releases would give a short river more of its minimum flow" (
  sketches: [Sketch; 7],
  warm_up: u8,
  owed_at: u8,
  needs: [u8; 24],
) {
  small_site = Site { min_flow: 0, turbine: 6, capacity: 80, drop: 10 }
  valley = valley_of(sketches, warm_up, at => Site {
    ..small_site,
    min_flow: if at == owed_at % 7 { 3 } else { 0 },
  })

  planned = total_minimum(plan(valley, needs.map(need => Int(need)), each(0, 4, 23)))
  for orders in [
    List.filled(7, Order { turbine: 6 }),
    List.filled(7, Order { turbine: 6, tunnel: 6 }),
    sketches.map(sketch => Order { turbine: sketch.turbine, tunnel: sketch.tunnel }),
  ] {
    wishes = orders.map(order => List.filled(hours_in_day, order))
    expect total_minimum(timetable.draw_up(valley, wishes)) <= planned
  }
}

// The proofs say this of one plan, in which a dam may count on what's booked above it. But only a
// plan's first hour is obeyed, and the next plan may withdraw those bookings.
test "replanned every hour, a dam that makes power never runs short within a day" (
  sketches: [Sketch; 7],
  warm_up: u8,
  needs: [u8; 24],
) {
  expect_rivers_to_outlast_power(widening_river(sketches, warm_up), needs, each(false, true))
}

test "a dam doesn't spend its river's water on the promise of a lake that's about to need it" {
  var sketches = [open_reach; 7], needs = [u8(0); 24]
  sketches[1] = Sketch { ..open_reach, below: 160, rain: 77, has_dam: true, outlet: 0 }
  sketches[5] = Sketch { ..open_reach, rain: 88, has_dam: true, outlet: 0 }
  needs[13] = 111
  expect_rivers_to_outlast_power(widening_river(sketches, 0), needs, true)
}

fn expect_rivers_to_outlast_power(take valley: Valley, needs: [u8], is_spending: Bool) {
  var owed_until = List.filled(7, 0)
  for hour in 0..2 * hours_in_day {
    // The demand changes without warning, so that bookings do get withdrawn.
    demand = List.filled_by(hours_in_day, ahead => Int(needs[(hour * 5 + ahead) % hours_in_day]))
    hours_to_spend = if is_spending { 23 - hour % hours_in_day } else { 0 }
    _ = valley.pass_hour(timetable.orders(plan(valley, demand, hours_to_spend), 0))
    expect_owed_rivers_to_run(valley, hour, edit owed_until)
  }
}

// Call this after each hour. A dam that makes power then owes its river the minimum flow for a day,
// and `owed_until` keeps the hour in which that ends at each reach.
pub fn expect_owed_rivers_to_run(valley: Valley, hour: Int, edit owed_until: [Int]) {
  for at, reach in valley.reaches {
    done = reach.last_release() else continue
    if done.turbine + done.tunnel > 0 { owed_until[at] = hour + 24 }
    if hour < owed_until[at] {
      expect reach.flowing.size >= reach.site().min_flow and not reach.is_short()
    }
  }
}

test "on any river, spending never leaves today darker than thrift does, or the rivers drier" (
  sketches: [Sketch; 7],
  warm_up: u8,
  needs: [u8; 24],
) {
  (valley, demand) = (widening_river(sketches, warm_up), needs.map(need => Int(need)))
  hours = each(1, 7, 23)
  (saved, spent) = (thrifty_plan(valley, demand), plan(valley, demand, hours))
  expect total_minimum(spent) >= total_minimum(saved)
  expect total_minimum(spent) > total_minimum(saved)
    or unmet(valley, spent, demand[..hours]) <= unmet(valley, saved, demand[..hours])
}

// For one dam, whose parcels all make the same, nothing beats using each as soon as it's wanted.
test "a single dam that's spent meets as much of today as any releases could" (
  level: u8,
  rain: u8,
  needs: [u8; 24],
) {
  var valley = river(level % 101)
  for _ in 0..rain { valley.rain_on_hill(0) }
  (demand, hours) = (needs.map(need => Int(need) % 15 * 10), each(1, 7, 23))
  var eager = List.filled(30, List.filled(hours_in_day, Order {}))
  eager[0] = demand.map(need => Order { turbine: need / 10 })
  expect unmet(valley, plan(valley, demand, hours), demand[..hours])
    == unmet(valley, timetable.draw_up(valley, eager), demand[..hours])
}

test "on any river, spending is within 150 MWh of the best plan that sets a day's minimum aside" (
  sketches: [Sketch; 7],
  warm_up: u8,
  needs: [u8; 24],
) {
  (valley, demand) = (widening_river(sketches, warm_up), needs.map(need => Int(need)))
  hours = each(7, 23)
  (saved, spent) = (thrifty_plan(valley, demand), plan(valley, demand, hours))
  expect gap_to_best(valley, spent, saved, demand[..hours], sets_a_day_aside: true) <= 150
}

test "spending meets today even where a short river needs a tunnel's water after midnight" {
  var sketches = [open_reach; 7]
  sketches[0] = Sketch { ..open_reach, rain: 27, has_dam: true, outlet: 0 }
  sketches[1].rain = 19
  sketches[4] = Sketch { ..open_reach, below: 1, rain: 42, has_dam: true, outlet: 0 }
  sketches[5].has_dam = true
  (valley, demand) = (widening_river(sketches, 7), wanted_at([(3, 32), (4, 141), (5, 181)]))
  expect gap_to_best(valley, plan(valley, demand, 7), thrifty_plan(valley, demand), demand[..7])
    < 50
}

test "a dam does spend its river's water, if a lake above has plenty and can't send it elsewhere" {
  var valley = chain([(0, 100)])
  valley.build_dam(3, Site { min_flow: 3, turbine: 40, capacity: 260, drop: 10 })
  for _ in 0..6 { _ = valley.pass_hour([Order { turbine: 8 }; 30]) }
  for _ in 0..3 { _ = valley.pass_hour([Order {}; 30]) }
  for _ in 0..200 { valley.rain_on_hill(0) }
  demand = wanted_at([(0, 900)])
  expect valley.reaches[3].lake.size > 10
  expect plan(valley, demand, 1)[3][0].release.kept == 6
  valley.set_tunnel(0, 15)
  expect plan(valley, demand, 1)[3][0].release.turbine == 0
}
