// Each way to draft a day, thrifty or spending, has to foresee what the timetable will book.
import ./gates { Release, Site }
import ./planner { thrifty_plan }
import ./sketching { Sketch, valley_of, wanted_at, widening_river }

// The search has its own account of when water arrives, which no proof covers. If that were wrong,
// the timetable would quietly mend the day, and the only sign would be a dimmer town.
fn expect_search_to_foresee(valley: Valley, demand: [Int]) {
  thrifty_days = thrifty_plan(valley, demand)
  var all = [thrifty(stations.survey(valley), demand)].list()
  for method in Method.all {
    for hours_to_spend in [4, 23] {
      draft = spending(method, valley, thrifty_days, demand, hours_to_spend)
      all.push(draft else panic("the search gave up"))
    }
  }

  for draft in all {
    days = book(valley, draft)
    for station in draft {
      for hour, load in station.loads {
        booked = days[station.at][hour].release
        expect (booked.minimum + booked.turbine, booked.tunnel, booked.kept)
          == (load.turbine, load.tunnel, load.held)
      }
    }
  }
}

test "on any river, the day that the search has in mind is the one that's booked" (
  sketches: [Sketch; 7],
  warm_up: u8,
  needs: [u8; 24],
) {
  demand = needs.map(need => Int(need))
  expect_search_to_foresee(widening_river(sketches, warm_up), demand)
  small_site = Site { min_flow: each(0, 1), turbine: 3, capacity: 24, drop: 10 }
  expect_search_to_foresee(valley_of(sketches, warm_up, _ => small_site), demand)
}

test "the search foresees a flood that comes by river, by tunnel and over the top of a dam" {
  small_site = Site { min_flow: 1, turbine: 3, capacity: 24, drop: 10 }
  var valley = Valley([1, 2, 3, 4, 5, 6, 7])
  valley.build_dam(1, small_site)
  valley.build_dam(5, Site { ..small_site, capacity: 500 })
  valley.set_tunnel(1, 4)
  for _ in 0..300 { valley.rain_on_hill(0) }
  for _ in 0..6 { _ = valley.pass_hour([Order { tunnel: 2 }; 7]) }
  demand = wanted_at([(2, 900), (9, 40), (19, 900)])

  // By then the hill gives up 12 parcels an hour, and the lake is full.
  day = thrifty_plan(valley, demand)[1]
  expect day[2].release == Release { minimum: 1, turbine: 2, tunnel: 3, spill: 6, kept: 24 }
  expect_search_to_foresee(valley, demand)
}

test "the search never counts on a spill from a lake that isn't full" {
  var valley = Valley([1, 2, 3, 5, 5, 6, 7])
  for at in [0, 1, 3] {
    valley.build_dam(at, Site { min_flow: 1, turbine: 3, capacity: 24, drop: 10 })
  }

  valley.set_tunnel(3, 4)
  for _ in 0..64 { valley.rain_on_hill(0) }
  for _ in 0..56 { valley.rain_on_hill(1) }
  expect_search_to_foresee(
    valley,
    List.filled(6, 0) + [101, 111, 111] + List.filled(12, 71) + [0, 0, 0],
  )
}
