import ./gates { Site }

// A tunnel to reach 8 makes 18 MWh a parcel.
fn lone_dam(outlet: Size?) -> Valley {
  var valley = Valley(List.filled_by(10, at => at + 1))
  valley.build_dam(0, Site { min_flow: 3, turbine: 40, capacity: 260, drop: 10 })
  valley.set_tunnel(0, outlet)
  valley
}

pub fn causes(shortfall: Shortfall) -> (Int, Int, Int) {
  (shortfall.few_turbines, shortfall.empty_lakes, shortfall.water_saved)
}

test "a lone dam that saves some of its little water is short for all three causes" {
  output = Output(lone_dam(none), 0, Release { minimum: 3, turbine: 9, kept: 18 })
  expect output == Output { made: 120, possible: 300, full: 400 }
  expect causes(split(500, [output])) == (100, 100, 180)
}

test "a tunnel adds to full power, and gets all it can of the water after the minimum flow" {
  output = Output(lone_dam(8), 0, Release { minimum: 3, tunnel: 20, kept: 27 })
  expect output == Output { made: 390, possible: 820, full: 1120 }
  expect [1200, 600, 390, 100].map(demand => causes(split(demand, [output])))
    == [(80, 300, 430), (0, 0, 210), (0, 0, 0), (0, 0, 0)]
}

test "one dam's spare water doesn't fill another's turbine" {
  flooded = Output(lone_dam(none), 0, Release { minimum: 3, turbine: 27, spill: 9, kept: 260 })
  dry = Output(lone_dam(none), 0, Release { minimum: 2 })
  expect causes(split(1000, [flooded, dry])) == (200, 380, 100)
  expect causes(split(1000, [])) == (1000, 0, 0)
}

type Water = Int where 0 <= it <= 100

test "possible power is the best of every way to share the water" (water: Water, has_tunnel: Bool) {
  minimum = min(water, 3)
  var best = 0
  for turbine in minimum..=min(water, 40) {
    for tunnel in 0..=(if has_tunnel { min(water - turbine, 40) } else { 0 }) {
      best = max(best, turbine * 10 + tunnel * 18)
    }
  }

  valley = lone_dam(if has_tunnel { 8 } else { none })
  expect Output(valley, 0, Release { minimum, kept: water - minimum }).possible == best
}
