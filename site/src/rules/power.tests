import ./gates { Site }

test "demand peaks at breakfast and again at supper, every day" {
  expect [3, 7, 14, 19, 24 + 19].map(hour => demand(1000, hour)) == [200, 840, 400, 1000, 1000]
}

test "a tunnel makes more of each parcel, and a spill makes nothing" {
  var valley = Valley([1, 2, 3, 4, 5])
  valley.build_dam(0, Site { min_flow: 1, turbine: 9, capacity: 40, drop: 10 })
  valley.set_tunnel(0, 4)
  expect output(valley, 0, Release { minimum: 1, turbine: 2, tunnel: 5, spill: 7 }) == 30 + 5 * 14
}
