const site = Site { min_flow: 2, turbine: 10, capacity: 50, drop: 10 }

test "an order that there's water for is met, and the rest stays in the lake" {
  release = share(site, true, 40, Order { turbine: 5, tunnel: 7 })
  expect release == Release { minimum: 2, turbine: 5, tunnel: 7, kept: 26 }
}

test "the last of the water goes to the river, and not to the tunnel" {
  expect share(site, true, 3, Order { tunnel: 9 }) == Release { minimum: 2, tunnel: 1 }
  expect share(site, true, 1, Order { tunnel: 9 }) == Release { minimum: 1 }
}

test "what neither the turbine nor the lake can take is spilled" {
  release = share(site, false, 70, Order { turbine: 99, tunnel: 99 })
  expect release == Release { minimum: 2, turbine: 8, spill: 10, kept: 50 }
}
