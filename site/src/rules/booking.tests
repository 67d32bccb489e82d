const site = Site { min_flow: 1, turbine: 10, capacity: 30, drop: 10 }
const all_it_can = [Order { turbine: 99 }; 4]

fn lake_of(level: Size) -> Lake { Lake { site, has_tunnel: false, level } }

test "water is booked from the hour that it arrives, and no sooner" {
  day = book(lake_of(0), [1, 1, 8, 1], all_it_can)
  expect day.map(booking => booking.release.turbine) == [0, 0, 7, 0]
}

test "enough is held back for the river's whole day" {
  day = book(lake_of(9), [0, 0, 0, 0], all_it_can)
  expect day.map(booking => booking.release.turbine) == [5, 0, 0, 0]
  expect day.map(booking => booking.release.minimum) == [1, 1, 1, 1]
}

test "water that's on its way frees the reserve" {
  day = book(lake_of(9), [0, 0, 2, 0], all_it_can)
  expect day.map(booking => booking.release.turbine) == [7, 0, 0, 0]
}

test "in a drought, the river gets every parcel until there are none" {
  day = book(lake_of(2), [0, 0, 0, 0], all_it_can)
  expect day.map(booking => booking.release.to_river()) == [1, 1, 0, 0]
}

test "a wish that there's water for is granted as it is" {
  wishes = [Order {}, Order { turbine: 2, tunnel: 6 }, Order {}, Order { turbine: 3 }]
  day = book(Lake { site, has_tunnel: true, level: 20 }, [0, 0, 0, 0], wishes)
  expect day.map(booking => booking.order()) == wishes
}
