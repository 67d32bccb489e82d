const site = Site { min_flow: 1, turbine: 10, capacity: 30, drop: 10 }
const all_it_can = [Order { turbine: 99 }; 4]

fn lake_of(level: Size) -> Lake { Lake { site, has_tunnel: false, level } }

test "water is booked from the hour that it arrives, and no sooner" {
  day = book(lake_of(0), [1, 1, 8, 1], all_it_can)
  expect day.map(booking => booking.release.turbine) == [0, 0, 7, 0]
}

test "enough is held back for the river's whole day" {
  day = book(lake_of(9), [0, 0, 0, 0], all_it_can)
  expect day.map(booking => booking.release.turbine) == [5, 0, 0, 0]
  expect day.map(booking => booking.release.minimum) == [1, 1, 1, 1]
}

test "water that's on its way frees the reserve" {
  day = book(lake_of(9), [0, 0, 2, 0], all_it_can)
  expect day.map(booking => booking.release.turbine) == [7, 0, 0, 0]
}

test "in a drought, the river gets every parcel until there are none" {
  day = book(lake_of(2), [0, 0, 0, 0], all_it_can)
  expect day.map(booking => booking.release.to_river()) == [1, 1, 0, 0]
}

test "a wish that there's water for is granted as it is" {
  wishes = [Order {}, Order { turbine: 2, tunnel: 6 }, Order {}, Order { turbine: 3 }]
  day = book(Lake { site, has_tunnel: true, level: 20 }, [0, 0, 0, 0], wishes)
  expect day.map(booking => booking.order()) == wishes
}

test "a wish for more than the turbine takes, or for a tunnel that isn't there, is cut down" {
  day = book(lake_of(30), [0, 0], [Order { turbine: 99 }, Order { tunnel: 9 }])
  expect day.map(booking => booking.release)
    == [Release { minimum: 1, turbine: 9, kept: 20 }, Release { minimum: 1, kept: 19 }]
}

// The rest try the rules themselves, since loosening one would break no proof about `book`.
const body_site = Site { min_flow: 3, turbine: 40, capacity: 260, drop: 10 }
const body_dam = Lake { site: body_site, has_tunnel: false, level: 50 }

fn rainless(releases: [Release]) -> List<Booking> {
  releases.map(release => Booking { arriving: 0, release })
}

test "the rules allow a day that fills the turbine, or a tunnel that's there" {
  claim keeps_the_rules(body_dam, rainless([Release { minimum: 3, turbine: 37, kept: 10 }]))
  claim keeps_the_rules(Lake { ..body_dam, has_tunnel: true }, rainless([
    Release { minimum: 3, tunnel: 40, kept: 7 },
  ]))
}

test "the rules refuse a day that passes off more than the river is owed as its minimum" {
  claim not keeps_the_rules(body_dam, rainless([Release { minimum: 50 }, Release {}]))
  claim not keeps_the_rules(body_dam, rainless([Release { minimum: 4, kept: 46 }]))
}

test "the rules refuse more than a turbine takes, and a tunnel that isn't there" {
  claim not keeps_the_rules(body_dam, rainless([Release { minimum: 3, turbine: 38, kept: 9 }]))
  claim not keeps_the_rules(body_dam, rainless([Release { minimum: 3, tunnel: 47 }]))
  claim not keeps_the_rules(body_dam, rainless([Release { minimum: 3, tunnel: 1, kept: 46 }]))
  claim not keeps_the_rules(Lake { ..body_dam, has_tunnel: true }, rainless([
    Release { minimum: 3, tunnel: 41, kept: 6 },
  ]))
}

test "the rules refuse water that isn't there, a needless spill, and power ahead of the river" {
  low = Lake { ..body_dam, level: 6 }
  claim not keeps_the_rules(low, rainless([Release { minimum: 3, turbine: 4 }]))
  claim not keeps_the_rules(low, rainless([Release { minimum: 3, spill: 1, kept: 2 }]))
  claim not keeps_the_rules(low, rainless([Release { minimum: 2, kept: 4 }]))
  claim not keeps_the_rules(low, rainless([
    Release { minimum: 3, turbine: 1, kept: 2 },
    Release { minimum: 2 },
  ]))
}
