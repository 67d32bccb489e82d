// What the greedy search does with water when it's thrifty. Its spending is one of several ways
// that the planner chooses among, so that's in planner.tests.
import ./gates { Order }
import ./planner { thrifty_plan }
import ./sketching { busy_hours, plain_site, river, wanted_at }
import ./valley { Valley }

test "with water to spare, demand is met exactly and nothing else is released" {
  day = thrifty_plan(river(90), wanted_at([(7, 50), (19, 80)]))[0]
  expect busy_hours(day) == [7, 19]
  expect (day[7].release.turbine, day[19].release.turbine) == (5, 8)
}

test "scarce water goes to the hour that needs it most" {
  expect busy_hours(thrifty_plan(river(4), wanted_at([(7, 500), (19, 900)]))[0]) == [19]
}

test "water released for breakfast turns the next turbine at supper" {
  var valley = river(6)
  valley.build_dam(11, plain_site)
  days = thrifty_plan(valley, wanted_at([(8, 800), (19, 900)]))
  expect busy_hours(days[0]) == [8] and days[0][8].release.turbine == 6
  expect busy_hours(days[11]) == [19] and days[11][19].release.turbine == 6
}

test "if the next dam is an hour too far for supper, the water waits for supper where it is" {
  var valley = river(6)
  valley.build_dam(12, plain_site)
  days = thrifty_plan(valley, wanted_at([(8, 800), (19, 900)]))
  expect busy_hours(days[0]) == [19]
}

test "a tunnel is used for its greater drop" {
  var valley = river(90)
  valley.set_tunnel(0, 15)
  release = thrifty_plan(valley, wanted_at([(19, 200)]))[0][19].release
  expect (release.tunnel, release.turbine) == (8, 0)
}

test "a lake makes room before a flood, by meeting demand that it would otherwise save for" {
  var valley = Valley(List.filled_by(30, at => Size(at + 1)))
  valley.build_dam(10, plain_site)
  for _ in 0..30 { valley.rain_on_hill(10) }
  while not valley.reaches[10].hill.is_empty() { _ = valley.pass_hour([Order {}; 30]) }
  demand = wanted_at([(2, 50), (23, 5000)])
  expect thrifty_plan(valley, demand)[10][2].release.turbine == 0

  for _ in 0..300 { valley.rain_on_hill(0) }
  expect thrifty_plan(valley, demand)[10][2].release.turbine == 5
}

test "nothing is planned for a river with no dams, or for towns that want nothing" {
  expect thrifty_plan(Valley([1]), wanted_at([(3, 100)]))[0]
    .all(booked => booked.order() == Order {})
  expect busy_hours(thrifty_plan(river(90), wanted_at([]))[0]).is_empty()
}
