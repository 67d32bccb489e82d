import ./gates { Site }

const site = Site { min_flow: 1, turbine: 9, capacity: 40, drop: 10 }

test "rain that wasn't planned for stays in the lake, and the booked power is still made" {
  var start = Valley([1, 2, 3])
  start.build_dam(2, site)
  for _ in 0..64 { start.rain_on_hill(0) }
  days = timetable.draw_up(start, List.filled(3, List.filled(hours_in_day, Order { turbine: 1 })))
  booked = Release { minimum: 1, turbine: 1, kept: 2 }
  expect days[2][2].release == booked
  expect play_out(start, days, [[], [], []]).reaches[2].last_release() == booked
  expect play_out(start, days, [[], [1], [2]]).reaches[2].last_release()
    == Release { ..booked, kept: 4 }
}
