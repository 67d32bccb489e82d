import ./sketching { Sketch, valley_of }

test "whatever the dams do, none spills more than its worst, unless its turbine had room" (
  sketches: [Sketch; 7],
  warm_up: u8,
  orders: [(u8, u8); 24],
) {
  site = Site { min_flow: each(0, 1), turbine: 3, capacity: 24, drop: 10 }
  valley = valley_of(sketches, warm_up, _ => site)
  surveyed = survey(valley)
  wishes = List.filled_by(7, at => List.filled_by(hours_in_day, hour => {
    (turbine, tunnel) = orders[(hour + at * 5) % hours_in_day]
    Order { turbine: turbine % 4, tunnel: tunnel % 4 }
  }))

  days = timetable.draw_up(valley, wishes)
  for number, spills in worst_spills(surveyed) {
    for hour, booked in days[surveyed[number].at] {
      expect booked.release.to_river() <= site.turbine + spills[hour]
    }
  }
}

test "a lake can't have to spill until more than its turbine takes has filled it" {
  var valley = Valley([1])
  valley.build_dam(0, Site { min_flow: 1, turbine: 3, capacity: 24, drop: 10 })
  for _ in 0..160 { valley.rain_on_hill(0) }

  // The hill gives up 10, 10, 9, 9 and 8 parcels.
  expect worst_spills(survey(valley))[0][..5] == [0, 0, 0, 6, 5]
}
