// The number of people after some days on which this percentage of each hour's demand is supplied.
fn people_after(days: Size, percent: Int) -> Int {
  var towns = Towns()
  for hour in 1..=days * 24 {
    towns.start_hour(hour, (power.demand(towns.peak, hour) * percent).ceil_div(100))
  }

  towns.people()
}

test "towns grow when they're lit, hold when they're dim, and shrink when they're dark" {
  expect [95, 94, 75, 74].map(percent => people_after(1, percent))
    == [90_000, 80_000, 80_000, 70_000]
}

test "towns never die out, or grow without end" {
  expect (people_after(40, 0), people_after(40, 100)) == (50_000, 250_000)
}

test "too much power at night doesn't make up for too little at supper" {
  var towns = Towns()
  towns.start_hour(3, 9000)
  towns.start_hour(19, 0)
  expect towns.percent_met_today() == 320 * 100 / 1920
}

test "each day is judged by itself, at midnight" {
  var towns = Towns(), people = List<Int>()
  for hour in 0..=48 {
    towns.start_hour(hour + 1, if hour < 23 { 0 } else { 9000 })
    people.push(towns.people())
  }

  expect people == List.filled(23, 80_000) + List.filled(24, 70_000) + List.filled(2, 80_000)
}
