import ./playing { pour }
import ./sites

// Holds a cloud over a place for an hour, and returns the valley.
fn pour_on(at: Vec2) -> Valley {
  var weather = Weather(), valley = sites.dry_valley()
  pour(edit weather, over: at)
  weather.pass(edit valley, 0, 1)
  valley
}

test "rain that's dragged over a claw soaks into the hills around it" {
  talon = vec2(1230, 470)
  valley = pour_on(talon)
  near = springs.filter(at => (stretches[at].path[0] - talon).length() < 70)
  expect 89 <= near.sum(at => valley.reaches[at].hill.size) <= 90 and valley.at_sea == 0
}

test "rain that's dragged out to sea is lost there" {
  expect 89 <= pour_on(vec2(1560, 700)).at_sea <= 90
}

test "a cloud that's let go eases off, and in the end goes home" {
  var weather = Weather(), valley = sites.dry_valley()
  pour(edit weather, over: vec2(1200, 200))
  weather.let_go()
  for hour in 0..8 { weather.pass(edit valley, F32(hour), 1) }
  expect weather.clouds[2].at.x > 1199 and weather.clouds[2].wetness < 0.2
  for hour in 8..48 { weather.pass(edit valley, F32(hour), 1) }
  expect (weather.clouds[2].at - haunts[2].0).length() < 200
}
