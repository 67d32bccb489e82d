// Two brooks, 0 and 1, meet at reach 2, which runs into reach 3 and then the sea.
fn fork() -> Valley { Valley([2, 2, 3, 4]) }

fn flows(valley: Valley) -> List<Size> { valley.reaches.map(reach => reach.flowing.size) }

test "rain seeps out of a hill, and takes an hour over each reach" {
  var valley = fork()
  valley.rain_on_hill(0)
  expect (valley.stored(), valley.traveling()) == (1, 0)
  for expected in [[1, 0, 0, 0], [0, 0, 1, 0], [0, 0, 0, 1]] {
    expect valley.pass_hour().is_empty()
    expect flows(valley) == expected
  }

  expect valley.pass_hour() == [Parcel { id: 0 }]
  expect (valley.stored(), valley.traveling(), valley.at_sea) == (0, 0, 1)
}

test "a wetter hill seeps faster, and brooks add up where they meet" {
  var valley = fork()
  for _ in 0..40 { valley.rain_on_hill(0) }
  valley.rain_on_hill(1)
  _ = valley.pass_hour()
  _ = valley.pass_hour()
  expect flows(valley) == [3, 0, 4, 0]
}

test "rain on the sea is at sea at once" {
  var valley = fork()
  valley.rain_on_sea()
  expect (valley.rained, valley.at_sea) == (1, 1)
}
