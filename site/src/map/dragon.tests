test "each stretch ends where the next one starts, an hour nearer the sea" {
  for at, stretch in stretches[..stretches.size - 1] {
    next = stretches[stretch.below]
    expect at < stretch.below and next.hours_to_sea == stretch.hours_to_sea - 1
    expect (stretch.point(1) - next.point(0)).length() < 0.01
  }

  expect stretches[stretches.size - 1].below == stretches.size
}

test "every stretch has a spring or another stretch to feed it, and is on the map" {
  for at, stretch in stretches {
    expect stretch.is_spring != stretches.any(other => other.below == at)
    expect stretch.path.all(point => 0 < point.x < map_size.x and 0 < point.y < map_size.y)
  }
}

test "water runs down the body at an even speed" {
  lengths = stretches
    .filter(stretch => stretch.part == :body)
    .map(stretch => (stretch.point(1) - stretch.point(0)).length())
  expect lengths.size == body_hours and lengths.all(length => 52 < length < 60)
}
