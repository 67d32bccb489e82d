import ./playing { body }

test "the advice moves on as the player tries each thing" {
  var world = World()
  expect line(world, :away, false).starts_with("Click the river")
  world.build_dam(sites.on_body(16))
  expect line(world, :away, false) == "Drag over the hills to make it rain."
  expect line(world, :away, true).ends_with("to dig a tunnel.")
  world.dig_tunnel(sites.on_body(32), sites.on_body(25))
  expect line(world, :away, true) == "Meet 95% of a day's need, and the towns will grow."
}

test "it says what would be built, or why it can't be" {
  world = World()
  (flank, place) = (sites.on_body(32), body(25))
  expect line(world, :hovering(:river(sites.on_body(16))), false)
    == "Click to build Shoulder Dam, 16 hours from the sea."
  expect line(world, :hovering(:river(sites.on_body(2))), false) == "A dam can't stand here."
  expect line(world, :digging(flank, to: place), false)
    == "This tunnel saves 6 hours, and makes 17 MWh from each parcel."
  expect line(world, :digging(sites.on_body(22), to: place), false)
    == "A tunnel has to come out farther down."
}
