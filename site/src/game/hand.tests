import shading { vec2 }
import ../draw/dams { Wall }
import ../looking
import ./playing { body }

const down = vec2(0, 1)

fn drag(edit world: World, from: Vec2, to: Vec2) -> Size? {
  var hand = Hand.away
  hand.press(edit world, from, down)
  hand.move(edit world, to, down)
  hand.lift(edit world)
}

test "a click on the river builds a dam, even if the hand slips a little" {
  var world = World()
  expect drag(edit world, body(16), body(16) + vec2(5, 5)) == sites.on_body(16)
  expect sites.dams(world.valley).size == 5
}

test "a click on a dam chooses it, and one just below it is refused" {
  var world = World()
  expect drag(edit world, body(22), body(22)) == sites.on_body(22)
  expect drag(edit world, body(20), body(20)) fails Refusal.crowded
  expect sites.dams(world.valley).size == 4
}

test "a click on the end of a wide dam chooses it too" {
  var world = World()
  wall = Wall(sites.on_body(22))
  end = wall.at + wall.downstream.perpendicular() * (wall.half_width - 1)
  expect drag(edit world, end, end) == sites.on_body(22)
}

test "wherever a dam stands, all of its wall takes a press" {
  var world = World()
  for at in sites.dams(world.valley) { world.remove_dam(at) }
  for at in channels.filter(reach => sites.site_at(reach) is not none) {
    world.build_dam(at)
    for point in looking.along_wall(at) { expect aim_at(world, point, down) == :dam(at) }
    world.remove_dam(at)
  }
}

test "a drag from a dam to a lower bend digs a tunnel, and one that comes back digs nothing" {
  var world = World(), hand = Hand.away
  hand.press(edit world, body(32), down)
  hand.move(edit world, body(25), down)
  hand.move(edit world, body(32), down)
  expect hand.lift(edit world) == sites.on_body(32)
  expect drag(edit world, body(32), vec2(537, 315)) fails Refusal.no_outlet
  expect world.valley.reaches[sites.on_body(32)].outlet() is none
  expect drag(edit world, body(32), body(25)) == sites.on_body(32)
  expect world.valley.reaches[sites.on_body(32)].outlet() == sites.on_body(25)
}

test "a drag along a tunnel that's already there leaves its water in it" {
  var world = World()
  _ = drag(edit world, body(32), body(25))
  world.pass(3)
  in_tunnel = world.valley.reaches[sites.on_body(32)].tunneling.size
  _ = drag(edit world, body(32), body(25))
  expect in_tunnel > 0 and world.valley.reaches[sites.on_body(32)].tunneling.size == in_tunnel
}

test "a drag that starts on the river makes rain, and builds nothing" {
  var world = World(), hand = Hand.away
  hand.press(edit world, body(16), down)
  hand.move(edit world, body(16) + vec2(60, 0), down)
  expect world.weather.held is not none
  expect hand.lift(edit world) is none
  expect world.weather.held is none and sites.dams(world.valley).size == 4
}

test "a cloud that's picked up moves as far as the hand does" {
  var world = World(), hand = Hand.away
  start = world.weather.clouds[2].at
  hand.press(edit world, start - vec2(10, 80), down)
  hand.move(edit world, start + vec2(90, -80), down)
  world.weather.follow_hand(5)
  expect (world.weather.clouds[2].at - start - vec2(100, 0)).length() < 0.1
}
