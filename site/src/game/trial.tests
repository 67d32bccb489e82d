import shading { Vec2, vec2 }
import ../map/dragon
import ./hand { Hand }
import ./sites

const down = vec2(0, 1)

// Presses, drags and lets go, and returns whether that built anything.
fn expect_true_trial(edit world: World, from: Vec2, to: Vec2) -> Bool {
  var pointer = Hand.away
  pointer.press(edit world, from, down)
  pointer.move(edit world, to, down)
  work = pointer.work() else return false
  (trial, before) = (Trial.of(world, work), world.valley)
  _ = pointer.lift(edit world) catch _ {}
  if trial is none { expect world.valley == before }
  if trial is some(tried) { expect tried.unmet == world.booked_shortfall().total() }
  trial is not none
}

test "at every site and outlet, building gives the figure that was tried, or both are refused" {
  set_time_limit(120s)
  var start = World(), dams = 0, tunnels = 0
  flank = sites.on_body(32)
  start.remove_dam(sites.on_body(22))
  start.dig_tunnel(flank, sites.on_body(28))
  start.pass(0.75)  // This rain isn't in the plan yet.
  for at in dragon.channels {
    var clicked = copy start, dragged = copy start
    if expect_true_trial(edit clicked, sites.place(at), sites.place(at)) { dams += 1 }
    if expect_true_trial(edit dragged, sites.place(flank), sites.place(at)) { tunnels += 1 }
  }

  expect dams > 15 and tunnels > 5
}
