// Games that build, take down and spend at random, with each plan against the best that could be
// done.
import random
import shading { vec2 }
import ../game/playing { open_sea, pour_tail_cloud, tail_hills }
import ../game/sites
import ../game/world { World }
import ../map/dragon
import ../rules/bounding
import ../rules/planner

fn build_at_random(edit world: World, edit rng: random.Rng) {
  (dams, place) = (sites.dams(world.valley), dragon.channels[rng.below(dragon.channels.size)])
  dam = rng.choice(dams) else return
  match rng.below(12) {
    0 if dams.size > 1 => world.remove_dam(dam)
    1 => world.fill_tunnel(dam)
    2..=5 => world.dig_tunnel(dam, place)
    else => world.build_dam(place)
  }
}

// Leaves the clouds to roam, or holds one over the tail, over the sea or anywhere.
pub fn change_weather(edit world: World, edit rng: random.Rng) {
  world.weather.let_go()
  if rng.chance(0.4) { return }
  anywhere = vec2(F32(rng.below(1300)), F32(rng.below(800)))
  pour_tail_cloud(
    edit world.weather,
    over: [tail_hills, open_sea, anywhere, anywhere][rng.below(4)],
  )
}

// Plays on for up to a day, and stops with the switch on and at least an hour of today left.
fn play_on(edit world: World, edit rng: random.Rng) {
  for _ in 0..rng.below(4) * rng.below(8) {
    _ = build_at_random(edit world, edit rng) catch _ {}
  }

  if rng.chance(0.5) { change_weather(edit world, edit rng) }
  world.set_spending(rng.chance(0.3))
  hours = if rng.chance(0.5) { 24 - world.hour % 24 } else { 1 + rng.below(24) }
  for _ in 0..hours { world.pass(1) }
  if world.hour % 24 == 23 { world.pass(1) }
  if rng.chance(0.2) {
    _ = build_at_random(edit world, edit rng) catch _ {}
  }

  world.set_spending(true)
}

// How far the plan is from the best for the rest of today, in MWh. No river may lose by it.
pub fn gap_in(world: World, sets_a_day_aside: Bool = false) -> Int {
  demand = world.towns.coming_demand(world.hour)
  thrifty = planner.thrifty_plan(world.valley, demand)
  planner.expect_no_river_drier(world.plan.days, thrifty)
  today = demand[..23 - world.hour % 24]
  bounding.gap_to_best(world.valley, world.plan.days, thrifty, today, sets_a_day_aside)
}

// The gaps at so many positions in one game. README.md's are of seeds 0 to 1399, with 25 each.
fn gaps_in_game(seed: Int, positions: Size, sets_a_day_aside: Bool = false) -> List<Int> {
  var world = World(), rng = random.new(seed), gaps = List<Int>()
  for _ in 0..positions {
    play_on(edit world, edit rng)
    gaps.push(gap_in(world, sets_a_day_aside))
  }

  gaps
}

test "in any game, spending comes within 150 MWh of the best for today, and costs no river" {
  set_time_limit(480s)
  expect gaps_in_game(each(0..6), positions: 10).filter(gap => gap > 150) == []
}

fn gap_at(seed: Int, position: Size) -> Int {
  var world = World(), rng = random.new(seed)
  for _ in 0..=position { play_on(edit world, edit rng) }

  gap_in(world)
}

test "spending isn't misled by a lake that could only spill if it were kept full" {
  set_time_limit(480s)
  expect gap_at(708, position: 20) <= 150
}

test "spending doesn't give up over rounding, after settling a whole day of spills" {
  set_time_limit(480s)
  expect gap_at(823, position: 10) <= 150
}
