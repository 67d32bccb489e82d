// Games that spend every day until the towns are large, which is when a plan takes the most work.
import random
import shading { Vec2, vec2 }
import tasks
import ../game/hand { Work }
import ../game/playing { fast_frame, lower_heel, pour, short_today, tail_hills }
import ../game/sites { on_body }
import ../game/trial { Trial }
import ../game/world { World }
import ../map/dragon
import ./mixed { change_weather, gap_in }

// Fails the test if `work` would take Chromium over a third of a second. A test's CPU time is
// counted in calls and passes of loops, so it's the same on any computer. A second of that was
// measured at a quarter of one in Chromium, for code that runs as Wasm.
fn in_time<R: Copy + Owned>(work: concurrent fn() -> R) -> R {
  tasks.isolated(limits: tasks.Limits { cpu: :total(1s) }, () => work())
}

fn press_s(edit world: World) {
  world = in_time(() => {
    var next = copy world
    next.set_spending(not next.is_spending)
    next
  })
}

// As Fast does at 10 frames a second.
fn run_an_hour(edit world: World) {
  world = in_time(() => {
    var next = copy world
    while next.hour == world.hour { next.pass(fast_frame) }
    next
  })
}

// Stops at the day's first midnight, with the switch off.
fn spend_until(edit world: World, day: Int) {
  while world.day() < day {
    if not world.is_spending { press_s(edit world) }
    run_an_hour(edit world)
  }
}

// Haunch, Back and Shoulder, and tunnels from Tail, Belly and Throat.
fn seven_dams(throat_outlet: Size) -> World {
  var world = World()
  for hours in [37, 27, 16] { world.build_dam(on_body(hours)) }
  for (from, to) in [(42, 37), (22, 16), (10, throat_outlet)] {
    world.dig_tunnel(on_body(from), on_body(to))
  }

  world
}

fn eight_dams_on(day: Int) -> World {
  var world = seven_dams(throat_outlet: 3)
  world.build_dam(lower_heel)
  spend_until(edit world, day)
  world
}

test "with seven dams, the switch doesn't freeze Day 18" {
  set_time_limit(480s)
  var world = seven_dams(throat_outlet: 5)
  spend_until(edit world, day: 18)
  expect world.towns.people() == 250_000
  press_s(edit world)

  // The greedy ways to spend leave it 14,225 short.
  expect short_today(world) <= 14_225 and gap_in(world) <= 150
}

test "with eight dams, Day 17 is planned in time, and so is a tunnel that's tried and then dug" {
  set_time_limit(480s)
  var world = eight_dams_on(day: 17)
  press_s(edit world)
  expect short_today(world) <= 2521

  work = Work.tunnel(on_body(10), outlet: on_body(2))
  trial = in_time(() => Trial.of(world, work)) else panic("the tunnel was refused")
  dug = in_time(() => {
    var next = copy world
    work.build(edit next)
    next
  })

  expect dug.booked_shortfall().total() == trial.unmet
}

test "with eight dams, Day 18's plans are in time, and the same whenever they're made again" {
  set_time_limit(480s)
  var world = eight_dams_on(day: 18)
  press_s(edit world)
  expect short_today(world) <= 9805
  first = world.plan.days
  press_s(edit world)
  press_s(edit world)
  expect world.plan.days == first
  for _ in 0..6 { run_an_hour(edit world) }
}

// ## Any game

fn any_channel(edit rng: random.Rng) -> Size { dragon.channels[rng.below(dragon.channels.size)] }

fn any_tunnel(world: World, edit rng: random.Rng) -> Work {
  dams = sites.dams(world.valley)
  loop {
    (dam, outlet) = (dams[rng.below(dams.size)], any_channel(edit rng))
    if sites.refuse_tunnel(world.valley, dam, outlet) is none { return :tunnel(dam, outlet) }
  }
}

// Eight dams and three tunnels. The towns grow largest with seven of the dams on the body.
fn fully_built(edit rng: random.Rng) -> World {
  var world = World()
  if rng.chance(0.6) {
    for hours in [37, 27, 16] { world.build_dam(on_body(hours)) }
  } else if rng.chance(0.5) {
    for dam in sites.dams(world.valley) { world.remove_dam(dam) }
  }

  while sites.dams(world.valley).size < 8 {
    _ = world.build_dam(any_channel(edit rng)) catch _ {}
  }

  while world.valley.reaches.count(reach => reach.outlet() is not none) < 3 {
    any_tunnel(world, edit rng).build(edit world)
  }

  world
}

// Spends every day for 30 days, and tries a tunnel as each begins. In one game of every three, the
// weather is changed then too. README.md's long games are these, with seeds 0 to 119.
test "in any long game, every plan is made in time, and each day's first is within 150 MWh" {
  set_time_limit(900s)
  seed = each(0, 1, 2, 10)
  var rng = random.new(seed), world = fully_built(edit rng)
  for day in 1..=30 {
    if seed % 3 == 2 { change_weather(edit world, edit rng) }
    press_s(edit world)
    expect gap_in(world) <= 150
    work = any_tunnel(world, edit rng)
    expect in_time(() => Trial.of(world, work)) is not none
    spend_until(edit world, day + 1)
  }

  expect world.book.entries.any(entry => entry.towns.peak >= 3000)
}

// A player who keeps pausing can have every cloud pour at once.
fn pour_everywhere(edit world: World, on: Vec2) {
  for number in 0..world.weather.clouds.size {
    world.weather.hold(world.weather.clouds[number].at)
    pour(edit world.weather, over: on + vec2(F32(number), 0))
    world.weather.let_go()
  }
}

test "with every cloud pouring on any one place, every plan is made in time" {
  set_time_limit(480s)
  var world = eight_dams_on(day: 16)
  before = world.valley.rained
  place = each(tail_hills, vec2(560, 150), vec2(860, 630))
  for _ in 0..3 * 24 {
    if not world.is_spending { press_s(edit world) }
    pour_everywhere(edit world, on: place)
    run_an_hour(edit world)
  }

  expect world.valley.rained - before > 20_000
}
