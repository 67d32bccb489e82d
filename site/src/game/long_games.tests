// "Spend it today" once the towns are large, which is when a plan takes the most work.
import tasks
import ../map/dragon { stretches }
import ./hand { Work }
import ./sites { on_body }
import ./trial { Trial }
import ./world { World, seconds_per_hour }

// Fails the test if `work` takes over a third of a second. A test's CPU time is counted in calls
// and passes of loops, so it's the same on any computer.
fn in_time<R: Copy + Owned>(work: concurrent fn() -> R) -> R {
  tasks.isolated(limits: tasks.Limits { cpu: :total(1s / 3) }, () => work())
}

fn press_s(edit world: World) {
  world = in_time(() => {
    var next = copy world
    next.set_spending(not next.is_spending)
    next
  })
}

// As Fast does at 10 frames a second.
fn run_an_hour(edit world: World) {
  world = in_time(() => {
    var next = copy world
    while next.hour == world.hour { next.pass(F32(0.1) * 6 / seconds_per_hour) }
    next
  })
}

// Stops at the day's first midnight, with the switch off.
fn spend_until(edit world: World, day: Int) {
  while world.day() < day {
    if not world.is_spending { press_s(edit world) }
    run_an_hour(edit world)
  }
}

fn short_today(world: World) -> Int { world.coming_shortfalls()[..23].sum(unmet => unmet.total()) }

// Haunch, Back and Shoulder, and tunnels from Tail, Belly and Throat.
fn seven_dams(throat_outlet: Size) -> World {
  var world = World()
  for hours in [37, 27, 16] { world.build_dam(on_body(hours)) }
  for (from, to) in [(42, 37), (22, 16), (10, throat_outlet)] {
    world.dig_tunnel(on_body(from), on_body(to))
  }

  world
}

pub const heel = stretches.find_where(at => at.part == :leg(0) and at.hours_to_sea == 42)
  else panic("the first leg is too short")

fn eight_dams_on(day: Int) -> World {
  var world = seven_dams(throat_outlet: 3)
  world.build_dam(heel)
  spend_until(edit world, day)
  world
}

test "with seven dams, the switch doesn't freeze Day 18" {
  set_time_limit(480s)
  var world = seven_dams(throat_outlet: 5)
  spend_until(edit world, day: 18)
  expect world.towns.peak == 4800
  thrifty = short_today(world)
  press_s(edit world)
  expect short_today(world) < thrifty
}

test "with eight dams, Day 17 is planned in time, and so is a tunnel that's tried and then dug" {
  set_time_limit(480s)
  var world = eight_dams_on(day: 17)
  press_s(edit world)
  expect short_today(world) <= 2521

  work = Work.tunnel(on_body(10), outlet: on_body(2))
  trial = in_time(() => Trial.of(world, work)) else panic("the tunnel was refused")
  dug = in_time(() => {
    var next = copy world
    work.build(edit next)
    next
  })

  expect dug.booked_shortfall().total() == trial.unmet
}

test "with eight dams, Day 18's plans are in time, and the same whenever they're made again" {
  set_time_limit(480s)
  var world = eight_dams_on(day: 18)
  press_s(edit world)
  expect short_today(world) <= 9805
  first = world.plan.days
  press_s(edit world)
  press_s(edit world)
  expect world.plan.days == first
  for _ in 0..6 { run_an_hour(edit world) }
}
