// Games with set moves and known figures, which show what the planner makes of the dragon.
import ../game/playing {
  fast_frame, open_sea, pour, pour_tail_cloud, run_for, short_today, tail_hills, upper_heel,
}
import ../game/sites
import ../game/world { World }
import ../rules/gates { Release }
import ../rules/planner

test "spending from the opening wins Day 1, and the towns grow" {
  var world = World()
  world.set_spending(true)

  // The lakes below make room for what's spent above them, even after midnight.
  for at in sites.dams(world.valley) {
    expect world.plan.days[at].all(booked => booked.release.spill == 0)
  }

  run_for(edit world, 8)
  expect world.book.entries[0].growth == :grew
}

// Runs to a midnight as Fast does at 10 frames a second, and returns how short the rest of that
// day is once the switch is on.
fn short_once_spending(edit world: World, day: Int) -> Int {
  while world.day() < day { world.pass(fast_frame) }
  world.set_spending(true)
  short_today(world)
}

test "with nothing built, spending leaves Day 2 within 150 MWh of the 424 that can be had" {
  var world = World()
  expect short_once_spending(edit world, day: 2) <= 424 + 150
}

test "with Shoulder built, spending leaves Day 10 within 150 MWh of the 1,856 that can be had" {
  var world = World()
  world.build_dam(sites.on_body(16))
  expect short_once_spending(edit world, day: 10) <= 1856 + 150
}

test "in a drought, a player who spends every day never takes what a river is owed within a day" {
  var world = World(), owed_until = List.filled(world.valley.reaches.size, 0), short_hours = 0
  world.build_dam(upper_heel)
  world.dig_tunnel(sites.on_body(32), sites.on_body(25))
  pour_tail_cloud(edit world.weather, over: open_sea)
  for hour in 0..5 * 24 {
    if not world.is_spending { world.set_spending(true) }
    world.pass(1)
    planner.expect_owed_rivers_to_run(world.valley, hour, edit owed_until)
    short_hours += world.valley.reaches.count(reach => reach.is_short())
  }

  expect short_hours > 0
}

// Runs for some hours, and mixes every booking of every plan into one number.
fn trace_plans(edit world: World, hours: Size, spends: Bool) -> Int {
  var mixed = 0
  for _ in 0..hours {
    if spends and not world.is_spending { world.set_spending(true) }
    for at in sites.dams(world.valley) {
      for booked in world.plan.days[at] {
        Release { minimum, turbine, tunnel, spill, kept } = booked.release
        for parcels in [minimum, turbine, tunnel, spill, kept] {
          mixed = (mixed * 1009 + parcels) % 1_000_000_007
        }
      }
    }

    world.pass(1)
  }

  mixed
}

// Plays ten days, and returns that number for the opening, for a flood and for a drought.
fn trace_game(edit world: World, spends: Bool) -> List<Int> {
  opening = trace_plans(edit world, 36, spends)
  world.build_dam(sites.on_body(16))
  world.build_dam(upper_heel)
  world.dig_tunnel(sites.on_body(32), sites.on_body(25))
  pour(edit world.weather, over: tail_hills)
  flood = trace_plans(edit world, 48, spends)
  world.remove_dam(sites.on_body(22))
  world.fill_tunnel(sites.on_body(32))
  pour(edit world.weather, over: open_sea)
  [opening, flood, trace_plans(edit world, 6 * 24, spends)]
}

// These numbers were taken from the game as it was before it had "Spend it today".
test "a player who never spends gets the same plans as ever, in a flood and in a drought" {
  var world = World()
  expect trace_game(edit world, spends: false) == [282_391_275, 552_109_472, 886_327_517]
  expect world.book.entries.map(entry => entry.towns.percent_met_today())
    == [51, 49, 60, 76, 91, 95, 100, 98, 95, 86]
  expect world.book.entries[0].tally.short_hours == 24
}

// Only a change that's meant to give other plans should move these.
test "a player who always spends gets the same plans as ever, too" {
  var world = World()
  expect trace_game(edit world, spends: true) == [602_412_269, 847_756_050, 738_986_084]
}
