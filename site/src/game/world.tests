import shading { vec2 }
import ../map/dragon
import ../rules/planner
import ../rules/power
import ../rules/shortfall { causes }
import ./playing {
  open_sea, pour, pour_tail_cloud, run_for, tail_hills, upper_heel, upper_spur, with_tail_cloud,
}

fn most_turns_at_sea(edit world: World, hours: Size) -> Int {
  var most = 0
  for _ in 0..hours {
    world.pass(1)
    for parcel in world.outflows[world.outflows.size - 1].parcels { most = max(most, parcel.turns) }
  }

  most
}

test "the world opens at four in the afternoon, with water all down the river" {
  world = World()
  expect (world.day(), world.time_of_day()) == (1, 16)
  expect sites.dams(world.valley).map(sites.name) == ["Tail", "Flank", "Belly", "Throat"]
  for hours in 1..=42 {
    expect world.valley.reaches[sites.on_body(hours)].flowing.size >= 3
  }
}

test "the same water turns four turbines, and five once there's a fifth dam" {
  var world = World()
  expect most_turns_at_sea(edit world, 48) == 4 and world.gold_at_sea == 0
  world.build_dam(sites.on_body(16))
  expect most_turns_at_sea(edit world, 72) == 5 and world.gold_at_sea > 0
}

test "every parcel that comes to the sea after five turbines or more is counted as gold" {
  var world = World(), turns = List<Int>()
  for hours in [27, 16] { world.build_dam(sites.on_body(hours)) }
  for _ in 0..96 {
    world.pass(1)
    for parcel in world.outflows[world.outflows.size - 1].parcels { turns.push(parcel.turns) }
  }

  expect turns.has(4) and turns.has(5) and turns.has(6)
  expect world.gold_at_sea == turns.count(count => count >= 5)
}

test "the clock and the rain keep the same pace, however long a frame is" {
  var smooth = with_tail_cloud(over: tail_hills)
  var jerky = smooth
  before = smooth.valley.rained
  for _ in 0..40 { smooth.pass(0.0625) }
  jerky.pass(2.5)
  for world in [smooth, jerky] {
    expect (world.hour % 24, world.fraction) == (18, 0.5)

    // The held cloud gives 90 parcels an hour, and the other three at most 23 between them.
    expect 224 <= world.valley.rained - before <= 225 + 58
  }
}

test "the hour before is kept, for the picture to glide from" {
  var world = World()
  world.pass(1)
  (towns, flank) = (world.towns, world.valley.reaches[sites.on_body(32)])
  world.pass(1)
  expect world.earlier_towns == towns and world.earlier.reaches[sites.on_body(32)] == flank
}

test "a dam on a leg powers the towns too" {
  var world = World()
  for at in sites.dams(world.valley) { world.remove_dam(at) }
  world.build_dam(upper_heel)
  pour(edit world.weather, over: sites.place(upper_heel))
  run_for(edit world, 27)

  // Its turbine takes 14 parcels an hour, and makes 14 MWh from each.
  expect world.time_of_day() == 19 and world.towns.supply == 14 * 14
}

test "the towns get the power that was booked for them, and more at supper than at night" {
  var world = World(), supplies = List<Int>()
  for _ in 0..24 {
    booked = world.coming_supply()[0]
    world.pass(1)
    expect world.towns.supply == booked
    supplies.push(booked)
  }

  (at_seven, at_three) = (supplies[2], supplies[10])
  expect at_seven > at_three * 3
}

test "with water to spare, towns that grow at midnight are lit in their first hour" {
  var world = World()
  for hours in [37, 27, 16] { world.build_dam(sites.on_body(hours)) }
  pour(edit world.weather, over: tail_hills)
  run_for(edit world, 7 + 2 * 24)
  people = world.towns.people()
  world.pass(1)
  expect world.time_of_day() == 0 and world.towns.people() > people
  expect world.towns.supply >= world.towns.demand
}

test "a dam's output this hour stays what it made, when its tunnel is moved or filled" {
  var world = World()
  flank = sites.on_body(32)
  world.dig_tunnel(flank, sites.on_body(25))
  run_for(edit world, 3)
  reach = world.valley.reaches[flank]
  made = reach.flowing.size * 10 + reach.tunneling.size * 17
  expect not reach.tunneling.is_empty() and world.output(flank) == made
  world.dig_tunnel(flank, sites.on_body(30))
  expect world.output(flank) == made
  world.fill_tunnel(flank)
  expect world.output(flank) == made
}

test "a refused dam or tunnel changes nothing" {
  var world = World()
  before = world.valley
  expect world.build_dam(sites.on_body(30)) fails Refusal.crowded
  expect world.dig_tunnel(sites.on_body(42), sites.on_body(8)) fails Refusal.too_long
  expect world.valley == before
}

test "a week of downpour fills every lake and spills, and none of it goes missing" {
  var world = with_tail_cloud(over: tail_hills)
  run_for(edit world, 7 * 24)
  for at in sites.dams(world.valley) {
    expect (world.valley.reaches[at].last_release()?.spill else 0) > 0
  }

  valley = world.valley
  expect valley.rained == valley.stored() + valley.traveling() + valley.at_sea
}

test "in a drought, the last of each lake goes to the river" {
  var world = with_tail_cloud(over: open_sea), dry_hours = 0
  tail = sites.on_body(42)
  for _ in 0..7 * 24 {
    world.pass(1)
    reach = world.valley.reaches[tail]
    if reach.flowing.size < 3 { dry_hours += 1 }
    expect reach.flowing.size >= 3 or reach.lake.is_empty()
  }

  expect dry_hours > 0
}

test "in a drought on the tail, a leg's lake keeps the body running" {
  var world = World()
  haunch = sites.on_body(37)
  world.build_dam(upper_heel)
  world.build_dam(haunch)
  pour_tail_cloud(edit world.weather, over: open_sea)
  for _ in 0..4 * 24 {
    world.pass(1)
    expect world.valley.reaches[haunch].flowing.size >= 3
  }

  expect world.valley.reaches[sites.on_body(42)].flowing.is_empty()
}

type Act = dam(u8) | remove(u8) | tunnel(u8, u8) | fill(u8) | rain(u8, u8) | spend(Bool) | wait

fn perform(edit world: World, act: Act) {
  (dams, count) = (sites.dams(world.valley), dragon.stretches.size)
  match act {
    :dam(at) => world.build_dam(at % count)
    :remove(k) => world.remove_dam(dams.get(k % 4) else return)
    :tunnel(k, outlet) => world.dig_tunnel(dams.get(k % 4) else return, outlet % count)
    :fill(k) => world.fill_tunnel(dams.get(k % 4) else return)
    :rain(x, y) => {
      pour(edit world.weather, over: vec2(F32(x) * 6.5, F32(y) * 3.2))
    }
    :spend(is_on) => world.set_spending(is_on)
    :wait => world.weather.let_go()
  }
}

test "whatever the player does, each dam releases what was booked" (acts: [Act; 8]) {
  var world = World()
  for act in acts {
    _ = perform(edit world, act) catch _ {}
    booked = world.plan.days.map(day => day[0].order())
    world.pass(1)
    for at in sites.dams(world.valley) {
      done = world.valley.reaches[at].last_release() else panic("the dam has gone")
      expect (done.turbine, done.tunnel) == (booked[at].turbine, booked[at].tunnel)
    }
  }
}

fn outputs(world: World) -> List<Int> {
  List.filled_by(world.valley.reaches.size, at => world.output(at))
}

test "whatever the player does, an hour's outputs stand, and add up to the towns' supply" (
  acts: [Act; 4],
) {
  var world = World()
  for hours in [42, 32, 22] {
    world.dig_tunnel(sites.on_body(hours), sites.on_body(hours - 4))
  }

  for act in acts {
    world.pass(1)
    (made, unmet) = (outputs(world), world.shortfall())
    _ = perform(edit world, act) catch _ {}
    expect outputs(world) == made and made.sum() == world.towns.supply
    expect world.shortfall() == unmet
  }
}

test "at the opening the towns are short of water that's saved, and with no dams, of turbines" {
  var world = World()
  expect causes(world.shortfall()) == (0, 0, 2)
  expect causes(world.booked_shortfall()) == (0, 0, 2854)
  for at in sites.dams(world.valley) { world.remove_dam(at) }
  expect causes(world.shortfall()) == (0, 0, 2)
  expect causes(world.booked_shortfall()) == (20_224, 0, 0)
}

// A slow model of an hour's causes, which counts the parcels that are at each dam as it begins.
fn causes_by_hand(world: World) -> (Int, Int, Int) {
  var full = 0, possible = 0
  for at, reach in world.valley.reaches {
    site = reach.dam?.site else continue
    var water = reach.lake.size + reach.flowing.size + reach.tunneling.size
    var slots = List.filled(site.min_flow, Int(site.drop))
    if reach.outlet() is some(outlet) {
      slots += List.filled(site.turbine, power.tunnel_drop(world.valley, at, outlet))
    }

    slots += List.filled(site.turbine - site.min_flow, Int(site.drop))
    full += slots.sum()
    possible += slots[..min(water, slots.size)].sum()
  }

  (demand, supply) = (world.towns.demand, world.towns.supply)
  turbines = max(demand - full, 0)
  lakes = max(demand - turbines - possible, 0)
  (turbines, lakes, max(demand - supply, 0) - turbines - lakes)
}

test "each hour's causes are those of the water at the dams, and those that were booked" {
  var world = World(), seen = Shortfall()
  world.remove_dam(sites.on_body(22))
  world.remove_dam(sites.on_body(10))
  world.build_dam(upper_spur)
  world.dig_tunnel(sites.on_body(32), sites.on_body(30))
  for _ in 0..72 {
    booked = world.coming_shortfalls()[0]
    world.start_next_hour()  // No rain falls, so the plan is right to the parcel.
    expect causes(world.shortfall()) == causes_by_hand(world) and world.shortfall() == booked
    seen.add(booked)
  }

  expect seen.few_turbines > 0 and seen.empty_lakes > 0 and seen.water_saved > 0
}

// The plan is for the towns as they'll be when it starts.
fn is_planned_afresh(world: World, hours_to_spend: Size = 0) -> Bool {
  var soon = copy world
  soon.pass(1)
  demand = List.filled_by(24, ahead => power.demand(soon.towns.peak, soon.hour + ahead))
  world.plan.days == planner.plan(world.valley, demand, hours_to_spend)
}

// The proof says that the plan is a sound one. This checks that it's also for the right demand.
test "the coming day is planned again each hour, and after each kind of building" {
  var world = World()
  flank = sites.on_body(32)
  expect is_planned_afresh(world)
  world.build_dam(sites.on_body(16))
  expect is_planned_afresh(world)
  world.dig_tunnel(flank, sites.on_body(25))
  expect is_planned_afresh(world) and world.plan.days[flank].any(hour => hour.release.tunnel > 0)
  for _ in 0..10 {
    world.pass(1)
    expect is_planned_afresh(world)
  }

  world.fill_tunnel(flank)
  expect is_planned_afresh(world) and world.plan.days[flank].all(hour => hour.release.tunnel == 0)
  world.remove_dam(flank)
  expect is_planned_afresh(world) and world.plan.days[flank].all(hour => hour.release.kept == 0)
}

// ## The switch
// These are about when the world spends. What a plan then does is in rules/planner.tests.

test "the switch stays on through any building, and each plan spends up to 23:00 and no further" {
  var world = World()
  flank = sites.on_body(32)
  expect not world.is_spending
  world.pass(0.5)
  world.set_spending(true)
  expect is_planned_afresh(world, 7) and not is_planned_afresh(world)
  world.remove_dam(sites.on_body(22))
  expect is_planned_afresh(world, 7)
  world.dig_tunnel(flank, sites.on_body(25))
  expect is_planned_afresh(world, 7)
  world.fill_tunnel(flank)
  expect is_planned_afresh(world, 7)
  world.build_dam(upper_heel)
  for left in reverse 0..=7 {
    expect world.is_spending and is_planned_afresh(world, left)
    world.pass(1)
  }

  expect world.hour % 24 == 0 and not world.is_spending and is_planned_afresh(world)
}

test "spending from 20:00 lights the rest of Day 1, and leaves less in the lakes" {
  var thrifty = World()
  run_for(edit thrifty, 4)
  var world = copy thrifty
  world.set_spending(true)
  expect world.shortfall() == thrifty.shortfall() and world.towns == thrifty.towns
  for _ in 0..3 {
    world.pass(1)
    expect world.towns.supply >= world.towns.demand
  }

  world.pass(1)
  run_for(edit thrifty, 4)
  expect [thrifty, world].map(ended => ended.book.entries[0].towns.percent_met_today()) == [86, 90]
  expect world.valley.stored() < thrifty.valley.stored()
}

test "at 23:00 the switch does nothing for the next day, however much rain has just fallen" {
  var untouched = World()
  run_for(edit untouched, 7)
  pour(edit untouched.weather, over: tail_hills)
  untouched.pass(0.75)
  var world = copy untouched
  for is_on in each([true, true], [true, false]) { world.set_spending(is_on) }
  expect world.plan.days == untouched.plan.days
  world.pass(0.25)
  untouched.pass(0.25)
  expect not world.is_spending and world.plan.days == untouched.plan.days
  expect world.valley == untouched.valley and world.towns == untouched.towns
}
