import ../rules/shortfall { causes }
import ./playing { open_sea, pour, tail_hills, with_tail_cloud }
import ./sites
import ./world { World }

fn run_to(edit world: World, day: Int, time_of_day: Int) {
  while (world.day(), world.hour % 24) != (day, time_of_day) { world.pass(1) }
}

test "the first day runs from the opening to midnight, and leaves out the rain before it" {
  var world = World()
  opening = world.valley
  run_to(edit world, 1, 23)
  percent = world.towns.percent_met_today()
  world.pass(0.5)
  expect world.book.entries.is_empty()
  world.pass(0.5)
  [first] = world.book.entries else panic("there isn't just one row")
  expect (first.day, first.towns.people(), first.towns.percent_met_today()) == (1, 80_000, percent)
  expect first.water.rain == world.valley.rained - opening.rained
  expect first.water.to_sea == world.valley.at_sea - opening.at_sea
}

test "the book keeps thirty days, newest first" {
  set_time_limit(120s)
  var world = World()
  run_to(edit world, 31, 23)
  expect world.book.entries.map(entry => entry.day) == List.filled_by(30, k => 30 - k)
  world.pass(1)
  expect world.book.entries.map(entry => entry.day) == List.filled_by(30, k => 31 - k)
}

test "with rain on the tail, the towns grow until they run out of turbines" {
  var world = with_tail_cloud(over: tail_hills)
  run_to(edit world, 9, 0)
  expect world.book.entries.count(entry => entry.growth == :grew) == 3
  for entry in world.book.entries[..3] {
    expect (entry.towns.people(), entry.towns.percent_met_today()) == (110_000, 92)
    expect entry.growth == :steady and causes(entry.tally.unmet) == (2000, 0, 0)
  }
}

test "a dry dam is short all day, and its hours stay in the day if it's taken down" {
  var world = with_tail_cloud(over: open_sea)
  run_to(edit world, 5, 9)
  world.pass(0.5)
  var without_tail = copy world
  without_tail.remove_dam(sites.on_body(42))
  run_to(edit world, 6, 0)
  run_to(edit without_tail, 6, 0)
  Entry { tally, water, .. } = world.book.entries[0]
  expect tally.short_hours == 24 and without_tail.book.entries[0].tally.short_hours == 10

  // The held cloud drops 90 parcels an hour on the sea.
  expect water.rain > 24 * 90 and water.to_sea > 24 * 90
}

// A slow model, which watches each hour from outside and counts the parcels one by one.
test "each row is the sum of its hours, through flood, drought and demolition" {
  set_time_limit(120s)
  var world = with_tail_cloud(over: tail_hills), growths = Set<Growth>()
  for day in 1..=9 {
    (start, people) = (world.valley, world.towns.people())
    var unmet = Shortfall(), lacked = 0, spilled = 0, short_hours = 0
    while world.day() == day {
      unmet.add(world.shortfall())
      lacked += max(world.towns.demand - world.towns.supply, 0)
      for at in sites.dams(world.valley) {
        reach = world.valley.reaches[at]
        spilled += reach.flowing.size - world.output(at) / 10
        if reach.flowing.size < 3 { short_hours += 1 }
      }

      if (day, world.hour % 24) == (3, 12) {
        world.remove_dam(sites.on_body(32))
        pour(edit world.weather, over: open_sea)
      }

      world.pass(1)
    }

    entry = world.book.entries[0]
    expect entry.tally == Tally { unmet, spilled, short_hours } and unmet.total() == lacked
    expect entry.water.rain == world.valley.rained - start.rained
    expect entry.water.held == parcels_in(world.valley) - parcels_in(start)
    expect (entry.day, entry.towns.people()) == (day, people)
    expect (entry.growth == :grew, entry.growth == :shrank)
      == (world.towns.people() > people, world.towns.people() < people)
    growths.add(entry.growth)
  }

  expect growths.size == 3 and world.book.entries.any(entry => entry.tally.spilled > 0)
  expect world.book.entries.any(entry => entry.tally.short_hours > 0)
}

fn parcels_in(valley: Valley) -> Int {
  valley.reaches.sum(reach => (reach.hill + reach.lake + reach.flowing + reach.tunneling).size)
}
