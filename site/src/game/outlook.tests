import ./playing { open_sea, pour, tail_hills, with_tail_cloud }

test "each dam has a row, which knows how far it is to the next by river and by tunnel" {
  var world = World()
  world.dig_tunnel(sites.on_body(32), sites.on_body(25))
  rows = Outlook(world).rows
  expect rows.map(row => row.name) == ["Tail", "Flank", "Belly", "Throat"]
  expect rows[0].onward == [Onward { row: 1, hours: 10 }]
  expect rows[1].onward == [Onward { row: 2, hours: 10 }, Onward { row: 2, hours: 4 }]
  expect rows[3].onward.is_empty()
}

test "the outlook starts with this hour, and its power is what its releases make" {
  outlook = Outlook(World())
  expect [0, 3, 24].map(ahead => clock_time(outlook.power[ahead].hour))
    == ["16:00", "19:00", "16:00"]
  expect [0, 3, 11].map(ahead => outlook.power[ahead].demand) == [832, 1600, 320]
  for ahead, power in outlook.power {
    expect power.supply == outlook.rows.sum(row => row.flows[ahead].used) * 10
  }
}

test "each row shows what its dam goes on to do, with its tunnel and its spills" {
  var world = World(), tunneled = 0, spilled = 0
  world.dig_tunnel(sites.on_body(32), sites.on_body(25))
  pour(edit world.weather, over: tail_hills)
  for _ in 0..48 {
    foreseen = Outlook(world)
    world.pass(1)
    for number, row in Outlook(world).rows {
      reach = world.valley.reaches[row.at]
      done = reach.last_release() else panic("the dam has gone")
      used = reach.flowing.size + reach.tunneling.size - done.spill
      expect row.flows[0] == Flow { hour: world.hour, used, spilled: done.spill, is_short: false }
      expect row.flows[0] == foreseen.rows[number].flows[1]
      tunneled += reach.tunneling.size
      spilled += done.spill
    }
  }

  expect tunneled > 0 and spilled > 0
}

test "an hour is marked just when the river gets less than its three, and that's foreseen" {
  var world = with_tail_cloud(over: open_sea), flows = Set<Int>()
  tail = sites.on_body(42)
  for _ in 0..4 * 24 {
    foreseen = Outlook(world).next_short_hour(tail)
    world.pass(1)
    reach = world.valley.reaches[tail]
    is_short = reach.flowing.size < 3
    expect reach.is_short() == is_short and Outlook(world).rows[0].flows[0].is_short == is_short
    expect (foreseen == world.hour) == is_short
    flows.add(reach.flowing.size)
  }

  expect [0, 2, 3].all(parcels => flows.has(parcels))
}

test "a new dam isn't short until its first hour, even where a short one stood" {
  var world = with_tail_cloud(over: open_sea)
  tail = sites.on_body(42)
  while not world.valley.reaches[tail].is_short() { world.pass(1) }
  world.remove_dam(tail)
  expect not world.valley.reaches[tail].is_short()
  world.build_dam(tail)
  expect not world.valley.reaches[tail].is_short()
  expect Outlook(world).rows[0].flows[..2].map(flow => flow.is_short) == [false, true]
  world.pass(1)
  expect world.valley.reaches[tail].is_short()
}
