import shading { vec2 }

test "each dam has a row, which knows how far it is to the next by river and by tunnel" {
  var world = World()
  world.dig_tunnel(sites.on_body(32), sites.on_body(25))
  rows = Outlook(world).rows
  expect rows.map(row => row.name) == ["Tail", "Flank", "Belly", "Throat"]
  expect rows[0].onward == [Onward { row: 1, hours: 10 }]
  expect rows[1].onward == [Onward { row: 2, hours: 10 }, Onward { row: 2, hours: 4 }]
  expect rows[3].onward.is_empty()
}

test "the outlook starts with this hour, and its power is what its releases make" {
  outlook = Outlook(World())
  expect [0, 3, 24].map(ahead => clock_time(outlook.power[ahead].hour))
    == ["16:00", "19:00", "16:00"]
  expect [0, 3, 11].map(ahead => outlook.power[ahead].demand) == [832, 1600, 320]
  for ahead, power in outlook.power {
    expect power.supply == outlook.rows.sum(row => row.flows[ahead].used) * 10
  }
}

test "each row shows what its dam goes on to do, with its tunnel and its spills" {
  var world = World(), tunneled = 0, spilled = 0
  world.dig_tunnel(sites.on_body(32), sites.on_body(25))
  world.weather.hold(vec2(170, 120))
  world.weather.follow_hand(5)
  for _ in 0..48 {
    foreseen = Outlook(world)
    world.pass(1)
    for number, row in Outlook(world).rows {
      reach = world.valley.reaches[row.at]
      done = reach.dam?.last_release else panic("the dam has gone")
      used = reach.flowing.size + reach.tunneling.size - done.spill
      expect row.flows[0] == Flow { hour: world.hour, used, spilled: done.spill }
      expect row.flows[0] == foreseen.rows[number].flows[1]
      tunneled += reach.tunneling.size
      spilled += done.spill
    }
  }

  expect tunneled > 0 and spilled > 0
}
