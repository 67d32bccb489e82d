import ../rules/gates { Release }
import ../rules/shortfall { Output }
import ./world { World }

// The remedy for an hour in which a dam with plenty of water makes 300 MW of its 400.
fn remedy_at(valley: Valley, need: Int, demand: Int) -> Remedy? {
  var lone = sites.dry_valley()
  at = sites.on_body(42)
  lone.build_dam(at, sites.site_at(at) else panic("no site"))
  output = Output(lone, at, Release { minimum: 3, turbine: 27, kept: 100 })
  remedy_for(valley, need, shortfall.split(demand, [output]))
}

test "there's a remedy under 95%, and it's to build if turbines are half of the shortfall" {
  valley = World().valley
  expect [0, 300].map(demand => remedy_at(valley, demand, demand)) == [none, none]
  expect [1000, 999].map(need => remedy_at(valley, need, 350)) == [none, :rain]
  expect [499, 500].map(demand => remedy_at(valley, demand, demand)) == [:rain, :dam_or_tunnel]
}

fn building_for(world: World) -> Remedy? { remedy_at(world.valley, 9000, 9000) }

fn dig_from(edit world: World, hours: Size) {
  world.dig_tunnel(sites.on_body(hours), sites.on_body(hours - 4))
}

test "it names only what can still be built" {
  var world = World()
  for hours in [42, 32] { dig_from(edit world, hours) }
  expect building_for(world) == :dam_or_tunnel
  dig_from(edit world, 22)
  expect building_for(world) == :dam
  for at in channels {
    _ = world.build_dam(at) catch _ {}
  }

  expect sites.dams(world.valley).size == 8 and building_for(world) == :nothing
  world.fill_tunnel(sites.on_body(22))
  expect building_for(world) == :tunnel
}

test "a tunnel needs a dam that hasn't got one" {
  var world = World()
  for hours in [32, 22, 10] { world.remove_dam(sites.on_body(hours)) }
  expect building_for(world) == :dam_or_tunnel
  dig_from(edit world, 42)
  expect building_for(world) == :dam
  world.remove_dam(sites.on_body(42))
  expect building_for(world) == :dam
}
