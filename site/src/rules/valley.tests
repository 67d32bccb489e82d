const site = Site { min_flow: 1, turbine: 5, capacity: 30, drop: 10 }
const no_orders = [Order {}; 4]

// Two brooks, 0 and 1, meet at reach 2, which runs into reach 3 and then the sea.
fn fork() -> Valley { Valley([2, 2, 3, 4]) }

fn flows(valley: Valley) -> List<Size> { valley.reaches.map(reach => reach.flowing.size) }

test "rain seeps out of a hill, and takes an hour over each reach" {
  var valley = fork()
  valley.rain_on_hill(0)
  expect (valley.stored(), valley.traveling()) == (1, 0)
  for expected in [[1, 0, 0, 0], [0, 0, 1, 0], [0, 0, 0, 1]] {
    expect valley.pass_hour(no_orders).is_empty()
    expect flows(valley) == expected
  }

  expect valley.pass_hour(no_orders) == [Parcel { id: 0 }]
  expect (valley.stored(), valley.traveling(), valley.at_sea) == (0, 0, 1)
}

test "a wetter hill seeps faster, and brooks add up where they meet" {
  var valley = fork()
  for _ in 0..40 { valley.rain_on_hill(0) }
  valley.rain_on_hill(1)
  _ = valley.pass_hour(no_orders)
  _ = valley.pass_hour(no_orders)
  expect flows(valley) == [3, 0, 4, 0]
}

test "rain on the sea is at sea at once" {
  var valley = fork()
  valley.rain_on_sea()
  expect (valley.rained, valley.at_sea) == (1, 1)
}

// The first brook has a dam. Its hill takes 32 hours to give up 60 parcels, so 28 are left behind
// it.
fn fork_with_lake() -> Valley {
  var valley = fork()
  valley.build_dam(0, site)
  for _ in 0..60 { valley.rain_on_hill(0) }
  while not valley.reaches[0].hill.is_empty() { _ = valley.pass_hour(no_orders) }
  valley
}

test "a dam with no orders lets the minimum flow through its turbine, and keeps the rest" {
  valley = fork_with_lake()
  expect valley.reaches[0].lake.size == 28
  expect flows(valley) == [1, 0, 1, 1]
  expect valley.reaches[3].flowing[0].turns == 1
}

test "a tunnel takes water past the reaches in between, and leaves them their minimum flow" {
  var valley = fork_with_lake()
  valley.set_tunnel(0, 3)
  _ = valley.pass_hour([Order { tunnel: 4 }, Order {}, Order {}, Order {}])
  expect valley.reaches[0].tunneling.map(parcel => parcel.turns) == [1, 1, 1, 1]
  _ = valley.pass_hour(no_orders)
  expect flows(valley) == [1, 0, 1, 5]
}

test "spilled water turns no turbine" {
  var valley = fork()
  valley.build_dam(0, site)
  for _ in 0..16 * 34 { valley.rain_on_hill(0) }
  _ = valley.pass_hour(no_orders)
  expect valley.reaches[0].flowing.map(parcel => parcel.turns) == [1, 0, 0, 0]
}

test "taking a dam away sends its lake down the river" {
  var valley = fork_with_lake()
  valley.remove_dam(0)
  expect flows(valley) == [29, 0, 1, 1] and valley.stored() == 0
}

type Act = rain(u8, u8) | dam(u8) | remove(u8) | tunnel(u8) | hour(u8, u8)

test "whatever is built, each parcel that fell is in exactly one place" (acts: List<Act>) {
  var valley = fork(), seen = List<Parcel>()
  for act in acts {
    match act {
      :rain(at, count) => for _ in 0..count { valley.rain_on_hill(at % 4) }
      :dam(at) => if valley.reaches[at % 4].dam is none { valley.build_dam(at % 4, site) }
      :remove(at) => valley.remove_dam(at % 4)
      :tunnel(at) => valley.set_tunnel(at % 3, 3)
      :hour(turbine, tunnel) => seen.append(valley.pass_hour([Order { turbine, tunnel }; 4]))
    }
  }

  for reach in valley.reaches {
    seen += reach.hill + reach.lake + reach.flowing + reach.tunneling
  }

  expect seen.map(parcel => parcel.id).sorted() == List.filled_by(valley.rained, id => id)
}
