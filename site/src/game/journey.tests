import ../rules/gates { Order }
import ./playing { with_dams }

// Lets a few parcels go from the tail, and returns each hour's status until the first is at sea.
fn tell(edit valley: Valley, order: Order) -> (Journey, List<Text>) {
  orders = List.filled(valley.reaches.size, order)
  for _ in 0..40 { valley.rain_on_hill(sites.on_body(48)) }
  _ = valley.pass_hour(orders)
  var journey = Journey.begin(valley) else panic("the river is dry"), statuses = List<Text>()
  for hour in 1..=48 {
    statuses.push(journey.status(valley))
    _ = valley.pass_hour(orders)
    journey.catch_up(valley, hour)
  }

  (journey, statuses)
}

test "a parcel cooks breakfast at one dam and supper at the next" {
  var valley = with_dams([42, 30])
  (journey, statuses) = tell(edit valley, Order {})
  expect journey.passings.map(passing => (passing.hour, passing.deed()))
    == [(6, "cooked breakfast at Tail"), (18, "cooked supper at Back")]
  expect [statuses[0], statuses[5], statuses[6], statuses[47]]
    == ["6 hours from Tail", "1 hour from Tail", "12 hours from Back", "1 hour from the sea"]
  expect journey.status(valley) == "Out at sea, after 2 turbines"
  expect not journey.is_over(55) and journey.is_over(56)
}

test "a parcel that takes a tunnel makes power there, and misses the dam in between" {
  var valley = with_dams([42, 37])
  tail = sites.on_body(42)
  valley.set_tunnel(tail, sites.on_body(34))
  for _ in 0..64 { valley.rain_on_hill(tail) }
  var journey = Journey { parcel: Parcel { id: 0 } }, statuses = List<Text>()
  for hour in 7..=8 {
    _ = valley.pass_hour(List.filled(valley.reaches.size, Order { tunnel: 1 }))
    journey.catch_up(valley, hour)
    statuses.push(journey.status(valley))
  }

  expect journey.passings.map(passing => passing.deed()) == ["cooked breakfast at Tail"]
  expect statuses == ["In the tunnel from Tail", "34 hours from the sea"]
}

test "there's nothing to follow in a dry river" { expect Journey.begin(sites.dry_valley()) is none }

test "a spill is told as a spill, and a wait as a wait" {
  var valley = with_dams([42])
  tail = sites.on_body(42)
  for _ in 0..16 * 270 { valley.rain_on_hill(tail) }
  var spilled = Journey { parcel: Parcel { id: 3 } }
  var waiting = Journey { parcel: Parcel { id: 20 } }
  _ = valley.pass_hour(List.filled(valley.reaches.size, Order {}))
  spilled.catch_up(valley, 1)
  waiting.catch_up(valley, 1)
  expect spilled.passings.map(passing => passing.deed()) == ["spilled over Tail"]
  expect waiting.passings.is_empty() and waiting.status(valley) == "Waiting behind Tail"

  valley.remove_dam(tail)
  expect waiting.status(valley) == "42 hours from the sea"
}
