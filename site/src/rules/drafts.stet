// The ways to draft a day: one that's thrifty, and three that spend. The page runs what's exported
// here as Wasm, with the searches that it calls. Each call copies its arguments, so each way is
// exported by itself, and takes only what it reads.
import ./gates { Order, hours_in_day }
import ./greedy { Dispatcher }
import ./stations { Draft, Station }
import ./timetable { Day }
import ./valley { Valley }
import ./whole_day

export fn thrifty(surveyed: [Station], demand: [Int]) -> Draft {
  var dispatcher = Dispatcher.thrifty(surveyed, demand)
  dispatcher.place_in_turns()
  dispatcher.stations
}

// The greedy ways to spend come first, since they plan with tomorrow in view. If they leave more of
// today unmet than they must, today is solved for as a whole.
pub type Method = in_turns | from_sea | as_a_whole

// It's none if the search has found nothing when its work runs out.
pub fn spending(
  method: Method,
  valley: Valley,
  thrifty_days: [Day],
  demand: [Int],
  hours_to_spend: Size,
) -> Draft? {
  surveyed = stations.survey(valley)
  match method {
    :in_turns => spent_in_turns(surveyed, demand, hours_to_spend)
    :from_sea => spent_from_sea(surveyed, demand, hours_to_spend)
    :as_a_whole => try spent_as_a_whole(surveyed, thrifty_days, demand, hours_to_spend)
  }
}

export fn spent_in_turns(surveyed: [Station], demand: [Int], hours_to_spend: Size) -> Draft {
  var dispatcher = Dispatcher.spending(surveyed, demand, hours_to_spend)
  dispatcher.place_in_turns()
  dispatcher.stations
}

// Taking turns can use up an upper lake on hours that a lower one could have served. Here the lower
// lakes are spent first, and the water above them goes wherever they have left a need.
export fn spent_from_sea(surveyed: [Station], demand: [Int], hours_to_spend: Size) -> Draft {
  var dispatcher = Dispatcher.spending(surveyed, demand, hours_to_spend)
  dispatcher.place_in_turns(from_hour: hours_to_spend)
  dispatcher.place_from_sea(before_hour: hours_to_spend)
  dispatcher.stations
}

// The equations know only today's demand, and leave the water that it doesn't take free from
// midnight on. So thrift places that, and the hours after midnight are planned as usual.
export fn spent_as_a_whole(
  surveyed: [Station],
  thrifty_days: [Day],
  demand: [Int],
  hours_to_spend: Size,
) -> Draft? {
  thrifty(try whole_day.solve_today(surveyed, thrifty_days, demand[..hours_to_spend]), demand)
}

// The timetable cuts the draft down to what the rules allow.
pub fn book(valley: Valley, draft: Draft) -> List<Day> {
  claim timetable.is_sound_for(valley, result)

  var orders = List.filled(valley.reaches.size, List.filled(hours_in_day, Order {}))
  for station in draft {
    orders[station.at] =
      station.loads.map(load => Order { turbine: load.turbine - load.minimum, tunnel: load.tunnel })
  }

  timetable.draw_up(valley, orders)
}
