// The greedy search. One at a time, each free parcel is given the most useful journey that's still
// open to it, down the whole chain of dams. It's up to this search to send water down to a river
// that's short, which is only tested.
import ./gates { hours_in_day }
import ./stations { Outfall, Station }

// Water is saved for tomorrow while a lake would end the day less than this full. The last parcel
// in it only goes to power for a shortfall of over `dire_share` of the day's peak.
const comfortable_level = 0.4
const dire_share = 0.55

// In an hour that's spent on, the least megawatt-hour is worth more than any journey after
// midnight. `spending_base` is added to the shortfall, so that meeting more counts ahead of meeting
// it evenly.
const spending_weight = 500.0
const spending_base = 3000

// A parcel that makes up a river's minimum flow is worth more than all the power of any journey.
const worth_of_minimum = 1e9

// What a parcel can do in one hour at a dam, and what the best journey that starts so is worth.
// To `stand_in` is to take over the journey of a parcel that has been held since the hour before,
// which is then free to leave sooner.
type Move = hold | stand_in | minimum | turbine | tunnel | spill
data Choice { move: Move, worth: F64 }

// It places the free water of its `stations`. `shortfall` is the demand that's still unmet in each
// hour. `choices` has a row for each station, with an item for each hour and one more for tomorrow.
// `rationed_hours` has each station's, since they're read far more often than they change.
pub type Dispatcher {
  pub readonly stations: List<Station>,
  shortfall: List<Int>,
  peak: Int,
  choices: List<List<Choice>>,
  rationed_hours: List<Size>,
  hours_to_spend: Size = 0,
}

// In every hour, it weighs the need against saving the water for tomorrow.
pub fn Dispatcher.thrifty(take stations: List<Station>, demand: [Int]) -> Dispatcher {
  shortfall = List.filled_by(
    hours_in_day,
    hour => demand[hour] - stations.sum(station => station.output(hour)),
  )
  choices =
    List.filled(stations.size, List.filled(hours_in_day + 1, Choice { move: :hold, worth: 0.0 }))
  rationed_hours = stations.map(station => station.rationed_hours())
  Dispatcher { stations, shortfall, peak: demand.max() else 0, choices, rationed_hours }
}

// It saves no water from the first `hours_to_spend`, and is thrifty after them.
pub fn Dispatcher.spending(
  take stations: List<Station>,
  demand: [Int],
  hours_to_spend: Size,
) -> Dispatcher {
  Dispatcher { ..Dispatcher.thrifty(stations, demand), hours_to_spend }
}

// Places the water that comes free from some hour on. Late water goes first, since it has the
// fewest hours to choose from. The stations take turns, so that no one lake is drained while the
// others stay full.
pub fn Dispatcher.place_in_turns(edit self, from_hour: Size = 0) {
  for hour in reverse from_hour..hours_in_day {
    most = @stations.map(station => station.loads[hour].free).max() else 0
    for round in 0..most {
      for number in reverse 0..@stations.size {
        if round < @stations[number].loads[hour].free { @place_parcel(number, hour) }
      }
    }
  }
}

// Places the water that comes free before some hour, a whole station at a time, from the sea up.
pub fn Dispatcher.place_from_sea(edit self, before_hour: Size) {
  for number in reverse 0..@stations.size {
    for hour in reverse 0..before_hour {
      for _ in 0..@stations[number].loads[hour].free { @place_parcel(number, hour) }
    }
  }
}

fn Dispatcher.place_parcel(edit self, number: Size, hour: Size) {
  @weigh_journeys(number, hour)
  @send(number, hour)
}

// Works back from tomorrow and from the sea, to find the best move at every dam and hour that a
// parcel could get to from here.
fn Dispatcher.weigh_journeys(edit self, first: Size, from_hour: Size) {
  may_stand_in = from_hour < @hours_to_spend
  earliest = if may_stand_in { 0 } else { from_hour }
  for number in reverse first..@stations.size {
    @choices[number][hours_in_day] = Choice { move: :hold, worth: @worth_tomorrow(number) }
    for hour in reverse earliest..hours_in_day {
      @choices[number][hour] = if hour < @rationed_hours[number] {
        @choice_for_river(number, hour)
      } else {
        @best_choice(number, hour)
      }
    }

    if not may_stand_in { continue }
    for hour in 1..hours_in_day { @weigh_standing_in(number, hour) }
  }
}

// Without this, a lake's own water could fill the only hours that water from above is in time for.
// It leaves the river's reserve alone, and a lake that spills has to stay full.
fn Dispatcher.weigh_standing_in(edit self, number: Size, hour: Size) {
  (before, sooner) = (@stations[number].loads[hour - 1], @choices[number][hour - 1])
  if before.held <= before.reserve or before.spill > 0 or sooner.move == :spill { return }
  @choices[number][hour] = better(@choices[number][hour], Choice { ..sooner, move: :stand_in })
}

// A dam that's rationed keeps every parcel that it gets for its river. The sooner a shortage comes,
// the more it counts, since fewer parcels can get there in time.
fn Dispatcher.choice_for_river(self, number: Size, hour: Size) -> Choice {
  station = @stations[number]
  if not station.is_short(hour) {
    return Choice { move: :hold, worth: @choices[number][hour + 1].worth }
  }

  urgency = F64(2 * hours_in_day - hour)
  Choice { move: :minimum, worth: worth_of_minimum * urgency + @worth_beyond(station.river, hour) }
}

fn Dispatcher.best_choice(self, number: Size, hour: Size) -> Choice {
  station = @stations[number]
  load = station.loads[hour]
  downriver = @worth_beyond(station.river, hour)
  var best = if load.held < station.site.capacity {
    Choice { move: :hold, worth: @choices[number][hour + 1].worth }
  } else {
    Choice { move: :spill, worth: downriver }
  }

  (short, is_spent) = (@shortfall[hour], hour < @hours_to_spend)
  if load.turbine < station.site.turbine {
    worth = worth_of_power(station.river.drop, short, is_spent) + downriver
    best = better(best, Choice { move: :turbine, worth })
  }

  if station.tunnel is some(tunnel) and load.tunnel < station.site.turbine {
    worth = worth_of_power(tunnel.drop, short, is_spent) + @worth_beyond(tunnel, hour)
    best = better(best, Choice { move: :tunnel, worth })
  }

  best
}

// What it's worth to make `drop` more megawatt-hours, in an hour that's `short` by so many.
inline fn worth_of_power(drop: Int, short: Int, is_spent: Bool) -> F64 {
  // Power that nobody wants counts slightly against a journey.
  if short <= 0 { return -F64(drop) }
  if not is_spent { return F64(short) * F64(drop) }
  spending_weight * F64(short + spending_base) * F64(min(drop, short))
}

fn better(first: Choice, second: Choice) -> Choice {
  if second.worth > first.worth { second } else { first }
}

// This is where travel time counts: a release is also worth what it can do when it arrives.
fn Dispatcher.worth_beyond(self, way: Outfall, hour: Size) -> F64 {
  next = way.next else return 0.0
  @choices[next][min(hour + way.hours, hours_in_day)].worth
}

// A parcel that's kept is worth more the lower the lake is, and will still pass the dams below.
fn Dispatcher.worth_tomorrow(self, number: Size) -> F64 {
  station = @stations[number]
  level = F64(station.loads[hours_in_day - 1].held) / F64(max(station.site.capacity, 1))
  price = F64(@peak) * dire_share * max(1.0 - level / comfortable_level, 0.0) + 0.5
  way = station.tunnel else station.river
  price * F64(way.drop) + @worth_beyond(station.river, hours_in_day)
}

// Takes one parcel along its best journey, and notes the room and the turbines that it uses.
fn Dispatcher.send(edit self, first: Size, from_hour: Size) {
  var number = first, hour = from_hour
  while hour < hours_in_day {
    way = @make_move(number, hour) else {
      hour += if @choices[number][hour].move == :stand_in { -1 } else { 1 }
      continue
    }

    number = way.next else return
    hour += way.hours
  }
}

// Returns the way that the parcel leaves by, or none if it stays in the lake.
fn Dispatcher.make_move(edit self, number: Size, hour: Size) -> Outfall? {
  edit station = @stations[number]
  move = @choices[number][hour].move
  match move {
    :hold => {
      station.loads[hour].held += 1
      none
    }
    :stand_in => {
      station.loads[hour - 1].held -= 1
      none
    }
    :minimum | :turbine => {
      if move == :minimum {
        station.loads[hour].minimum += 1
        @rationed_hours[number] = station.rationed_hours()
      }

      station.loads[hour].turbine += 1
      @shortfall[hour] -= station.river.drop
      station.river
    }
    :tunnel => {
      tunnel = station.tunnel else panic("a tunnel was chosen at a dam that has none")
      station.loads[hour].tunnel += 1
      @shortfall[hour] -= tunnel.drop
      tunnel
    }
    :spill => {
      station.loads[hour].spill += 1
      station.river
    }
  }
}
