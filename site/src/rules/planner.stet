// Chooses when to release each parcel. One at a time, each free parcel is given the most useful
// journey that's still open to it, down the whole chain of dams. The result is only a wish, and
// timetable.stet books it, so a mistake here can't break the rules for any one dam's day. But it's
// up to this search to send water down to a river that's short, which is only tested. While the
// lakes are being spent, spending.stet may place today's parcels instead.
import ./gates { Order, Release, hours_in_day }
import ./power
import ./spending
import ./stations { Outfall, Station }
import ./timetable { Day }
import ./valley { Valley }

// Water is saved for tomorrow while a lake would end the day less than this full. The last parcel
// in it only goes to power for a shortfall of over `dire_share` of the day's peak.
const comfortable_level = 0.4
const dire_share = 0.55

// In an hour that's spent on, the least megawatt-hour is worth more than any journey after
// midnight. `spending_base` is added to the shortfall, so that meeting more counts ahead of meeting
// it evenly.
const spending_weight = 500.0
const spending_base = 3000

// A parcel that makes up a river's minimum flow is worth more than all the power of any journey.
const worth_of_minimum = 1e9

// What a parcel can do in one hour at a dam, and what the best journey that starts so is worth.
// To `stand_in` is to take over the journey of a parcel that has been held since the hour before,
// which is then free to leave sooner.
type Move = hold | stand_in | minimum | turbine | tunnel | spill
data Choice { move: Move, worth: F64 }

// `shortfall` is the demand that's still unmet in each hour. `choices` has a row for each station,
// with an item for each hour and one more for tomorrow.
type Draft {
  stations: List<Station>,
  shortfall: List<Int>,
  peak: Int,
  choices: List<List<Choice>>,
  hours_to_spend: Size,
}

// `demand` is in megawatts, for each hour starting with the next. No water is saved from the first
// `hours_to_spend` of them, and the others get what's left.
pub fn plan(valley: Valley, demand: [Int], hours_to_spend: Size = 0) -> List<Day> {
  require demand.size == hours_in_day and hours_to_spend <= hours_in_day
  claim timetable.is_sound_for(valley, result)
  claim if thrifty_plan(valley, demand) returns thrifty {
    if hours_to_spend == 0 { result == thrifty } else { gives_rivers_as_much(result, thrifty) }
  }

  // Today is never darker than thrift would leave it. Unless it's at full power, it's as well lit
  // as by each method too, so a search that runs out of work can't undo the greedy ones.
  spec unmet = unmet_by(valley, result, demand[..hours_to_spend])
  claim unmet <= unmet_by(valley, thrifty_plan(valley, demand), demand[..hours_to_spend])
  claim unmet == unmet_at_full_power(valley, demand[..hours_to_spend])
    or every method: Method { is_as_good_as(unmet, method, valley, demand, hours_to_spend) }

  // The thrifty plan stands unless another meets more of today, at no cost to any river.
  (thrifty, today) = (thrifty_plan(valley, demand), demand[..hours_to_spend])
  if hours_to_spend == 0 { return thrifty }
  var best = thrifty
  for tried, method in Method.all {
    invariant every earlier in Method.all[..tried] {
      is_as_good_as(unmet_by(valley, best, today), earlier, valley, demand, hours_to_spend)
    }

    least = unmet_by(valley, best, today)
    if least == unmet_at_full_power(valley, today) { break }
    rival =
      book(valley, draft_spending(method, valley, thrifty, demand, hours_to_spend) else continue)
    if gives_rivers_as_much(rival, thrifty) and unmet_by(valley, rival, today) < least {
      best = rival
    }
  }

  best
}

// Whether a method leaves at least this much of today unmet, or else has no plan that's allowed.
spec fn is_as_good_as(
  unmet: Int,
  method: Method,
  valley: Valley,
  demand: [Int],
  hours_to_spend: Size,
) -> Bool {
  thrifty = thrifty_plan(valley, demand)
  draft = draft_spending(method, valley, thrifty, demand, hours_to_spend) else return true
  rival = book(valley, draft)
  if gives_rivers_as_much(rival, thrifty) {
    unmet <= unmet_by(valley, rival, demand[..hours_to_spend])
  }
}

fn thrifty_plan(valley: Valley, demand: [Int]) -> List<Day> {
  claim timetable.is_sound_for(valley, result)

  book(valley, draft_in_turns(stations.survey(valley), demand, 0))
}

// Whether every river gets at least as much of its minimum flow, in every hour.
fn gives_rivers_as_much(days: [Day], other: [Day]) -> Bool {
  claim result
    == (days.size == other.size and every at, day in days {
      every hour, booked in day { booked.release.minimum >= other[at][hour].release.minimum }
    })

  if days.size != other.size { return false }
  for at, day in days {
    for hour, booked in day {
      if booked.release.minimum < other[at][hour].release.minimum { return false }
    }
  }

  true
}

// The megawatt-hours that a plan's first hours go without.
fn unmet_by(valley: Valley, days: [Day], demand: [Int]) -> Int {
  var shortfall = demand.list()
  for at, day in days {
    if valley.reaches[at].dam is none { continue }
    for hour, edit short in shortfall { short -= power.output(valley, at, day[hour].release) }
  }

  shortfall.sum(short => max(short, 0))
}

// No plan can leave less unmet than this.
fn unmet_at_full_power(valley: Valley, demand: [Int]) -> Int {
  var full = 0
  for at, reach in valley.reaches {
    most = reach.site().turbine
    full += power.output(valley, at, Release { turbine: most, tunnel: most })
  }

  demand.sum(need => max(need - full, 0))
}

// The greedy ways to spend come first, since they plan with tomorrow in view. If they leave more of
// today unmet than they must, today is solved for as a whole.
type Method = in_turns | from_sea | as_a_whole

fn draft_spending(
  method: Method,
  valley: Valley,
  thrifty: [Day],
  demand: [Int],
  hours_to_spend: Size,
) -> List<Station>? {
  surveyed = stations.survey(valley)
  match method {
    :in_turns => draft_in_turns(surveyed, demand, hours_to_spend)
    :from_sea => draft_from_sea(surveyed, demand, hours_to_spend)
    :as_a_whole => try draft_as_a_whole(surveyed, thrifty, demand, hours_to_spend)
  }
}

// The page runs the exported drafts as Wasm.
export fn draft_in_turns(
  surveyed: [Station],
  demand: [Int],
  hours_to_spend: Size,
) -> List<Station> {
  var draft = Draft(surveyed, demand, hours_to_spend)

  // Late water goes first, since it has the fewest hours to choose from.
  for hour in reverse 0..hours_in_day { draft.place_free_water(hour) }

  draft.stations
}

// Taking turns can use up an upper lake on hours that a lower one could have served. Here the lower
// lakes are spent first, and the water above them goes wherever they have left a need.
export fn draft_from_sea(
  surveyed: [Station],
  demand: [Int],
  hours_to_spend: Size,
) -> List<Station> {
  var draft = Draft(surveyed, demand, hours_to_spend)
  for hour in reverse hours_to_spend..hours_in_day { draft.place_free_water(hour) }
  for number in reverse 0..surveyed.size {
    for hour in reverse 0..hours_to_spend {
      for _ in 0..surveyed[number].loads[hour].free {
        draft.weigh_journeys(number, hour)
        draft.send(number, hour)
      }
    }
  }

  draft.stations
}

export fn draft_as_a_whole(
  surveyed: [Station],
  thrifty: [Day],
  demand: [Int],
  hours_to_spend: Size,
) -> List<Station>? {
  spent = try spending.solve_today(surveyed, thrifty, demand[..hours_to_spend])
  draft_in_turns(spent, demand, 0)
}

fn book(valley: Valley, draft: [Station]) -> List<Day> {
  claim timetable.is_sound_for(valley, result)

  var orders = List.filled(valley.reaches.size, List.filled(hours_in_day, Order {}))
  for station in draft {
    orders[station.at] =
      station.loads.map(load => Order { turbine: load.turbine - load.minimum, tunnel: load.tunnel })
  }

  timetable.draw_up(valley, orders)
}

fn Draft.new(take stations: List<Station>, demand: [Int], hours_to_spend: Size) -> Draft {
  shortfall = List.filled_by(
    hours_in_day,
    hour => demand[hour] - stations.sum(station => station.output(hour)),
  )
  choices =
    List.filled(stations.size, List.filled(hours_in_day + 1, Choice { move: :hold, worth: 0.0 }))
  Draft { stations, shortfall, peak: demand.max() else 0, choices, hours_to_spend }
}

// The stations take turns, so that no one lake is drained while the others stay full.
fn Draft.place_free_water(edit self, hour: Size) {
  most = @stations.map(station => station.loads[hour].free).max() else 0
  for round in 0..most {
    for number in reverse 0..@stations.size {
      if round >= @stations[number].loads[hour].free { continue }
      @weigh_journeys(number, hour)
      @send(number, hour)
    }
  }
}

// Works back from tomorrow and from the sea, to find the best move at every dam and hour that a
// parcel could get to from here.
fn Draft.weigh_journeys(edit self, first: Size, from_hour: Size) {
  may_stand_in = from_hour < @hours_to_spend
  earliest = if may_stand_in { 0 } else { from_hour }
  for number in reverse first..@stations.size {
    @choices[number][hours_in_day] = Choice { move: :hold, worth: @worth_tomorrow(number) }
    var runs_short = false
    for hour in reverse earliest..hours_in_day {
      runs_short = runs_short or @stations[number].is_short(hour)
      @choices[number][hour] = if runs_short {
        @choice_for_river(number, hour)
      } else {
        @best_choice(number, hour)
      }
    }

    if not may_stand_in { continue }
    for hour in 1..hours_in_day { @weigh_standing_in(number, hour) }
  }
}

// Without this, a lake's own water could fill the only hours that water from above is in time for.
// It leaves the river's reserve alone, and a lake that spills has to stay full.
fn Draft.weigh_standing_in(edit self, number: Size, hour: Size) {
  (before, sooner) = (@stations[number].loads[hour - 1], @choices[number][hour - 1])
  if before.held <= before.reserve or before.spill > 0 or sooner.move == :spill { return }
  @choices[number][hour] = better(@choices[number][hour], Choice { ..sooner, move: :stand_in })
}

// A dam whose river is going to run short keeps every parcel that it gets for that. The sooner a
// shortage comes, the more it counts, since fewer parcels can get there in time.
fn Draft.choice_for_river(self, number: Size, hour: Size) -> Choice {
  station = @stations[number]
  if not station.is_short(hour) {
    return Choice { move: :hold, worth: @choices[number][hour + 1].worth }
  }

  urgency = F64(2 * hours_in_day - hour)
  Choice { move: :minimum, worth: worth_of_minimum * urgency + @worth_beyond(station.river, hour) }
}

fn Draft.best_choice(self, number: Size, hour: Size) -> Choice {
  station = @stations[number]
  load = station.loads[hour]
  downriver = @worth_beyond(station.river, hour)
  var best = if load.held < station.site.capacity {
    Choice { move: :hold, worth: @choices[number][hour + 1].worth }
  } else {
    Choice { move: :spill, worth: downriver }
  }

  (short, is_spent) = (@shortfall[hour], hour < @hours_to_spend)
  if load.turbine < station.site.turbine {
    worth = worth_of_power(station.river.drop, short, is_spent) + downriver
    best = better(best, Choice { move: :turbine, worth })
  }

  if station.tunnel is some(tunnel) and load.tunnel < station.site.turbine {
    worth = worth_of_power(tunnel.drop, short, is_spent) + @worth_beyond(tunnel, hour)
    best = better(best, Choice { move: :tunnel, worth })
  }

  best
}

// What it's worth to make `drop` more megawatt-hours, in an hour that's `short` by so many.
inline fn worth_of_power(drop: Int, short: Int, is_spent: Bool) -> F64 {
  // Power that nobody wants counts slightly against a journey.
  if short <= 0 { return -F64(drop) }
  if not is_spent { return F64(short) * F64(drop) }
  spending_weight * F64(short + spending_base) * F64(min(drop, short))
}

fn better(first: Choice, second: Choice) -> Choice {
  if second.worth > first.worth { second } else { first }
}

// This is where travel time counts: a release is also worth what it can do when it arrives.
fn Draft.worth_beyond(self, way: Outfall, hour: Size) -> F64 {
  next = way.next else return 0.0
  @choices[next][min(hour + way.hours, hours_in_day)].worth
}

// A parcel that's kept is worth more the lower the lake is, and will still pass the dams below.
fn Draft.worth_tomorrow(self, number: Size) -> F64 {
  station = @stations[number]
  level = F64(station.loads[hours_in_day - 1].held) / F64(max(station.site.capacity, 1))
  price = F64(@peak) * dire_share * max(1.0 - level / comfortable_level, 0.0) + 0.5
  way = station.tunnel else station.river
  price * F64(way.drop) + @worth_beyond(station.river, hours_in_day)
}

// Takes one parcel along its best journey, and notes the room and the turbines that it uses.
fn Draft.send(edit self, first: Size, from_hour: Size) {
  var number = first, hour = from_hour
  while hour < hours_in_day {
    way = @make_move(number, hour) else {
      hour += if @choices[number][hour].move == :stand_in { -1 } else { 1 }
      continue
    }

    number = way.next else return
    hour += way.hours
  }
}

// Returns the way that the parcel leaves by, or none if it stays in the lake.
fn Draft.make_move(edit self, number: Size, hour: Size) -> Outfall? {
  edit station = @stations[number]
  move = @choices[number][hour].move
  match move {
    :hold => {
      station.loads[hour].held += 1
      none
    }
    :stand_in => {
      station.loads[hour - 1].held -= 1
      none
    }
    :minimum | :turbine => {
      if move == :minimum { station.loads[hour].minimum += 1 }
      station.loads[hour].turbine += 1
      @shortfall[hour] -= station.river.drop
      station.river
    }
    :tunnel => {
      tunnel = station.tunnel else panic("a tunnel was chosen at a dam that has none")
      station.loads[hour].tunnel += 1
      @shortfall[hour] -= tunnel.drop
      tunnel
    }
    :spill => {
      station.loads[hour].spill += 1
      station.river
    }
  }
}
