// Chooses the coming day's plan: the thrifty one, or else the best of the ways to spend. Each
// starts as a draft from drafts.stet. A draft is only a wish, and timetable.stet books it, so a
// mistake in a search can't break the rules for any one dam's day.
import ./drafts { Method }
import ./gates { Release, hours_in_day }
import ./power
import ./stations
import ./timetable { Day }
import ./valley { Valley }

// `demand` is in megawatts, for each hour starting with the next. No water is saved from the first
// `hours_to_spend` of them, and the others get what's left.
pub fn plan(valley: Valley, demand: [Int], hours_to_spend: Size) -> List<Day> {
  require demand.size == hours_in_day and hours_to_spend <= hours_in_day
  claim timetable.is_sound_for(valley, result)
  claim if thrifty_plan(valley, demand) returns thrifty {
    if hours_to_spend == 0 { result == thrifty } else { gives_rivers_as_much(result, thrifty) }
  }

  // Today is never darker than thrift would leave it. Unless it's at full power, it's as well lit
  // as by each method too, so a search that runs out of work can't undo the greedy ones.
  spec unmet = unmet_by(valley, result, demand[..hours_to_spend])
  claim unmet <= unmet_by(valley, thrifty_plan(valley, demand), demand[..hours_to_spend])
  claim unmet == unmet_at_full_power(valley, demand[..hours_to_spend])
    or every method: Method { is_as_good_as(unmet, method, valley, demand, hours_to_spend) }

  // The thrifty plan stands unless another meets more of today, at no cost to any river.
  (thrifty, today) = (thrifty_plan(valley, demand), demand[..hours_to_spend])
  if hours_to_spend == 0 { return thrifty }
  var best = thrifty
  for tried, method in Method.all {
    invariant every earlier in Method.all[..tried] {
      is_as_good_as(unmet_by(valley, best, today), earlier, valley, demand, hours_to_spend)
    }

    least = unmet_by(valley, best, today)
    if least == unmet_at_full_power(valley, today) { break }
    draft = drafts.spending(method, valley, thrifty, demand, hours_to_spend) else continue
    rival = drafts.book(valley, draft)
    if gives_rivers_as_much(rival, thrifty) and unmet_by(valley, rival, today) < least {
      best = rival
    }
  }

  best
}

// Whether a method leaves at least this much of today unmet, or else has no plan that's allowed.
spec fn is_as_good_as(
  unmet: Int,
  method: Method,
  valley: Valley,
  demand: [Int],
  hours_to_spend: Size,
) -> Bool {
  thrifty = thrifty_plan(valley, demand)
  draft = drafts.spending(method, valley, thrifty, demand, hours_to_spend) else return true
  rival = drafts.book(valley, draft)
  if gives_rivers_as_much(rival, thrifty) {
    unmet <= unmet_by(valley, rival, demand[..hours_to_spend])
  }
}

// It saves water for tomorrow in every hour.
pub fn thrifty_plan(valley: Valley, demand: [Int]) -> List<Day> {
  claim timetable.is_sound_for(valley, result)

  drafts.book(valley, drafts.thrifty(stations.survey(valley), demand))
}

// Whether every river gets at least as much of its minimum flow, in every hour.
fn gives_rivers_as_much(days: [Day], other: [Day]) -> Bool {
  claim result
    == (days.size == other.size and every at, day in days {
      every hour, booked in day { booked.release.minimum >= other[at][hour].release.minimum }
    })

  if days.size != other.size { return false }
  for at, day in days {
    for hour, booked in day {
      if booked.release.minimum < other[at][hour].release.minimum { return false }
    }
  }

  true
}

// The megawatt-hours that a plan's first hours go without.
fn unmet_by(valley: Valley, days: [Day], demand: [Int]) -> Int {
  var shortfall = demand.list()
  for at, day in days {
    if valley.reaches[at].dam is none { continue }
    for hour, edit short in shortfall { short -= power.output(valley, at, day[hour].release) }
  }

  shortfall.sum(short => max(short, 0))
}

// No plan can leave less unmet than this.
fn unmet_at_full_power(valley: Valley, demand: [Int]) -> Int {
  var full = 0
  for at, reach in valley.reaches {
    most = reach.site().turbine
    full += power.output(valley, at, Release { turbine: most, tunnel: most })
  }

  demand.sum(need => max(need - full, 0))
}
