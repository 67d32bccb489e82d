// The towns share one grid. They grow after a day that was well lit, and shrink after a dark one.
import ../rules/gates { hours_in_day }
import ../rules/power

pub const least_peak = 1000
pub const most_peak = 5000
pub const percent_to_grow = 95
const percent_to_shrink = 75
const daily_change = 200

const people_per_megawatt = 50

// `peak` is the demand at supper. `supply` and `demand` are this hour's, and `met` and `wanted` add
// them up since midnight. Power beyond the demand is no use, so it doesn't count as met.
pub type Towns {
  pub readonly peak: Size = 1600,
  pub readonly supply: Int = 0,
  pub readonly demand: Int = 0,
  met: Int = 0,
  wanted: Int = 0,
}
  claim least_peak <= @peak <= most_peak
  claim @met <= @wanted and @wanted >= 0 and (@wanted > 0 or @met == 0)

pub fn Towns.new() -> Towns { Towns {} }

pub fn Towns.people(self) -> Int { @peak * people_per_megawatt }

pub fn Towns.percent_met_today(self) -> Int {
  if @wanted == 0 { 100 } else { @met * 100 / @wanted }
}

// In megawatt-hours.
pub fn Towns.unmet_today(self) -> Int { @wanted - @met }

// The demand in each of the 24 hours after this one. It's for the towns as they are, until the
// day's last hour has settled what they'll be tomorrow.
pub fn Towns.coming_demand(self, hour: Size) -> List<Int> {
  next = (hour + 1) % hours_in_day
  peak = if next == 0 { @peak_tomorrow() } else { @peak }
  List.filled_by(hours_in_day, ahead => power.demand(peak, next + ahead))
}

// What the start of an hour does to the towns. They only change at midnight, and then by how much
// of that one day's need was met.
pub spec fn have_begun_hour(now: Towns, before: Towns, hour: Size) -> Bool {
  is_midnight = hour % 24 == 0
  did_well = before.met * 100 >= before.wanted * 95
  did_badly = before.met * 100 < before.wanted * 75

  (now.peak > before.peak) == (is_midnight and did_well and before.peak < most_peak)
    and (now.peak < before.peak) == (is_midnight and did_badly and before.peak > least_peak)
    and now.wanted == now.demand + (if is_midnight { 0 } else { before.wanted })
    and now.met == min(now.supply, now.demand) + (if is_midnight { 0 } else { before.met })
}

pub fn Towns.start_hour(edit self, hour: Size, supply: Int) {
  claim have_begun_hour(self, old self, hour) and @supply == supply

  // They want just what the planner was told, an hour ago, that they would.
  claim if hour > 0 { @demand == (old self).coming_demand(hour - 1)[0] }

  if hour % hours_in_day == 0 { (@peak, @met, @wanted) = (@peak_tomorrow(), 0, 0) }
  (@supply, @demand) = (supply, power.demand(@peak, hour))
  @met += min(@supply, @demand)
  @wanted += @demand
}

fn Towns.peak_tomorrow(self) -> Size {
  percent = @percent_met_today()
  if percent >= percent_to_grow { return min(@peak + daily_change, most_peak) }
  if percent < percent_to_shrink { return max(@peak - daily_change, least_peak) }
  @peak
}
