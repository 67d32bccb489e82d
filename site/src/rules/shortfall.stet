// Why the towns don't get all the power that they want.
import ./gates { Order, Release }
import ./power
import ./reach { Reach }
import ./valley { Valley }

// Unmet demand by its cause, in megawatts for one hour, or in megawatt-hours for several.
pub type Shortfall {
  pub readonly few_turbines: Int = 0,
  pub readonly empty_lakes: Int = 0,
  pub readonly water_saved: Int = 0,
}
  claim @few_turbines >= 0 and @empty_lakes >= 0 and @water_saved >= 0

pub fn Shortfall.new() -> Shortfall { Shortfall {} }

pub table Cause | label: Str {
  few_turbines  | "too few turbines"
  empty_lakes   | "empty lakes"
  water_saved   | "water saved"
}

pub fn Shortfall.from(self, cause: Cause) -> Int {
  match cause {
    :few_turbines => @few_turbines
    :empty_lakes => @empty_lakes
    :water_saved => @water_saved
  }
}

pub fn Shortfall.total(self) -> Int { @few_turbines + @empty_lakes + @water_saved }

pub fn Shortfall.add(edit self, other: Shortfall) {
  @few_turbines += other.few_turbines
  @empty_lakes += other.empty_lakes
  @water_saved += other.water_saved
}

pub fn sum(hours: [Shortfall]) -> Shortfall {
  claim result.few_turbines == hours.sum(hour => hour.few_turbines)
  claim result.empty_lakes == hours.sum(hour => hour.empty_lakes)
  claim result.water_saved == hours.sum(hour => hour.water_saved)

  var all = Shortfall()
  for hour in hours { all.add(hour) }

  all
}

// One dam's megawatts in one hour. `full` is what it would make with its turbine and its tunnel
// full, and `possible` is the most that it could make from the water that it has.
pub type Output {
  pub readonly made: Int = 0,
  pub readonly possible: Int = 0,
  pub readonly full: Int = 0,
}
  claim 0 <= @made <= @possible <= @full

pub fn Output.nothing() -> Output { Output {} }

// Whether the dam at a reach could release this, with its minimum flow going first.
pub spec fn can_release(reach: Reach, release: Release) -> Bool {
  release.minimum == min(reach.site().min_flow, release.water())
    and release.minimum + release.turbine <= reach.site().turbine
    and release.tunnel <= (if reach.outlet() is none { 0 } else { reach.site().turbine })
}

pub fn Output.new(valley: Valley, at: Size, release: Release) -> Output {
  proved require if at < valley.reaches.size { can_release(valley.reaches[at], release) }
  claim result.made == power.output(valley, at, release)

  // The gates serve the river and then the tunnel, through which a parcel makes the most.
  reach = valley.reaches[at]
  bore = reach.site().turbine
  wide_open = Order { turbine: bore, tunnel: bore }
  most = gates.share(reach.site(), reach.outlet() is not none, release.water(), wide_open)
  proof makes_no_more(valley, at, release, most)
  Output {
    made: power.output(valley, at, release),
    possible: power.output(valley, at, most),
    full: power.output(valley, at, Release { turbine: bore, tunnel: bore }),
  }
}

// A release makes no more than one that uses as many parcels, with as many of them by the tunnel.
proof fn makes_no_more(valley: Valley, at: Size, less: Release, more: Release) {
  require at < valley.reaches.size and less.tunnel <= more.tunnel
  require less.minimum + less.turbine + less.tunnel <= more.minimum + more.turbine + more.tunnel
  require if valley.reaches[at].outlet() is none { more.tunnel == 0 }
  claim if power.output(valley, at, less) returns a {
    if power.output(valley, at, more) returns b { a <= b }
  }
}

pub fn supply_of(outputs: [Output]) -> Int { outputs.sum(output => output.made) }

// Splits the demand that these dams leave unmet in an hour.
pub fn split(demand: Int, outputs: [Output]) -> Shortfall {
  claim result.total() == max(demand - supply_of(outputs), 0)
  claim result.few_turbines == max(demand - outputs.sum(output => output.full), 0)
  claim result.few_turbines + result.empty_lakes
    == max(demand - outputs.sum(output => output.possible), 0)

  met = min(demand, supply_of(outputs))
  with_all_water = min(demand, outputs.sum(output => output.possible))
  with_full_turbines = min(demand, outputs.sum(output => output.full))
  Shortfall {
    few_turbines: demand - with_full_turbines,
    empty_lakes: with_full_turbines - with_all_water,
    water_saved: with_all_water - met,
  }
}
