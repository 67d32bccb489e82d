// What the charts show: this hour, and the 24 that are booked after it.
import ../rules/gates { Release, hours_in_day }
import ../rules/shortfall { Shortfall }
import ../rules/stations { Station }
import ./remedy { Remedy, remedy_for }
import ./sites
import ./world { World }

// In megawatts.
pub data Power { key hour: Int, demand: Int, supply: Int, unmet: Shortfall }

// In parcels. `used` is all that goes through a turbine, at the dam or in its tunnel.
// `is_short` is whether the dam lets by less than its minimum flow.
pub data Flow { key hour: Int, used: Int, spilled: Int, is_short: Bool }

// Water that a dam releases comes `hours` later to the dam in another row.
pub data Onward { row: Size, hours: Size }

pub data Row { key at: Size, name: Text, flows: List<Flow>, onward: List<Onward> }

// `unmet` and `remedy` are for the booked hours, and leave out this one.
pub data Outlook {
  hour: Size,
  power: List<Power>,
  unmet: Shortfall,
  remedy: Remedy?,
  rows: List<Row>,
}

pub fn Outlook.new(world: World) -> Outlook {
  demand = [world.towns.demand] + world.towns.coming_demand(world.hour)
  supply = [world.towns.supply] + world.coming_supply()
  hourly_unmet = [world.shortfall()] + world.coming_shortfalls()
  unmet = world.booked_shortfall()
  Outlook {
    hour: world.hour,
    power: List.filled_by(hours_in_day + 1, ahead => Power {
      hour: world.hour + ahead,
      demand: demand[ahead],
      supply: supply[ahead],
      unmet: hourly_unmet[ahead],
    }),
    unmet,
    remedy: remedy_for(world.valley, demand[1..].sum(), unmet),
    rows: stations.survey(world.valley).map(station => row_for(world, station)),
  }
}

fn row_for(world: World, station: Station) -> Row {
  now = world.valley.reaches[station.at].last_release()
  releases = [now] + world.plan.days[station.at].map(booked => some(booked.release))
  flows = List.filled_by(releases.size, ahead => {
    hour = world.hour + ahead
    release = releases[ahead] else return Flow { hour, used: 0, spilled: 0, is_short: false }
    Release { minimum, turbine, tunnel, spill, .. } = release
    is_short = release.is_short_at(station.site)
    Flow { hour, used: minimum + turbine + tunnel, spilled: spill, is_short }
  })

  onward = [some(station.river), station.tunnel].filter_map(way => Onward {
    row: try (try way).next,
    hours: (try way).hours,
  })

  Row { at: station.at, name: sites.name(station.at), flows, onward }
}

// The first booked hour in which the dam at a reach will be short.
pub fn Outlook.next_short_hour(self, at: Size) -> Int? {
  row = try @rows.first_where(row => row.at == at)
  row.flows[1..].first_where(flow => flow.is_short)?.hour
}

pub fn clock_time(hour: Int) -> Text { "{(hour % hours_in_day).zero_pad(2)}:00" }
