// The valley as the planner sees it: a few dams, with so many hours of river between them.
import ./booking { Lake }
import ./gates { Order, Site, hours_in_day }
import ./power
import ./timetable
import ./valley { Valley }

// A way out of a dam. It makes `drop` megawatt-hours from a parcel, which comes `hours` later to
// the station numbered `next`, or else goes to the sea.
pub data Outfall { drop: Int, next: Size?, hours: Size }

// One hour at a station. `free` is the water that has just become the planner's to place, and the
// rest is what has been placed so far. `turbine` includes the minimum flow, and `held` includes the
// `reserve` that's set aside for it.
pub data Load {
  free: Size,
  minimum: Size,
  turbine: Size,
  tunnel: Size = 0,
  spill: Size = 0,
  held: Size,
  reserve: Size,
}

// `supplies` is the water that it gets in each hour, whatever the other stations do. The first
// includes its lake.
pub data Station {
  at: Size,
  site: Site,
  river: Outfall,
  tunnel: Outfall?,
  supplies: List<Size> = [],
  loads: List<Load> = [],
}

// The stations once all their free water has been placed. It's a day that has yet to be booked.
pub type Draft = List<Station>

pub fn Station.is_short(self, hour: Size) -> Bool { @loads[hour].minimum < @site.min_flow }

// A dam whose river is going to run short lets by only the minimum flow, up to and including its
// last short hour. This is how many hours that goes on for.
pub fn Station.rationed_hours(self) -> Size {
  for hour in reverse 0..hours_in_day {
    if @is_short(hour) { return hour + 1 }
  }

  0
}

// In megawatts.
pub fn Station.output(self, hour: Size) -> Int {
  @loads[hour].turbine * @river.drop + @loads[hour].tunnel * (@tunnel?.drop else 0)
}

pub fn Station.full_output(self) -> Int { @site.turbine * (@river.drop + (@tunnel?.drop else 0)) }

// Lists the dams from the hills down, with as much of each one's minimum flow already placed as it
// has water for without help from the lakes above.
pub fn survey(valley: Valley) -> List<Station> {
  var dammed = List<Size>()
  for at, reach in valley.reaches {
    if reach.dam is not none { dammed.push(at) }
  }

  natural = natural_arrivals(valley, dammed)
  var arrivals = copy natural, stations = List<Station>()
  for number, at in dammed {
    var station = Station { ..station_at(valley, dammed, at), supplies: natural[number] }
    station.supplies[0] += valley.reaches[at].lake.size
    station.loads = set_river_aside(station.site, valley.reaches[at].lake.size, arrivals[number])
    add_arrivals(edit arrivals, station.river, station.loads.map(load => load.minimum))
    stations.push(station)
  }

  stations
}

fn station_at(valley: Valley, dammed: [Size], at: Size) -> Station {
  reach = valley.reaches[at]
  river = Outfall { ..follow(valley, dammed, reach.below, hours: 1), drop: reach.site().drop }
  tunnel = reach.outlet().map(outlet => Outfall {
    ..follow(valley, dammed, outlet, hours: 1),
    drop: power.tunnel_drop(valley, at, outlet),
  })

  Station { at, site: reach.site(), river, tunnel }
}

// Follows water that gets to the head of a reach in `hours`, as far as the first dam.
pub fn follow(valley: Valley, dammed: [Size], from: Size, hours: Size = 0) -> Outfall {
  var at = from, elapsed = hours
  while at < valley.reaches.size and valley.reaches[at].dam is none {
    at = valley.reaches[at].below
    elapsed += 1
  }

  Outfall { drop: 0, next: dammed.find(at), hours: elapsed }
}

// What will come to each station in each hour, without passing another dam first.
fn natural_arrivals(valley: Valley, dammed: [Size]) -> List<List<Size>> {
  var arrivals = List.filled(dammed.size, List.filled(hours_in_day, Size(0)))
  for at, reach in valley.reaches {
    add_arrivals(
      edit arrivals,
      follow(valley, dammed, at),
      timetable.seep_forecast(reach.hill.size),
    )
    add_arrivals(edit arrivals, follow(valley, dammed, reach.below), [reach.flowing.size])
    if reach.outlet() is some(outlet) {
      add_arrivals(edit arrivals, follow(valley, dammed, outlet), [reach.tunneling.size])
    }
  }

  arrivals
}

fn add_arrivals(edit arrivals: List<List<Size>>, way: Outfall, hourly: [Size]) {
  next = way.next else return
  for hour, parcels in hourly {
    if hour + way.hours < hours_in_day { arrivals[next][hour + way.hours] += parcels }
  }
}

// Asking an endless turbine for everything shows what the river needs, and when the rest is free.
fn set_river_aside(site: Site, level: Size, arrivals: [Size]) -> List<Load> {
  everything = level + arrivals.sum()
  lake = Lake {
    site: Site { ..site, turbine: site.min_flow + everything },
    has_tunnel: false,
    level,
  }

  booking.book(lake, arrivals, List.filled(hours_in_day, Order { turbine: everything }))
    .map(booked => Load {
      free: booked.release.turbine,
      minimum: booked.release.minimum,
      turbine: booked.release.minimum,
      held: booked.release.kept,
      reserve: booked.release.kept,
    })
}

// What each station has to hold at the end of the first hour, so that no later plan can leave its
// river short within a day. Those plans look farther ahead, and may keep back water that this one
// sends down. So a station only counts on what a lake above can spare from two days of its own
// minimum flow, and has no tunnel to send elsewhere.
pub fn safe_levels(surveyed: [Station]) -> List<Size> {
  var arrivals = surveyed.map(station => station.supplies), levels = List<Size>()
  for number, station in surveyed {
    Site { min_flow, turbine, .. } = station.site
    levels.push(min(booking.reserves(min_flow, arrivals[number])[1], station.loads[0].reserve))

    can_divert = station.tunnel is some(tunnel) and tunnel.next != station.river.next
    most = if can_divert { min_flow } else { turbine }
    reserves = booking.reserves(min_flow, arrivals[number] + List.filled(hours_in_day, Size(0)))
    var water = 0, sent = List<Size>()
    for hour, arriving in arrivals[number] {
      water += arriving
      sent.push(min(max(water - reserves[hour + 1], min_flow), min(water, most)))
      water -= sent[hour]
    }

    add_arrivals(edit arrivals, station.river, sent)
  }

  levels
}

// The most that each station could have to spill in each hour, with its turbine full. That's if it
// had saved all that it could, and those above sent all that they could in every hour.
pub fn worst_spills(surveyed: [Station]) -> List<List<Size>> {
  var arrivals = surveyed.map(station => station.supplies), spills = List<List<Size>>()
  for number, station in surveyed {
    Site { min_flow, turbine, capacity, .. } = station.site
    var level = 0, spilled = List<Size>(), used = List<Size>()
    for arriving in arrivals[number] {
      water = level + arriving
      spilled.push(max(water - turbine - capacity, 0))
      used.push(min(water, turbine))
      level = (water - min_flow).clamp(0, capacity)
    }

    add_arrivals(edit arrivals, station.river, used)
    add_arrivals(edit arrivals, station.river, spilled)
    if station.tunnel is some(tunnel) { add_arrivals(edit arrivals, tunnel, used) }
    spills.push(spilled)
  }

  spills
}
