// The valley as the planner sees it: a few dams, with so many hours of river between them.
import ./booking { Lake }
import ./gates { Order, Site, hours_in_day }
import ./power
import ./timetable
import ./valley { Valley }

// A way out of a dam. It makes `drop` megawatt-hours from a parcel, which comes `hours` later to
// the station numbered `next`, or else goes to the sea.
pub data Outfall { drop: Int, next: Size?, hours: Size }

// One hour at a station. `free` is the water that has just become the planner's to place, and the
// rest is what has been placed so far. `turbine` includes the minimum flow, and `held` includes the
// `reserve` that's set aside for it.
pub data Load {
  free: Size,
  minimum: Size,
  turbine: Size,
  tunnel: Size = 0,
  spill: Size = 0,
  held: Size,
  reserve: Size,
}

pub data Station { at: Size, site: Site, river: Outfall, tunnel: Outfall?, loads: List<Load> = [] }

pub fn Station.is_short(self, hour: Size) -> Bool { @loads[hour].minimum < @site.min_flow }

// Lists the dams from the hills down, with as much of each one's minimum flow already placed as it
// has water for without help from the lakes above.
pub fn survey(valley: Valley) -> List<Station> {
  var dammed = List<Size>()
  for at, reach in valley.reaches {
    if reach.dam is not none { dammed.push(at) }
  }

  var arrivals = natural_arrivals(valley, dammed), stations = List<Station>()
  for number, at in dammed {
    var station = station_at(valley, dammed, at)
    station.loads = set_river_aside(station.site, valley.reaches[at].lake.size, arrivals[number])
    add_arrivals(edit arrivals, station.river, station.loads.map(load => load.minimum))
    stations.push(station)
  }

  stations
}

fn station_at(valley: Valley, dammed: [Size], at: Size) -> Station {
  reach = valley.reaches[at]
  river = Outfall { ..follow(valley, dammed, reach.below, hours: 1), drop: reach.site().drop }
  tunnel = reach.outlet().map(outlet => Outfall {
    ..follow(valley, dammed, outlet, hours: 1),
    drop: power.tunnel_drop(valley, at, outlet),
  })

  Station { at, site: reach.site(), river, tunnel }
}

// Follows water that gets to the head of a reach in `hours`, as far as the first dam.
pub fn follow(valley: Valley, dammed: [Size], from: Size, hours: Size = 0) -> Outfall {
  var at = from, elapsed = hours
  while at < valley.reaches.size and valley.reaches[at].dam is none {
    at = valley.reaches[at].below
    elapsed += 1
  }

  Outfall { drop: 0, next: dammed.find(at), hours: elapsed }
}

// What will come to each station in each hour, without passing another dam first.
fn natural_arrivals(valley: Valley, dammed: [Size]) -> List<List<Size>> {
  var arrivals = List.filled(dammed.size, List.filled(hours_in_day, Size(0)))
  for at, reach in valley.reaches {
    add_arrivals(
      edit arrivals,
      follow(valley, dammed, at),
      timetable.seep_forecast(reach.hill.size),
    )
    add_arrivals(edit arrivals, follow(valley, dammed, reach.below), [reach.flowing.size])
    if reach.outlet() is some(outlet) {
      add_arrivals(edit arrivals, follow(valley, dammed, outlet), [reach.tunneling.size])
    }
  }

  arrivals
}

fn add_arrivals(edit arrivals: List<List<Size>>, way: Outfall, hourly: [Size]) {
  next = way.next else return
  for hour, parcels in hourly {
    if hour + way.hours < hours_in_day { arrivals[next][hour + way.hours] += parcels }
  }
}

// Asking an endless turbine for everything shows what the river needs, and when the rest is free.
fn set_river_aside(site: Site, level: Size, arrivals: [Size]) -> List<Load> {
  everything = level + arrivals.sum()
  lake = Lake {
    site: Site { ..site, turbine: site.min_flow + everything },
    has_tunnel: false,
    level,
  }

  booking.book(lake, arrivals, List.filled(hours_in_day, Order { turbine: everything }))
    .map(booked => Load {
      free: booked.release.turbine,
      minimum: booked.release.minimum,
      turbine: booked.release.minimum,
      held: booked.release.kept,
      reserve: booked.release.kept,
    })
}
