// Books one dam's releases for the coming day. The planner may wish for anything, and this cuts its
// wishes down to what the water and the river allow.
import ./gates { Order, Release, Site }

// A dam as it stands at the start of the day.
pub data Lake { site: Site, has_tunnel: Bool, level: Size }

// One hour at one dam.
pub data Booking { arriving: Size, release: Release }

pub fn Booking.order(self) -> Order { Order { turbine: @release.turbine, tunnel: @release.tunnel } }

spec fn released(booking: Booking) -> Int {
  booking.release.minimum + booking.release.turbine + booking.release.tunnel + booking.release.spill
}

spec fn is_only_minimum(booking: Booking) -> Bool {
  booking.release.turbine + booking.release.tunnel + booking.release.spill == 0
}

// All the rules for one dam's day.
pub spec fn keeps_the_rules(lake: Lake, day: [Booking]) -> Bool {
  is_never_early(lake, day)
    and puts_river_first(lake, day)
    and fits_the_dam(lake, day)
    and allows_for_room(lake, day)
}

// By the end of each hour, no more has been released than was in the lake or has arrived.
pub spec fn is_never_early(lake: Lake, day: [Booking]) -> Bool {
  every hours in 0..=day.size {
    day[..hours].sum(released) <= lake.level + day[..hours].sum(booking => booking.arriving)
  }
}

// If the river is ever short, the lake is empty, and in that hour and each one before it, nothing
// has left the lake but the minimum flow.
pub spec fn puts_river_first(lake: Lake, day: [Booking]) -> Bool {
  every later, booking in day {
    if booking.release.minimum < lake.site.min_flow {
      booking.release.kept == 0 and every earlier in 0..=later { is_only_minimum(day[earlier]) }
    }
  }
}

// No more goes by as minimum flow than the river is owed, or through a turbine than it can take,
// and only a dam that has a tunnel uses one.
pub spec fn fits_the_dam(lake: Lake, day: [Booking]) -> Bool {
  every booking in day {
    booking.release.minimum <= lake.site.min_flow
      and booking.release.minimum + booking.release.turbine <= lake.site.turbine
      and booking.release.tunnel <= (if lake.has_tunnel { lake.site.turbine } else { 0 })
  }
}

// The lake holds just what has come and not gone. That always fits, and only a full lake spills.
pub spec fn allows_for_room(lake: Lake, day: [Booking]) -> Bool {
  every hour, booking in day {
    level_before = if hour == 0 { lake.level } else { day[hour - 1].release.kept }
    booking.release.kept == level_before + booking.arriving - released(booking)
      and booking.release.kept <= lake.site.capacity
      and (booking.release.spill == 0 or booking.release.kept == lake.site.capacity)
  }
}

pub fn book(lake: Lake, arrivals: [Size], wishes: [Order]) -> List<Booking> {
  require arrivals.size == wishes.size and arrivals.size <= gates.hours_in_day
  claim result.size == arrivals.size
  claim every hour, booking in result { booking.arriving == arrivals[hour] }
  claim keeps_the_rules(lake, result)

  reserve = reserves(lake.site.min_flow, arrivals)
  var day = List<Booking>(), level = lake.level
  for hour, arriving in arrivals {
    invariant level + day.sum(released) == lake.level + day.sum(booking => booking.arriving)
    invariant level == (if hour == 0 { lake.level } else { day[hour - 1].release.kept })

    // Once a lake has let out more than the minimum, it has enough to see the river through the
    // day.
    invariant level >= reserve[hour] or every booking in day { is_only_minimum(booking) }

    water = level + arriving
    spare = max(water - lake.site.min_flow - reserve[hour + 1], 0)
    release = gates.share(lake.site, lake.has_tunnel, water, cut_down(wishes[hour], spare))
    day.push(Booking { arriving, release })
    level = release.kept
  }

  day
}

// The harm that the rules are there to stop. Whatever day keeps them, the river goes short in an
// hour only if all the water that the dam has had by then couldn't have kept it running.
pub proof fn is_short_only_in_drought(lake: Lake, day: [Booking], hour: Size) {
  require keeps_the_rules(lake, day) and hour < day.size

  spec release = day[hour].release
  claim if release.minimum + release.turbine + release.spill < lake.site.min_flow {
    lake.level + day[..hour + 1].sum(booking => booking.arriving) < lake.site.min_flow * (hour + 1)
  }

  if release.minimum < lake.site.min_flow { keeps_the_rest(lake, day, hour) }
}

// A lake that has let out only its minimum flow still has all the rest.
proof fn keeps_the_rest(lake: Lake, day: [Booking], hour: Size) {
  require allows_for_room(lake, day) and fits_the_dam(lake, day) and hour < day.size
  require every earlier in 0..=hour { is_only_minimum(day[earlier]) }
  claim day[hour].release.kept + day[hour].release.minimum + lake.site.min_flow * hour
    >= lake.level + day[..hour + 1].sum(booking => booking.arriving)

  if hour > 0 { keeps_the_rest(lake, day, hour - 1) }
}

// How much a lake needs at the start of each hour, and at the end of the last, to keep up its
// minimum flow for the rest of the day if no more rain falls.
pub fn reserves(min_flow: Size, arrivals: [Size]) -> List<Size> {
  claim result.size == arrivals.size + 1 and result[arrivals.size] == 0
  claim every hour, arriving in arrivals {
    result[hour] == max(result[hour + 1] + min_flow - arriving, 0)
  }

  claim every hour, reserve in result { reserve <= min_flow * (arrivals.size - hour) }

  var needed = List.filled(arrivals.size + 1, Size(0))
  for hour in reverse 0..arrivals.size {
    needed[hour] = max(needed[hour + 1] + min_flow - arrivals[hour], 0)
  }

  needed
}

// The tunnel is served first, since a parcel falls farther through it.
fn cut_down(wish: Order, spare: Size) -> Order {
  claim result.turbine + result.tunnel == min(wish.turbine + wish.tunnel, spare)

  tunnel = min(wish.tunnel, spare)
  Order { turbine: min(wish.turbine, spare - tunnel), tunnel }
}
