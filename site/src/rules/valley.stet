// All the water in the world. Other modules can only change a Valley through these methods, so its
// rules hold whatever they do.
import ./gates { Order, Site }
import ./parcels { Parcel, copies }
import ./reach { Reach }

// Reaches are numbered from the hills down, and the number after the last one stands for the sea.
pub type Valley {
  pub readonly reaches: List<Reach>,
  pub readonly rained: Int = 0,
  pub readonly at_sea: Int = 0,
}
  // Every parcel of rain is stored, traveling or out at sea.
  claim @rained == stored_in(@reaches) + traveling_in(@reaches) + @at_sea and @at_sea >= 0
  // They're the same parcels too. Each is numbered as it falls, and none is in two places or made
  // up.
  claim every id: Int {
    places_of(id, @reaches) <= (if 0 <= id < @rained { 1 } else { 0 })
  }
  // Water only runs downhill.
  claim every at, reach in @reaches { at < reach.below <= @reaches.size }
  claim every at, reach in @reaches {
    if reach.outlet() is some(outlet) { at < outlet < @reaches.size }
  }

spec fn stored_in(reaches: [Reach]) -> Int {
  reaches.sum(reach => reach.hill.size + reach.lake.size)
}

spec fn traveling_in(reaches: [Reach]) -> Int {
  reaches.sum(reach => reach.flowing.size + reach.tunneling.size)
}

spec fn places_of(id: Int, reaches: [Reach]) -> Int {
  reaches.sum(reach => reach.stores(id)) + reaches.sum(reach => reach.carries(id))
}

// The parcels that will come to the head of a reach, or to the sea, when the hour is up. They're
// those in the reaches that run into it, and in the tunnels that come out there.
pub spec fn bound_for(reaches: [Reach], to: Int) -> [Parcel] {
  reaches.flat_map(
    from => (if from.below == to { from.flowing } else { [] })
      + (if from.outlet() == to { from.tunneling } else { [] })
  )
}

// Whether each parcel that was traveling has gone just one reach, or through one tunnel.
pub spec fn has_moved_on(now: [Reach], before: [Reach], orders: [Order]) -> Bool {
  now.size == before.size and orders.size == before.size and every at in 0..now.size {
    reach.is_hour_after(now[at], before[at], bound_for(before, at), orders[at])
  }
}

// Whether nothing has happened to a valley but rain, if even that.
pub spec fn has_only_rained(now: Valley, before: Valley) -> Bool {
  now.reaches.size == before.reaches.size and every at in 0..now.reaches.size {
    reach.has_only_soaked(now.reaches[at], before.reaches[at])
  }
}

// Whether all the reaches but one are as they were.
spec fn differs_only_at(now: [Reach], before: [Reach], at: Size) -> Bool {
  now.size == before.size
    and every other in 0..now.size { other == at or now[other] == before[other] }
}

// Whether building at one reach has left every parcel in the reach that it was in.
pub spec fn is_only_built_at(now: Valley, before: Valley, at: Size) -> Bool {
  (now.rained, now.at_sea) == (before.rained, before.at_sea)
    and at < now.reaches.size
    and differs_only_at(now.reaches, before.reaches, at)
    and reach.keeps_its_water(now.reaches[at], before.reaches[at])
}

// Makes a dry valley, given the reach that each reach runs into.
pub fn Valley.new(belows: [Size]) -> Valley {
  require every at, below in belows { at < below <= belows.size }
  claim result.rained == 0 and result.reaches.size == belows.size
  claim every at, reach in result.reaches { reach.below == belows[at] and reach.dam is none }

  Valley { reaches: belows.map(below => Reach(below)) }
}

pub fn Valley.stored(self) -> Int {
  claim result == stored_in(@reaches)

  @reaches.sum(reach => reach.stored())
}

pub fn Valley.traveling(self) -> Int {
  claim result == traveling_in(@reaches)

  @reaches.sum(reach => reach.traveling())
}

pub fn Valley.rain_on_hill(edit self, at: Size) {
  require at < @reaches.size
  claim @rained == old @rained + 1 and @at_sea == old @at_sea
  claim has_only_rained(self, old self) and differs_only_at(@reaches, old @reaches, at)
  claim @reaches[at].hill == (old @reaches)[at].hill + [Parcel { id: old @rained, turns: 0 }]

  @reaches[at].soak(Parcel { id: @rained })
  @rained += 1
}

pub fn Valley.rain_on_sea(edit self) {
  claim @rained == old @rained + 1 and @reaches == old @reaches

  @rained += 1
  @at_sea += 1
}

pub fn Valley.build_dam(edit self, at: Size, site: Site) {
  require at < @reaches.size and @reaches[at].dam is none
  claim is_only_built_at(self, old self, at)
  claim @reaches[at].dam?.site == site and @reaches[at].outlet() is none

  @reaches[at].build_dam(site)
}

pub fn Valley.remove_dam(edit self, at: Size) {
  require at < @reaches.size
  claim is_only_built_at(self, old self, at)
  claim @reaches[at].dam is none

  @reaches[at].remove_dam()
}

// Digs a dam's tunnel, moves it, or with none, fills it in.
pub fn Valley.set_tunnel(edit self, at: Size, outlet: Size?) {
  require at < @reaches.size and (if outlet is some(to) { at < to < @reaches.size } else { true })
  claim is_only_built_at(self, old self, at)
  claim @reaches[at].dam?.site == (old @reaches)[at].dam?.site
  claim if @reaches[at].dam is not none { @reaches[at].outlet() == outlet }

  // No water gets to a new outlet without going through the tunnel, and none is turned out of a
  // tunnel that stays as it is.
  spec is_same = outlet == (old @reaches)[at].outlet()
  claim if is_same { @reaches == old @reaches } else { @reaches[at].tunneling.is_empty() }
  claim @reaches[at].lake == (old @reaches)[at].lake

  @reaches[at].set_tunnel(outlet)
}

// Moves all the water on by an hour, given an order for each reach. It returns the parcels that
// came to the sea.
pub fn Valley.pass_hour(edit self, orders: [Order]) -> List<Parcel> {
  require orders.size == @reaches.size
  claim @rained == old @rained and @at_sea == old @at_sea + result.size
  claim has_moved_on(@reaches, old @reaches, orders)
  claim result == bound_for(old @reaches, @reaches.size)

  // A parcel only leaves the valley by coming to the sea.
  claim every id: Int {
    places_of(id, @reaches) + copies(id, result) == places_of(id, old @reaches)
  }

  arriving = @arrivals()
  for at in 0..@reaches.size {
    invariant stored_in(@reaches) + traveling_in(@reaches[..at])
      == stored_in(old @reaches) + arriving[..at].sum(water => water.size)
    invariant every id: Int {
      @reaches.sum(reach => reach.stores(id)) + @reaches[..at].sum(reach => reach.carries(id))
        == (old @reaches).sum(reach => reach.stores(id))
          + arriving[..at].sum(water => copies(id, water))
    }

    @reaches[at].pass_hour(arriving[at], orders[at])
  }

  @at_sea += arriving[@reaches.size].size
  arriving[@reaches.size]
}

// Sorts the traveling water by where it will be in an hour.
fn Valley.arrivals(self) -> List<List<Parcel>> {
  claim result.size == @reaches.size + 1
  claim every to, water in result { water == bound_for(@reaches, to) }
  claim result.sum(water => water.size) == traveling_in(@reaches)
  claim every id: Int {
    result.sum(water => copies(id, water)) == @reaches.sum(reach => reach.carries(id))
  }

  var arriving = List.filled(@reaches.size + 1, List<Parcel>())
  for at, reach in @reaches {
    invariant every id: Int {
      arriving.sum(water => copies(id, water)) == @reaches[..at].sum(reach => reach.carries(id))
    }

    arriving[reach.below].extend(reach.flowing)
    if reach.outlet() is some(outlet) { arriving[outlet].extend(reach.tunneling) }
  }

  arriving
}
