// A reach is a piece of river that water takes one hour to run down. A dam may stand at its head.
import ./gates { Order, Release, Site }
import ./parcels { Parcel, copies }

const hours_to_seep = 16

// `outlet` is the reach that the dam's tunnel leads to, if it has one. A tunnel takes an hour too.
// A new dam has no `last_release` until its first hour begins.
pub data Dam { site: Site, outlet: Size? = none, last_release: Release? = none }

// `below` is the number of the reach that this one runs into. `hill` holds rain that has soaked
// into the ground at its head, and `flowing` is the water that's on its way down it this hour.
pub type Reach {
  pub readonly below: Size,
  pub readonly dam: Dam? = none,
  pub readonly hill: List<Parcel> = [],
  pub readonly lake: List<Parcel> = [],
  pub readonly flowing: List<Parcel> = [],
  pub readonly tunneling: List<Parcel> = [],
}
  claim @lake.size <= site_of(@dam).capacity
  claim @tunneling.is_empty() or outlet_of(@dam) is not none
  // While a river is short of its minimum flow, its dam neither holds nor diverts any water.
  claim @flowing.size >= site_of(@dam).min_flow or (@lake.is_empty() and @tunneling.is_empty())

// Open river behaves like a dam with no turbine and no room, which lets everything by.
const open_river = Site { min_flow: 0, turbine: 0, capacity: 0, drop: 0 }

fn site_of(dam: Dam?) -> Site { dam?.site else open_river }
fn outlet_of(dam: Dam?) -> Size? { (try dam).outlet }

pub fn Reach.new(below: Size) -> Reach { Reach { below } }

pub fn Reach.site(self) -> Site {
  claim if @dam is some(dam) { result == dam.site } else { result.turbine + result.capacity == 0 }

  site_of(@dam)
}

pub fn Reach.outlet(self) -> Size? {
  claim if @dam is some(dam) { result == dam.outlet } else { result is none }

  outlet_of(@dam)
}

pub fn Reach.last_release(self) -> Release? { (try @dam).last_release }

// Whether its dam let by less than the minimum flow as this hour began.
pub fn Reach.is_short(self) -> Bool {
  @last_release() is some(release) and release.is_short_at(@site())
}

pub fn Reach.stored(self) -> Int { @hill.size + @lake.size }
pub fn Reach.traveling(self) -> Int { @flowing.size + @tunneling.size }

// How many parcels seep out of a hill in an hour. It rounds up, so every hill runs dry in the end.
pub fn seepage(soaked: Size) -> Size {
  claim result <= soaked and (result == 0) == (soaked == 0)

  soaked.ceil_div(hours_to_seep)
}

// How many times a parcel is stored in a reach, and how many times it's traveling there.
pub spec fn Reach.stores(self, id: Int) -> Int { copies(id, @hill) + copies(id, @lake) }
pub spec fn Reach.carries(self, id: Int) -> Int { copies(id, @flowing) + copies(id, @tunneling) }

// Whether two reaches have the same river, dam and tunnel, whatever water is in them.
pub spec fn is_built_alike(a: Reach, b: Reach) -> Bool {
  a.below == b.below and a.dam?.site == b.dam?.site and a.outlet() == b.outlet()
}

// Whether a reach is as it was, apart from any more rain in its hill.
pub spec fn has_only_soaked(now: Reach, before: Reach) -> Bool {
  now.hill.size >= before.hill.size
    and (now.below, now.dam) == (before.below, before.dam)
    and (now.lake, now.flowing, now.tunneling) == (before.lake, before.flowing, before.tunneling)
}

// Whether building has left a reach with the same parcels, and the same river below it.
pub spec fn keeps_its_water(now: Reach, before: Reach) -> Bool {
  now.below == before.below
    and now.hill == before.hill
    and now.flowing + now.tunneling + now.lake == before.flowing + before.tunneling + before.lake
}

// What was let through at the head of the reach when the hour began.
pub spec fn Reach.release(self) -> Release { @last_release() else Release { spill: @flowing.size } }

// What an hour does to a reach. The parcels that seep from its hill and those that arrive join the
// queue in its lake. From the front of that, some go into the tunnel, some through the turbine and
// some over the top, and the rest stay. None of last hour's flow is left.
pub spec fn is_hour_after(now: Reach, before: Reach, arriving: [Parcel], order: Order) -> Bool {
  seeped = seepage(before.hill.size)
  queue = before.lake + before.hill[..seeped] + arriving
  Release { minimum, turbine, tunnel, spill, .. } = now.release()
  used = minimum + turbine

  is_built_alike(now, before)
    and gates.is_share_of(
      before.site(),
      before.outlet() is not none,
      queue.size,
      order,
      now.release(),
    )
    and now.hill == before.hill[seeped..]
    and parcels.has_turned(now.tunneling, queue[..tunnel])
    and now.flowing.size == used + spill
    and parcels.has_turned(now.flowing[..used], queue[tunnel..tunnel + used])
    and now.flowing[used..] == queue[tunnel + used..tunnel + used + spill]
    and now.lake == queue[tunnel + used + spill..]
}

pub fn Reach.soak(edit self, parcel: Parcel) { @hill.push(parcel) }

// Replaces last hour's water, which has moved on, with what's let through at the head of the reach.
pub fn Reach.pass_hour(edit self, arriving: [Parcel], order: Order) {
  claim is_hour_after(self, old self, arriving, order)
  claim @hill.size + @lake.size + @flowing.size + @tunneling.size
    == old @hill.size + old @lake.size + arriving.size
  claim every id: Int {
    @stores(id) + @carries(id) == (old self).stores(id) + copies(id, arriving)
  }

  @lake.append(parcels.take_oldest(edit @hill, seepage(@hill.size)))
  @lake.extend(arriving)
  release = gates.share(site_of(@dam), outlet_of(@dam) is not none, @lake.size, order)
  @tunneling = parcels.take_through_turbine(edit @lake, release.tunnel)
  @flowing = parcels.take_through_turbine(edit @lake, release.minimum + release.turbine)
  @flowing.append(parcels.take_oldest(edit @lake, release.spill))
  if edit @dam is some(dam) { dam.last_release = release }
}

pub fn Reach.build_dam(edit self, site: Site) {
  require @dam is none
  claim not @is_short()

  @dam = Dam { site }
}

// The lake goes down the river all at once.
pub fn Reach.remove_dam(edit self) {
  @set_tunnel(none)
  @flowing.append(replace(edit @lake, []))
  @dam = none
}

// Water that was in the old tunnel goes back to the river. Without a dam, there's no tunnel to set.
pub fn Reach.set_tunnel(edit self, outlet: Size?) {
  if outlet == outlet_of(@dam) { return }
  @flowing.append(replace(edit @tunneling, []))
  if edit @dam is some(dam) { dam.outlet = outlet }
}
