// How a dam shares out its water in one hour. The real dams and the planner both go by this.

// The planner looks this many hours ahead.
pub const hours_in_day = 24

// What the ground allows at a place where a dam can stand. `min_flow` and `turbine` are in parcels
// an hour, and `capacity` is the size of the lake. One parcel through the turbine makes `drop`
// megawatt-hours. A lake always has room for a day of its river's minimum flow.
pub data Site { min_flow: Size, turbine: Size, capacity: Size, drop: Size }
  where min_flow <= turbine and min_flow * hours_in_day <= capacity

// The parcels that a dam is asked to release for power, on top of the minimum flow.
pub data Order { turbine: Size = 0, tunnel: Size = 0 }

// What a dam does with its water. The `minimum` flow passes through the turbine on its way to the
// river, along with `turbine` more. `spill` goes over the top, and `kept` stays in the lake.
pub data Release {
  minimum: Size = 0,
  turbine: Size = 0,
  tunnel: Size = 0,
  spill: Size = 0,
  kept: Size = 0,
}

pub fn Release.to_river(self) -> Int { @minimum + @turbine + @spill }

pub fn Release.is_short_at(self, site: Site) -> Bool { @to_river() < site.min_flow }

// All that the dam had in that hour, in its lake or arriving.
pub fn Release.water(self) -> Int { @to_river() + @tunnel + @kept }

// The rules for one hour at one dam.
pub spec fn is_share_of(
  site: Site,
  has_tunnel: Bool,
  water: Int,
  order: Order,
  release: Release,
) -> Bool {
  Release { minimum, turbine, tunnel, spill, kept } = release
  bore = if has_tunnel { site.turbine } else { 0 }
  can_be_met = minimum + order.turbine + order.tunnel <= water
    and minimum + order.turbine <= site.turbine
    and order.tunnel <= bore

  minimum + turbine + tunnel + spill + kept == water
    // The river comes first, whatever the order says.
    and minimum == min(site.min_flow, water)
    and turbine <= order.turbine
    and minimum + turbine <= site.turbine
    and tunnel <= min(order.tunnel, bore)
    and (if can_be_met { turbine == order.turbine and tunnel == order.tunnel })
    // Only a full lake spills.
    and kept <= site.capacity
    and (spill == 0 or kept == site.capacity)
}

// `water` is what was in the lake, and what has just arrived.
pub fn share(site: Site, has_tunnel: Bool, water: Size, order: Order) -> Release {
  claim is_share_of(site, has_tunnel, water, order, result)

  minimum = min(site.min_flow, water)
  tunnel = if has_tunnel { min(min(order.tunnel, site.turbine), water - minimum) } else { 0 }
  turbine = min(min(order.turbine, site.turbine - minimum), water - minimum - tunnel)
  rest = water - minimum - tunnel - turbine
  kept = min(rest, site.capacity)
  Release { minimum, turbine, tunnel, spill: rest - kept, kept }
}
