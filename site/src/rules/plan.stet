// A day's bookings, which know what valley they were made for.
import ./gates { hours_in_day }
import ./obeying
import ./parcels { Parcel }
import ./planner
import ./timetable { Day }
import ./valley { Valley }

// `days` has a Day for each reach, and saves no water from its first `hours_to_spend`. Only proofs
// keep `surveyed`, so it costs no copy.
pub type Plan {
  pub readonly days: List<Day>,
  pub readonly hours_to_spend: Size,
  surveyed: ProofOnly<Valley>,
}
  claim timetable.is_sound_for(@surveyed, @days)

// Rain falls on every frame and a plan lasts an hour, so it may not know of the latest. Any other
// change to the valley calls for a new one.
pub spec fn Plan.suits(self, now: Valley) -> Bool { valley.has_only_rained(now, @surveyed) }

// Whether it knows of all the rain too.
pub spec fn Plan.is_fresh_for(self, now: Valley) -> Bool { timetable.is_sound_for(now, @days) }

// `demand` is in megawatts, for each hour starting with the next.
pub fn Plan.new(now: Valley, demand: [Int], hours_to_spend: Size) -> Plan {
  require demand.size == hours_in_day and hours_to_spend <= hours_in_day
  claim result.suits(now) and result.is_fresh_for(now)

  Plan {
    days: planner.plan(now, demand, hours_to_spend),
    hours_to_spend,
    surveyed: proof_only(now),
  }
}

// Moves the water on by the plan's first hour, and returns the parcels that came to the sea.
pub fn Plan.obey(self, edit now: Valley) -> List<Parcel> {
  proved require @suits(now)
  claim obeying.has_honored(now, @days, 0)

  spec before = now
  orders = timetable.orders(@days, 0)
  parcels = now.pass_hour(orders)
  proof obeying.honors_first_hour(now, before, @surveyed, @days, orders)
  parcels
}
