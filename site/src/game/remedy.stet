// What to do when the booked hours would leave the towns short.
import ../map/dragon { channels }
import ../rules/shortfall { Shortfall }
import ../rules/valley { Valley }
import ./sites
import ./towns { percent_to_grow }

pub table Remedy | sentence: Str {
  rain           | "Make rain over the hills."
  dam_or_tunnel  | "Build a dam or dig a tunnel."
  dam            | "Build a dam."
  tunnel         | "Dig a tunnel."
  nothing        | "Nothing more can be built."
}

// `need` is those hours' demand, and `unmet` is the part of it that they wouldn't meet.
pub fn remedy_for(valley: Valley, need: Int, unmet: Shortfall) -> Remedy? {
  claim (result is none) == (unmet.total() * 20 <= need)
  claim if result is some(remedy) {
    (remedy == :rain) == (unmet.few_turbines < unmet.empty_lakes + unmet.water_saved)
  }

  // It never sends the player to build what there's no stone or crew for.
  claim if result is some(:dam | :dam_or_tunnel) { sites.dam_count(valley) < 8 }
  claim if result is some(:tunnel | :dam_or_tunnel) { sites.tunnel_count(valley) < 3 }

  if (need - unmet.total()) * 100 >= need * percent_to_grow { return none }
  if unmet.few_turbines * 2 < unmet.total() { return :rain }
  building(can_build_dam(valley), can_dig_tunnel(valley))
}

table building(can_build_dam: Bool, can_dig_tunnel: Bool) -> Remedy {
  true  | true  => :dam_or_tunnel
  true  | false => :dam
  false | true  => :tunnel
  false | false => :nothing
}

fn can_build_dam(valley: Valley) -> Bool {
  channels.any(at => sites.refuse_dam(valley, at) is none)
}

// Moving a tunnel adds no turbine, so this looks only at the dams that have none.
fn can_dig_tunnel(valley: Valley) -> Bool {
  sites.dams(valley).any(
    at => valley.reaches[at].outlet() is none
      and channels.any(outlet => sites.refuse_tunnel(valley, at, outlet) is none)
  )
}
