// The record of the last few finished days.
import ../rules/shortfall { Shortfall }
import ../rules/valley { Valley }
import ./towns { Towns }

pub const days_kept = 30

// In parcels. `held` are those that are stored or traveling.
pub type Water { pub readonly rain: Int, pub readonly to_sea: Int, pub readonly held: Int }
  // The rain is what came to the sea, and the change in what's stored or traveling.
  claim @rain == @to_sea + @held

// The account since the world began.
fn Water.new(valley: Valley) -> Water {
  Water { rain: valley.rained, to_sea: valley.at_sea, held: valley.stored() + valley.traveling() }
}

fn Water.since(self, start: Water) -> Water {
  Water { rain: @rain - start.rain, to_sea: @to_sea - start.to_sea, held: @held - start.held }
}

// What's added up over a day's hours. `spilled` and `short_hours` are for all the dams together.
pub data Tally { unmet: Shortfall = Shortfall(), spilled: Int = 0, short_hours: Int = 0 }

// Whether the three causes add up to all that the towns have gone without since midnight.
pub spec fn Tally.accounts_for(self, towns: Towns) -> Bool {
  @unmet.few_turbines + @unmet.empty_lakes + @unmet.water_saved == towns.unmet_today()
}

pub type Growth = grew | steady | shrank

// One finished day. `towns` are as they were in its last hour, and `growth` is what they then did.
pub type Entry {
  pub readonly day: Int,
  pub readonly towns: Towns,
  pub readonly growth: Growth,
  pub readonly tally: Tally,
  pub readonly water: Water,
}
  claim @tally.accounts_for(@towns)

// `entries` has the newest first. `start` is the water's account as today began.
pub type DayBook {
  pub readonly entries: List<Entry> = [],
  pub readonly today: Tally = Tally {},
  start: Water,
}
  claim @entries.size <= 30

pub fn DayBook.new(valley: Valley) -> DayBook { DayBook { start: Water(valley) } }

// Counts an hour as it begins, so that a dam's part stays in the day if it's taken down.
pub fn DayBook.note_hour(edit self, valley: Valley, unmet: Shortfall) {
  claim @today.unmet.total() == old @today.unmet.total() + unmet.total()
  claim identical(@entries, old @entries)

  @today.unmet.add(unmet)
  @today.spilled += valley.reaches.sum(reach => reach.last_release()?.spill else 0)
  @today.short_hours += valley.reaches.count(reach => reach.is_short())
}

// `towns` and `tomorrow` are the towns on each side of midnight.
pub fn DayBook.finish_day(edit self, day: Int, valley: Valley, towns: Towns, tomorrow: Towns) {
  proved require @today.accounts_for(towns)
  claim @today.unmet.total() == 0
  claim @entries.size == min(old @entries.size + 1, 30) and @entries[0].day == day
  claim every k in 1..@entries.size { identical(@entries[k], (old @entries)[k - 1]) }

  growth: Growth = if tomorrow.peak > towns.peak {
    :grew
  } else if tomorrow.peak < towns.peak {
    :shrank
  } else {
    :steady
  }

  water = Water(valley)
  @entries.insert(0, Entry { day, towns, growth, tally: @today, water: water.since(@start) })
  @entries.truncate(days_kept)
  (@today, @start) = (Tally {}, water)
}
