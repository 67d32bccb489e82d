// The whole world and its clock. It has no GPU in it, so it outlasts the loss of one.
import ../rules/gates { Site, hours_in_day }
import ../rules/obeying
import ../rules/parcels { Parcel }
import ../rules/plan { Plan }
import ../rules/reach { Reach }
import ../rules/shortfall { Output, Shortfall, supply_of }
import ../rules/valley { Valley }
import ./day_book { DayBook }
import ./journey { Journey }
import ./sites { Refusal }
import ./towns { Towns }
import ./weather { Weather }

pub const seconds_per_hour: F32 = 2

// A parcel is gold once it has turned this many turbines.
pub const gold_turns = 5

// The world runs unseen until this hour, so that it opens with water in the rivers, just before
// supper.
const opening_hour = 3 * hours_in_day + 16

// The first parcel to be followed is well on its way by then.
const first_journey_hour = opening_hour - 44

// The dams that are there at the start, by their hours from the sea.
const first_dams = [42, 32, 22, 10]

// Parcels remember the hour in which they came to the sea, so that they can be drawn fading away.
pub data Outflow { hour: Size, parcels: List<Parcel> }

// `valley` is the water in this `hour`, of which `fraction` has gone, and `earlier` is how it was
// in the hour before. `plan` starts with the next hour. `outputs` has the megawatts that were made
// at each reach as this hour began. `is_spending` is the switch called "Spend it today". `rebuilt`
// has the reaches where a dam or a tunnel has been put up or taken down in this hour.
pub type World {
  pub readonly valley: Valley,
  pub readonly earlier: Valley,
  pub readonly rebuilt: Set<Size> = Set(),
  pub readonly plan: Plan,
  outputs: List<Output>,
  pub readonly book: DayBook,
  pub readonly outflows: List<Outflow> = [],
  pub readonly towns: Towns = Towns(),
  pub readonly earlier_towns: Towns = Towns(),
  pub readonly journey: Journey? = none,
  pub readonly gold_at_sea: Int = 0,
  pub weather: Weather = Weather(),
  pub readonly hour: Size = 0,
  pub readonly fraction: F32 = 0,
  pub readonly is_spending: Bool = false,
}
  // The plan is for the valley as it now stands, whatever has been built or taken down.
  claim @plan.suits(@valley)
  // It spends just while the switch is on, and then from the next hour up to and including 23:00.
  claim @plan.hours_to_spend == (if @is_spending { 23 - @hour % 24 } else { 0 })
  claim sites.owes_each_river(@valley)
  claim sites.dam_count(@valley) <= 8 and sites.tunnel_count(@valley) <= 3
  // The dams' outputs add up to what the towns are getting.
  claim @outputs.size == @valley.reaches.size and supply_of(@outputs) == @towns.supply
  // The book has a cause for all that the towns have gone without today.
  claim @book.today.accounts_for(@towns)

pub fn World.new() -> World {
  claim not result.is_spending

  valley = sites.dry_valley()
  var world = World {
    valley,
    earlier: valley,
    plan: plan_for(valley, Towns(), hour: 0, is_spending: false),
    outputs: List.filled(valley.reaches.size, Output.nothing()),
    book: DayBook(valley),
  }

  for hours in first_dams {
    _ = world.build_dam(sites.on_body(hours)) catch _ { panic("a first dam is out of place") }
  }

  // Two days of rain give the hills something to start with.
  for hour in -48..0 { world.weather.pass(edit world.valley, F32(hour), 1) }
  while world.hour < opening_hour { world.pass(1) }
  world.forget_unseen_days()
  world
}

// Those days were only run for their water. The player had no say in them, so the towns go back to
// their first size, and Day 1's need and its row in the book count from the opening hour.
fn World.forget_unseen_days(edit self) {
  @towns = Towns()
  @towns.start_hour(@hour, supply_of(@outputs))
  @earlier_towns = @towns
  @book = DayBook(@valley)
  @book.note_hour(@valley, shortfall.split(@towns.demand, @outputs))
  @plan = plan_for(@valley, @towns, @hour, @is_spending)
}

// ## Time

pub fn day_of(hour: Int) -> Int { hour / hours_in_day - opening_hour / hours_in_day + 1 }

pub fn World.day(self) -> Int { day_of(@hour) }
pub fn World.time_of_day(self) -> F32 { F32(@hour % hours_in_day) + @fraction }

pub fn World.pass(edit self, hours: F32) {
  claim @hour >= old @hour and (if @hour == old @hour { @towns == old @towns })
  claim if @hour / 24 == old @hour / 24 { @towns.peak == old @towns.peak }
  claim @is_spending == (old @is_spending and @hour / 24 == old @hour / 24)

  @weather.pass(edit @valley, F32(@hour) + @fraction, hours)
  @fraction += hours
  while @fraction >= 1 {
    @fraction -= 1
    @start_next_hour()
  }
}

// The dams do what's booked for the hour, and then the planner looks at the next day afresh.
fn World.start_next_hour(edit self) {
  claim obeying.has_honored(@valley, old @plan.days, 0) and @plan.is_fresh_for(@valley)
  claim @hour == old @hour + 1 and towns.have_begun_hour(@towns, old @towns, @hour)
  claim @is_spending == (old @is_spending and @hour % 24 != 0)
  claim if @hour % 24 == 0 {
    @book.entries[0].day == (old self).day() and @book.entries[0].towns == old @towns
  } else {
    identical(@book.entries, old @book.entries)
  }

  (@earlier, @earlier_towns, @rebuilt) = (@valley, @towns, Set())
  @hour += 1
  parcels = @plan.obey(edit @valley)
  @gold_at_sea += parcels.count(parcel => parcel.turns >= gold_turns)
  @outflows.push(Outflow { hour: @hour, parcels })
  if @outflows.size > 6 { _ = @outflows.remove(0) }
  @outputs = List.filled_by(@valley.reaches.size, at => output_at(@valley, at))
  @towns.start_hour(@hour, supply_of(@outputs))
  if @hour % hours_in_day == 0 {
    @is_spending = false
    @book.finish_day(day_of(@hour - 1), @valley, @earlier_towns, @towns)
  }

  @book.note_hour(@valley, shortfall.split(@towns.demand, @outputs))
  @plan = plan_for(@valley, @towns, @hour, @is_spending)
  @follow_parcel()
}

// The reach that the picture glides from. There's no gliding from a dam or a tunnel that has gone.
pub fn World.earlier_reach(self, at: Size) -> read Reach {
  if @rebuilt.has(at) { @valley.reaches[at] } else { @earlier.reaches[at] }
}

fn World.follow_parcel(edit self) {
  if edit @journey is some(journey) and not journey.is_over(@hour) {
    journey.catch_up(@valley, @hour)
  } else if @hour >= first_journey_hour {
    @journey = Journey.begin(@valley)
  }
}

// This isn't a method, since a World that needs a new plan doesn't keep its claims, and so can't be
// passed on until it has one.
fn plan_for(valley: Valley, towns: Towns, hour: Size, is_spending: Bool) -> Plan {
  hours_to_spend = if is_spending { hours_left_today(hour) } else { 0 }
  Plan(valley, towns.coming_demand(hour), hours_to_spend)
}

// Not counting this one.
fn hours_left_today(hour: Size) -> Size { hours_in_day - 1 - hour % hours_in_day }

// ## Spending

pub fn World.set_spending(edit self, is_on: Bool) {
  // Nothing changes but the switch and the plan, which starts with the next hour.
  claim identical(self, World { ..old self, is_spending: is_on, plan: @plan })
  claim if @hour % 24 == 23 { identical(@plan, old @plan) } else { @plan.is_fresh_for(@valley) }

  @is_spending = is_on

  // At 23:00 a new plan would differ only by the latest rain, and that would change tomorrow.
  if hours_left_today(@hour) > 0 { @plan = plan_for(@valley, @towns, @hour, @is_spending) }
}

// ## Power, in megawatts

// What one dam is making this hour, whatever has been built or taken down since it began.
pub fn World.output(self, at: Size) -> Int { @outputs[at].made }

fn output_at(valley: Valley, at: Size) -> Output {
  proved require if at < valley.reaches.size {
    shortfall.can_release(valley.reaches[at], valley.reaches[at].release())
  }

  release = valley.reaches[at].last_release() else return Output.nothing()
  Output(valley, at, release)
}

// Why this hour's demand isn't met. That too is settled as the hour begins.
pub fn World.shortfall(self) -> Shortfall {
  claim result.total() == max(@towns.demand - @towns.supply, 0)

  shortfall.split(@towns.demand, @outputs)
}

// What all the dams are booked to make in each of the coming hours.
pub fn World.coming_supply(self) -> List<Int> {
  List.filled_by(hours_in_day, ahead => supply_of(@booked_outputs(ahead)))
}

pub fn World.coming_shortfalls(self) -> List<Shortfall> {
  claim result.size == 24 and every ahead, unmet in result {
    if @booked_outputs(ahead) returns outputs {
      unmet.total() == max(@towns.coming_demand(@hour)[ahead] - supply_of(outputs), 0)
    }
  }

  demand = @towns.coming_demand(@hour)
  List.filled_by(hours_in_day, ahead => shortfall.split(demand[ahead], @booked_outputs(ahead)))
}

// The same, added up over the booked hours.
pub fn World.booked_shortfall(self) -> Shortfall { shortfall.sum(@coming_shortfalls()) }

fn World.booked_outputs(self, ahead: Size) -> List<Output> {
  sites.dams(@valley).map(at => Output(@valley, at, @plan.days[at][ahead].release))
}

// ## Building

// Building takes no time, and leaves the towns, this hour's power, the book, the switch, the water
// and the other dams as they were. The picture is told of it.
spec fn has_only_built(now: World, before: World, at: Size) -> Bool {
  (now.hour, now.towns, now.is_spending) == (before.hour, before.towns, before.is_spending)
    and identical(now.outputs, before.outputs)
    and identical(now.book, before.book)
    and valley.is_only_built_at(now.valley, before.valley, at)
    and now.rebuilt.has(at)
}

pub fn World.build_dam(edit self, at: Size) {
  claim if fails { identical(self, old self) } else { @valley.reaches[at].dam is not none }
  claim if succeeds {
    has_only_built(self, old self, at) and not @valley.reaches[at].is_short()
  }

  if sites.refuse_dam(@valley, at) is some(refusal) { fail refusal }
  @rebuild(at, :dam(sites.site_at(at) else fail Refusal.no_site))
}

pub fn World.remove_dam(edit self, at: Size) {
  claim has_only_built(self, old self, at) and @valley.reaches[at].dam is none

  @rebuild(at, :no_dam)
}

pub fn World.dig_tunnel(edit self, at: Size, outlet: Size) {
  claim if fails { identical(self, old self) } else { @valley.reaches[at].outlet() == outlet }
  claim if succeeds { has_only_built(self, old self, at) }

  if sites.refuse_tunnel(@valley, at, outlet) is some(refusal) { fail refusal }
  @rebuild(at, :tunnel(outlet))
}

pub fn World.fill_tunnel(edit self, at: Size) {
  claim has_only_built(self, old self, at) and @valley.reaches[at].outlet() is none

  @rebuild(at, :no_tunnel)
}

// What a reach is to have.
type Change = dam(Site) | no_dam | tunnel(outlet: Size) | no_tunnel

// Its caller has already refused whatever may not be built.
fn World.rebuild(edit self, at: Size, change: Change) {
  proved require match change {
    :dam(site) => sites.dam_count(@valley) < 8 and sites.site_at(at) == site
    :tunnel(_) => sites.tunnel_count(@valley) < 3 or @valley.reaches[at].outlet() is not none
    :no_dam | :no_tunnel => true
  }

  match change {
    :dam(site) => @valley.build_dam(at, site)
    :no_dam => @valley.remove_dam(at)
    :tunnel(outlet) => @valley.set_tunnel(at, outlet)
    :no_tunnel => @valley.set_tunnel(at, none)
  }

  @rebuilt.add(at)
  @plan = plan_for(@valley, @towns, @hour, @is_spending)
}
