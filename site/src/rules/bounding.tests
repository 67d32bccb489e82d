// A slow model of spending, which finds how little of today could go unmet. It may split a parcel,
// so no real plan can do better. Of the planner it shares only simplex.stet, and checks its work.
import ./gates { Order, hours_in_day }
import ./power
import ./simplex { Limits, Program, Term, Unknown }
import ./timetable { Day }
import ./valley { Valley }

// What it costs to conjure up a parcel, or to lose one. That's more than any parcel can make.
const fine = 1000.0

const plenty = 20_000

// There's an equation for the water at each dam in each hour, and then one for each hour's power.
// `surpluses` has an unknown for each equation, which is in no other. `weirs` has the spill and the
// level of each lake in each hour.
data Model {
  dams: List<Size>,
  unknowns: List<Unknown> = [],
  totals: List<F64>,
  surpluses: List<Size> = [],
  weirs: List<(Size, Size)> = [],
}

fn Model.add(edit self, cost: F64, least: Int, most: Int, terms: [Term]) -> Size {
  @unknowns.push(Unknown { cost, limits: Limits { least: F64(least), most: F64(most) }, terms })
  @unknowns.size - 1
}

// Each river has to get what it does in `thrifty`. `demand` is for the rest of today.
fn Model.new(valley: Valley, thrifty: [Day], demand: [Int]) -> Model {
  reaches = List.filled_by(thrifty.size, at => Size(at))
  dams = reaches.filter(at => valley.reaches[at].dam is not none)
  water_equations = dams.size * hours_in_day
  var model = Model {
    dams,
    totals: List.filled(water_equations, 0.0) + demand.map(need => F64(need)),
  }

  for number, at in dams {
    model.totals[number * hours_in_day] += F64(valley.reaches[at].lake.size)
    for hour in 0..hours_in_day { model.add_hour(valley, number, thrifty[at], hour) }
  }

  for equation in 0..model.totals.size {
    (lack, surplus) = if equation < water_equations { (fine, fine) } else { (1.0, 0.0) }
    _ = model.add(lack, 0, plenty, [Term { equation, weight: 1.0 }])
    model.surpluses.push(model.add(surplus, 0, plenty, [Term { equation, weight: -1.0 }]))
  }

  model
}

fn Model.add_hour(edit self, valley: Valley, number: Size, thrifty: Day, hour: Size) {
  (at, here) = (@dams[number], Term { equation: number * hours_in_day + hour, weight: 1.0 })
  (reach, release) = (valley.reaches[at], thrifty[hour].release)
  site = reach.site()
  @totals[here.equation] += F64(thrifty[hour].arriving)

  // Nothing but the minimum goes by, up to the last hour in which the river is short.
  is_dry = thrifty[hour..].any(later => later.release.minimum < site.min_flow)
  by_river = [here] + @route(valley, reach.below, hour + 1, release.to_river())
  most = if is_dry { release.minimum } else { site.turbine }
  _ = @add(0.0, release.minimum, most, by_river + @power(hour, site.drop))
  if reach.outlet() is some(outlet) {
    by_tunnel = [here] + @route(valley, outlet, hour + 1, release.tunnel)
    drop = power.tunnel_drop(valley, at, outlet)
    _ = @add(0.0, 0, if is_dry { 0 } else { site.turbine }, by_tunnel + @power(hour, drop))
  }

  // Nothing is gained by spilling what the turbine could take.
  overflow = max(@most_water(here.equation) - site.capacity - site.turbine, 0)
  spill = @add(1e-4, 0, if is_dry { 0 } else { overflow }, by_river)
  kept = [here] + @route(valley, at, hour + 1, 0)
  @weirs.push((spill, @add(0.0, 0, site.capacity, kept)))
}

// What a dam would have in an hour, if everything that leads there were at its most.
fn Model.most_water(self, equation: Size) -> Int {
  sources = @unknowns.filter(unknown => unknown.terms.has(Term { equation, weight: -1.0 }))
  water = @totals[equation] + sources.sum(source => source.limits.most)
  water.to_int() else panic("the water isn't a number")
}

// Follows water that's at the head of a reach in some hour, as far as the first dam. How much goes
// that way is unknown, so what the thrifty plan `sent` is taken back out of what arrives there.
fn Model.route(edit self, valley: Valley, at: Size, hour: Size, sent: Int) -> List<Term> {
  if at >= valley.reaches.size or hour >= hours_in_day { return [] }
  number = @dams.find(at) else return @route(valley, valley.reaches[at].below, hour + 1, sent)
  @totals[number * hours_in_day + hour] -= F64(sent)
  [Term { equation: number * hours_in_day + hour, weight: -1.0 }]
}

fn Model.power(self, hour: Size, drop: Int) -> List<Term> {
  equation = @dams.size * hours_in_day + hour
  if equation < @totals.size { [Term { equation, weight: F64(drop) }] } else { [] }
}

// In the first hour, no dam spends what its river would need if the dams above made no power.
fn Model.set_a_day_aside(edit self, valley: Valley) {
  no_wishes = List.filled(valley.reaches.size, List.filled(hours_in_day, Order {}))
  idle = timetable.draw_up(valley, no_wishes)
  for number, at in @dams {
    var owed = 0, needed = 0
    for booked in idle[at][1..] {
      owed += valley.reaches[at].site().min_flow - booked.arriving
      needed = max(needed, owed)
    }

    (_, level) = @weirs[number * hours_in_day]
    @unknowns[level].limits.least = F64(min(needed, idle[at][0].release.kept))
  }
}

// Put any price on each equation, and the cheapest values at those prices cost no more than the
// best ones that fit. So the solver only suggests prices, and a fault in it can only lower this.
fn Model.floor_under(self, program: Program) -> F64 {
  prices = @surpluses.map(number => program.net_cost(number) - @unknowns[number].cost)
  var floor = List.filled_by(prices.size, k => prices[k] * @totals[k]).sum()
  for number, unknown in @unknowns {
    net = unknown.cost - unknown.terms.sum(term => term.weight * prices[term.equation])
    floor += min(net * program.limits[number].least, net * program.limits[number].most)
  }

  floor
}

// Only a full lake spills. Where the answer breaks that rule, this tries both ways to keep it. To
// start with the emptiest lake takes far fewer tries. It doesn't try to raise a floor that's
// already over `high_enough`, which can only make a small gap look larger.
fn Model.least_unmet(self, take program: Program, ceiling: F64, high_enough: F64) -> F64 {
  expect program.solve()
  floor = @floor_under(program)
  if floor > ceiling - 1.0 { return ceiling }
  if floor > high_enough { return floor }
  (spill, level) = @weirs
      .filter(((over, _)) => program.values[over] > 1e-3)
      .max_by(((_, held)) => program.limits[held].most - program.values[held])
    else return floor

  brim = program.limits[level].most
  if program.values[level] >= brim - 1e-3 { return floor }
  var shut = copy program
  shut.set_limits(spill, Limits { least: 0.0, most: 0.0 })
  least = @least_unmet(shut, ceiling, high_enough)
  if floor > least - 1.0 { return least }
  program.set_limits(level, Limits { least: brim, most: brim })
  @least_unmet(program, least, high_enough)
}

// The megawatt-hours that a plan's first hours go without.
pub fn unmet(valley: Valley, days: [Day], demand: [Int]) -> Int {
  var total = 0
  for hour, need in demand {
    made = List.filled_by(days.size, at => power.output(valley, at, days[at][hour].release)).sum()
    total += max(need - made, 0)
  }

  total
}

// How many more megawatt-hours of `demand` could be met than `spent` meets, at the very most. With
// `sets_a_day_aside`, it's just by plans whose first hour doesn't rely on later releases above.
pub fn gap_to_best(
  valley: Valley,
  spent: [Day],
  thrifty: [Day],
  demand: [Int],
  sets_a_day_aside: Bool = false,
) -> Int {
  var model = Model(valley, thrifty, demand)
  if sets_a_day_aside { model.set_a_day_aside(valley) }
  short = F64(unmet(valley, spent, demand))
  least = model.least_unmet(Program(model.unknowns, model.totals), short, short - 49.0)
  (short - least).round().to_int() else panic("the gap isn't a number")
}
