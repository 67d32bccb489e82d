// Finds the releases that meet the most of today's demand. It's a linear program, with an equation
// for the water at each station in each hour, and one for the power in each hour of today.
import ./gates { hours_in_day }
import ./simplex { Limits, Program, Term, Unknown }
import ./stations { Load, Outfall, Station }
import ./timetable { Day }

// A megawatt-hour that's unmet costs 1. The other costs are so small that they only choose among
// plans that meet about as much. First the greatest need is served: an hour's shortfall is counted
// in steps, each longer and dearer than the one before.
const first_step = 20
const cost_of_step = 2e-4

// Then no water is let go for nothing. Last, the lower a lake is, the more its water is worth.
const cost_of_spill = 3e-4
const cost_of_release = 1e-4
const cost_of_excess = 1e-6
const worth_of_quarter = 2e-5

// Power's equations count in tens of megawatts, which keeps their weights near those of water.
const megawatt = 0.1

// The numbers of the unknowns for one hour at one station.
data Cell { turbine: Size, tunnel: Size, spill: Size, held: Size }

// `cells` has a day for each station. `water` is all the parcels that the stations get, and any
// answer costs less than `cost_of_darkness`.
type Problem {
  water: Int,
  cost_of_darkness: F64,
  unknowns: List<Unknown> = [],
  totals: List<F64> = [],
  cells: List<List<Cell>> = [],
}

// Places the water that's spent on the rest of today, which `demand` is for, and what it takes to
// give each river the minimum flow that it has in `thrifty`, for all 24 hours. The rest is left
// free from midnight on. It returns none if the search has found nothing when its work runs out.
pub fn solve_today(surveyed: [Station], thrifty: [Day], demand: [Int]) -> List<Station>? {
  var spent = with_minimum_flows(surveyed, thrifty)
  problem = Problem(spent, demand)
  var program = Program(problem.unknowns, problem.totals, most_work)

  // Only a plan's first hour is obeyed, so that one mustn't count on what may be withdrawn.
  for number, level in stations.safe_levels(surveyed) {
    held = problem.cells[number][0].held
    program.set_limits(held, Limits { ..program.limits[held], least: F64(level) })
  }

  if not program.solve() { return none }
  floor = program.cost()
  var search = Search {}
  for tactic in Tactic.all {
    if not search.has_come_near(floor) { search.explore(problem, edit program, tactic) }
  }

  values = (try search.best).values
  for number, edit station in spent {
    for hour, cell in problem.cells[number] {
      station.loads[hour] = cell.load(values, station.loads[hour].minimum)
    }

    free_the_rest(edit station.loads[demand.size..])
  }

  spent
}

// Thrift has already found what each river can be given, with help from the lakes above.
fn with_minimum_flows(take surveyed: List<Station>, thrifty: [Day]) -> List<Station> {
  for edit station in surveyed {
    for hour, booked in thrifty[station.at] { station.loads[hour].minimum = booked.release.minimum }
  }

  surveyed
}

fn Cell.load(self, values: [F64], minimum: Size) -> Load {
  Load {
    free: 0,
    minimum,
    turbine: parcels(values[@turbine]),
    tunnel: parcels(values[@tunnel]),
    spill: parcels(values[@spill]),
    held: parcels(values[@held]),
    reserve: 0,
  }
}

fn parcels(value: F64) -> Size {
  value.round().to_int() else panic("a count of parcels isn't a number")
}

// Water that would be held from some hour to the end of the day is free from that hour.
fn free_the_rest(edit loads: [Load]) {
  var freed = 0
  for hour in 0..loads.size {
    spare = loads[hour..].map(load => load.held).min() else panic("there's no such hour")
    loads[hour].free = spare - freed
    loads[hour].held -= spare
    freed = spare
  }
}

// ## The equations

// Each river is to get the minimum flow that's in its station's loads.
fn Problem.new(surveyed: [Station], demand: [Int]) -> Problem {
  var problem = Problem {
    water: surveyed.sum(station => station.supplies.sum()),
    cost_of_darkness: F64(demand.sum()) * 1.1 + 100.0,
  }

  for station in surveyed {
    problem.totals += station.supplies.map(water => F64(water)) + [0.0]
  }

  full = surveyed.sum(station => station.full_output())
  power = demand.map(need => problem.add_hour(need, full))
  spills = stations.worst_spills(surveyed)
  for number, station in surveyed { problem.add_station(number, station, spills[number], power) }

  problem
}

// What leaves a station in an hour or is held there, less what was held or sent to it, comes to its
// supply. It has one more of these equations for the water that it keeps for tomorrow.
fn water_at(number: Size, hour: Size, weight: F64) -> Term {
  Term { equation: number * (hours_in_day + 1) + hour, weight }
}

fn Problem.add(edit self, cost: F64, least: Int, most: Int, terms: [Term]) -> Size {
  @unknowns.push(Unknown { cost, limits: Limits { least: F64(least), most: F64(most) }, terms })
  @unknowns.size - 1
}

// What's made and what's short come to the need. Power that nobody wants counts as a
// shortfall below zero. It returns the equation.
fn Problem.add_hour(edit self, need: Int, full_power: Int) -> Size {
  equation = @totals.size
  @totals.push(F64(need) * megawatt)
  short = [Term { equation, weight: megawatt }]
  _ = @add(-cost_of_excess, -full_power, 0, short)
  var counted = 0, step = 1
  while counted < need {
    _ = @add(1.0 + F64(step) * cost_of_step, 0, step * first_step, short)
    counted += step * first_step
    step += 1
  }

  equation
}

// `power` has the equation for each hour of today. The equations would let a lake spill before it's
// full, so `spills` limits that in each hour, which leaves the search far less to put right.
fn Problem.add_station(edit self, number: Size, station: Station, spills: [Size], power: [Size]) {
  (site, rationed_hours) = (station.site, station.rationed_hours())
  var cells = List<Cell>()
  for hour, load in station.loads {
    is_rationed = hour < rationed_hours
    most = if is_rationed { 0 } else { site.turbine }

    // A lake whose river is short holds nothing. After midnight, what one has no room for is held
    // here, and so is left free.
    is_today = hour < power.size
    most_spill = if is_today and not is_rationed { spills[hour] } else { 0 }
    room = if station.is_short(hour) { 0 } else if is_today { site.capacity } else { @water }

    by_turbine = leaving(number, hour, station.river, power)
    by_tunnel = station.tunnel.map(way => leaving(number, hour, way, power)) else []
    cells.push(Cell {
      turbine: @add(cost_of_release, load.minimum, max(most, load.minimum), by_turbine),
      spill: @add(cost_of_spill, 0, most_spill, leaving(number, hour, station.river, [])),
      tunnel: @add(cost_of_release, 0, if station.tunnel is none { 0 } else { most }, by_tunnel),
      held: @add(0.0, 0, room, [water_at(number, hour, 1.0), water_at(number, hour + 1, -1.0)]),
    })
  }

  @cells.push(cells)
  for quarter in 0..4 {
    size = if quarter == 0 { @water } else { site.capacity / 4 }
    _ = @add(-F64(quarter) * worth_of_quarter, 0, size, [water_at(number, hours_in_day, 1.0)])
  }
}

// A parcel that leaves a station comes later to the next, and may make power for today.
fn leaving(number: Size, hour: Size, way: Outfall, power: [Size]) -> List<Term> {
  var terms = [water_at(number, hour, 1.0)].list()
  if way.next is some(next) and hour + way.hours < hours_in_day {
    terms.push(water_at(next, hour + way.hours, -1.0))
  }

  if power.get(hour) is some(equation) {
    terms.push(Term { equation, weight: F64(way.drop) * megawatt })
  }

  terms
}

// ## What equations can't say

// The search stops once nothing that it hasn't tried could be this many megawatt-hours better. Its
// first answer nearly always is that good.
const near_enough = 80.0

// Or else it stops after this much of simplex.stet's work, which takes Chromium 100 to 200 ms. That
// leaves the rest of a third of a second for the greedy drafts, and for a busy computer.
const most_work = 80_000_000

// A pin that costs under this many is set without looking at the other.
const trifle = 0.1

// Which wrong spill to settle next. Hour by hour, few pins lead to a dead end, so that finds an
// answer soon, and stops there. To look for a better one, the search starts again from the
// emptiest lake. That spill matters most, so it rules out whole days with few tries.
type Tactic = hour_by_hour | emptiest_first

data Answer { cost: F64, values: List<F64> }
type Search { best: Answer? = none }

fn Search.has_come_near(self, cost: F64) -> Bool {
  @best is some(best) and best.cost - cost < near_enough
}

// Pins one unknown after another, until the answer is one that real dams can follow. A pin can only
// add to the cost, so of each two it takes the cheaper, and comes back to the other only where that
// might pay.
fn Search.explore(edit self, problem: Problem, edit program: Program, tactic: Tactic) {
  ceiling = @best?.cost else problem.cost_of_darkness
  if not program.solve(ceiling) { return }
  cost = program.cost()
  pins = problem.next_pins(program, tactic) else {
    if cost < ceiling { @best = Answer { cost, values: program.values } }
    return
  }

  var (first, second) = pins
  to_beat = first.cost_in(edit program, ceiling)
  if to_beat > cost + trifle and second.cost_in(edit program, to_beat) < to_beat {
    swap(edit first, edit second)
  }

  for pin in [first, second] {
    if @has_come_near(cost) or (tactic == :hour_by_hour and @best is not none) { return }
    before = pin.set(edit program)
    @explore(problem, edit program, tactic)
    program.set_limits(pin.unknown, before)
  }
}

// A value to hold an unknown to.
data Pin { unknown: Size, value: F64 }

// It returns the limits that the unknown had.
fn Pin.set(self, edit program: Program) -> Limits {
  before = program.limits[@unknown]
  program.set_limits(@unknown, Limits { least: @value, most: @value })
  before
}

// What the answer would cost with it, or `ceiling` if that's less.
fn Pin.cost_in(self, edit program: Program, ceiling: F64) -> F64 {
  before = @set(edit program)
  cost = if program.solve(ceiling) { program.cost() } else { ceiling }
  program.set_limits(@unknown, before)
  cost
}

// Less of a parcel than this is put down to rounding.
const speck = 1e-3

// Only a full lake spills, and parcels are whole. Where the answer breaks one of those rules,
// this gives the two ways to keep it, with the nearer first. Spills are settled before any
// rounding, since they move more water.
fn Problem.next_pins(self, program: Program, tactic: Tactic) -> (Pin, Pin)? {
  var cells = List<Cell>()
  for hour in 0..hours_in_day {
    for day in @cells { cells.push(day[hour]) }
  }

  wrong = cells.filter(cell => program.values[cell.spill] >= speck and cell.room(program) >= speck)
  next = match tactic {
    :hour_by_hour => wrong.first()
    :emptiest_first => wrong.max_by(cell => cell.room(program))
  }

  if next is some(cell) { return cell.spill_pins(program) }
  for cell in cells {
    if cell.rounding_pins(program) is some(pins) { return pins }
  }

  none
}

// How far the lake is from full.
fn Cell.room(self, program: Program) -> F64 { program.limits[@held].most - program.values[@held] }

fn Cell.spill_pins(self, program: Program) -> (Pin, Pin) {
  shut = Pin { unknown: @spill, value: 0.0 }
  full = Pin { unknown: @held, value: program.limits[@held].most }
  if program.values[@spill] > @room(program) { (full, shut) } else { (shut, full) }
}

// The tunnel goes first, so that the turbine's smaller drop can make up the difference.
fn Cell.rounding_pins(self, program: Program) -> (Pin, Pin)? {
  for unknown in [@tunnel, @turbine, @spill] {
    value = program.values[unknown]
    if (value - value.round()).abs() < speck { continue }
    (down, up) = (Pin { unknown, value: value.floor() }, Pin { unknown, value: value.ceil() })
    return if value.round() < value { (down, up) } else { (up, down) }
  }

  none
}
