// Solves a linear program by the dual simplex method. That can carry on after an unknown's limits
// have changed, which takes far less work than starting again.

// A weight under `least_weight` is put down to rounding, and so is a value that's outside its
// limits by under `tolerance`. To divide by a weight under `least_pivot` would make too much of
// rounding.
const least_weight = 1e-12
const least_pivot = 1e-6
const tolerance = 1e-4

// Ties could send the search round in a circle, so each cost is nudged by up to this much.
const nudge = 1e-7

// An unknown counts `weight` times toward the total of an equation, and has at most one term in
// each.
pub data Term { equation: Size, weight: F64 }

pub data Limits { least: F64, most: F64 }
pub data Unknown { cost: F64, limits: Limits, terms: List<Term> }

// The unknowns from `first` up to `end` have the same terms, so they share much of the work.
// `saving` is what one more of any of them would save the basis.
data Column { terms: List<Term>, first: Size, end: Size, saving: F64 = 0.0 }

// An equation that has been solved for `unknown`. It's made by adding up the given equations, each
// times its item of `mix`. `bulk` is the sum of those items' squares.
data Row { unknown: Size, mix: List<F64>, bulk: F64 = 1.0 }

// The unknowns that `rows` are solved for are the basis, and every other one rests at whichever of
// its limits costs less. At first the basis holds just each equation's error. Those are numbered
// after the unknowns, and are limited to zero.
//
// `work_left` is for all its solving together, and counts about one for each number that's visited.
// That stands in for time, so that the answers don't depend on how fast the computer is.
pub type Program {
  rows: List<Row>,
  is_resting: List<Bool>,
  columns: List<Column>,
  column_numbers: List<Size>,
  costs: List<F64>,
  nudged_costs: List<F64>,
  pub readonly limits: List<Limits>,
  pub readonly values: List<F64>,
  work_left: Int,
}

// `totals` is what the terms of each equation have to add up to.
pub fn Program.new(
  unknowns: [Unknown],
  totals: [F64],
  most_work: Int = Int.max_value(),
) -> Program {
  var columns = List<Column>(), column_numbers = List<Size>()
  for k, unknown in unknowns {
    if k == 0 or unknown.terms != unknowns[k - 1].terms {
      columns.push(Column { terms: unknown.terms, first: k, end: k })
    }

    columns[columns.size - 1].end += 1
    column_numbers.push(columns.size - 1)
  }

  var program = Program {
    rows: List.filled_by(totals.size, row => Row {
      unknown: unknowns.size + row,
      mix: List.filled_by(totals.size, equation => if equation == row { 1.0 } else { 0.0 }),
    }),
    is_resting: List.filled_by(unknowns.size + totals.size, k => k < unknowns.size),
    columns,
    column_numbers,
    costs: unknowns.map(unknown => unknown.cost),
    nudged_costs: List.filled_by(unknowns.size, k => unknowns[k].cost + nudge * scatter(k)),
    limits: List.filled(unknowns.size + totals.size, Limits { least: 0.0, most: 0.0 }),
    values: List.filled(unknowns.size, 0.0) + totals,
    work_left: most_work,
  }

  for k, unknown in unknowns { program.set_limits(k, unknown.limits) }

  program
}

// A number from 0 to 1, with no pattern that sums of a few of them would share.
fn scatter(k: Size) -> F64 { F64(k * k % 1009 + k) / F64(1009 + k) }

// What one more of a resting unknown would cost, once the basis has made up for it.
pub fn Program.net_cost(self, unknown: Size) -> F64 {
  @nudged_costs[unknown] - @columns[@column_numbers[unknown]].saving
}

pub fn Program.cost(self) -> F64 {
  var total = 0.0
  for number, cost in @costs { total += cost * @values[number] }

  total
}

// The values mean nothing until it has been solved again. Keep limits no wider than they need be,
// since a jump from one to the other multiplies the rows' rounding.
pub fn Program.set_limits(edit self, unknown: Size, limits: Limits) {
  @limits[unknown] = limits
  if not @is_resting[unknown] { return }
  @move(unknown, if @net_cost(unknown) < 0.0 { limits.most } else { limits.least })
}

// Finds the values that cost least. It returns false if none fit, if they'd cost over `ceiling`, or
// if its work runs out. Each step only adds to the cost, so a low ceiling ends a hopeless search
// early.
pub fn Program.solve(edit self, ceiling: F64 = F64.infinity()) -> Bool {
  var cost = @cost()
  while @work_left > 0 {
    @work_left -= @values.size + 5 * @columns.size
    cost += @mend(@worst_row() else return true) else return false
    if cost > ceiling { return false }
  }

  false
}

// The row whose unknown is farthest outside its limits for the row's bulk, if any is outside. Going
// by the distance alone takes several times as many steps.
fn Program.worst_row(self) -> Size? {
  var worst: Size? = none, steepest = 0.0
  for number, row in @rows {
    (value, limits) = (@values[row.unknown], @limits[row.unknown])
    outside = max(limits.least - value, value - limits.most)
    if outside > tolerance and outside * outside > steepest * row.bulk {
      (worst, steepest) = (number, outside * outside / row.bulk)
    }
  }

  worst
}

// The weight that an unknown with these terms has in a row.
inline fn Row.weight_of(self, terms: [Term]) -> F64 {
  var weight = 0.0
  for term in terms { weight += @mix[term.equation] * term.weight }

  weight
}

// Brings a row's unknown back to its limit, by moving the resting ones that cost least. Each goes
// as far as it can, and the last takes its place in the basis. It returns what that added to the
// cost, or none if nothing can move.
fn Program.mend(edit self, row: Size) -> F64? {
  leaving = @rows[row].unknown
  goal = @values[leaving].clamp(@limits[leaving].least, @limits[leaving].most)
  weights = @columns.map(column => @rows[row].weight_of(column.terms))
  var remedies = @remedies(weights, @values[leaving] - goal), cost = 0.0
  loop {
    @work_left -= remedies.size
    Remedy { unknown, weight, .. } = try take_cheapest(edit remedies)
    needed = @values[unknown] + (@values[leaving] - goal) / weight
    allowed = needed.clamp(@limits[unknown].least, @limits[unknown].most)
    is_last = remedies.is_empty() or ((needed - allowed) * weight).abs() <= tolerance
    value = if is_last { needed } else { allowed }
    cost += (value - @values[unknown]) * @net_cost(unknown)
    @move(unknown, value)
    if not is_last { continue }

    @values[leaving] = goal
    price = @net_cost(unknown) / weight
    for k, edit column in @columns { column.saving += price * weights[k] }
    @pivot(row, unknown, weight)
    return cost
  }
}

// A resting unknown that can take up some of a row's excess, at `price` for each unit.
data Remedy { unknown: Size, weight: F64, price: F64 }

// `weights` has the row's weight for each column. Near a tie, a larger weight gets the lower price,
// which keeps rounding small.
fn Program.remedies(self, weights: [F64], excess: F64) -> List<Remedy> {
  var remedies = List<Remedy>()
  for k, weight in weights {
    if weight.abs() < least_pivot { continue }
    for unknown in @columns[k].first..@columns[k].end {
      (value, limits) = (@values[unknown], @limits[unknown])
      can_move = if weight * excess > 0.0 { value < limits.most } else { value > limits.least }
      if not (can_move and @is_resting[unknown]) { continue }
      price = (@net_cost(unknown).abs() + nudge * 1e-4) / weight.abs()
      remedies.push(Remedy { unknown, weight, price })
    }
  }

  remedies
}

fn take_cheapest(edit remedies: List<Remedy>) -> Remedy? {
  var cheapest = 0, lowest = (try remedies.first()).price
  for k, remedy in remedies {
    if remedy.price < lowest { (cheapest, lowest) = (k, remedy.price) }
  }

  remedies.swap_remove(cheapest)
}

// Moves a resting unknown, and has the basis make up for it.
fn Program.move(edit self, unknown: Size, value: F64) {
  amount = value - @values[unknown]
  if amount == 0.0 { return }
  @values[unknown] = value
  @work_left -= 4 * @rows.size
  terms = @columns[@column_numbers[unknown]].terms
  for row in @rows { @values[row.unknown] -= row.weight_of(terms) * amount }
}

// Solves a row for another unknown, which has `weight` in it, and takes that out of the other rows.
// Most of a mix is zero, so it only visits the rest.
fn Program.pivot(edit self, row: Size, entering: Size, weight: F64) {
  edit solved = @rows[row]
  (@is_resting[solved.unknown], @is_resting[entering]) = (true, false)
  (solved.unknown, solved.bulk) = (entering, 0.0)
  var parts = List<Term>()
  for equation, edit part in solved.mix {
    if part == 0.0 { continue }
    part /= weight
    solved.bulk += part * part
    parts.push(Term { equation, weight: part })
  }

  terms = @columns[@column_numbers[entering]].terms
  for number, edit other in @rows {
    share = other.weight_of(terms)
    if number == row or share.abs() < least_weight { continue }
    @work_left -= 2 * parts.size
    var growth = 0.0
    for part in parts {
      before = other.mix[part.equation]
      left = before - share * part.weight
      other.mix[part.equation] = if left.abs() < least_weight { 0.0 } else { left }
      growth += left * left - before * before
    }

    other.bulk = max(other.bulk + growth, least_pivot)
  }
}
