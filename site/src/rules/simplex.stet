// Solves a linear program by the dual simplex method. That can carry on after an unknown's limits
// have changed, which takes far less work than starting again.

// A weight under `least_weight` is put down to rounding, and so is a value that's outside its
// limits by under `tolerance`. To divide by a weight under `least_pivot` would make too much of
// rounding.
const least_weight = 1e-12
const least_pivot = 1e-6
const tolerance = 1e-4

// Ties could send the search round in a circle, so each cost is nudged by up to this much.
const nudge = 1e-7

// In case it goes round all the same. A search that's going somewhere takes far fewer steps.
const most_steps_per_equation = 50

// An unknown counts `weight` times toward the total of an equation, and has at most one term in
// each.
pub data Term { equation: Size, weight: F64 }

pub data Limits { least: F64, most: F64 }
pub data Unknown { cost: F64, limits: Limits, terms: List<Term> }

// Each of `rows` is an equation that has been solved for the unknown that `basis` names, and every
// other unknown rests at whichever of its limits costs less. At first the basis holds just each
// equation's error. Those are numbered after the unknowns, and are limited to zero.
//
// `columns` says where each unknown's weight is in a row. Neighbors with the same terms share a
// column, which saves much work. `savings` is what one more in each column would save the basis.
pub type Program {
  rows: List<List<F64>>,
  basis: List<Size>,
  columns: List<Size>,
  costs: List<F64>,
  nudged_costs: List<F64>,
  savings: List<F64>,
  pub readonly limits: List<Limits>,
  pub readonly values: List<F64>,
}

// `totals` is what the terms of each equation have to add up to.
pub fn Program.new(unknowns: [Unknown], totals: [F64]) -> Program {
  var columns = List<Size>(), width = 0
  for k, unknown in unknowns {
    if k == 0 or unknown.terms != unknowns[k - 1].terms { width += 1 }
    columns.push(width - 1)
  }

  var rows = List.filled_by(totals.size, _ => List.filled(width, 0.0))
  for k, unknown in unknowns {
    for term in unknown.terms { rows[term.equation][columns[k]] = term.weight }
  }

  var program = Program {
    rows,
    basis: List.filled_by(totals.size, row => Size(unknowns.size + row)),
    columns,
    costs: unknowns.map(unknown => unknown.cost),
    nudged_costs: List.filled_by(unknowns.size, k => unknowns[k].cost + nudge * scatter(k)),
    savings: List.filled(width, 0.0),
    limits: List.filled(unknowns.size + totals.size, Limits { least: 0.0, most: 0.0 }),
    values: List.filled(unknowns.size, 0.0) + totals,
  }

  for k, unknown in unknowns { program.set_limits(k, unknown.limits) }

  program
}

// A number from 0 to 1, with no pattern that sums of a few of them would share.
fn scatter(k: Size) -> F64 { F64(k * k % 1009 + k) / F64(1009 + k) }

// What one more of a resting unknown would cost, once the basis has made up for it.
pub fn Program.net_cost(self, unknown: Size) -> F64 {
  @nudged_costs[unknown] - @savings[@columns[unknown]]
}

pub fn Program.cost(self) -> F64 {
  var total = 0.0
  for number, cost in @costs { total += cost * @values[number] }

  total
}

// The values mean nothing until it has been solved again. Keep limits no wider than they need be,
// since a jump from one to the other multiplies the rows' rounding.
pub fn Program.set_limits(edit self, unknown: Size, limits: Limits) {
  @limits[unknown] = limits
  if @basis.has(unknown) { return }
  cheapest = if @net_cost(unknown) < 0.0 { limits.most } else { limits.least }
  @shift(unknown, cheapest - @values[unknown])
  @values[unknown] = cheapest
}

// Finds the values that cost least. It returns false if none fit, if they'd cost over `ceiling`, or
// if it gives up. Each step only adds to the cost, so a low ceiling ends a hopeless search early.
pub fn Program.solve(edit self, ceiling: F64 = F64.infinity()) -> Bool {
  var cost = @cost()
  for _ in 0..=@rows.size * most_steps_per_equation {
    row = @worst_row() else return true
    leaving = @basis[row]
    goal = @values[leaving].clamp(@limits[leaving].least, @limits[leaving].most)
    excess = @values[leaving] - goal
    entering = @cheapest_remedy(row, excess) else return false
    amount = excess / @rows[row][@columns[entering]]
    cost += amount * @net_cost(entering)
    if cost > ceiling { return false }
    @shift(entering, amount)
    @values[leaving] = goal
    @pivot(row, entering)
  }

  false
}

// The row whose unknown is farthest outside its limits, if any is.
fn Program.worst_row(self) -> Size? {
  var worst: Size? = none, farthest = tolerance
  for row, unknown in @basis {
    outside =
      max(@limits[unknown].least - @values[unknown], @values[unknown] - @limits[unknown].most)
    if outside > farthest { (worst, farthest) = (row, outside) }
  }

  worst
}

// The resting unknown that can take up a row's excess for the least. Near a tie, it takes the one
// with the larger weight, which keeps rounding small.
fn Program.cheapest_remedy(self, row: Size, excess: F64) -> Size? {
  var best: Size? = none, lowest = 0.0
  weights = @rows[row]
  for unknown, column in @columns {
    weight = weights[column]
    if weight.abs() < least_pivot or unknown == @basis[row] { continue }
    (value, limits) = (@values[unknown], @limits[unknown])
    can_move = if weight * excess > 0.0 { value < limits.most } else { value > limits.least }
    price = (@net_cost(unknown).abs() + nudge * 1e-4) / weight.abs()
    if can_move and (best is none or price < lowest) { (best, lowest) = (unknown, price) }
  }

  best
}

// Moves a resting unknown, and has the basis make up for it.
fn Program.shift(edit self, unknown: Size, amount: F64) {
  if amount == 0.0 { return }
  @values[unknown] += amount
  column = @columns[unknown]
  for row, weights in @rows { @values[@basis[row]] -= weights[column] * amount }
}

// Solves a row for another unknown, and takes that out of the other rows. Most weights are zero, so
// it only visits the rest.
fn Program.pivot(edit self, row: Size, entering: Size) {
  (own, net_cost) = (@columns[entering], @net_cost(entering))
  scale = 1.0 / @rows[row][own]
  var columns = List<Size>(), weights = List<F64>()
  for column, edit weight in @rows[row] {
    if weight == 0.0 { continue }
    weight *= scale
    columns.push(column)
    weights.push(weight)
  }

  for other, edit changed in @rows {
    share = changed[own]
    if other == row or share == 0.0 { continue }
    for k, column in columns {
      left = changed[column] - share * weights[k]
      changed[column] = if left.abs() < least_weight { 0.0 } else { left }
    }
  }

  for k, column in columns { @savings[column] += net_cost * weights[k] }
  @basis[row] = entering
}
