fn unknown(cost: F64, most: F64, weights: [F64]) -> Unknown {
  Unknown {
    cost,
    limits: Limits { least: 0.0, most },
    terms: List.filled_by(weights.size, equation => Term { equation, weight: weights[equation] }),
  }
}

test "it finds the best mix, and finds it again when a limit changes" {
  // Tables earn 30 and chairs 20, from 100 hours and 80 planks. The last two are what's left over.
  var program = Program(
    [
      unknown(-30.0, 40.0, [2.0, 1.0]),
      unknown(-20.0, 99.0, [1.0, 1.0]),
      unknown(0.0, 100.0, [1.0, 0.0]),
      unknown(0.0, 80.0, [0.0, 1.0]),
    ],
    [100.0, 80.0],
  )
  expect program.solve() and program.values[..2] == [20.0, 60.0] and program.cost() == -1800.0
  program.set_limits(1, Limits { least: 0.0, most: 10.0 })
  expect not program.solve(ceiling: -1401.0)
  expect program.solve(ceiling: -1399.0) and program.values[..2] == [40.0, 10.0]
  program.set_limits(1, Limits { least: 90.0, most: 99.0 })
  expect not program.solve()
  program.set_limits(1, Limits { least: 0.0, most: 99.0 })
  expect program.solve() and program.cost() == -1800.0
}

test "all its solving shares one limit on work, after which it finds nothing" {
  unknowns = [unknown(-1.0, 5.0, [1.0]), unknown(0.0, 5.0, [1.0])]
  var program = Program(unknowns, [3.0], most_work: 1000), answers = List<Bool>()
  for k in 0..1000 {
    program.set_limits(0, Limits { least: 0.0, most: F64(k % 5) })
    answers.push(program.solve())
  }

  solved = answers.count(is_solved => is_solved)
  expect 10 < solved < 1000 and not answers[solved..].has(true)
}

data Sample { cost: i8, weights: [i8; 3], choice: u8 }

// The totals are those of one choice of values from 0 to 2, so there's always an answer.
fn problem_of(samples: [Sample]) -> (List<Unknown>, List<F64>) {
  unknowns = samples.map(
    sample => unknown(F64(sample.cost), 2.0, sample.weights.map(weight => F64(weight % 3)))
  )
  (unknowns, totals_of(unknowns, samples.map(sample => F64(sample.choice % 3))))
}

test "the answer fits, and no choice of whole numbers that fits costs less" (samples: [Sample; 6]) {
  (unknowns, totals) = problem_of(samples)
  var program = Program(unknowns, totals)
  expect program.solve()
  values = program.values[..6]
  expect values.all(value => -1e-6 < value < 2.000001)
  for k, total in totals_of(unknowns, values) { expect (total - totals[k]).abs() < 1e-6 }
  for choice in 0..3.pow(6) {
    rival = List.filled_by(6, k => F64(choice / 3.pow(k) % 3))
    if totals_of(unknowns, rival) != totals { continue }
    expect program.cost() < List.filled_by(6, k => unknowns[k].cost * rival[k]).sum() + 1e-6
  }
}

test "it finds the best again after any limit is tried, even one that nothing fits" (
  samples: [Sample; 6],
) {
  (unknowns, totals) = problem_of(samples)
  var program = Program(unknowns, totals)
  expect program.solve()
  least = program.cost()
  for k in 0..6 {
    for value in [0.0, 2.0, 9.0] {
      program.set_limits(k, Limits { least: value, most: value })
      _ = program.solve()
      program.set_limits(k, unknowns[k].limits)
      expect program.solve() and (program.cost() - least).abs() < 1e-4
    }
  }
}

fn totals_of(unknowns: [Unknown], values: [F64]) -> List<F64> {
  var totals = List.filled(3, 0.0)
  for k, one in unknowns {
    for term in one.terms { totals[term.equation] += term.weight * values[k] }
  }

  totals
}
