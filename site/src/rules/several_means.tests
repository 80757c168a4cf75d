// A reading is one measurement, however many means it reaches the result through.
import random
import ./analysis { analyze }
import ./experiment { Experiment }
import ./helpers { answer_of, constant, lab_with, rate_of, reading }
import ./quantity { Quantity }

// Each x is uncertain by 0.1, each y by 0.2, and k by 0.05.
fn trial(column: Str) -> Experiment {
  lab_with(
    [
      ("x", reading(0.2)),
      ("y", reading(0.4)),
      ("k", constant(0.1, "2.5")),
      ("p", :formula("k * x * y")),
      ("f", :formula(column)),
    ],
    [],
  )
}

fn quantity_for(lab: Experiment, goal: Str) -> Quantity {
  var asked = copy lab
  asked.goal.formula = goal
  answer_of(asked).quantity
}

// The two columns rise together, fall together or are unrelated. Their scatter may be less than
// their readings explain, or far more.
fn drawn_rows(edit rng: random.Rng) -> List<(F64, F64)> {
  (reach, link) = ([0.0, 0.2, 0.5, 8.0][rng.below(4)], F64(rng.below(3) - 1))
  List.filled_by(1 + rng.below(8), _ => {
    step = reach * rng.float()
    (10.0 + step, 20.0 + link * step + [0.0, 0.6][rng.below(2)] * rng.float())
  })
}

fn fill(edit lab: Experiment, rows: [(F64, F64)]) {
  for row, (x, y) in rows {
    lab.set_cell(1, row, "{x}")
    lab.set_cell(2, row, "{y}")
  }
}

test "a sum of means is the mean of the sums" (seed: u32, a: i8, b: i8, c: i8) {
  var rng = random.new(seed), lab = trial("({a}) * x + ({b}) * y + ({c}) * p")
  fill(edit lab, drawn_rows(edit rng))
  apart = quantity_for(lab, "({a}) * mean(x) + ({b}) * mean(y) + ({c}) * mean(p)")
  together = quantity_for(lab, "mean(f)")
  expect apart.value.is_near(together.value, 1e-8)
  expect apart.uncertainty().is_near(together.uncertainty(), 1e-8)
}

test "a mean that's reached by way of another column is the same mean" (seed: u32) {
  var rng = random.new(seed), lab = trial("k * x / 3 + 7")
  fill(edit lab, drawn_rows(edit rng))
  for goal in ["mean(x) * F^2", "F / mean(x)", "ln(F) - sqrt(mean(x))", "mean(y) * mean(x) / F"] {
    by_column = quantity_for(lab, goal.replace("F", "mean(f)"))
    direct = quantity_for(lab, goal.replace("F", "(k * mean(x) / 3 + 7)"))
    expect by_column.uncertainty().is_near(direct.uncertainty(), 1e-9)
  }
}

test "means that cancel leave no uncertainty at all" (seed: u32, divisor: u8) {
  var rng = random.new(seed), lab = trial("x / {Int(divisor) + 1}")
  offset = [-10.0, 0.0, 1e6][rng.below(3)]
  fill(edit lab, drawn_rows(edit rng).map(((x, y)) => (x + offset, y)))
  expect quantity_for(lab, "mean(x) - {Int(divisor) + 1} * mean(f)").uncertainty() == 0.0
}

// A row's x, y and p, of which a row with no y has only the first.
fn model_values(x: F64, y: F64?, k: F64) -> List<F64> {
  if y is some(read) { [x, read, k * x * read] } else { [x] }
}

fn model_means(rows: [(F64, F64?)], k: F64) -> List<F64> {
  List.filled_by(3, column => {
    values = rows.filter_map(((x, y)) => model_values(x, y, k).get(column))
    values.sum() / F64(values.size)
  })
}

fn model_goal(means: [F64]) -> F64 { means[2] / means[1] - means[0].powi(2) / 9.0 }

fn model_uncertainty(rows: [(F64, F64?)]) -> F64 {
  means = model_means(rows, 2.5)
  var seen = 0.0, explained = 0.0
  for at, (x, y) in rows {
    var sum = 0.0
    for column, value in model_values(x, y, 2.5) {
      n = F64(rows.count(row => column == 0 or row.1 is not none))
      rate =
        rate_of(step => model_goal(means[..column] + [means[column] + step] + means[column + 1..]))
      sum += (value - means[column]) * rate / (n * (n - 1.0)).sqrt()
    }

    others = rows[..at] + rows[at + 1..]
    by_x = rate_of(step => model_goal(model_means(others + [(x + step, y)], 2.5)))
    by_y = rate_of(step => model_goal(model_means(others + [(x, y.map(it => it + step))], 2.5)))
    seen += sum.powi(2)
    explained += (0.1 * by_x).powi(2) + (0.2 * by_y).powi(2)
  }

  by_k = rate_of(step => model_goal(model_means(rows, 2.5 + step)))
  max(seen, explained).sqrt().hypot(0.05 * by_k)
}

test "means over different rows are as uncertain as a plain model says" (seed: u32) {
  var rng = random.new(seed), lab = trial("1"), counted = List<(F64, F64?)>()
  rows = drawn_rows(edit rng) + drawn_rows(edit rng)
  fill(edit lab, rows)
  for row, (x, y) in rows {
    match if row < 2 { 0 } else { rng.below(4) } {
      0 | 1 => counted.push((x, y))
      2 => {
        lab.set_cell(2, row, "")
        counted.push((x, none))
      }
      else => lab.set_excluded(row, true)
    }
  }

  found = quantity_for(lab, "mean(p) / mean(y) - mean(x)^2 / 9")
  expect found.uncertainty().is_near(model_uncertainty(counted), 1e-6)
}

test "the reading in a mean of one row explains none of another mean's scatter" {
  // s/√n is 0.2 for x, of which its readings explain 0.1 / √2.
  var lab = trial("1")
  fill(edit lab, [(10.0, 20.0), (10.4, 20.0)])
  lab.set_cell(2, 1, "")
  expect quantity_for(lab, "mean(x) + mean(y)").uncertainty().is_near(F64(0.2).hypot(0.2), 1e-12)
}

test "the readings of a column that doesn't vary still explain scatter" {
  var lab = trial("1")
  fill(edit lab, [(10.0, 20.0), (11.0, 20.0)])
  expect quantity_for(lab, "mean(x) + mean(y)").uncertainty().is_near(0.5, 1e-12)
}

test "a mean keeps its scatter, however large or small the formula's derivative" {
  var lab = trial("1")
  fill(edit lab, [(10.0, 20.0), (11.0, 20.0)])
  for factor in [1e-200, 1e200] {
    expect (quantity_for(lab, "{factor} * mean(x)").uncertainty() / factor).is_near(0.5, 1e-12)
  }
}

test "the mean of counts has a square root at 0, unless they scatter" {
  expect quantity_for(lab_with([("n", reading(0.0))], ["0", "0"]), "sqrt(mean(n))").uncertainty()
    == 0.0

  var lab = lab_with([("n", reading(0.0))], ["-1", "1"])
  lab.goal.formula = "sqrt(mean(n))"
  expect analyze(lab).outcome
    == :waiting("The formula has no slope here, so its uncertainty can't be found.")
}
