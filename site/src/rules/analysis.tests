import ./experiment { Graph }
import ./helpers { answer_of, constant, lab_with, reading }

// Each y is uncertain by 0.1, and k by 0.1. The x values are counts, and Sxx is 10.
fn trial(rows: [Str], goal: Str = "slope") -> Experiment {
  var lab = lab_with(
    [
      ("x", reading(0.0)),
      ("y", reading(0.2)),
      ("k", constant(0.2, "4")),
      ("z", :formula("k * y")),
    ],
    rows,
  )
  lab.graph = Graph { x: 1, y: 2 }
  lab.goal.formula = goal
  lab
}

const straight: List<Str> = ["1 | 2", "2 | 4", "3 | 6", "4 | 8", "5 | 10"]

test "the sources of error are ranked by their share of the variance" {
  // The slope is 2 ± 0.1/√10, which adds 0.016 to the variance, and k adds 0.04.
  answer = answer_of(trial(straight, goal: "k * slope"))
  expect answer.quantity.value.is_near(8.0, 1e-9)
  expect answer.quantity.uncertainty().is_near(0.2366432, 1e-7)
  expect answer.ranking.map(share => (share.cause, share.percent().to_fixed(1)))
    == [(:column(3), "71.4"), (:column(2), "28.6")]
}

test "a constant that's in the graph and divided out again doesn't count at all" {
  var lab = trial(straight, goal: "slope / k")
  lab.graph.y = 4
  answer = answer_of(lab)
  expect answer.quantity.uncertainty().is_near(0.0316228, 1e-7)
  expect answer.ranking.map(share => share.cause) == [:column(2)]
}

test "the line is surest at its middle, where the slope's error and the intercept's cancel" {
  middle = answer_of(trial(straight, goal: "3 * slope + intercept"))
  expect middle.quantity.uncertainty().is_near(0.0447214, 1e-7)
}

test "a suspect stays in the fit until it's excluded" {
  var lab = trial(["1 | 2", "2 | 4", "3 | 6", "4 | 8", "5 | 15"])
  expect analyze(lab).strays.map(stray => stray.row) == [4]
  expect answer_of(lab).quantity.value.is_near(3.0, 1e-9)
  expect answer_of(lab).ranking[0].cause == :line

  lab.set_excluded(4, true)
  expect analyze(lab).strays.is_empty() and analyze(lab).points.size == 5
  expect answer_of(lab).quantity.value.is_near(2.0, 1e-9)
}

test "however wild a misreading is, the line is fitted to it until it's excluded" (
  power: i8,
  is_weighted: Bool,
  is_through_origin: Bool,
) {
  wild = F64.from_decimal(-7, Int(power) / 2)
  for (x, y) in [(wild, 8.0), (4.0, wild)] {
    var lab = trial(["1 | 2", "2 | 4", "3 | 6", "{x} | {y}", "5 | 10"])
    lab.graph = Graph { x: 1, y: 2, is_weighted, is_through_origin }

    // The other rows have Σx = 11, Σy = 22, Σx² = 39 and Σxy = 78, and all weigh the same.
    slope = if is_through_origin {
      (78.0 + x * y) / (39.0 + x * x)
    } else {
      (5.0 * (78.0 + x * y) - (11.0 + x) * (22.0 + y)) / (5.0 * (39.0 + x * x) - (11.0 + x).powi(2))
    }

    expect analyze(lab).fit?.rows == [0, 1, 2, 3, 4]
    expect answer_of(lab).quantity.value.is_near(slope, 1e-9 * slope.abs())
    lab.set_excluded(3, true)
    expect analyze(lab).fit?.rows == [0, 1, 2, 4]
      and answer_of(lab).quantity.value.is_near(2.0, 1e-9)
  }
}

test "an odd repeat is found in a row or a constant, but not in an excluded row" {
  var lab = trial(["1 | 2 2.1 2", "2 | 4 40 4.1"])
  lab.set_cell(3, none, "4 4.1 4 0.4 4")
  expect analyze(lab).odd_cells.map(odd => (odd.repeat.column.symbol, odd.repeat.row))
    == [("y", some(1)), ("k", none)]
  lab.set_excluded(1, true)
  expect analyze(lab).odd_cells.map(odd => odd.repeat.column.symbol) == ["k"]
}

test "an answer from constants alone needs no line" {
  expect answer_of(trial([], goal: "k^2")).quantity.uncertainty().is_near(0.8, 1e-9)
}

test "a missing answer says what it's waiting for" {
  expect analyze(Experiment("New")).outcome == :waiting("Pick two columns to plot.")
  expect analyze(trial(["1 | 2", "3"])).outcome
    == :waiting("The line needs two full rows with different values of x.")
  expect analyze(trial(straight, goal: "y / 2")).outcome
    == :waiting("y isn't the same in every row. Plot it and use the slope, or write mean(y).")
  expect analyze(trial(straight, goal: "1 / intercept")).outcome
    == :waiting("This divides by zero.")

  var lab = trial(straight, goal: "k * slope")
  lab.set_cell(3, none, "")
  expect analyze(lab).outcome == :waiting("k has no value yet.")
}

test "any readings give finite results, whose shares add up" (
  rows: List<(F64, F64, Bool)>,
  is_weighted: Bool,
  is_through_origin: Bool,
) {
  var lab = trial([], goal: "k * slope + intercept")
  lab.graph = Graph { x: 1, y: 4, is_weighted, is_through_origin }
  for at, (x, y, is_excluded) in rows {
    lab.set_cell(1, at, "{x}")
    lab.set_cell(2, at, "{y}")
    lab.set_excluded(at, is_excluded)
  }

  found = analyze(lab)
  expect found.strays.all(stray => not lab.rows[stray.row].is_excluded)
  :found(answer) = found.outcome else return
  expect answer.quantity.is_finite()
  expect answer.ranking.sum(share => share.percent()).is_near(100.0, 1e-5)
}

test "a missing answer isn't blamed on rows that are there" {
  expect analyze(trial(["1 | 2", "2 | 4", "1e200 | 6"])).outcome
    == :waiting("The plotted values are too large or too small to fit a line to.")

  var lab = trial(["1 | 2", "2 | 4"])
  lab.set_excluded(1, true)
  expect analyze(lab).outcome == :waiting("Too many rows are excluded to leave a line.")

  lab = trial(straight)
  lab.graph.y = 4
  lab.remove_column(3)
  expect analyze(lab).outcome == :waiting("z can't be worked out. Nothing is called k.")
}

test "a broken formula of constants isn't said to change from row to row" {
  var lab =
    lab_with([("d", constant(0.1, "2")), ("A", :formula("d^2")), ("V", :formula("3 * A"))], [])
  lab.goal.formula = "V"
  lab.remove_column(1)
  expect analyze(lab).outcome == :waiting("A can't be worked out. Nothing is called d.")
}

test "more rows are asked for just when they'd help" (
  rows: List<(u8, Bool)>,
  is_through_origin: Bool,
  is_broken: Bool,
) {
  var lab = trial([])
  lab.graph = Graph { x: 1, y: 4, is_through_origin }
  if is_broken { lab.remove_column(3) }
  xs = rows.map(row => ["", "0", "1", "1", "2", "1e200", "1e-200"][row.0 % 7])
  for at, x in xs {
    lab.set_cell(1, at, x)
    lab.set_cell(2, at, "{at}")
    lab.set_excluded(at, rows[at].1)
  }

  :waiting(reason) = analyze(lab).outcome else return
  typed = Set.of(xs.filter(x => x != "" and not (is_through_origin and x == "0")))
  expect reason.starts_with("The line needs")
    == (not is_broken and typed.size < if is_through_origin { 1 } else { 2 })
}

test "a mean needs no line, and is one measurement however often it's used" {
  var lab = trial(straight, goal: "mean(y) + mean(y)")
  lab.graph = Graph {}

  // The y values have a standard deviation of √10.
  expect answer_of(lab).quantity.value == 12.0 and answer_of(lab).means.size == 1
  expect answer_of(lab).quantity.uncertainty().is_near(2.0 * F64(2.0).sqrt(), 1e-12)
  expect answer_of(trial(straight, goal: "mean(y) - mean(y)")).quantity.uncertainty() == 0.0
}

test "a mean shares its readings with the line, and its constants with the formula" {
  // The line passes through the means of x and y, so only y's excess scatter is left.
  answer = answer_of(trial(straight, goal: "mean(y) - 3 * slope - intercept"))
  expect answer.ranking.map(share => share.cause) == [:between_rows]

  divided = answer_of(trial(straight, goal: "mean(z) / k"))
  expect divided.ranking.map(share => share.cause) == [:between_rows, :column(2)]
}

test "two columns' scatter between rows is one source" {
  // The square of s/√n for y − x is 0.5, of which y's readings explain 0.002.
  answer = answer_of(trial(straight, goal: "mean(y) - mean(x)"))
  expect answer.quantity.uncertainty().is_near(F64(0.5).sqrt(), 1e-12)
  expect answer.ranking.map(share => (share.cause, share.billionths))
    == [(:between_rows, 996_000_000), (:column(2), 4_000_000)]
}

test "only a column that changes from row to row has a mean, and only its mean can be used" {
  (goal, reason) = each(
    ("mean(k)", "k doesn't change from row to row, so it has no mean. Write just k."),
    ("k - mean(k)", "k doesn't change from row to row, so it has no mean. Write just k."),
    ("mean(slope)", "slope doesn't change from row to row, so it has no mean. Write just slope."),
    ("mean(q)", "Nothing is called q."),
    ("mean(y) - y", "y isn't the same in every row. Plot it and use the slope, or write mean(y)."),
  )
  expect analyze(trial(straight, goal: goal)).outcome == :waiting(reason)
}

test "a missing mean says what it's waiting for" {
  expect analyze(trial(["1", "2"], goal: "mean(x) + mean(y)")).outcome
    == :waiting("y has no value in any row that's in use.")
  expect analyze(trial(["1e200", "3e200"], goal: "mean(x)")).outcome
    == :waiting("The values of x are too large to average.")

  var lab = trial(straight, goal: "mean(z)")
  lab.remove_column(3)
  expect analyze(lab).outcome == :waiting("z can't be worked out. Nothing is called k.")
}

test "a column with a mean in its formula has no value, even if it came in a file" {
  var lab = lab_with([("x", reading(0.1)), ("d", :formula("x - mean(x)"))], ["1", "2"])
  lab.goal.formula = "mean(d)"
  expect analyze(lab).sheet.cell("d", 0) == :missing
  expect analyze(lab).outcome == :waiting(
    "d can't be worked out. A column is worked out one row at a time, so use mean only under What to find."
  )
}
