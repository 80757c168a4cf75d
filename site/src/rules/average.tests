import ./budget
import ./helpers { constant, lab_with, reading }
import ./row_scatter { RowScatter }

// Each x is uncertain by 0.2, and so is k.
fn trial(rows: [Str]) -> Experiment {
  lab_with([("x", reading(0.4)), ("k", constant(0.4, "3")), ("y", :formula("x + k"))], rows)
}

fn mean_in(lab: Experiment, id: Int = 1) -> Mean? {
  mean_of(try lab.column(id), lab, worksheet.work_out(lab))
}

fn average(lab: Experiment, id: Int = 1) -> Quantity {
  mean = mean_in(lab, id: id) else panic("there's something to average")
  RowScatter.about(mean).added_to(mean.quantity)
}

fn causes(mean: Quantity) -> List<budget.Cause> { budget.ranking(mean).map(share => share.cause) }

test "values that agree too well leave the uncertainty of their readings" {
  mean = average(trial(["10.0", "10.0", "10.0", each("10.0", "10.2")]))
  expect mean.uncertainty().is_near(0.1, 1e-12) and causes(mean) == [:column(1)]
}

test "the readings and the excess together come to s/√n" {
  // s is 0.8, and the readings explain 0.1² of the 0.4².
  mean = average(trial(["10.0", "10.0", "10.0", "11.6"]))
  expect mean.value.is_near(10.4, 1e-12) and mean.uncertainty().is_near(0.4, 1e-12)
  expect budget.ranking(mean).map(share => (share.cause, share.billionths))
    == [(:between_rows, 937_500_000), (:column(1), 62_500_000)]
}

test "one row has no scatter" {
  mean = average(trial(["10.4"]))
  expect mean.value == 10.4 and mean.uncertainty() == 0.2
}

test "a surer row counts for no more, and neither do its repeats" {
  expect average(trial(["10 10 10", "6 22"])).value == 12.0
}

test "only the rows that have a value and aren't excluded are averaged" {
  var lab = trial(["1", "", "2", "oops", "[50]", "400", "6 [70]"])
  lab.set_excluded(5, true)
  expect mean_in(lab)?.values.map(it => it.value) == [1.0, 2.0, 6.0] and average(lab).value == 3.0

  for row in [0, 2, 6] { lab.set_excluded(row, true) }
  expect mean_in(lab) is none and mean_in(trial([])) is none
}

test "what every row shares neither averages away nor explains any scatter" {
  lab = trial(["10.0", "10.0", "10.0", "11.6"])
  expect average(lab, id: 3).uncertainty().is_near(F64(0.4).hypot(0.2), 1e-12)

  // 5% of 10.4 is 0.52.
  stated = average(helpers.with_accuracy(lab, "x", 5.0, 0.3))
  expect stated.uncertainty().is_near(F64(0.4).hypot(0.52).hypot(0.3), 1e-12)
}

test "a float's noise isn't taken for scatter" {
  // Here s is just what the readings explain.
  start = each(0..50)
  mean = average(trial(["{start}.1", "{start}.3", "{start}.5"]))
  expect not mean.terms.has(:between_rows)

  counts = lab_with(
    [("a", reading(0.0)), ("b", reading(0.0)), ("c", :formula("a / 10 + b / 10"))],
    ["1 | 2", "3 | 0"],
  )
  expect average(counts, id: 3).uncertainty() == 0.0
}

test "an excluded row might as well be deleted, whatever it holds" (rows: List<(i16, Bool)>) {
  var lab = trial([]), rest = trial([])
  for row, (value, is_excluded) in rows {
    lab.set_cell(1, row, "{value}")
    lab.set_excluded(row, is_excluded)
    if not is_excluded { rest.set_cell(1, rest.rows.size, "{value}") }
  }

  expect mean_in(lab)?.quantity.value == mean_in(rest)?.quantity.value
  expect rest.rows.is_empty() or average(lab).uncertainty() == average(rest).uncertainty()
}
