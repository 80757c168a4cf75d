// How uncertain a cell is, however many repeats it and the rest of its column have.
import math
import random
import ./analysis { analyze }
import ./examples { Example }
import ./experiment { Experiment, Kind }
import ./helpers { answer_of, constant, known, lab_with, reading, share }
import ./quantity { Quantity }
import ./readings { ScaleRule }
import ./repeats_model { model_division_variance, model_doubt_squared, typed }
import ./verdict
import ./worksheet

test "each cell's value and uncertainty are those of a plain model" (seed: u32, rule: ScaleRule) {
  var rng = random.new(seed)
  for division in [0.1, 0.1, 0.0].repeat(4) {
    var lab = lab_with([("I", reading(division, zero_error: 0.3))], []), cells = List<List<Int>>()
    lab.scale_rule = rule
    var column = List<List<Int>>()
    for row in 0..rng.below(12) {
      reach = [1, 2, 3, 3, 8, 200][rng.below(6)]
      cell = List.filled_by([0, 1, 1, 2, 2, 3, 8][rng.below(7)], _ => 50 * row + rng.below(reach))
      lab.set_cell(1, row, cell.map(typed).join(" ") + [" ", " [99]"][rng.below(2)])
      lab.set_excluded(row, rng.below(6) == 0)
      if not lab.is_excluded(row) { column.push(cell) }
      cells.push(cell)
    }

    sheet = worksheet.work_out(lab)
    least = if division == 0.0 { 0 } else { model_division_variance(rule) }
    for row, cell in cells {
      if cell.is_empty() { continue }
      found = known(sheet.cell("I", row))
      expect found.value.is_near(F64(cell.sum()) / F64(10 * cell.size) - 0.3, 1e-9)
      expect (84_000.0 * found.uncertainty().powi(2)).is_near(
        model_doubt_squared(cell, column, least),
        1e-6,
      )
    }
  }
}

test "honest labs seldom disagree or have a row marked, whichever rows have just one timing" {
  lone_rows: List<Int> = each([0], [5], [0, 5], [1, 3], [0, 2, 5])
  var rng = random.new(1), lab = Example.pendulum.experiment(), disagreeing = 0, marked = 0
  for _ in 0..200 {
    for row in 0..6 {
      time = 40.0 * math.pi * ((0.4 + 0.15 * F64(row)) / 9.81).sqrt()
      count = if lone_rows.has(row) { 1 } else { 3 }
      timings = List.filled_by(count, _ => (time + 0.1 * rng.normal()).to_fixed(2))
      lab.set_cell(2, row, timings.join(" "))
    }

    if verdict.compare(answer_of(lab).quantity, 9.81) is some((:disagrees, _)) { disagreeing += 1 }
    if not analyze(lab).strays.is_empty() { marked += 1 }
  }

  // That's one in ten. With three timings in every row, it's about one in twenty.
  expect disagreeing <= 20 and marked <= 20
}

fn cell_in(lab: Experiment, symbol: Str, row: Int) -> Quantity {
  known(worksheet.work_out(lab).cell(symbol, row))
}

// Each has a standard deviation of 2.
const lenders = ["8 10 12", "18 20 22", "28 30 32"]

test "each lone cell's borrowed scatter is its own" {
  lab = lab_with([("x", reading(0.0))], lenders + ["40", "50"])
  gap = cell_in(lab, "x", 4).minus(cell_in(lab, "x", 3))
  expect gap.uncertainty().is_near(F64(8.0).sqrt(), 1e-12)
}

test "a column lends nothing to another on its instrument, or to what's measured once" {
  var lab = lab_with(
    [("x", reading(1.0)), ("y", reading(1.0)), ("k", constant(1.0, "7"))],
    lenders + ["40 | 5"],
  )
  for id in [2, 3] { share(edit lab, id, 1) }
  expect ["x", "y", "k"].map(it => cell_in(lab, it, 3).uncertainty())
    == [F64(0.5).hypot(2.0), 0.5, 0.5]
}

test "scatter that overflows isn't lent" {
  huge = each("1 1e200", "1e308 1.7e308 1.7e308 1.7e308 -1e308")
  lab = lab_with([("x", reading(1.0))], [huge, huge, huge, "5"])
  expect cell_in(lab, "x", 3).uncertainty() == 0.5
}

// A cell's value, or why it has none.
fn values_in(lab: Experiment, row: Int) -> List<Text> {
  worksheet.work_out(lab).rows[row].values().map(cell => {
    if cell is :known(found) { "{found.value}" } else { "{cell}" }
  })
}

test "borrowing gives and takes no value, even where a formula has no slope" {
  columns: List<(Text, Kind)> = [
    ("n", reading(each(0.0, 1.0))),
    (
      "f",
      :formula(
        each("sqrt(n)", "asin(n)", "acos(n / 2)", "(-1)^n", "n^0.5", "sqrt(n - n)", "1 / n")
      ),
    ),
    ("g", :formula("3 * f + n")),
  ]
  for cell in ["0", "1", "2", "-1"] {
    expect values_in(lab_with(columns, lenders + [cell]), 3)
      == values_in(lab_with(columns, [cell]), 0)
  }
}
