// Compares a whole experiment with a plain model, which knows no derivatives. It finds what each
// measurement does to the answer by nudging it and starting again.
import random
import ./analysis { analyze }
import ./experiment { Column, Experiment, Graph }
import ./helpers { answer_of, constant, lab_with, rate_of, reading, share, with_accuracy }
import ./working

// Each reading reaches the later columns by several routes, and k is in the goal as well. The
// formulas are listed out of order.
fn empty_lab() -> Experiment {
  var lab = lab_with(
    [
      ("x", reading(0.02, zero_error: 0.5)),
      ("y", reading(0.06)),
      ("c", :formula("a * y + b / sqrt(x)")),
      ("b", :formula("a + x^2 / k")),
      ("a", :formula("x * y / (x + k)")),
      ("k", constant(0.1, "2.5")),
    ],
    [],
  )

  lab.goal.formula = "slope * k + intercept / (slope + k)"
  lab
}

// The means of a row's readings, and their uncertainties.
data Taken { x: F64, y: F64, x_doubt: F64 = 0.01, y_doubt: F64 }

fn plotted(row: Taken, k: F64, column: Int?) -> F64 {
  (x, y) = (row.x, row.y)
  a = x * y / (x + k)
  b = a + x * x / k
  [x, y, a * y + b / x.sqrt(), b, a][(column else panic("two columns are plotted")) - 1]
}

// Returns the slope and the intercept, by the normal equations.
fn solve(rows: [Taken], weights: [F64], k: F64, graph: Graph) -> (F64, F64) {
  var w = 0.0, x = 0.0, y = 0.0, xx = 0.0, xy = 0.0
  for at, row in rows {
    (weight, across, up) = (weights[at], plotted(row, k, graph.x), plotted(row, k, graph.y))
    (w, x, y) = (w + weight, x + weight * across, y + weight * up)
    (xx, xy) = (xx + weight * across * across, xy + weight * across * up)
  }

  if graph.is_through_origin { return (xy / xx, 0.0) }
  slope = (w * xy - x * y) / (w * xx - x * x)
  (slope, (y - slope * x) / w)
}

fn answer(rows: [Taken], weights: [F64], k: F64, graph: Graph) -> F64 {
  (slope, intercept) = solve(rows, weights, k, graph)
  slope * k + intercept / (slope + k)
}

fn height(row: Taken, slope: F64, graph: Graph) -> F64 {
  plotted(row, 2.5, graph.y) - slope * plotted(row, 2.5, graph.x)
}

// A row's weight comes from how far its own readings could move it off the line.
fn weights_of(rows: [Taken], graph: Graph) -> List<F64> {
  var weights = List.filled(rows.size, 1.0)
  for _ in 0..if graph.is_weighted { 6 } else { 0 } {
    slope = solve(rows, weights, 2.5, graph).0
    weights = rows.map(row => {
      by_x = rate_of(step => height(Taken { ..row, x: row.x + step }, slope, graph))
      by_y = rate_of(step => height(Taken { ..row, y: row.y + step }, slope, graph))
      1.0 / ((by_x * row.x_doubt).powi(2) + (by_y * row.y_doubt).powi(2))
    })
  }

  weights
}

fn with_row(rows: [Taken], at: Int, row: Taken) -> List<Taken> {
  rows[..at] + [row] + rows[at + 1..]
}

// Returns the answer's uncertainty from x, from y and from k.
fn doubts_of(rows: [Taken], weights: [F64], graph: Graph) -> List<F64> {
  var from_x = 0.0, from_y = 0.0
  for at, row in rows {
    by_x = rate_of(
      step => answer(with_row(rows, at, Taken { ..row, x: row.x + step }), weights, 2.5, graph)
    )
    by_y = rate_of(
      step => answer(with_row(rows, at, Taken { ..row, y: row.y + step }), weights, 2.5, graph)
    )
    from_x += (by_x * row.x_doubt).powi(2)
    from_y += (by_y * row.y_doubt).powi(2)
  }

  [
    from_x.sqrt(),
    from_y.sqrt(),
    0.05 * rate_of(step => answer(rows, weights, 2.5 + step, graph)).abs(),
  ]
}

// Fills the table, with a misread row, a misread repeat, and some rows and repeats that are blank
// or excluded. Returns the rows that should count.
fn fill(edit lab: Experiment, seed: u32) -> List<Taken> {
  var rng = random.new(seed), counted = List<Taken>()
  for row in 0..6 + rng.below(6) {
    x = F64(row + 1) + rng.float() / 2.0
    first = 2.0 * x + rng.float() / 10.0 + if row == 2 { 1.5 } else { 0.0 }
    second = first + rng.float() / 10.0 + if row == 3 { 2.0 } else { 0.0 }
    (is_blank, is_excluded) = (row > 4 and rng.below(4) == 0, row > 4 and rng.below(4) == 0)
    lab.set_cell(1, row, "{x + 0.5}")
    lab.set_cell(
      2,
      row,
      if is_blank { "[7]" } else { "{first} {["", "[99]"][rng.below(2)]} {second}" },
    )
    lab.set_excluded(row, is_excluded)
    if is_blank or is_excluded { continue }
    counted.push(Taken {
      x,
      y: (first + second) / 2.0,
      y_doubt: F64(0.03).hypot((first - second) / 2.0),
    })
  }

  counted
}

test "the answer and its sources of error are those of a plain model" (
  seed: u32,
  is_weighted: Bool,
  is_through_origin: Bool,
) {
  var lab = empty_lab()
  rows = fill(edit lab, seed)
  for (x, y) in [(1, 2), (1, 3), (5, 4), (4, 3)] {
    lab.graph = Graph { x, y, is_weighted, is_through_origin }
    found = analyze(lab)
    expect found.odd_cells.any(odd => odd.repeat.row == 3)
    expect found.fit?.rows.size == rows.size and found.fit?.is_weighted == is_weighted

    given = answer_of(lab)
    weights = weights_of(rows, lab.graph)
    wanted = answer(rows, weights, 2.5, lab.graph)
    expect given.quantity.value.is_near(wanted, if is_weighted { 1e-7 } else { 1e-12 })
    for at, doubt in doubts_of(rows, weights, lab.graph) {
      shares = given.ranking.filter(share => share.cause == :column([1, 2, 6][at]))

      // A source isn't listed if its share of the variance is under half a billionth.
      expect shares.size == 1 or doubt < 3e-5 * given.quantity.uncertainty()
      expect shares.all(share => share.doubt.size().is_near(doubt, 1e-7))
    }
  }
}

// Which of x, y and k are read on one instrument.
type Sharing = apart | y_and_k | all

// Those that share take y's division and zero error. Returns the rows as they then are.
fn fill_shared(edit lab: Experiment, seed: u32, sharing: Sharing) -> List<Taken> {
  rows = fill(edit lab, seed)
  if sharing != :apart { share(edit lab, 2, 6) }
  if sharing != :all { return rows }
  lab.put_column(Column { ..lab.columns[0], kind: reading(0.06), read_on: 6 })
  rows.map(row => Taken { ..row, x: row.x + 0.5, x_doubt: 0.03 })
}

// One instrument, by its id and the columns that it reads.
data Meter { id: Int, reads: List<Text>, percent: F64, fixed: F64 }

fn meters_for(sharing: Sharing) -> List<Meter> {
  last = Meter { id: 6, reads: ["k"], percent: 3.0, fixed: 0.1 }
  first = Meter { id: 1, reads: ["x"], percent: 1.0, fixed: 0.2 }
  match sharing {
    :apart => [first, Meter { id: 2, reads: ["y"], percent: 2.0, fixed: 0.3 }, last]
    :y_and_k => [first, Meter { ..last, reads: ["y", "k"] }]
    :all => [Meter { ..last, reads: ["x", "y", "k"] }]
  }
}

fn on_meters(lab: Experiment, meters: [Meter]) -> Experiment {
  var stated = copy lab
  for meter in meters {
    stated = with_accuracy(stated, meter.reads[0], meter.percent, meter.fixed)
  }

  stated
}

fn as_misread(rows: [Taken], meter: Meter, scale: F64, shift: F64) -> List<Taken> {
  rows.map(row => Taken {
    ..row,
    x: if meter.reads.has("x") { row.x * scale + shift } else { row.x },
    y: if meter.reads.has("y") { row.y * scale + shift } else { row.y },
  })
}

// The answer if one meter scaled and shifted everything that it read.
fn misread(
  rows: [Taken],
  weights: [F64],
  graph: Graph,
  meter: Meter,
  scale: F64,
  shift: F64,
) -> F64 {
  moved = as_misread(rows, meter, scale, shift)
  answer(moved, weights, if meter.reads.has("k") { 2.5 * scale + shift } else { 2.5 }, graph)
}

test "an instrument's accuracy does what scaling and shifting all of its values would" (
  seed: u32,
  sharing: Sharing,
  is_weighted: Bool,
  is_through_origin: Bool,
) {
  var lab = empty_lab()
  rows = fill_shared(edit lab, seed, sharing)
  for (x, y) in [(1, 2), (1, 3), (5, 4), (4, 3)] {
    lab.graph = Graph { x, y, is_weighted, is_through_origin }
    (before, given) = (answer_of(lab), answer_of(on_meters(lab, meters_for(sharing))))
    weights = weights_of(rows, lab.graph)
    var total = before.quantity.uncertainty()
    for meter in meters_for(sharing) {
      by_scale = rate_of(step => misread(rows, weights, lab.graph, meter, 1.0 + step, 0.0))
      by_shift = rate_of(step => misread(rows, weights, lab.graph, meter, 1.0, step))
      doubt = (by_scale * meter.percent / 100.0).hypot(by_shift * meter.fixed)
      shares = given.ranking.filter(it => it.cause == :accuracy(meter.id))
      expect shares.size == 1 and shares[0].doubt.size().is_near(doubt, 1e-7)
      total = total.hypot(doubt)
    }

    expect given.quantity.uncertainty().is_near(total, 1e-7)
  }
}

// All that an accuracy has no part in.
fn figures_of(lab: Experiment) -> List<F64> {
  (found, given) = (analyze(lab), answer_of(lab))
  fitted = found.fit else panic("there's a line")
  cells = found.sheet.rows.flat_map(row => row.values())
  cells.map(cell => if cell is :known(it) { it.value } else { -1.0 })
    + [fitted.slope.value, fitted.intercept.value, fitted.residual_variance, given.quantity.value]
    + fitted.dots.map(dot => dot.weight)
    + fitted.rows.map(row => given.quantity.terms.get(:line(row))?.effect() else 0.0)
    + found.strays.flat_map(stray => [F64(stray.row), stray.gap, stray.expected])
    + found.odd_cells.flat_map(odd => [F64(odd.repeat.row else -1), odd.repeat.reading.value])
}

test "stating an accuracy moves no value, line or mark by a single bit" (
  seed: u32,
  sharing: Sharing,
  is_weighted: Bool,
  is_through_origin: Bool,
) {
  var lab = empty_lab()
  _ = fill_shared(edit lab, seed, sharing)
  for (x, y) in [(1, 2), (1, 3), (5, 4), (4, 3)] {
    lab.graph = Graph { x, y, is_weighted, is_through_origin }
    expect figures_of(on_meters(lab, meters_for(sharing))) == figures_of(lab)
  }
}

fn mean_of(rows: [Taken], k: F64, column: Int) -> F64 {
  rows.sum(row => plotted(row, k, column)) / F64(rows.size)
}

// The mean if one meter scaled and shifted everything that it read.
fn misread_mean(rows: [Taken], column: Int, meter: Meter, scale: F64, shift: F64) -> F64 {
  k = if meter.reads.has("k") { 2.5 * scale + shift } else { 2.5 }
  mean_of(as_misread(rows, meter, scale, shift), k, column)
}

// Returns the mean's variance from the rows' own readings, and s² / n.
fn variances_of(rows: [Taken], column: Int) -> (F64, F64) {
  n = F64(rows.size)
  own = rows.sum(row => {
    by_x = rate_of(step => plotted(Taken { ..row, x: row.x + step }, 2.5, column))
    by_y = rate_of(step => plotted(Taken { ..row, y: row.y + step }, 2.5, column))
    (by_x * row.x_doubt / n).powi(2) + (by_y * row.y_doubt / n).powi(2)
  })

  squares = rows.sum(row => (plotted(row, 2.5, column) - mean_of(rows, 2.5, column)).powi(2))
  (own, squares / (n - 1.0) / n)
}

test "a mean and its uncertainty are those of a plain model" (
  seed: u32,
  sharing: Sharing,
  are_rows_alike: Bool,
) {
  var lab = empty_lab()
  var rows = fill_shared(edit lab, seed, sharing)

  // Two rows whose repeats are far apart agree better than their readings explain.
  if are_rows_alike {
    for row in 2..lab.rows.size { lab.set_excluded(row, true) }
    for row in 0..2 { lab.set_cell(2, row, "{row - 10} {row + 14}") }
    rows = List.filled_by(2, row => Taken {
      ..rows[row],
      y: 2.0 + F64(row),
      y_doubt: F64(0.03).hypot(12.0),
    })
  }

  for (symbol, column) in [("y", 2), ("c", 3), ("b", 4), ("a", 5)] {
    lab.goal.formula = "mean({symbol})"
    given = answer_of(on_meters(lab, meters_for(sharing)))
    expect given.means[0].values.size == rows.size
    expect given.quantity.value.is_near(mean_of(rows, 2.5, column), 1e-11)

    (own, seen) = variances_of(rows, column)
    expect (seen < own) == are_rows_alike
    expect given.ranking.any(share => share.cause == :between_rows) != are_rows_alike

    by_k = rate_of(step => mean_of(rows, 2.5 + step, column))
    var total = max(own, seen).sqrt().hypot(by_k * if sharing == :apart { 0.05 } else { 0.03 })
    for meter in meters_for(sharing) {
      by_scale = rate_of(step => misread_mean(rows, column, meter, 1.0 + step, 0.0))
      by_shift = rate_of(step => misread_mean(rows, column, meter, 1.0, step))
      total = total.hypot(by_scale * meter.percent / 100.0).hypot(by_shift * meter.fixed)
    }

    expect given.quantity.uncertainty().is_near(total, 1e-7)
  }
}

// The number that a line of the working ends with.
fn outcome_of(line: working.StepLine) -> F64 {
  last = line.sum.split_text("= ").list().last() else panic("there's a part")
  (figures, power) = last.cut_text(" × 10⁻")
  places = ["⁰", "¹", "²", "³", "⁴", "⁵", "⁶", "⁷", "⁸", "⁹"].find(power else "⁰")
  "{figures}e-{places else panic("it's not that small")}".to_float() else panic("it's a number")
}

test "every Together follows from the lines above it" (
  seed: u32,
  sharing: Sharing,
  is_uniform: Bool,
) {
  var lab = empty_lab()
  _ = fill_shared(edit lab, seed, sharing)
  lab = on_meters(lab, meters_for(sharing))
  lab.graph = Graph { x: 5, y: 4 }
  if is_uniform { lab.scale_rule = :uniform }
  steps = working.steps(lab, analyze(lab).sheet, 1)
  for step in steps + [working.answer_step(lab, answer_of(lab), 1)] {
    sizes =
      step.lines.filter(it => it.label is not ("Reading" | "Mean" | "Zero error")).map(outcome_of)
    (parts, together) = (sizes[..sizes.size - 1], sizes[sizes.size - 1])
    expect step.lines.last()?.label == "Together"

    // Each is shown to three figures.
    expect (parts.sum(size => size * size).sqrt() / together).is_near(1.0, 0.01)
    expect (step.quantity.uncertainty() / together).is_near(1.0, 0.005)
  }
}
