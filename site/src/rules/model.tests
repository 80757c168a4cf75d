// Compares a whole experiment with a plain model, which knows no derivatives. It finds what each
// measurement does to the answer by nudging it and starting again.
import random
import ./analysis { analyze }
import ./experiment { Experiment, Graph }
import ./helpers { constant, lab_with, reading }

// Each reading reaches the later columns by several routes, and k is in the goal as well. The
// formulas are listed out of order.
fn empty_lab() -> Experiment {
  var lab = lab_with(
    [
      ("x", reading(0.02, zero_error: 0.5)),
      ("y", reading(0.06)),
      ("c", :formula("a * y + b / sqrt(x)")),
      ("b", :formula("a + x^2 / k")),
      ("a", :formula("x * y / (x + k)")),
      ("k", constant(0.1, "2.5")),
    ],
    [],
  )

  lab.goal.formula = "slope * k + intercept / (slope + k)"
  lab
}

// The means of a row's readings, and their uncertainties.
data Taken { x: F64, y: F64, x_doubt: F64 = 0.01, y_doubt: F64 }

fn plotted(row: Taken, k: F64, column: Int?) -> F64 {
  (x, y) = (row.x, row.y)
  a = x * y / (x + k)
  b = a + x * x / k
  [x, y, a * y + b / x.sqrt(), b, a][(column else panic("two columns are plotted")) - 1]
}

// Returns the slope and the intercept, by the normal equations.
fn solve(rows: [Taken], weights: [F64], k: F64, graph: Graph) -> (F64, F64) {
  var w = 0.0, x = 0.0, y = 0.0, xx = 0.0, xy = 0.0
  for at, row in rows {
    (weight, across, up) = (weights[at], plotted(row, k, graph.x), plotted(row, k, graph.y))
    (w, x, y) = (w + weight, x + weight * across, y + weight * up)
    (xx, xy) = (xx + weight * across * across, xy + weight * across * up)
  }

  if graph.is_through_origin { return (xy / xx, 0.0) }
  slope = (w * xy - x * y) / (w * xx - x * x)
  (slope, (y - slope * x) / w)
}

fn answer(rows: [Taken], weights: [F64], k: F64, graph: Graph) -> F64 {
  (slope, intercept) = solve(rows, weights, k, graph)
  slope * k + intercept / (slope + k)
}

fn rate_of(f: fn(F64) -> F64) -> F64 { (f(1e-5) - f(-1e-5)) / 2e-5 }

fn height(row: Taken, slope: F64, graph: Graph) -> F64 {
  plotted(row, 2.5, graph.y) - slope * plotted(row, 2.5, graph.x)
}

// A row's weight comes from how far its own readings could move it off the line.
fn weights_of(rows: [Taken], graph: Graph) -> List<F64> {
  var weights = List.filled(rows.size, 1.0)
  for _ in 0..if graph.is_weighted { 6 } else { 0 } {
    slope = solve(rows, weights, 2.5, graph).0
    weights = rows.map(row => {
      by_x = rate_of(step => height(Taken { ..row, x: row.x + step }, slope, graph))
      by_y = rate_of(step => height(Taken { ..row, y: row.y + step }, slope, graph))
      1.0 / ((by_x * row.x_doubt).powi(2) + (by_y * row.y_doubt).powi(2))
    })
  }

  weights
}

fn with_row(rows: [Taken], at: Int, row: Taken) -> List<Taken> {
  rows[..at] + [row] + rows[at + 1..]
}

// Returns the answer's uncertainty from x, from y and from k.
fn doubts_of(rows: [Taken], weights: [F64], graph: Graph) -> List<F64> {
  var from_x = 0.0, from_y = 0.0
  for at, row in rows {
    by_x = rate_of(
      step => answer(with_row(rows, at, Taken { ..row, x: row.x + step }), weights, 2.5, graph)
    )
    by_y = rate_of(
      step => answer(with_row(rows, at, Taken { ..row, y: row.y + step }), weights, 2.5, graph)
    )
    from_x += (by_x * row.x_doubt).powi(2)
    from_y += (by_y * row.y_doubt).powi(2)
  }

  [
    from_x.sqrt(),
    from_y.sqrt(),
    0.05 * rate_of(step => answer(rows, weights, 2.5 + step, graph)).abs(),
  ]
}

// Fills the table, with a misread row, a misread repeat, and some rows and repeats that are blank
// or excluded. Returns the rows that should count.
fn fill(edit lab: Experiment, seed: u32) -> List<Taken> {
  var rng = random.new(seed), counted = List<Taken>()
  for row in 0..6 + rng.below(6) {
    x = F64(row + 1) + rng.float() / 2.0
    first = 2.0 * x + rng.float() / 10.0 + if row == 2 { 1.5 } else { 0.0 }
    second = first + rng.float() / 10.0 + if row == 3 { 2.0 } else { 0.0 }
    (is_blank, is_excluded) = (row > 4 and rng.below(4) == 0, row > 4 and rng.below(4) == 0)
    lab.set_cell(1, row, "{x + 0.5}")
    lab.set_cell(
      2,
      row,
      if is_blank { "[7]" } else { "{first} {["", "[99]"][rng.below(2)]} {second}" },
    )
    lab.set_excluded(row, is_excluded)
    if is_blank or is_excluded { continue }
    counted.push(Taken {
      x,
      y: (first + second) / 2.0,
      y_doubt: F64(0.03).hypot((first - second) / 2.0),
    })
  }

  counted
}

test "the answer and its sources of error are those of a plain model" (
  seed: u32,
  is_weighted: Bool,
  is_through_origin: Bool,
) {
  var lab = empty_lab()
  rows = fill(edit lab, seed)
  for (x, y) in [(1, 2), (1, 3), (5, 4), (4, 3)] {
    lab.graph = Graph { x, y, is_weighted, is_through_origin }
    found = analyze(lab)
    expect found.odd_cells.any(odd => odd.repeat.row == 3)
    expect found.fit?.rows.size == rows.size and found.fit?.is_weighted == is_weighted

    :found(given) = found.outcome else panic("there's an answer")
    weights = weights_of(rows, lab.graph)
    wanted = answer(rows, weights, 2.5, lab.graph)
    expect given.quantity.value.is_near(wanted, if is_weighted { 1e-7 } else { 1e-12 })
    for at, doubt in doubts_of(rows, weights, lab.graph) {
      shares = given.ranking.filter(share => share.column() == [1, 2, 6][at])

      // A source isn't listed if its share of the variance is under half a billionth.
      expect shares.size == 1 or doubt < 3e-5 * given.quantity.uncertainty()
      expect shares.all(share => share.doubt.size().is_near(doubt, 1e-7))
    }
  }
}
