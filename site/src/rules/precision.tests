// Rounding affects only what's displayed, anywhere between the readings and the answer.
import csv
import random
import ./analysis { analyze }
import ./exchange
import ./experiment { Experiment, Graph }
import ./helpers { answer_of, constant, lab_with, reading }
import ./quantity { Quantity }

// Returns the same drawn experiment, whatever `unit` its lengths y and k are multiplied by. Its
// third row is misread, and so is one repeat in its fifth and its sixth.
fn drawn(seed: u32, graph: Graph, unit: F64) -> Experiment {
  var rng = random.new(seed)
  var lab = lab_with(
    [
      ("x", reading(0.01)),
      ("y", reading(0.03 * unit, zero_error: 0.07 * unit)),
      ("k", constant(0.03 * unit, "{(2.0 + rng.float()) * unit} {(2.0 + rng.float()) * unit}")),
      ("z", :formula("y * (y + k) / (k + y) + y / 3")),
    ],
    [],
  )

  for row in 0..9 {
    var repeats = List.filled_by(2 + row % 2, _ => F64(row + 1) + rng.float() / 30.0)
    if row == 2 { repeats = repeats.map(value => value + 3.0) }
    if row is 4 | 5 { repeats[0] += 9.0 }
    lab.set_cell(1, row, "{F64(row + 1) + rng.float() / 100.0}")
    lab.set_cell(2, row, repeats.map(value => "{value * unit}").join(" "))
  }

  lab.graph = Graph { ..graph, x: 1, y: 4 }
  lab.goal.formula = "slope + intercept / 7 + k"
  lab
}

fn figures_of(quantity: Quantity) -> List<F64> { [quantity.value, quantity.uncertainty()] }

// Every length that's worked out, down to those in the marks and the ranking.
fn lengths(lab: Experiment) -> List<F64> {
  (found, answer) = (analyze(lab), answer_of(lab))
  fitted = found.fit else panic("there's a line")
  found.points.flat_map(point => figures_of(point.y))
    + [fitted.slope, fitted.intercept, answer.quantity].flat_map(figures_of)
    + found.strays.flat_map(stray => [stray.gap, stray.expected])
    + found.odd_cells.filter_map(odd => if odd.rest is :several(mean) { mean } else { none })
    + answer.ranking.flat_map(share => [share.doubt.scale, share.doubt.scatter])
}

// Doubling a float is exact, so any rounding to decimal places or figures would show here.
test "a unit that's a power of two times larger changes no bit of any result" (
  seed: u32,
  is_weighted: Bool,
  is_through_origin: Bool,
) {
  graph = Graph { is_weighted, is_through_origin }
  plain = drawn(seed, graph, 1.0)
  expect analyze(plain).odd_cells.size >= 1
  for power in [-100, -30, 1, 70] {
    scaled = drawn(seed, graph, F64(1.0).ldexp(power))
    expect lengths(scaled) == lengths(plain).map(length => length.ldexp(power))
    expect answer_of(scaled).ranking.map(share => (share.cause, share.billionths))
      == answer_of(plain).ranking.map(share => (share.cause, share.billionths))
  }
}

test "a reading reaches the answer and the CSV with every figure that was typed" (value: F64) {
  if not value.is_finite() { return }

  var lab = lab_with([("x", reading(0.0)), ("k", constant(0.0, "{value}"))], ["{value}"])
  lab.goal.formula = "k"
  expect answer_of(lab).quantity.value == value
  fields = csv.rows(exchange.to_csv(lab, analyze(lab).sheet), ',')[1]
  expect fields[3].to_float() == value and fields[6].to_float() == value
}
