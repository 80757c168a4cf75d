// An instrument's stated accuracy, from its cells to the ranking.
import ./analysis { analyze }
import ./examples { Example }
import ./experiment { Experiment, Graph }
import ./fit { Fit }
import ./helpers { answer_of, constant, lab_with, reading, share, with_accuracy }
import ./rounding { plain, two_figures }
import ./verdict
import ./wording

fn shown(lab: Experiment, symbol: Str, row: Int?) -> Text {
  :known(found) = analyze(lab).sheet.cell(symbol, row) else return "no value"
  wording.amount(found, :usual)
}

fn shown_answer(lab: Experiment) -> Text { wording.amount(answer_of(lab).quantity, :usual) }

fn ranked(lab: Experiment) -> List<Text> {
  answer_of(lab).ranking.map(it => {
    "{verdict.source_name(lab, it.cause).text()} {verdict.percent(it.percent())}"
  })
}

fn line_of(lab: Experiment) -> Fit { analyze(lab).fit else panic("there's a line") }

fn chi_squared(lab: Experiment) -> Text { plain(line_of(lab).residual_variance, figures: 2) }

test "accuracy comes after the zero error, and repeats don't shrink it" {
  var lab = lab_with(
    [
      ("V", reading(0.01, zero_error: 2.0, percent: 1.0, fixed: 0.02)),
      ("R", constant(0.0, "470", percent: 5.0)),
    ],
    ["10.00", "10.00 10.00 10.00 10.00"],
  )
  expect [0, 1].map(row => shown(lab, "V", row)) == ["8.00 ± 0.08", "8.00 ± 0.08"]
  expect shown(lab, "R", none) == "470 ± 20"
  lab.scale_rule = :whole
  expect shown(lab, "V", 0) == "8.00 ± 0.08"
  lab.scale_rule = :uniform
  expect shown(lab, "V", 0) == "8.00 ± 0.05"
}

const ohms_law: List<Str> = [
  "1.00 | 10.1", "2.00 | 20.2", "3.00 | 30.4", "4.00 | 40.4",
  "5.00 | 50.5", "6.00 | 60.7", "7.00 | 70.7", "8.00 | 80.8",
]

fn resistor(rows: [Str]) -> Experiment {
  var lab = lab_with([("V", reading(0.01)), ("I", reading(0.1))], rows)
  lab.graph = Graph { x: 2, y: 1 }
  lab.goal.formula = "1000 * slope"
  lab
}

fn on_real_meters(lab: Experiment) -> Experiment {
  with_accuracy(with_accuracy(lab, "V", 0.5, 0.0), "I", 1.2, 0.0)
}

test "the ammeter's accuracy limits a resistance, however many rows there are" {
  before = resistor(ohms_law)
  expect shown_answer(before) == "99.01 ± 0.11" and chi_squared(before) == "0.5"
  expect verdict.compare(answer_of(before).quantity, 100.0)?.0 == :disagrees

  lab = on_real_meters(before)
  expect shown_answer(lab) == "99.0 ± 1.3" and chi_squared(lab) == "0.5"
  expect verdict.compare(answer_of(lab).quantity, 100.0)?.0 == :agrees
  expect ranked(lab) == ["Accuracy of I 85%", "Accuracy of V 15%", "V <1%", "I <1%"]
  expect two_figures(answer_of(lab).ranking[0].doubt.size()) == "1.2"
  expect shown_answer(on_real_meters(resistor(ohms_law + ohms_law))) == "99.0 ± 1.3"
}

test "a fixed ± is in the intercept, and not in the slope" {
  before = resistor(ohms_law)
  lab = with_accuracy(before, "V", 0.0, 0.05)
  expect shown_answer(lab) == "99.01 ± 0.11" and ranked(lab) == ranked(before)
  doubts = [before, lab].map(it => plain(line_of(it).intercept.uncertainty(), figures: 1))
  expect doubts == ["0.005", "0.05"]
}

test "accuracy doesn't explain the wire's scatter, or its misread row" {
  before = Example.wire.experiment()
  lab = with_accuracy(before, "x", 5.0, 0.5)
  expect shown_answer(before) == "192 ± 11" and shown_answer(lab) == "192 ± 15"
  expect ranked(lab)[..2] == ["Accuracy of x 43%", "Scatter about the line 35%"]
  expect analyze(lab).strays == analyze(before).strays and chi_squared(lab) == "5.7"
}

test "a percent only shifts a logarithm's line, where a fixed ± bends it" {
  before = Example.capacitor.experiment()
  scaled = with_accuracy(before, "V", 2.0, 0.0)
  expect shown_answer(scaled) == "467 ± 6" and ranked(scaled) == ranked(before)
  shifted = with_accuracy(before, "V", 2.0, 0.1)
  expect shown_answer(shifted) == "467 ± 18" and ranked(shifted)[0] == "Accuracy of V 88%"
}

test "an instrument's two errors are one source in the ranking, apart from its division" {
  // They come to 0.3 and 0.4, and the division to 1.2.
  var lab = lab_with([("k", constant(2.4, "10", percent: 3.0, fixed: 0.4))], [])
  lab.goal.formula = "k"
  expect shown_answer(lab) == "10.0 ± 1.3" and ranked(lab) == ["k 85%", "Accuracy of k 15%"]
}

test "a 0 only loses its square root to an accuracy that makes it uncertain" {
  lab = lab_with(
    [
      ("n", reading(0.0)),
      ("k", constant(0.0, "3")),
      ("a", :formula("sqrt(n)")),
      ("b", :formula("(n * k)^0.5")),
      ("c", :formula("acos(k / k)")),
    ],
    ["0"],
  )
  for harmless in [with_accuracy(lab, "n", 2.0, 0.0), with_accuracy(lab, "k", 2.0, 1.0)] {
    expect ["a", "b", "c"].map(symbol => shown(harmless, symbol, 0)) == ["0", "0", "0"]
  }

  expect shown(with_accuracy(lab, "n", 0.0, 1.0), "a", 0) == "no value"
}

// With no division and no scatter, any noise that's left would be the whole uncertainty.
test "an accuracy that cancels in the line leaves nothing behind" (
  steps: List<u8>,
  start: u16,
  gradient: u8,
) {
  xs = ([0, 7] + steps.map(step => Int(step)) + [3]).map(step => Int(start) + step)
  rows = xs.map(x => "{x}e-1 | {x * (Int(gradient) + 1)}e-2")
  var lab = lab_with([("x", reading(0.0)), ("y", reading(0.0))], rows)
  lab.graph = Graph { x: 1, y: 2 }
  before = line_of(lab)
  for (symbol, shift) in [("x", 0.1 * before.slope.value), ("y", 0.1)] {
    shifted = line_of(with_accuracy(lab, symbol, 0.0, 0.1))
    scaled = line_of(with_accuracy(lab, symbol, 2.0, 0.0))
    expect shifted.slope.uncertainty() == before.slope.uncertainty()
    expect scaled.intercept.uncertainty() == before.intercept.uncertainty()

    // What doesn't cancel is all there, to the three figures that the working shows. Thousands of
    // rows that are close together and far from the origin don't leave a float many more.
    expect (scaled.slope.uncertainty() / before.slope.value).is_near(0.02, 1e-5)
    expect (shifted.intercept.uncertainty() / shift).is_near(1.0, 5e-4)
  }
}

test "thousands of rows that are bunched far from the origin leave no noise in the line" {
  xs = ([0, 7] + List.filled(2622, 97) + [3]).map(step => 65535 + step)
  rows = xs.map(x => "{x}e-1 | {x * 114}e-2")
  var lab = lab_with([("x", reading(0.0, fixed: 0.1)), ("y", reading(0.0))], rows)
  lab.graph = Graph { x: 1, y: 2 }
  expect line_of(lab).slope.uncertainty() == 0.0
}

fn thermometers() -> Experiment {
  lab_with(
    [
      ("B", reading(0.1, fixed: 1.0)),
      ("A", constant(0.1, "20.0", fixed: 1.0)),
      ("gap", :formula("B - A")),
      ("sum", :formula("A + B")),
      ("ratio", :formula("B / A")),
    ],
    ["25.0", "-20.0"],
  )
}

test "a shared error drops out of a difference, and counts double in a sum" {
  var lab = thermometers()
  expect ["gap", "sum"].map(symbol => shown(lab, symbol, 0)) == ["5.0 ± 1.4", "45.0 ± 1.4"]
  share(edit lab, 1, 2)
  expect ["gap", "sum"].map(symbol => shown(lab, symbol, 0)) == ["5.00 ± 0.07", "45 ± 2"]

  // A percent moves a negative value the other way.
  lab = with_accuracy(lab, "A", 2.0, 0.0)
  expect ["gap", "ratio"].map(symbol => shown(lab, symbol, 0)) == ["5.00 ± 0.12", "1.250 ± 0.004"]
  expect shown(lab, "sum", 1) == "0.00 ± 0.07"
}

test "a percent that's shared by both axes cancels in the slope" {
  var lab = lab_with(
    [("A", reading(0.01, percent: 2.0)), ("B", reading(0.01, percent: 2.0))],
    ["1.00 | 0.50", "2.00 | 1.00", "3.00 | 1.50", "4.00 | 2.00", "5.00 | 2.50"],
  )
  lab.graph = Graph { x: 1, y: 2 }
  expect shown_answer(lab) == "0.500 ± 0.014"
  share(edit lab, 2, 1)
  expect shown_answer(lab) == "0.5000 ± 0.0018" and ranked(lab) == ["B 80%", "A 20%"]
}

test "a shared accuracy is listed once, with each of its columns" {
  meter = constant(0.0, "1", fixed: 0.1)
  var lab = lab_with([("A", meter), ("B", meter), ("C", meter), ("D", meter)], [])
  lab.goal.formula = "A + B + D"
  share(edit lab, 2, 1)
  expect ranked(lab) == ["Accuracy of A and B 80%", "Accuracy of D 20%"]
  share(edit lab, 3, 2)
  expect ranked(lab) == ["Accuracy of A, B and C 80%", "Accuracy of D 20%"]
}

test "columns that share an instrument have their repeats judged apart" {
  var lab = lab_with(
    [("A", reading(0.1)), ("B", reading(0.1))],
    ["1 1 | 1 3", "2 2 | 2 4", "3 3 | 3 5", "4 6 | 4 6"],
  )
  share(edit lab, 2, 1)
  expect analyze(lab).odd_cells.map(odd => (odd.repeat.column.symbol, odd.repeat.row))
    == [("A", some(3))]
}
