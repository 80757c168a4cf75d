// The figures here came from a separate script, which nudges each raw reading and fits again.
import ./analysis { analyze }
import ./helpers { answer_of, is_about }

const tolerance = 1e-4

test "the wire has one stray row" {
  var lab = Example.wire.experiment()
  expect is_about(answer_of(lab).quantity, 191.77756, 10.94802, tolerance)
  expect analyze(lab).strays.map(stray => stray.row) == [5] and analyze(lab).odd_cells.is_empty()
  lab.set_excluded(5, true)
  expect is_about(answer_of(lab).quantity, 199.66945, 7.12154, tolerance)
  expect analyze(lab).strays.is_empty()
}

test "the pendulum has one odd repeat" {
  lab = Example.pendulum.experiment()
  expect is_about(answer_of(lab).quantity, 9.80954, 0.03476, tolerance)
  expect analyze(lab).odd_cells.map(odd => odd.repeat.reading.text) == ["38.85"]
  expect analyze(lab).strays.is_empty()
}

test "the capacitor has nothing to take again" {
  lab = Example.capacitor.experiment()
  expect is_about(answer_of(lab).quantity, 467.28543, 6.07710, tolerance)
  expect analyze(lab).strays.is_empty() and analyze(lab).odd_cells.is_empty()
}
