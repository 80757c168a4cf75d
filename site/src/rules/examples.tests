// The figures here came from a separate script, which nudges each raw reading and fits again.
import ./analysis { analyze }

fn has_answer(lab: Experiment, value: F64, uncertainty: F64) -> Bool {
  :found(answer) = analyze(lab).outcome else return false
  answer.quantity.value.is_near(value, 1e-4)
    and answer.quantity.uncertainty().is_near(uncertainty, 1e-4)
}

test "the wire has one stray row" {
  var lab = Example.wire.experiment()
  expect has_answer(lab, 191.77756, 10.94802)
  expect analyze(lab).strays.map(stray => stray.row) == [5] and analyze(lab).odd_cells.is_empty()
  lab.set_excluded(5, true)
  expect has_answer(lab, 199.66945, 7.12154)
  expect analyze(lab).strays.is_empty()
}

test "the pendulum has one odd repeat" {
  lab = Example.pendulum.experiment()
  expect has_answer(lab, 9.80954, 0.03476)
  expect analyze(lab).odd_cells.map(odd => odd.repeat.reading.text) == ["38.85"]
  expect analyze(lab).strays.is_empty()
}

test "the capacitor has nothing to take again" {
  lab = Example.capacitor.experiment()
  expect has_answer(lab, 467.28543, 6.07710)
  expect analyze(lab).strays.is_empty() and analyze(lab).odd_cells.is_empty()
}
