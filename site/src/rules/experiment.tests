const ruler = Instrument { division: 0.1 }

fn speed_trial() -> Experiment {
  var trial = Experiment("Speed")
  trial.put_column(Column { id: 1, symbol: "s", kind: :constant(ruler, "100") })
  trial.put_column(Column { id: 2, symbol: "t", kind: :reading(ruler) })
  trial.put_column(Column { id: 3, symbol: "v", kind: :formula("s / t") })
  trial
}

test "a symbol has to be new, and usable in a formula" {
  var trial = speed_trial()
  for symbol in ["", "t", "slope", "sin", "2x", "a b"] {
    expect trial.put_column(Column { id: 4, symbol, kind: :reading(ruler) }) fails Mistake { .. }
  }

  expect trial == speed_trial()
}

test "formulas follow a change of symbol" {
  var trial = speed_trial()
  trial.goal.formula = "slope * s"
  trial.put_column(Column { ..trial.columns[0], symbol: "d" })
  expect trial.columns[2].kind == :formula("d / t")
  expect trial.goal.formula == "slope * d"
}

test "typing past the last row adds rows, unless nothing was typed" {
  var trial = speed_trial()
  trial.set_cell(2, 0, "")
  expect trial.rows.is_empty()
  trial.set_cell(2, 1, "4.5")
  expect [0, 1, 2].map(row => trial.cell(trial.columns[1], row)) == ["", "4.5", ""]
  trial.set_cell(1, none, "99")
  expect trial.cell(trial.columns[0], 1) == "99"
}

test "a removed column leaves nothing for the next one to inherit" {
  var trial = speed_trial()
  trial.set_cell(2, 0, "4.5")
  trial.graph = Graph { x: 2, y: 3 }
  trial.remove_column(3)
  trial.remove_column(2)
  trial.put_column(Column { id: trial.unused_id(), symbol: "u", kind: :reading(ruler) })
  expect trial.cell(trial.columns[1], 0) == ""
  expect trial.graph == Graph {}
}
