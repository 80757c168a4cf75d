// Builds experiments for the tests, and reads what they come to.
import ./analysis { analyze }
import ./answer { Answer }
import ./experiment { Column, Experiment, Kind }
import ./fit { Point }
import ./quantity { Quantity }
import ./readings { Instrument }
import ./worksheet { Cell }

pub fn reading(division: F64, zero_error: F64 = 0.0, percent: F64 = 0.0, fixed: F64 = 0.0) -> Kind {
  :reading(Instrument { division, zero_error, percent, fixed })
}

pub fn constant(division: F64, cell: Str, percent: F64 = 0.0, fixed: F64 = 0.0) -> Kind {
  :constant(Instrument { division, percent, fixed }, cell)
}

// The columns' ids count from 1. Each row has its cells with "|" between them, for the first
// columns.
pub fn lab_with(columns: List<(Text, Kind)>, rows: [Str]) -> Experiment {
  var lab = Experiment("Test")
  for (symbol, kind) in columns {
    lab.put_column(Column { id: lab.unused_id(), symbol, kind }) catch _ { panic("bad symbol") }
  }

  for row, line in rows {
    for at, cell in line.split('|').list() { lab.set_cell(at + 1, row, cell.trim()) }
  }

  lab
}

pub fn with_accuracy(lab: Experiment, symbol: Str, percent: F64, fixed: F64) -> Experiment {
  column = lab.columns.first_where(it => it.symbol == symbol) else panic("there's such a column")
  kind: Kind = match column.kind {
    :reading(instrument) => :reading(Instrument { ..instrument, percent, fixed })
    :constant(instrument, cell) => :constant(Instrument { ..instrument, percent, fixed }, cell)
    :formula(_) => panic("a formula has no instrument")
  }

  var changed = copy lab
  changed.put_column(Column { ..column, kind }) catch _ { panic("its symbol is its own") }
  changed
}

// Has one column read on another's instrument, which takes the first one's settings.
pub fn share(edit lab: Experiment, id: Int, other_id: Int) {
  (some(column), some(other)) = (lab.column(id), lab.column(other_id)) else panic("no such column")
  lab.put_column(Column { ..column, read_on: other.instrument_id() }) catch _ {
    panic("bad symbol")
  }
}

// Each y has this uncertainty, and each x has none.
pub fn points_at(pairs: [(F64, F64)], scale: F64) -> List<Point> {
  List.filled_by(pairs.size, row => Point {
    row,
    x: quantity.exact(pairs[row].0),
    y: quantity.measured(pairs[row].1, :reading(2, row), quantity.Doubt { scale }),
  })
}

pub fn answer_of(lab: Experiment) -> Answer {
  :found(answer) = analyze(lab).outcome else panic("there's an answer")
  answer
}

pub fn known(cell: Cell) -> Quantity {
  :known(found) = cell else panic("the cell has a value")
  found
}

pub fn is_about(found: Quantity, value: F64, uncertainty: F64, tolerance: F64) -> Bool {
  found.value.is_near(value, tolerance) and found.uncertainty().is_near(uncertainty, tolerance)
}

// The derivative of f at 0, by a nudge to each side. The plain models have no calculus.
pub fn rate_of(f: fn(F64) -> F64) -> F64 { (f(1e-5) - f(-1e-5)) / 2e-5 }
