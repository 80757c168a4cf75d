// What a worksheet has to hold, for claims to compare the code with. None of this runs.
import ./borrowing { Loan }
import ./calculus
import ./experiment { Column, Experiment }
import ./formula { Formula }
import ./quantity { Source }
import ./readings { Instrument, ScaleRule }
import ./worksheet { Cell, Cells, Definition }

// Each cell is what its column says: one measurement of its own, or its formula of the row's other
// cells. So a reading that arrives by several columns is still one measurement.
pub spec fn is_worked_out(cells: Cells, lab: Experiment, row: Int?) -> Bool {
  every column in lab.columns {
    if column.kind is :formula(text) {
      if cells.get(column.symbol) is some(cell) {
        formula.parse(text) returns parsed
          and has_no_mean(parsed)
          and is_calculated(cell, parsed, cells)
      }
    } else {
      cells.get(column.symbol) is some(cell) and is_measured(cell, lab, column, row)
    }
  }
}

spec fn has_no_mean(parsed: Formula) -> Bool {
  every name: Text { not calculus.averages(parsed, name) }
}

// A formula's cell is only left blank if one that it needs has no value.
pub spec fn is_calculated(cell: Cell, parsed: Formula, cells: Cells) -> Bool {
  match cell {
    :known(value) => calculus.follows(value, parsed, cells)
    :missing => any name: Text {
      calculus.mentions(parsed, name) and cells.get(name) is not some(:known(_))
    }
    :wrong(_) => true
  }
}

// A constant is the same measurement in every row, and a reading is its own row's. An instrument's
// errors are the same two in every row and column that it reads. Only a row's cell can borrow.
pub spec fn is_measured(cell: Cell, lab: Experiment, column: Column, row: Int?) -> Bool {
  read_on = column.read_on else column.id
  match column.kind {
    :constant(instrument, typed) =>
      is_read_from(cell, typed, instrument, read_on, lab.scale_rule, none, :constant(column.id))
    :reading(instrument) => {
      at = row else return cell is :missing
      typed = lab.rows.get(at)?.cells.get(column.id) else ""
      loan = borrowing.loan_for(lab, column)
      is_read_from(cell, typed, instrument, read_on, lab.scale_rule, loan, :reading(column.id, at))
    }
    :formula(_) => false
  }
}

// However odd its readings are, a cell that has one in use has a value, short of overflow.
spec fn is_read_from(
  cell: Cell,
  typed: Str,
  instrument: Instrument,
  read_on: Int,
  rule: ScaleRule,
  loan: Loan?,
  source: Source,
) -> Bool {
  repeats = readings.parse(readings.on_one_line(typed)) catch _ { return cell is :wrong(_) }
  made = readings.measure(repeats, instrument, rule, loan) else return cell is :missing
  value = quantity.measured(made.value, source, made.doubt)
    .with_accuracy(read_on, :percent, as_stated(instrument.percent / 100.0, rule))
    .with_accuracy(read_on, :fixed, as_stated(instrument.fixed, rule))
  if value.is_finite() { identical(cell, :known(value)) } else { cell is :wrong(_) }
}

spec fn as_stated(accuracy: F64, rule: ScaleRule) -> F64 {
  match rule {
    :half | :whole => accuracy
    :uniform => accuracy / F64(3.0).sqrt()
  }
}

spec fn is_definition_of(definition: Definition, column: Column) -> Bool {
  column.symbol == definition.symbol
    and column.kind is :formula(text)
    and formula.parse(text) returns parsed
    and identical(parsed, definition.formula)
    and has_no_mean(parsed)
}

pub spec fn are_definitions_of(definitions: [Definition], columns: [Column]) -> Bool {
  every definition in definitions {
    any column in columns { is_definition_of(definition, column) }
  }
}

// No definition needs its own value, or a later one's.
pub spec fn are_in_order(definitions: [Definition]) -> Bool {
  every i, definition in definitions {
    every j in i..definitions.size {
      not calculus.mentions(definition.formula, definitions[j].symbol)
    }
  }
}

pub spec fn is_done(definition: Definition, cells: Cells) -> Bool {
  cells.get(definition.symbol) is some(cell) and is_calculated(cell, definition.formula, cells)
}

pub proof fn stays_calculated(cell: Cell, parsed: Formula, before: Cells, after: Cells) {
  require is_calculated(cell, parsed, before)
  require every name: Text {
    if calculus.mentions(parsed, name) { identical(before.get(name), after.get(name)) }
  }

  claim is_calculated(cell, parsed, after)

  calculus.ignores_other_cells(parsed, before, after)
}
