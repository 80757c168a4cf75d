// A column as it's typed into its form, where any part may still be wrong.
import ./experiment { Column, Experiment, Kind }
import ./quantity { AccuracyPart }
import ./readings { Instrument, Mistake }
import ./worksheet

pub table Sort | noun: Str {
  reading      | "column of readings"
  constant     | "single measurement"
  formula      | "formula"
}

// A new column has no `id` until it's saved, since Undo may bring back another meanwhile.
// `same_as` is the id of a column whose instrument it shares, or is to share.
pub data ColumnForm {
  id: Int? = none,
  sort: Sort,
  symbol: Text = "",
  label: Text = "",
  unit: Text = "",
  division: Text = "",
  zero_error: Text = "",
  percent: Text = "",
  fixed: Text = "",
  same_as: Int? = none,
  cell: Text = "",
  formula: Text = "",
}

pub fn ColumnForm.of(lab: Experiment, column: Column) -> ColumnForm {
  var form = ColumnForm {
    id: column.id,
    sort: :reading,
    symbol: column.symbol,
    label: column.label,
    unit: column.unit,
    same_as: lab.sharing_with(column).first()?.id,
  }

  if column.instrument() is some(instrument) {
    form.division = instrument.division.without_exponent()
    form.zero_error = instrument.zero_error.without_exponent()
    form.percent = instrument.percent.without_exponent()
    form.fixed = instrument.fixed.without_exponent()
  }

  match column.kind {
    :reading(_) => form
    :constant(_, _) => ColumnForm { ..form, sort: :constant, cell: lab.cell(column, none) }
    :formula(text) => ColumnForm { ..form, sort: :formula, formula: text }
  }
}

// The column whose instrument this one is to join, unless they share it already.
pub fn ColumnForm.joining(self, lab: Experiment) -> Column? {
  other = try lab.column(@same_as)
  if lab.column(@id)?.shares_with(other) == true { none } else { other }
}

// Adds the column or changes it. After a mistake, the experiment is as it was.
pub fn ColumnForm.save(self, edit lab: Experiment) fails Mistake {
  claim if fails { identical(lab, old lab) }

  // Adding a column changes no other, and no reading.
  claim if succeeds and @id is none {
    lab.columns.size == old lab.columns.size + 1
      and identical(lab.columns[..lab.columns.size - 1], old lab.columns)
      and identical(lab.rows, old lab.rows)
  }

  // Only the column that's being changed moves to another instrument.
  spec saved_id = @id else (old lab).unused_id()
  claim every at, before in old lab.columns {
    before.id == saved_id
      or (at < lab.columns.size and lab.columns[at].instrument_id() == before.instrument_id())
  }

  // It then shares with the column that was chosen, or else with none, whatever their settings.
  claim if succeeds and @sort != :formula {
    any saved in lab.columns {
      saved.id == saved_id
        and if @same_as is none {
          every other in lab.columns { other.id == saved_id or not other.shares_with(saved) }
        } else {
          any other in lab.columns { other.id == @same_as and other.shares_with(saved) }
        }
    }
  }

  // Another column's settings only change if it shared with this one before, and still does.
  claim every at, before in old lab.columns {
    before.id == saved_id
      or (at < lab.columns.size
        and lab.columns[at].unit == before.unit
        and identical(lab.columns[at].instrument(), before.instrument()))
      or ((old lab).column(@id)?.shares_with(before) == true
        and lab.column(@id)?.shares_with(before) == true)
  }

  id = @id else lab.unused_id()
  symbol: Text = @symbol.trim()
  var changed = copy lab
  changed.check_symbol(symbol, id)
  changed.put_column(@column(lab, id, symbol))

  if worksheet.plan_for(changed.columns).faults.get(symbol) is some(message) {
    fail Mistake { message }
  }

  lab = changed
}

fn ColumnForm.column(self, lab: Experiment, id: Int, symbol: Text) -> Column fails Mistake {
  label: Text = @label.trim()
  if @sort == :formula {
    text = @formula.trim().strip_prefix("=")?.trim() else @formula.trim()
    return Column { id, symbol, label, unit: @unit.trim(), kind: :formula(text) }
  }

  // Undo may have taken the other column away while the form was open.
  if @same_as is not none and lab.column(@same_as)?.instrument() is none {
    fail Mistake { message: "Choose its instrument again, since that column is gone." }
  }

  if @joining(lab) is some(other) and other.instrument() is some(instrument) {
    kind = @kind(instrument)
    return Column { id, symbol, label, unit: other.unit, kind, read_on: other.instrument_id() }
  }

  kind = @kind(@instrument())
  column = Column { id, symbol, label, unit: @unit.trim(), kind, read_on: lab.column(id)?.read_on }
  is_leaving = @same_as is none and not lab.sharing_with(column).is_empty()
  if is_leaving { Column { ..column, read_on: lab.unused_id() } } else { column }
}

fn ColumnForm.kind(self, instrument: Instrument) -> Kind {
  if @sort == :constant { :constant(instrument, @cell.trim()) } else { :reading(instrument) }
}

fn ColumnForm.instrument(self) -> Instrument fails Mistake {
  // No number is rounded, and no accuracy is negative.
  claim if succeeds {
    identical(readings.parse_number(@division), some(result.division))
      and is_given(result.zero_error, @zero_error)
      and is_given(result.percent, @percent)
      and is_given(result.fixed, @fixed)
      and result.percent >= 0.0
      and result.fixed >= 0.0
  }

  division = readings.parse_number(@division) else -1.0
  if division < 0.0 {
    fail Mistake {
      message: "Give the smallest division as a number such as 0.01, or 0 for a count.",
    }
  }

  zero_error = number_or_zero(@zero_error) else fail Mistake {
    message: "Give the zero error as a number such as −0.02, or leave it blank.",
  }

  Instrument {
    division,
    zero_error,
    percent: parse_accuracy(@percent, :percent),
    fixed: parse_accuracy(@fixed, :fixed),
  }
}

spec fn is_given(number: F64, typed: Str) -> Bool {
  identical(some(number), if typed.is_blank() { some(0.0) } else { readings.parse_number(typed) })
}

fn number_or_zero(typed: Str) -> F64? {
  if typed.is_blank() { 0.0 } else { readings.parse_number(typed) }
}

fn parse_accuracy(typed: Str, part: AccuracyPart) -> F64 fails Mistake {
  if number_or_zero(typed) is some(number) and number >= 0.0 { return number }
  field = part.label.lower_ascii()
  fail Mistake {
    message: "Give the {field} as a number of 0 or more, such as 0.5, or leave it blank.",
  }
}
