// The pieces that the table and the constants share.
import ../bench
import ../rules/experiment { Column }
import ../rules/wording

// What follows an underscore is a subscript.
pub view Symbol(name: Str) {
  (base, subscript) = name.cut('_')

  <var>
    {base} if subscript is some(lowered) { <sub>{lowered}</sub> }
  </var>
}

pub view ColumnHeading(column: Column) {
  <div class="column-heading">
    <span class="column-name">
      <Symbol name={column.symbol}/>
      if not column.unit.is_empty() { <span class="unit">" ({column.unit})"</span> }
      <span class="column-label">" {column.label}"</span>
    </span>
    <small>
      if column.kind is :formula(text) { "= {text}" } else { {wording.instrument_note(column)} }
    </small>
    if bench.found.sheet.plan.faults.get(column.symbol) is some(fault) {
      <small class="mistake">{fault}</small>
    }
  </div>
}

// A cell's value after the zero error is taken off or the formula is worked out.
pub view CellValue(column: Column, row: Int?) {
  match bench.found.sheet.cell(column.symbol, row) {
    :known(quantity) => <span class="amount">{wording.amount(quantity, bench.book.figures)}</span>
    :wrong(message) => <span class="mistake">{message}</span>
    :missing => {}
  }
}

pub fn field_id(column: Int, row: Int?) -> Text { "cell-{column}-{row else 0}" }

pub fn enter(column: Int, row: Int?, text: Str) {
  bench.change(lab => lab.set_cell(column, row, text.trim()))
}

// What's typed is kept at Enter or on leaving the field, so that half a number is never plotted.
pub view ReadingField(column: Column, row: Int?, ...input) {
  <input
    id="cell-{column.id}-{row else 0}"
    class="reading"
    aria-label={
      if row is some(at) {
        "{column.symbol} in row {at + 1}"
      } else {
        "Readings of {column.symbol}"
      }
    }
    aria-invalid={bench.found.sheet.cell(column.symbol, row) is :wrong(_)}
    autocomplete="off"
    enterkeyhint="next"
    spellcheck="false"
    value={bench.lab.cell(column, row)}
    on.change={enter(column.id, row, value)}
    ...
  />
}
