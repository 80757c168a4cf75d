// The pieces that the table and the constants share.
import icons { Icon }
import ../bench
import ../rules/degrees
import ../rules/experiment { Column }
import ../rules/wording
import ./column_dialog
import ./math { Symbol }

// Pressing it opens the column's dialog.
pub view ColumnHeading(column: Column) {
  <button
    class="plain column-heading"
    aria-label="Change {column.symbol}"
    on.click={column_dialog.edit_column(column.id)}
  >
    <span class="column-name">
      <Symbol name={column.symbol}/>
      if not column.unit.is_empty() { " ({column.unit})" }
      <Icon name={icons.pencil}/>
    </span>
    if not column.label.is_empty() { <span class="column-label">{column.label}</span> }
    if column.kind is :formula(text) { <small>"= {text}"</small> }
    for note in wording.instrument_notes(bench.lab, column) { <small>{note}</small> }
    if caution(column) is some(message) { <small class="mistake">{message}</small> }
  </button>
}

fn caution(column: Column) -> Text? {
  :formula(text) = column.kind else return none
  if bench.found.sheet.plan.faults.get(column.symbol) is some(fault) { return fault }
  degrees.warning(text, bench.lab.columns)
}

// A cell's value after the zero error is taken off or the formula is worked out.
pub view CellValue(column: Column, row: Int?) {
  match bench.found.sheet.cell(column.symbol, row) {
    :known(quantity) => <span class="amount">{wording.amount(quantity, bench.book.figures)}</span>
    :wrong(message) => <span class="mistake">{message}</span>
    :missing => {}
  }
}

pub fn field_id(column: Int, row: Int?) -> HtmlName { "cell-{column}-{row else 0}" }

pub view ReadingField(column: Column, row: Int?, ...input) {
  text = bench.draft_in(:cell(column.id, row)) else bench.lab.cell(column, row)
  is_odd =
    bench.found.odd_cells.any(odd => odd.repeat.column.id == column.id and odd.repeat.row == row)

  // A field cuts off what it has no room for, so paper gets text that can break between repeats.
  <span class="printed-reading" class.marked={is_odd}>{text.replace(";", "; ")}</span>
  <input
    id={field_id(column.id, row)}
    class="reading screen-only"
    class.odd={is_odd}
    aria-label={
      if row is some(at) {
        "{column.symbol} in row {at + 1}"
      } else {
        "Readings of {column.symbol}"
      }
    }
    aria-invalid={bench.found.sheet.cell(column.symbol, row) is :wrong(_)}
    autocomplete="off"
    enterkeyhint="next"
    spellcheck="false"
    value={text}
    on.input={bench.type_in(:cell(column.id, row), value)}
    on.keydown={if event.key is "Enter" | "Tab" { bench.keep_draft() }}
    ...
  />
}
