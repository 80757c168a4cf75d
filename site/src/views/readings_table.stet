// The table of readings, which always ends with a blank row to type in.
import fields
import icons { Icon }
import extra/data_table { Query }
import ../bench
import ../rules/experiment { Column }
import ./cells { ColumnHeading }
import ./entry { Entry }

data TableRow { number: Int }
TableRow is fields.Fields

live columns = bench.lab.columns.filter(it => not bench.found.sheet.plan.shared.has(it.symbol))

fn column_for(field: Str) -> Column? { @columns.first_where(column => "{column.id}" == field) }

pub view ReadingsTable() {
  live rows = List.filled_by(bench.lab.rows.size + 1, at => TableRow { number: at + 1 })
  live layout = [data_table.column("number", "Row", sortable: false, width: 48)]
    + @columns.map(it => data_table.column("{it.id}", it.symbol, has_data: false))
    + [data_table.actions_column("Use", width: 64)]
  live table =
    data_table.table(@rows, row => "{row.number}", @layout, Query { page_size: @rows.size })

  <data_table.Table table={@table} label="Readings" cards={false} class="readings pin-first">
    view header(_, heading) {
      if column_for(heading.field) is some(column) {
        <th scope="col"><ColumnHeading column={column}/></th>
      } else {
        <th scope="col" class="plain-heading">{heading.label}</th>
      }
    }
    view cell(row, field) {
      if column_for(field) is some(column) {
        <Entry column={column} row={row.number - 1}/>
      } else if field == "number" {
        <RowNumber row={row.number - 1}/>
      } else {
        <RowControls row={row.number - 1}/>
      }
    }
  </data_table.Table>
}

// The style sheet colors the whole row by its number's class.
view RowNumber(row: Int) {
  standing = bench.found.standing(bench.lab, row)

  <span class="row-number {standing.name}" class.chosen={bench.worked_row == row}>
    "{row + 1}"
    if standing == :suspect {
      <span role="img" aria-label="Worth taking again" data-tip="Worth taking again">
        <Icon name={icons.triangle_alert}/>
      </span>
    }
  </span>
}

view RowControls(row: Int) {
  entry = bench.lab.rows.get(row) else return

  <div class="row-controls">
    <input
      type="checkbox"
      data-tip="Use in the fit"
      aria-label="Use row {row + 1} in the fit"
      checked={not entry.is_excluded}
      on.change={bench.change(lab => lab.set_excluded(row, not checked))}
    />
    <button
      class="ghost icon small"
      aria-label="Delete row {row + 1}"
      on.click={delete_row(row, event)}
    >
      <Icon name={icons.trash_2}/>
    </button>
  </div>
}

// The next row slides under the pointer, where a double click would delete it too.
fn delete_row(row: Int, click: PointerEvent) {
  if click.click_count > 1 { return }

  bench.change(lab => lab.remove_row(row))
  bench.offer_undo("Deleted row {row + 1}.")
}
