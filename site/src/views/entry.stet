// One cell of the table, with the keys that move among the cells and a spreadsheet's paste.
import extra/data_table/clipboard_text
import widgets/shortcuts
import widgets/toasts
import ../bench
import ../rules/experiment { Column }
import ../rules/pasting
import ./cells { CellValue, ReadingField }

// A column's fields are all as wide as its longest entry.
live widths = Map.of(bench.lab.columns, column => {
  longest = bench.lab.rows.map(row => row.cells.get(column.id)?.char_count() else 0).max() else 0
  (column.id, longest + 3)
})

pub view Entry(column: Column, row: Int) {
  <div class="entry">
    if column.kind is :reading(_) {
      <ReadingField
        column={column}
        row={row}
        style.min-width="{max(@widths.get(column.id) else 0, 8)}ch"
        on.focus={bench.choose_row(row)}
        on.keydown={press(column.id, row, event)}
        on.paste={paste(column.id, row, event)}
      />
    }
    <CellValue column={column} row={row}/>
  </div>
}

// The browser's own Undo knows nothing of what has been kept, so a cell uses the page's.
fn press(id: Int, row: Int, event: KeyEvent) {
  if shortcuts.keys_of(event) is not some("mod+z" | "mod+shift+z") { return move(id, row, event) }

  event.prevent_default()
  if event.shift { bench.redo() } else { bench.undo() }
}

// Enter goes along a row and then on to the next, which is the order that readings are taken in.
fn move(id: Int, row: Int, event: KeyEvent) {
  ids = bench.lab.reading_ids()
  at = ids.find(id) else return
  (next_id, next_row) = match event.key {
    "Enter" if at + 1 < ids.size => (ids[at + 1], row)
    "Enter" => (ids[0], row + 1)
    "ArrowDown" => (id, row + 1)
    "ArrowUp" => (id, row - 1)
    else => return
  }

  // The row below may only come to be once this entry is kept.
  event.prevent_default()
  bench.keep_draft()
  if 0 <= next_row <= bench.lab.rows.size { Window.focus(cells.field_id(next_id, next_row)) }
}

// A spreadsheet ends even a single cell with a line break. Any other break starts a row, though
// that may be blank.
fn paste(id: Int, row: Int, event: TextEvent) {
  if not (event.text.has('\t') or event.text.trim_suffix("\n").has('\n')) { return }

  event.prevent_default()
  block = clipboard_text.read(event.text)
  bench.change(lab => pasting.paste(edit lab, id, row, block)) catch mistake {
    toasts.show(mistake.message, kind: :warning)
  }
}
