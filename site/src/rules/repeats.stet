// Excludes one of a cell's repeats, or puts it back.
import ./experiment { Column, Experiment }
import ./readings { Reading }

// One repeat, by its cell and its position there. `row` is none in a constant.
pub data Repeat { column: Column, row: Int?, position: Int, reading: Reading }

// A cell that can't be read has no repeats, and is marked as a mistake instead.
pub fn in_cell(lab: Experiment, column: Column, row: Int?) -> List<Reading> {
  readings.parse(lab.cell(column, row)) catch _ { [] }
}

// The rows in which a column has a cell of its own.
pub fn rows_of(lab: Experiment, column: Column) -> List<Int?> {
  match column.kind {
    :reading(_) => List.filled_by(lab.rows.size, row => some(row))
    :constant(_, _) => [none]
    :formula(_) => []
  }
}

pub fn excluded(lab: Experiment) -> List<Repeat> {
  var found = List<Repeat>()
  for column in lab.columns {
    for row in rows_of(lab, column) {
      for position, reading in in_cell(lab, column, row) {
        if reading.is_excluded { found.push(Repeat { column, row, position, reading }) }
      }
    }
  }

  found
}

// It does nothing if the repeat has been typed over since it was found.
pub fn set_excluded(edit lab: Experiment, repeat: Repeat, is_excluded: Bool) {
  // That one repeat is excluded or put back, and the rest of its cell reads just as it did.
  claim if (old lab).column(repeat.column.id) is some(column)
      and rows_of(old lab, column).has(repeat.row) {
    before = in_cell(old lab, column, repeat.row)
    if before.get(repeat.position) == repeat.reading {
      lab.column(column.id) is some(changed)
        and identical(
          in_cell(lab, changed, repeat.row),
          readings.with_standing(before, repeat.position, is_excluded),
        )
    } else {
      identical(lab, old lab)
    }
  }

  claim experiment.keeps_other_cells(old lab, lab, repeat.column.id, repeat.row)

  column = lab.column(repeat.column.id) else return
  current = in_cell(lab, column, repeat.row)
  if current.get(repeat.position) != repeat.reading { return }
  lab.set_cell(
    repeat.column.id,
    repeat.row,
    readings.with_exclusion(current, repeat.position, is_excluded),
  )
}
