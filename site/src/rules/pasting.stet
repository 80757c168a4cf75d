// Lays a block of cells from a spreadsheet over the table.
import ./experiment { Experiment }
import ./readings { Mistake }

// The ids of the columns that are typed into, from left to right.
pub fn reading_ids(lab: Experiment) -> List<Int> {
  lab.columns.filter(column => column.kind is :reading(_)).map(column => column.id)
}

// The block's corner goes in this column and row. It passes over calculated columns, and adds rows
// as it needs them. One that's too wide is refused whole, since part of it would be lost unseen.
pub fn paste(edit lab: Experiment, id: Int, row: Int, block: [List<Text>]) fails Mistake {
  claim if fails { identical(lab, old lab) }
  claim fails
    == (reading_ids(old lab).find(id) is some(corner)
      and any line in block { corner + line.size > reading_ids(old lab).size })

  ids = reading_ids(lab)
  first = ids.find(id) else return
  if block.any(line => line.size > ids.size - first) {
    fail Mistake {
      message: "Nothing was pasted, since it has more columns than there are to fill.",
    }
  }

  for down, line in block {
    for across, text in line { lab.set_cell(ids[first + across], row + down, text.trim()) }
  }
}
