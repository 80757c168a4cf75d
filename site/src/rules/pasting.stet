// Lays a block of cells from a spreadsheet over the table.
import ./experiment { Experiment }
import ./readings { Mistake }

spec fn typed_in(lab: Experiment, id: Int, row: Int) -> [u8] {
  lab.rows.get(row)?.cells.get(id) else ""
}

// Each cell that the block covers has the block's text, even if that's blank or can't be read, and
// every other has what it had. The block's corner is in row `top` and column `ids[first]`.
spec fn is_pasted(
  before: Experiment,
  after: Experiment,
  ids: [Int],
  first: Int,
  top: Int,
  block: [[Text]],
) -> Bool {
  identical(after.columns, before.columns) and every at, id in ids {
    every row: Int {
      typed_in(after, id, row)
        == (block.get(row - top)?.get(at - first)?.trim() else typed_in(before, id, row))
    }
  }
}

// The block's corner goes in this column and row. It passes over calculated columns, and adds rows
// as it needs them. One that's too wide is refused whole, since part of it would be lost unseen.
pub fn paste(edit lab: Experiment, id: Int, row: Int, block: [List<Text>]) fails Mistake {
  claim if fails { identical(lab, old lab) }
  claim fails
    == ((old lab).reading_ids().find(id) is some(corner)
      and any line in block { corner + line.size > (old lab).reading_ids().size })
  claim if succeeds and (old lab).reading_ids().find(id) is some(corner) {
    is_pasted(old lab, lab, (old lab).reading_ids(), corner, row, block)
  }

  ids = lab.reading_ids()
  first = ids.find(id) else return
  if block.any(line => line.size > ids.size - first) {
    fail Mistake {
      message: "Nothing was pasted, since it has more columns than there are to fill.",
    }
  }

  for down, line in block {
    invariant is_pasted(old lab, lab, ids, first, row, block[..down])

    for across, text in line {
      invariant is_pasted(old lab, lab, ids, first, row, block[..down] + [line[..across]])

      lab.set_cell(ids[first + across], row + down, text.trim())
    }
  }
}
