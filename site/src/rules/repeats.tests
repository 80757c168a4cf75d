import ./helpers { constant, lab_with, reading }

// The readings are all 1 or 2, so that equal ones could be mistaken for each other.
fn lab_of(cell: [(Bool, Bool)]) -> Experiment {
  words = cell.map(((is_one, is_excluded)) => {
    word = if is_one { "1" } else { "2.0" }
    if is_excluded { "[{word}]" } else { "{word}" }
  })

  columns: List<(Text, experiment.Kind)> = [("V", reading(0.1)), ("I", reading(0.1))]
  lab_with(columns, ["1 [2.0] | [1] 2.0", "[1] 2.0 | {words.join(" ")}"])
}

test "excluding a repeat, or putting it back, changes nothing else" (cell: List<(Bool, Bool)>) {
  before = lab_of(cell)
  column = before.columns[1]
  for position, reading in in_cell(before, column, 1) {
    var lab = copy before, wanted = copy cell
    wanted[position].1 = not reading.is_excluded
    set_excluded(edit lab, Repeat { column, row: 1, position, reading }, not reading.is_excluded)
    expect lab == lab_of(wanted)
  }
}

test "excluding a repeat of a constant changes no other constant, and no row" {
  before = lab_with(
    [("x", reading(0.1)), ("d", constant(0.1, "1; 9 [1]")), ("k", constant(0.1, "1 9"))],
    ["1 9"],
  )
  column = before.columns[1]
  var lab = copy before
  set_excluded(
    edit lab,
    Repeat { column, row: none, position: 1, reading: in_cell(lab, column, none)[1] },
    true,
  )
  expect lab.columns.map(it => lab.cell(it, 0)) == ["1 9", "1 [9] [1]", "1 9"]
}
