import ./column_form { ColumnForm }
import ./examples { Example }
import ./helpers { constant, lab_with, reading, share }

test "an experiment reads back as it was written" (example: Example) {
  var lab = example.experiment()
  lab.set_excluded(2, true)
  expect from_json(to_json(lab)) == lab
}

test "another program's file, or a damaged one, is refused" {
  written = to_json(Example.wire.experiment())
  expect from_json(`{"title": "Shopping", "items": []}`) is none
  expect from_json(written.first_bytes(200)) is none
  expect from_json(written.replace(`"symbol":"d"`, `"symbol":"L"`)) is none
  expect from_json(written.replace(`"symbol":"d"`, `"symbol":"slope"`)) is none
}

test "the CSV has what was typed, and the values unrounded" {
  var lab =
    lab_with([("x", reading(1.0, zero_error: 1.0)), ("y", :formula("x / 3"))], ["2 2", "=1", "-2"])
  lab.set_excluded(2, true)
  written = to_csv(lab, worksheet.work_out(lab))
  expect written.starts_with("\u{feff}")
  expect csv.rows(written, ',').map(cells => cells.join("|")) == [
    "Row|Excluded|x as read|x|δx|y|δy",
    "1|no|2 2|1|0.5|0.3333333333333333|0.16666666666666666",
    "2|no|'=1||||",
    "3|yes|-2|-3|0.5|-1|0.16666666666666666",
  ]
}

test "the CSV has what's measured once, even with no rows" {
  lab = lab_with([("d", constant(1.0, "3 3")), ("A", :formula("d^2"))], [])
  expect csv.rows(to_csv(lab, worksheet.work_out(lab)), ',').map(cells => cells.join("|"))
    == ["Row|Excluded|d as read|d|δd|A|δA", "||3 3|3|0.5|9|3"]
}

test "everything that's typed in a cell is in the CSV" (columns: List<Bool>, rows: u8) {
  var lab = Experiment("Test"), typed = List<Text>()
  for id, is_constant in columns {
    kind = if is_constant { constant(1.0, "") } else { reading(1.0) }
    lab.put_column(Column { id, symbol: "x{id}", kind })
    for row in 0..if is_constant { 1 } else { Int(rows % 3) } {
      lab.set_cell(id, row, "{id} [{row}]")
      typed.push("{id} [{row}]")
    }
  }

  written = csv.rows(to_csv(lab, worksheet.work_out(lab)), ',')
  expect typed.all(text => written.any(cells => cells.has(text)))
}

test "a file with a column that no form could have made is refused" {
  written = to_json(Example.wire.experiment())
  expect from_json(written.replace(`"division":0.1,`, `"division":-0.1,`)) is none
  expect from_json(written.replace(`"id":7,`, `"id":9223372036854775807,`)) is none
}

test "a file that's opened can have each column saved, and another added" (id: Int, division: F64) {
  written = to_json(Example.wire.experiment())
  for damaged in [
    written.replace(`"id":7,`, `"id":` + "{id},"),
    written.replace(`"division":0.1,`, `"division":` + "{division},"),
  ] {
    opened = from_json(damaged) else continue
    var lab = copy opened
    for column in opened.columns { ColumnForm.of(lab, column).save(edit lab) }
    expect lab == opened
    ColumnForm { sort: :formula, symbol: "q", formula: "1" }.save(edit lab)
  }
}

test "a file keeps an accuracy, and is refused if that's negative" {
  lab = lab_with([("x", reading(1.0, percent: 2.5)), ("k", constant(0.0, "1", fixed: 0.5))], [])
  written = to_json(lab)
  expect from_json(written) == lab
  expect from_json(written.replace(`"percent":2.5`, `"percent":-2.5`)) is none
  expect from_json(written.replace(`"fixed":0.5`, `"fixed":-0.5`)) is none
}

test "the CSV's uncertainties include accuracy" {
  lab = lab_with([("x", reading(6.0, percent: 50.0)), ("y", :formula("2 * x"))], ["8"])
  expect csv.rows(to_csv(lab, worksheet.work_out(lab)), ',')[1].join("|") == "1|no|8|8|5|16|10"
}

test "a file keeps which columns share, and is refused if their settings differ" {
  kind = reading(0.1, zero_error: 0.2, percent: 0.3, fixed: 0.4)
  var lab = lab_with([("x", kind), ("y", kind)], [])
  share(edit lab, 2, 1)
  written = to_json(lab)
  expect from_json(written) == lab
  expect from_json(written.replace(`"read_on":1`, `"read_on":9223372036854775807`)) is none

  (first, some(second)) = written.cut_text(`"symbol":"y"`) else panic("y is written")
  for (was, now) in [
    ("0.1", "1"),
    ("0.2", "1"),
    ("0.3", "1"),
    ("0.4", "1"),
    (`"unit":""`, `"unit":"V"`),
  ] {
    damaged = first + `"symbol":"y"` + second.replace(was, now)
    expect from_json(damaged) is none
    expect from_json(damaged.replace(`"read_on":1`, `"read_on":2`)) is not none
  }
}
