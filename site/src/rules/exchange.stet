// Writes an experiment to a file, and reads one back.
import csv
import json
import unicode
import ./experiment { Column, Experiment }
import ./worksheet { Worksheet }

pub fn to_json(lab: Experiment) -> Text { json.encode(lab) }

// Ids count up from 1, as columns are added by hand.
const max_id = 1_000_000_000

// Returns none for another program's file, or one with a column that no form could have made.
pub fn from_json(text: Str) -> Experiment? {
  lab = json.decode_strict<Experiment>(text, accepts_non_finite: false) catch _ { return none }
  for column in lab.columns {
    lab.check_symbol(column.symbol, column.id) catch _ { return none }
    if not [column.id, column.read_on else column.id].all(id => 1 <= id <= max_id) { return none }
    instrument = column.instrument() else continue
    if instrument.division < 0.0 or instrument.percent < 0.0 or instrument.fixed < 0.0 {
      return none
    }
  }

  lab
}

pub fn file_name(lab: Experiment, extension: Str) -> Text {
  var name = ""
  for c in lab.name().chars {
    name.push_char(if unicode.is_letter(c) or c.is_digit() { c } else { '-' })
  }

  "{name}.{extension}"
}

// The numbers aren't rounded, since a spreadsheet will calculate with them.
pub fn to_csv(lab: Experiment, sheet: Worksheet) -> Text {
  var out = csv.Writer.for_people(',')
  first_headings: List<Text> = ["Row", "Excluded"]
  out.write_row(first_headings + lab.columns.flat_map(headings))
  for row, entry in lab.rows {
    start: List<Text> = ["{row + 1}", if entry.is_excluded { "yes" } else { "no" }]
    out.write_row(start + lab.columns.flat_map(column => fields(lab, sheet, column, row)))
  }

  // What's measured once is beside each row, so with no rows it needs a line of its own.
  if lab.rows.is_empty() {
    out.write_row(
      List.filled(2, "") + lab.columns.flat_map(column => fields(lab, sheet, column, none))
    )
  }

  // Without this mark, Excel garbles any Greek letters.
  "\u{feff}{out.take_text()}"
}

fn headings(column: Column) -> List<Text> {
  name: Text = if column.unit.is_empty() {
    column.symbol
  } else {
    "{column.symbol} ({column.unit})"
  }

  typed: List<Text> = if column.kind is :formula(_) { [] } else { ["{column.symbol} as read"] }
  typed + [name, "δ{name}"]
}

fn fields(lab: Experiment, sheet: Worksheet, column: Column, row: Int?) -> List<Text> {
  typed: List<Text> = if column.kind is :formula(_) { [] } else { [lab.cell(column, row)] }
  :known(quantity) = sheet.cell(column.symbol, row) else return typed + ["", ""]
  typed + ["{quantity.value}", "{quantity.uncertainty()}"]
}
