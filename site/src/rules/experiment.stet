// All that the student has entered for one experiment. Nothing here is calculated.
import json { Json }
import ./formula
import ./goal { is_from_line }
import ./readings { Instrument, Mistake, ScaleRule }

// A `reading` is taken in every row, and a `constant` is measured once for the whole experiment.
pub type Kind = reading(Instrument) | constant(Instrument, cell: Text) | formula(Text)

// A column's instrument has the column's own id, unless `read_on` gives another. That id only tells
// instruments apart, so it outlasts the column that it came from.
pub data Column {
  key id: Int,
  symbol: Text,
  label: Text = "",
  unit: Text = "",
  kind: Kind,
  read_on: Int? = none,
}

// `cells` has the text that was typed, by its column's id.
pub data Row { cells: Map<Int, Text> = Map(), is_excluded: Bool = false }

// `x` and `y` are columns' ids.
pub data Graph {
  x: Int? = none,
  y: Int? = none,
  is_weighted: Bool = true,
  is_through_origin: Bool = false,
}

// What the experiment sets out to find. Its formula may use the line, and columns' means.
pub data Goal { symbol: Text = "", unit: Text = "", formula: Text = "slope", accepted: F64? = none }

pub type Experiment {
  pub title: Text,
  pub graph: Graph = Graph {},
  pub goal: Goal = Goal {},
  pub scale_rule: ScaleRule = :half,
  pub readonly columns: List<Column> = [],
  pub readonly rows: List<Row> = [],
}
  // Two columns that shared an id would be taken for one measurement, and two that shared a symbol
  // would leave a formula to guess.
  // allow(slow-guard): Columns are added by hand, so there are few.
  claim every i, a in @columns {
    every j, b in @columns { i == j or (a.id != b.id and a.symbol != b.symbol) }
  }
  // Columns that share an instrument never have different settings.
  // allow(slow-guard): Columns are added by hand, so there are few.
  claim every a in @columns {
    every b in @columns {
      if a.shares_with(b) { have_same_settings(a, b) }
    }
  }
  // No edit excludes a row or puts one back, other than the student's choice to do so.
  claim every method except [set_excluded, remove_row] { keeps_exclusions(old @rows, @rows) }

pub Experiment is Json

// Comparing bits makes any number equal to itself.
fn have_same_settings(a: Column, b: Column) -> Bool {
  (some(one), some(other)) = (a.instrument(), b.instrument()) else return false
  a.unit == b.unit
    and one.division.bits() == other.division.bits()
    and one.zero_error.bits() == other.zero_error.bits()
    and one.percent.bits() == other.percent.bits()
    and one.fixed.bits() == other.fixed.bits()
}

spec fn keeps_exclusions(before: [Row], after: [Row]) -> Bool {
  after.size >= before.size and every at, row in after {
    row.is_excluded == (at < before.size and before[at].is_excluded)
  }
}

pub fn Experiment.new(title: Str) -> Experiment { Experiment { title } }

pub fn Experiment.name(self) -> Text {
  if @title.is_blank() { "Untitled experiment" } else { @title.trim() }
}

pub fn Experiment.column(self, id: Int?) -> read Column? {
  @columns.first_where(column => column.id == id)
}

// For an id that came from this experiment's own analysis, and so has to be a column's.
pub fn Experiment.known_column(self, id: Int) -> read Column {
  @column(id) else panic("an analysis only names its own experiment's columns")
}

// The ids of the table's columns that are typed into, from left to right.
pub fn Experiment.reading_ids(self) -> List<Int> {
  @columns.filter(column => column.kind is :reading(_)).map(column => column.id)
}

// The columns that this instrument reads.
pub fn Experiment.columns_on(self, instrument: Int) -> List<Column> {
  @columns.filter(column => column.instrument_id() == instrument)
}

// The other columns that are read on this one's instrument.
pub fn Experiment.sharing_with(self, column: Column) -> List<Column> {
  @columns.filter(other => other.id != column.id and other.shares_with(column))
}

// No column or instrument has this id, so a new column shares with none by accident.
pub fn Experiment.unused_id(self) -> Int {
  claim every column in @columns { column.id != result and column.instrument_id() != result }

  (@columns.map(column => max(column.id, column.read_on else column.id)).max() else 0) + 1
}

pub fn Experiment.check_symbol(self, symbol: Str, id: Int) fails Mistake {
  if symbol.is_empty() {
    fail Mistake { message: "Give it a symbol, such as L or T2." }
  }

  if is_from_line(symbol) or not formula.is_name(symbol) {
    fail Mistake {
      message: "“{symbol}” can't be a symbol. Use a word of your own that starts with a letter.",
    }
  }

  if @columns.any(other => other.symbol == symbol and other.id != id) {
    fail Mistake { message: "{symbol} is already in use." }
  }
}

// Adds the column, or replaces the one that has its id. Formulas follow a change of symbol, and the
// columns that share its instrument take its settings.
pub fn Experiment.put_column(edit self, column: Column) fails Mistake {
  claim identical(@rows, old @rows)
  claim if succeeds and column.kind is not :formula(_) {
    identical(@column(column.id), some(column))
  }

  // Every other column stays on its instrument, and keeps its settings unless it shares this one's.
  claim if succeeds {
    @columns.size >= old @columns.size and every at, after in @columns {
      if at < old @columns.size and (old @columns)[at].id != column.id {
        before = (old @columns)[at]
        from = if before.shares_with(column) { column } else { before }
        after.id == before.id
          and after.instrument_id() == before.instrument_id()
          and after.unit == from.unit
          and identical(after.instrument(), from.instrument())
      } else {
        after.id == column.id
      }
    }
  }

  // A new column that brings no new settings changes no other.
  claim if succeeds and every before in old @columns {
    before.id != column.id and if before.shares_with(column) { have_same_settings(before, column) }
  } {
    identical(@columns, old @columns + [column])
  }

  @check_symbol(column.symbol, column.id)
  for edit other in @columns {
    if other.shares_with(column) { other.take_settings(column) }
  }

  at = @columns.find_where(other => other.id == column.id) else return @columns.push(column)
  former = replace(edit @columns[at], column)
  @goal.formula = formula.renamed(@goal.formula, former.symbol, column.symbol)
  for edit other in @columns {
    if edit other.kind is :formula(text) {
      text = formula.renamed(text, former.symbol, column.symbol)
    }
  }
}

// Its readings go too, so that a later column with the same id starts out empty.
pub fn Experiment.remove_column(edit self, id: Int) {
  // The rest are as they were, so those that shared its instrument still share it.
  claim identical(@columns, (old @columns).filter(column => column.id != id))

  at = @columns.find_where(column => column.id == id) else return
  _ = @columns.remove(at)
  for edit row in @rows { _ = row.cells.swap_remove(id) }
  if @graph.x == id { @graph.x = none }
  if @graph.y == id { @graph.y = none }
}

// The text that a cell shows, and that its readings are taken from.
pub fn Experiment.cell(self, column: Column, row: Int?) -> Text {
  claim readings.is_one_line(result)

  readings.on_one_line(@entered(column, row))
}

// What's typed or pasted for a column in a row. A constant has the same in every row, or in none.
fn Experiment.entered(self, column: Column, row: Int?) -> Text {
  if column.kind is :constant(_, cell) { return cell }
  @rows.get(row else return "")?.cells.get(column.id) else ""
}

// Nothing differs but what's typed in one cell, and any rows that were added to reach it.
pub spec fn keeps_other_cells(before: Experiment, after: Experiment, id: Int, row: Int?) -> Bool {
  (before.title, before.graph, before.scale_rule) == (after.title, after.graph, after.scale_rule)
    and identical(before.goal, after.goal)
    and keeps_exclusions(before.rows, after.rows)
    and after.columns.size == before.columns.size
    and (every at, column in before.columns {
      identical(after.columns[at], column)
        or (column.id == id and only_cell_differs(column, after.columns[at]))
    })
    and every at, entry in after.rows {
      every other: Int {
        (row == at and other == id)
          or entry.cells.get(other) == before.rows.get(at)?.cells.get(other)
      }
    }
}

spec fn only_cell_differs(before: Column, after: Column) -> Bool {
  before.kind is :constant(instrument, _)
    and after.kind is :constant(_, cell)
    and identical(after, Column { ..before, kind: :constant(instrument, cell) })
}

// Typing past the last row adds rows.
pub fn Experiment.set_cell(edit self, id: Int, row: Int?, text: Str) {
  // Typing in one cell never harms a reading in another.
  claim keeps_other_cells(old self, self, id, row)

  // What's typed is kept.
  claim every column in @columns {
    if column.id == id {
      match column.kind {
        :constant(_, cell) => cell == text
        :reading(_) => if row is some(position) {
          (@rows.get(position)?.cells.get(id) else "") == text
        }
        :formula(_) => true
      }
    }
  }

  at = @columns.find_where(column => column.id == id) else return
  if @entered(@columns[at], row) == text { return }
  if edit @columns[at].kind is :constant(_, cell) {
    cell = text
  } else if row is some(position) {
    while @rows.size <= position { @rows.push(Row {}) }
    @rows[position].cells[id] = text
  }
}

pub fn Experiment.is_excluded(self, row: Int?) -> Bool {
  @rows.get(row else return false)?.is_excluded == true
}

pub fn Experiment.set_excluded(edit self, row: Int, is_excluded: Bool) {
  // It changes that row's standing and nothing else, so its readings are still there to put back.
  claim identical(self, Experiment { ..old self, rows: @rows }) and @rows.size == old @rows.size
  claim every at, before in old @rows {
    identical(@rows[at], if at == row { Row { ..before, is_excluded } } else { before })
  }

  if edit @rows.get(row) is some(found) { found.is_excluded = is_excluded }
}

pub fn Experiment.remove_row(edit self, row: Int) {
  // Every other row keeps its readings, its order and its own exclusion.
  claim identical(self, Experiment { ..old self, rows: @rows })
  claim if 0 <= row < old @rows.size {
    identical(@rows, (old @rows)[..row] + (old @rows)[row + 1..])
  } else {
    identical(@rows, old @rows)
  }

  if 0 <= row < @rows.size { _ = @rows.remove(row) }
}

pub fn Column.instrument(self) -> Instrument? {
  match @kind {
    :reading(instrument) | :constant(instrument, _) => instrument
    :formula(_) => none
  }
}

pub fn Column.instrument_id(self) -> Int? {
  if @kind is :formula(_) { none } else { @read_on else @id }
}

pub fn Column.shares_with(self, other: Column) -> Bool {
  @instrument_id() is not none and @instrument_id() == other.instrument_id()
}

fn Column.take_settings(edit self, other: Column) {
  settings = other.instrument() else return
  @unit = other.unit
  match edit @kind {
    :reading(instrument) | :constant(instrument, _) => instrument = settings
    :formula(_) => {}
  }
}
