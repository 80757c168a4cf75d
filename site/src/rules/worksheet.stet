// Works out every cell of an experiment.
import ./calculus
import ./evaluate { evaluate }
import ./experiment { Column, Experiment }
import ./formula { Formula }
import ./quantity { Quantity, Source }
import ./readings { Mistake }

// A cell is `missing` if it's blank, or if it needs another cell that has no value.
pub type Cell = missing | wrong(Text) | known(Quantity)

// The cells of one row, or the constants, by symbol.
pub type Cells = Map<Text, Cell>

pub data Step { symbol: Text, formula: Formula }

// `steps` has the formulas, each after those that it uses, and `faults` says why any other can't be
// worked out. `shared` has the symbols whose value is the same in every row.
pub data Plan { steps: List<Step>, faults: Map<Text, Text>, shared: Set<Text> }

// Each row has the constants too.
pub data Worksheet { plan: Plan, constants: Cells, rows: List<Cells> }

pub fn work_out(lab: Experiment) -> Worksheet {
  plan = plan_for(lab.columns)
  rows = List.filled_by(lab.rows.size, row => cells_of(lab, plan, row))
  Worksheet { constants: cells_of(lab, plan, none), plan, rows }
}

// Outside the rows, there are only the constants.
pub fn Worksheet.cells(self, row: Int?) -> read Cells {
  if row is some(at) and 0 <= at < @rows.size { @rows[at] } else { @constants }
}

pub fn Worksheet.cell(self, symbol: Str, row: Int?) -> Cell {
  @cells(row).get(symbol) else :missing
}

pub fn plan_for(columns: [Column]) -> Plan {
  var plan = Plan { steps: [], faults: Map(), shared: Set() }, waiting = List<Step>()
  for column in columns {
    if column.kind is :constant(_, _) { plan.shared.add(column.symbol) }
    :formula(text) = column.kind else continue
    parsed = parse_among(text, columns.map(other => other.symbol)) catch mistake {
      plan.faults[column.symbol] = mistake.message
      continue
    }

    waiting.push(Step { symbol: column.symbol, formula: parsed })
  }

  while waiting.find_where(step => not step.uses_any(waiting)) is some(at) {
    step = waiting.remove(at)
    if step.formula.names().all(name => plan.shared.has(name)) { plan.shared.add(step.symbol) }
    plan.steps.push(step)
  }

  for step in waiting {
    plan.faults[step.symbol] = "{step.symbol} depends on a formula that needs its own value."
  }

  plan
}

fn Step.uses_any(self, others: [Step]) -> Bool {
  names = @formula.names()
  others.any(other => names.has(other.symbol))
}

// Parses a formula that may use only these symbols.
pub fn parse_among(text: Str, symbols: [Text]) -> Formula fails Mistake {
  parsed = formula.parse(text)
  if parsed.names().first_where(name => not symbols.has(name)) is some(unknown) {
    fail Mistake { message: "Nothing is called {unknown}." }
  }

  parsed
}

fn cells_of(lab: Experiment, plan: Plan, row: Int?) -> Cells {
  var cells = Map<Text, Cell>()
  for column in lab.columns {
    if column.kind is not :formula(_) { cells[column.symbol] = measured_cell(lab, column, row) }
  }

  for step in plan.steps { cells[step.symbol] = calculate(step.formula, cells) }
  cells
}

pub fn source_of(column: Column, row: Int?) -> Source {
  if column.kind is :reading(_) and row is some(at) { return :reading(column.id, at) }

  :constant(column.id)
}

fn measured_cell(lab: Experiment, column: Column, row: Int?) -> Cell {
  instrument = column.instrument() else return :missing
  typed = readings.parse(lab.cell(column, row)) catch mistake { return :wrong(mistake.message) }
  made = readings.measure(typed, instrument, lab.scale_rule) else return :missing
  measured = quantity.measured(made.value, source_of(column, row), made.doubt)
  if measured.is_finite() { :known(measured) } else { :wrong("That's too large to work with.") }
}

pub fn calculate(parsed: Formula, cells: Cells) -> Cell {
  claim if result is :known(quantity) { calculus.follows(quantity, parsed, cells) }

  if parsed.names().any(name => cells.get(name) is not some(:known(_))) { return :missing }
  output = evaluate(parsed, cells) catch mistake { return :wrong(mistake.message) }
  :known(output)
}
