// Works out every cell of an experiment.
import ./borrowing { Loans, are_loans_of }
import ./calculus
import ./evaluate { evaluate }
import ./experiment { Column, Experiment }
import ./formula { Formula }
import ./quantity { Quantity, Source }
import ./readings { Measurement, Mistake }
import ./worked_out {
  are_definitions_of, are_in_order, is_calculated, is_done, is_measured, is_worked_out,
}

// A cell is `missing` if it's blank, or if it needs another cell that has no value.
pub type Cell = missing | wrong(Text) | known(Quantity)

// The cells of one row, or the constants, by symbol.
pub type Cells = Map<Text, Cell>

// A calculated column, with its formula parsed.
pub data Definition { symbol: Text, formula: Formula }

// `definitions` has the formulas, each after those that it uses, and `faults` says why any other
// can't be worked out. `shared` has the symbols whose value is the same in every row.
pub data Plan { definitions: List<Definition>, faults: Map<Text, Text>, shared: Set<Text> }

// Each row has the constants too, and `loans` has what the lone readings could borrow.
pub data Worksheet { plan: Plan, loans: Loans, constants: Cells, rows: List<Cells> }

pub fn work_out(lab: Experiment) -> Worksheet {
  claim is_worked_out(result.constants, lab, none)
  claim result.rows.size == lab.rows.size
  claim every row, cells in result.rows { is_worked_out(cells, lab, row) }

  plan = plan_for(lab.columns)
  loans = borrowing.loans_in(lab)
  rows = List.filled_by(lab.rows.size, row => cells_of(lab, plan, loans, row))
  Worksheet { constants: cells_of(lab, plan, loans, none), plan, loans, rows }
}

// Outside the rows, there are only the constants.
pub fn Worksheet.cells(self, row: Int?) -> read Cells {
  if row is some(at) and 0 <= at < @rows.size { @rows[at] } else { @constants }
}

pub fn Worksheet.cell(self, symbol: Str, row: Int?) -> Cell {
  @cells(row).get(symbol) else :missing
}

pub fn plan_for(columns: [Column]) -> Plan {
  claim are_definitions_of(result.definitions, columns)
  claim are_in_order(result.definitions)

  var plan = Plan { definitions: [], faults: Map(), shared: Set() }, waiting = List<Definition>()
  for column in columns {
    invariant are_definitions_of(waiting, columns)

    if column.kind is :constant(_, _) { plan.shared.add(column.symbol) }
    :formula(text) = column.kind else continue
    parsed = parse_column(text, columns) catch mistake {
      plan.faults[column.symbol] = mistake.message
      continue
    }

    waiting.push(Definition { symbol: column.symbol, formula: parsed })
  }

  while waiting.find_where(definition => not definition.uses_any(waiting)) is some(at) {
    invariant are_definitions_of(waiting, columns) and are_definitions_of(plan.definitions, columns)
    invariant are_in_order(plan.definitions)
    invariant every done in plan.definitions {
      every later in waiting { not calculus.mentions(done.formula, later.symbol) }
    }

    definition = waiting.remove(at)
    if definition.formula.names().all(name => plan.shared.has(name)) {
      plan.shared.add(definition.symbol)
    }

    plan.definitions.push(definition)
  }

  for definition in waiting {
    plan.faults[definition.symbol] =
      "{definition.symbol} depends on a formula that needs its own value."
  }

  plan
}

// If this column's formula has a fault, or needs one that has, says which and what it is.
pub fn Plan.why_broken(self, symbol: Str) -> Text? {
  var causes = Map<Text, Text>()
  for broken, fault in @faults { causes[broken] = "{broken} can't be worked out. {fault}" }
  for definition in @definitions {
    needed = definition.formula.names().first_where(name => causes.has(name)) else continue
    causes[definition.symbol] = causes[needed]
  }

  causes.get(symbol)
}

fn Definition.uses_any(self, others: [Definition]) -> Bool {
  names = @formula.names()
  others.any(other => names.has(other.symbol))
}

fn parse_column(text: Str, columns: [Column]) -> Formula fails Mistake {
  parsed = parse_among(text, columns.map(column => column.symbol))
  if not parsed.averaged().is_empty() {
    fail Mistake {
      message: "A column is worked out one row at a time, so use mean only under What to find.",
    }
  }

  parsed
}

// Parses a formula that may use only these symbols.
pub fn parse_among(text: Str, symbols: [Text]) -> Formula fails Mistake {
  parsed = formula.parse(text)
  if parsed.names().first_where(name => not symbols.has(name)) is some(unknown) {
    fail Mistake { message: "Nothing is called {unknown}." }
  }

  parsed
}

fn cells_of(lab: Experiment, plan: Plan, loans: Loans, row: Int?) -> Cells {
  proved require are_definitions_of(plan.definitions, lab.columns), are_in_order(plan.definitions)
  proved require are_loans_of(loans, lab)
  claim is_worked_out(result, lab, row)

  var cells = Map<Text, Cell>()
  for done, column in lab.columns {
    invariant every at, other in lab.columns {
      if at < done and other.kind is not :formula(_) {
        cells.get(other.symbol) is some(cell) and is_measured(cell, lab, other, row)
      } else {
        not cells.has(other.symbol)
      }
    }

    if column.kind is not :formula(_) {
      cells[column.symbol] = measured_cell(lab, column, loans, row)
    }
  }

  for done, definition in plan.definitions {
    invariant every column in lab.columns {
      if column.kind is :formula(_) {
        not cells.has(column.symbol)
          or any at in 0..done { plan.definitions[at].symbol == column.symbol }
      } else {
        cells.get(column.symbol) is some(cell) and is_measured(cell, lab, column, row)
      }
    }

    invariant every at in 0..done { is_done(plan.definitions[at], cells) }

    spec before = cells
    cells[definition.symbol] = calculate(definition.formula, cells)
    prove every at in 0..=done { is_done(plan.definitions[at], cells) } by {
      prove if plan.definitions[at].symbol == definition.symbol {
        identical(plan.definitions[at].formula, definition.formula)
      }

      worked_out.stays_calculated(
        cells[plan.definitions[at].symbol],
        plan.definitions[at].formula,
        before,
        cells,
      )
    }
  }

  cells
}

pub fn source_of(column: Column, row: Int?) -> Source {
  if column.kind is :reading(_) and row is some(at) { return :reading(column.id, at) }

  :constant(column.id)
}

// Measures what's typed in a cell, for both its value and its working.
pub fn measure(lab: Experiment, column: Column, loans: Loans, row: Int?) -> Measurement?
    fails Mistake {
  instrument = try column.instrument()
  typed = readings.parse(lab.cell(column, row))
  readings.measure(typed, instrument, lab.scale_rule, loans.get(column.id))
}

fn measured_cell(lab: Experiment, column: Column, loans: Loans, row: Int?) -> Cell {
  proved require identical(loans.get(column.id), borrowing.loan_for(lab, column))
  claim column.kind is :formula(_) or is_measured(result, lab, column, row)

  (some(instrument), some(id)) = (column.instrument(), column.instrument_id()) else return :missing
  made = (measure(lab, column, loans, row) catch mistake { return :wrong(mistake.message) })
    else return :missing
  measured = quantity.measured(made.value, source_of(column, row), made.doubt)
    .with_accuracy(id, :percent, instrument.accuracy(:percent, lab.scale_rule))
    .with_accuracy(id, :fixed, instrument.accuracy(:fixed, lab.scale_rule))
  if measured.is_finite() { :known(measured) } else { :wrong("That's too large to work with.") }
}

fn calculate(parsed: Formula, cells: Cells) -> Cell {
  claim is_calculated(result, parsed, cells)

  if parsed.names().any(name => cells.get(name) is not some(:known(_))) { return :missing }
  output = evaluate(parsed, cells) catch mistake { return :wrong(mistake.message) }
  :known(output)
}
