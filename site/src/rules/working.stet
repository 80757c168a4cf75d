// Writes out one row's calculation, step by step, as a lab report would show it.
import ./analysis { Answer }
import ./experiment { Column, Experiment }
import ./formula { Formula }
import ./quantity { Quantity }
import ./readings { Instrument, Measurement, ScaleRule }
import ./repeats
import ./rounding { plain }
import ./wording { as_typed, with_spare_figures }
import ./worksheet { Cells, Worksheet }

pub data Line { label: Text, sum: Text }

// `values` has what to put in for each of the formula's names. A measurement has no formula.
pub data Step {
  symbol: Text,
  label: Text,
  unit: Text,
  quantity: Quantity,
  formula: Formula? = none,
  values: Map<Text, Text> = Map(),
  lines: List<Line>,
}

// The measurements come first, and each formula after those that it uses. A cell that has no value
// has no step.
pub fn steps(lab: Experiment, sheet: Worksheet, row: Int?) -> List<Step> {
  measured = lab.columns.filter_map(column => measured_step(lab, sheet, column, row))
  measured + sheet.plan.steps.filter_map(step => calculated_step(lab, sheet, step, row))
}

fn measured_step(lab: Experiment, sheet: Worksheet, column: Column, row: Int?) -> Step? {
  :known(quantity) = sheet.cell(column.symbol, row) else return none
  instrument = try column.instrument()
  made = try readings.measure(repeats.in_cell(lab, column, row), instrument, lab.scale_rule)
  lines =
    value_lines(made, instrument, in_full(quantity)) + doubt_lines(made, instrument, lab.scale_rule)
  Step { symbol: column.symbol, label: column.label, unit: column.unit, quantity, lines }
}

fn value_lines(made: Measurement, instrument: Instrument, corrected: Str) -> List<Line> {
  mean = with_spare_figures(made.spread.mean, made.doubt.size())
  added = made.used.map(value => bracketed(as_typed(value))).join(" + ")
  var lines: List<Line> = if made.used.size == 1 {
    [Line { label: "Reading", sum: as_typed(made.used[0]) }]
  } else {
    [Line { label: "Mean", sum: "({added}) / {made.used.size} = {mean}" }]
  }

  if instrument.zero_error != 0.0 {
    zero_error = bracketed(as_typed(instrument.zero_error))
    lines.push(Line { label: "Zero error", sum: "{mean} − {zero_error} = {corrected}" })
  }

  lines
}

fn doubt_lines(made: Measurement, instrument: Instrument, rule: ScaleRule) -> List<Line> {
  division = as_typed(instrument.division)
  scale = match rule {
    :half => "{division} / 2 = {brief(made.doubt.scale)}"
    :whole => division
    :uniform => "{division} / √12 = {brief(made.doubt.scale)}"
  }

  if made.used.size == 1 { return [Line { label: "Division", sum: scale }] }

  scatter = "{brief(made.spread.deviation)} / √{made.used.size} = {brief(made.doubt.scatter)}"
  [
    Line { label: "Division", sum: scale },
    Line { label: "Scatter, s/√n", sum: scatter },
    together([made.doubt.scale, made.doubt.scatter], made.doubt.size()),
  ]
}

// Its uncertainty is traced back to the measurements themselves, with one line for each, however
// many times and by whichever columns the formula reaches it.
fn calculated_step(lab: Experiment, sheet: Worksheet, step: worksheet.Step, row: Int?) -> Step? {
  :known(quantity) = sheet.cell(step.symbol, row) else return none
  column = try lab.columns.first_where(it => it.symbol == step.symbol)
  var lines = List<Line>(), effects = List<F64>()
  for input in lab.columns {
    term = quantity.terms.get(worksheet.source_of(input, row)) else continue
    rate = plain(term.rate.abs(), figures: 4)
    lines.push(Line {
      label: "|∂{step.symbol}/∂{input.symbol}| δ{input.symbol}",
      sum: "{rate} × {brief(term.doubt.size())} = {brief(term.effect())}",
    })

    effects.push(term.effect())
  }

  if effects.size > 1 { lines.push(together(effects, quantity.uncertainty())) }
  values = values_in(sheet.cells(row))
  Step {
    symbol: step.symbol,
    label: column.label,
    unit: column.unit,
    quantity,
    formula: step.formula,
    values,
    lines,
  }
}

pub fn answer_step(lab: Experiment, answer: Answer) -> Step {
  effects = answer.ranking.map(share => share.doubt.size())
  var lines = answer.ranking.map(share => Line {
    label: "From {lab.column(share.column())?.symbol else "line scatter"}",
    sum: brief(share.doubt.size()),
  })

  if effects.size > 1 { lines.push(together(effects, answer.quantity.uncertainty())) }
  Step {
    symbol: if lab.goal.symbol.is_empty() { "result" } else { lab.goal.symbol },
    label: if lab.goal.symbol.is_empty() { "" } else { "The result" },
    unit: lab.goal.unit,
    quantity: answer.quantity,
    formula: answer.formula,
    values: values_in(answer.inputs),
    lines,
  }
}

fn together(effects: [F64], total: F64) -> Line {
  squares = effects.map(effect => "{bracketed(brief(effect))}²").join(" + ")
  Line { label: "Together", sum: "√({squares}) = {brief(total)}" }
}

fn values_in(cells: Cells) -> Map<Text, Text> {
  var values = Map<Text, Text>()
  for symbol, cell in cells {
    if cell is :known(quantity) { values[symbol] = in_full(quantity) }
  }

  values
}

// A value in the middle of the working has enough figures for someone to repeat the next step.
pub fn in_full(quantity: Quantity) -> Text {
  with_spare_figures(quantity.value, quantity.uncertainty())
}

fn brief(doubt: F64) -> Text { plain(doubt, figures: 3) }

fn bracketed(number: Str) -> Text {
  if rounding.needs_brackets(number) { "({number})" } else { number }
}
