// Writes out one row's calculation, step by step, as a lab report would show it.
import ./answer { Answer }
import ./average { Mean }
import ./borrowing { Loan }
import ./budget { Share }
import ./experiment { Column, Experiment }
import ./formula { Formula }
import ./quantity { AccuracyPart, Quantity, Term }
import ./readings { Instrument, Measurement, ScaleRule }
import ./rounding { plain }
import ./row_scatter { Part, RowScatter }
import ./wording { as_typed, instrument_name, with_spare_figures }
import ./worksheet { Cells, Definition, Worksheet }

pub data StepLine { label: Text, sum: Text }

// A line that gives one part of an uncertainty.
data Effect { label: Text, sum: Text, size: F64 }

// `values` has what to put in for each of the formula's names. A measurement has no formula,
// and neither has the mean of a column.
pub data Step {
  symbol: Text,
  is_mean: Bool = false,
  label: Text,
  unit: Text,
  quantity: Quantity,
  formula: Formula? = none,
  values: Map<Text, Text> = Map(),
  lines: List<StepLine>,
}

// The measurements come first, and each formula after those that it uses. A cell that has no value
// has no step.
pub fn steps(lab: Experiment, sheet: Worksheet, row: Int?) -> List<Step> {
  measured = lab.columns.filter_map(column => measured_step(lab, sheet, column, row))
  measured + sheet.plan.definitions.filter_map(it => calculated_step(lab, sheet, it, row))
}

fn measured_step(lab: Experiment, sheet: Worksheet, column: Column, row: Int?) -> Step? {
  :known(quantity) = sheet.cell(column.symbol, row) else return none
  instrument = try column.instrument()
  made = try (worksheet.measure(lab, column, sheet.loans, row) catch _ {
    panic("a cell that has a value can be read")
  })

  var doubts = own_doubts(made, instrument, lab.scale_rule)
  if made.loan is some(loan) { doubts.push(loan_doubt(loan, column)) }
  for (part, term) in quantity.accuracy_terms(try column.instrument_id()) {
    sum = accuracy_sum(part, instrument, lab.scale_rule, quantity, term.effect())
    doubts.push(Effect { label: part.label, sum, size: term.effect() })
  }

  lines = value_lines(made, instrument, in_full(quantity)) + added_up(doubts, quantity)
  Step { symbol: column.symbol, label: column.label, unit: column.unit, quantity, lines }
}

fn value_lines(made: Measurement, instrument: Instrument, corrected: Str) -> List<StepLine> {
  mean = with_spare_figures(made.spread.mean, made.doubt.size())
  added = made.used.map(value => bracketed(as_typed(value))).join(" + ")
  var lines: List<StepLine> = if made.used.size == 1 {
    [StepLine { label: "Reading", sum: as_typed(made.used[0]) }]
  } else {
    [StepLine { label: "Mean", sum: "({added}) / {made.used.size} = {mean}" }]
  }

  if instrument.zero_error != 0.0 {
    zero_error = bracketed(as_typed(instrument.zero_error))
    lines.push(StepLine { label: "Zero error", sum: "{mean} − {zero_error} = {corrected}" })
  }

  lines
}

fn own_doubts(made: Measurement, instrument: Instrument, rule: ScaleRule) -> List<Effect> {
  division = as_typed(instrument.division)
  scale = match rule {
    :half => "{division} / 2 = {brief(made.doubt.scale)}"
    :whole => division
    :uniform => "{division} / √12 = {brief(made.doubt.scale)}"
  }

  from_scale = Effect { label: "Division", sum: scale, size: made.doubt.scale }
  if made.used.size == 1 { return [from_scale] }

  scatter = "{brief(made.spread.deviation)} / √{made.used.size} = {brief(made.doubt.scatter)}"
  [from_scale, Effect { label: "Scatter, s/√n", sum: scatter, size: made.doubt.scatter }]
}

fn loan_doubt(loan: Loan, column: Column) -> Effect {
  sum = "s pooled over {loan.cells} cells of {column.symbol} = {brief(loan.deviation)}"
  Effect { label: "Borrowed scatter", sum, size: loan.deviation }
}

fn accuracy_sum(
  part: AccuracyPart,
  instrument: Instrument,
  rule: ScaleRule,
  measured: Quantity,
  size: F64,
) -> Text {
  stated = match part {
    :percent => "{as_typed(instrument.percent)}% × {in_full(Quantity { ..measured, value: measured.value.abs() })}"
    :fixed => as_typed(instrument.fixed)
  }

  if rule == :uniform { return "{stated} / √3 = {brief(size)}" }
  if part == :percent { "{stated} = {brief(size)}" } else { stated }
}

// Its uncertainty is traced back to the measurements themselves, with one line for each, however
// many times and by whichever columns the formula reaches it. So is each part of an accuracy.
fn calculated_step(lab: Experiment, sheet: Worksheet, definition: Definition, row: Int?) -> Step? {
  :known(quantity) = sheet.cell(definition.symbol, row) else return none
  column = try lab.columns.first_where(it => it.symbol == definition.symbol)
  var effects = List<Effect>()
  for input in lab.columns {
    term = quantity.terms.get(worksheet.source_of(input, row)) else continue
    label = "|∂{definition.symbol}/∂{input.symbol}| δ{input.symbol}"
    effects.push(carried(label, term, brief(term.doubt.size())))
  }

  for instrument in Set.of(lab.columns.filter_map(input => input.instrument_id())) {
    for (part, term) in quantity.accuracy_terms(instrument) {
      size = term.doubt.size()
      doubt = if part == :percent { "{brief(100.0 * size)}%" } else { brief(size) }
      effects.push(carried("{part.label} of {instrument_name(lab, instrument)}", term, doubt))
    }
  }

  values = values_in(sheet.cells(row))
  Step {
    symbol: definition.symbol,
    label: column.label,
    unit: column.unit,
    quantity,
    formula: definition.formula,
    values,
    lines: added_up(effects, quantity),
  }
}

fn carried(label: Str, term: Term, doubt: Str) -> Effect {
  sum = "{plain(term.rate.abs(), figures: 4)} × {doubt} = {brief(term.effect())}"
  Effect { label, sum, size: term.effect() }
}

// A mean is shown as it would be by itself, with its own scatter between rows.
fn by_itself(mean: Mean) -> Quantity { RowScatter.about(mean).added_to(mean.quantity) }

pub fn mean_step(lab: Experiment, mean: Mean) -> Step {
  quantity = by_itself(mean)
  Step {
    symbol: mean.column.symbol,
    is_mean: true,
    label: mean.column.label,
    unit: mean.column.unit,
    quantity,
    lines: mean_lines(mean, in_full(quantity)) + by_cause(lab, quantity),
  }
}

fn mean_lines(mean: Mean, average: Str) -> List<StepLine> {
  count = mean.values.size
  if count == 1 { return [StepLine { label: "Mean", sum: average }] }

  added = mean.values.map(value => bracketed(in_full(value))).join(" + ")
  own = RowScatter.about(mean)
  lines: List<StepLine> = [
    StepLine { label: "Mean", sum: "({added}) / {count} = {average}" },
    StepLine {
      label: "Scatter, s/√n",
      sum: "{brief(mean.deviation)} / √{count} = {brief(own.seen)}",
    },
  ]

  lines + excess_lines(own)
}

// The two may be close, so they need more figures for the subtraction to be repeated.
fn excess_lines(found: RowScatter) -> List<StepLine> {
  if found.excess() == 0.0 { return [] }
  gap = found.seen - found.explained
  squares = [found.seen, found.explained].map(it => "{bracketed(with_spare_figures(it, gap))}²")
  sum = "√({squares.join(" − ")}) = {brief(found.excess())}"
  [StepLine { label: "Beyond the readings", sum }]
}

pub fn answer_step(lab: Experiment, answer: Answer, row: Int?) -> Step {
  var values = values_in(answer.inputs)
  for mean in answer.means { values[mean.column.symbol] = in_full(by_itself(mean)) }
  Step {
    symbol: if lab.goal.symbol.is_empty() { "result" } else { lab.goal.symbol },
    label: if lab.goal.symbol.is_empty() { "" } else { "The result" },
    unit: lab.goal.unit,
    quantity: answer.quantity,
    formula: answer.formula,
    values,
    lines: scatter_lines(answer, row) + by_cause(lab, answer.quantity),
  }
}

// Works out the scatter between rows for a formula of several means, with this row's sum in full.
// The scatter of a lone mean is already in its own step.
fn scatter_lines(answer: Answer, row: Int?) -> List<StepLine> {
  found = answer.row_scatter
  if answer.means.size < 2 or found.parts.is_empty() { return [] }

  var lines = found.parts.map(part => StepLine {
    label: "∂/∂mean({part.mean.column.symbol})",
    sum: plain(part.rate),
  })

  if row is some(at) and found.sums.get(at) is some(sum) {
    added = found.parts.filter_map(part => departure(part, at)).join(" + ")
    lines.push(StepLine { label: "Departures in row {at + 1}", sum: "{added} = {brief(sum)}" })
  }

  squares = found.sums.keys().sorted().map(at => "{bracketed(brief(found.sums[at]))}²").join(" + ")
  lines.push(StepLine { label: "Scatter of all rows", sum: "√({squares}) = {brief(found.seen)}" })
  lines.push(StepLine { label: "The readings explain", sum: brief(found.explained) })
  lines + excess_lines(found)
}

fn departure(part: Part, row: Int) -> Text? {
  (mean, count) = (part.mean, part.mean.values.size)
  value = mean.values[try mean.rows.find(row)]
  gap = "{in_full(value)} − {bracketed(in_full(mean.quantity))}"
  "({gap}) × {bracketed(plain(part.rate))} / √({count} × {count - 1})"
}

// Returns a line for each source of error, in the ranking's order.
fn by_cause(lab: Experiment, total: Quantity) -> List<StepLine> {
  added_up(budget.ranking(total).flat_map(share => effects_of(share, lab, total)), total)
}

// The ranking puts an instrument's two errors together, where the working has a line for each.
fn effects_of(share: Share, lab: Experiment, total: Quantity) -> List<Effect> {
  match share.cause {
    :column(id) => [coming_from(lab.known_column(id).symbol, share.doubt.size())]
    :accuracy(id) => total.accuracy_terms(id).map(((part, term)) => {
      coming_from("{part.label.lower_ascii()} of {instrument_name(lab, id)}", term.effect())
    })
    :line => [coming_from("line scatter", share.doubt.size())]
    :between_rows => [coming_from("scatter between rows", share.doubt.size())]
  }
}

fn coming_from(name: Str, size: F64) -> Effect {
  Effect { label: "From {name}", sum: brief(size), size }
}

// Returns a line for each effect, and one that puts them together if there are several.
fn added_up(effects: [Effect], total: Quantity) -> List<StepLine> {
  lines = effects.map(effect => StepLine { label: effect.label, sum: effect.sum })
  if effects.size < 2 { return lines }
  squares = effects.map(effect => "{bracketed(brief(effect.size))}²").join(" + ")
  lines + [StepLine { label: "Together", sum: "√({squares}) = {brief(total.uncertainty())}" }]
}

fn values_in(cells: Cells) -> Map<Text, Text> {
  var values = Map<Text, Text>()
  for symbol, cell in cells {
    if cell is :known(quantity) { values[symbol] = in_full(quantity) }
  }

  values
}

// A value in the middle of the working has enough figures for someone to repeat the next step.
// Accuracy may cancel in that step, so it takes no figures away.
pub fn in_full(quantity: Quantity) -> Text {
  var precise = copy quantity
  precise.terms.retain((source, _) => source is not :accuracy(_, _))
  with_spare_figures(precise.value, precise.uncertainty())
}

fn brief(doubt: F64) -> Text { plain(doubt, figures: 3) }

fn bracketed(number: Str) -> Text {
  if rounding.needs_brackets(number) { "({number})" } else { number }
}
