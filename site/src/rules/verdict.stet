// Says in words what the answer's uncertainty means for the student.
import ./budget { Cause, Share }
import ./experiment { Column, Experiment }
import ./noise { lenient }
import ./quantity { Doubt, Quantity }
import ./wording

// What a source of error is called. Only a column has a symbol, and its label may be empty.
pub data SourceName { label: Text, symbol: Text? = none }

pub fn source_name(lab: Experiment, cause: Cause) -> SourceName {
  match cause {
    :column(id) => {
      column = lab.known_column(id)
      SourceName { label: column.label, symbol: column.symbol }
    }
    :accuracy(id) => SourceName { label: "Accuracy of {wording.instrument_name(lab, id)}" }
    :line => SourceName { label: "Scatter about the line" }
    :between_rows => SourceName { label: "Scatter between rows" }
  }
}

// The name as it's written in a sentence.
pub fn SourceName.text(self) -> Text {
  symbol = @symbol else return @label
  if @label.is_empty() { symbol } else { "{@label} {symbol}" }
}

// What would do most to shrink this source of error.
pub fn advice(lab: Experiment, share: Share, has_strays: Bool) -> Text {
  match share.cause {
    :column(id) => column_advice(lab.known_column(id), share.doubt)
    :accuracy(_) => "Repeats and more rows can't shrink this. "
      + "Use a more accurate instrument, or calibrate this one."
    :line => line_advice(has_strays)
    :between_rows =>
      "The rows differ more than the instruments explain. Look for a misread row, or add more."
  }
}

fn column_advice(column: Column, doubt: Doubt) -> Text {
  if doubt.scatter > lenient(doubt.scale) {
    return "It's mostly scatter between repeats. Four times as many would halve that."
  }

  rows = if column.kind is :reading(_) { ", or add rows over a wider range" } else { "" }
  "It's mostly the size of a division, which repeats can't shrink. Use a finer instrument{rows}."
}

fn line_advice(has_strays: Bool) -> Text {
  remedy = if has_strays {
    "Start with the marked rows."
  } else {
    "Look for a curve in the residuals, or repeat each reading."
  }

  "The points stray more than the instruments explain. {remedy}"
}

pub fn percent(share: F64) -> Text {
  if share < 1.0 { return "<1%" }
  if 99.0 < share < 100.0 { return ">99%" }
  "{share.to_fixed(0)}%"
}

// Returns none for a value that's exact, or that can't be told from 0.
pub fn relative_uncertainty(answer: Quantity) -> F64? {
  if answer.uncertainty() == 0.0 or answer.uncertainty() >= answer.value.abs() { return none }
  100.0 * answer.uncertainty() / answer.value.abs()
}

pub table Agreement | words: Str         | tone: Literal {
  agrees            | "Agrees with"      | "success"
  doubtful          | "Is some way from" | "warning"
  disagrees         | "Disagrees with"   | "danger"
}

// Returns how well the answer matches an accepted value, and how many uncertainties it's away.
pub fn compare(answer: Quantity, accepted: F64) -> (Agreement, F64)? {
  if answer.uncertainty() == 0.0 { return none }
  distance = (answer.value - accepted).abs() / answer.uncertainty()
  if distance <= lenient(2.0) { return (:agrees, distance) }
  (if distance <= lenient(3.0) { :doubtful } else { :disagrees }, distance)
}

expect [0.4, 1.0, 61.5, 99.7, 100.0].map(percent) == ["<1%", "1%", "62%", ">99%", "100%"]
