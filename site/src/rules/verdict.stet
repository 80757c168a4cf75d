// Says in words what the answer's uncertainty means for the student.
import ./budget { Share }
import ./experiment { Experiment }
import ./noise { lenient }
import ./quantity { Quantity }
import ./wording

// What a source of error is called in a sentence.
pub fn source_name(lab: Experiment, share: Share) -> Text {
  if share.cause is :accuracy(instrument) {
    return "Accuracy of {wording.instrument_name(lab, instrument)}"
  }

  if share.cause == :between_rows { return "Scatter between rows" }
  column = lab.column(share.column()) else return "Scatter about the line"
  if column.label.is_empty() { column.symbol } else { "{column.label} {column.symbol}" }
}

// What would do most to shrink this source of error.
pub fn advice(lab: Experiment, share: Share, has_strays: Bool) -> Text {
  if share.cause is :accuracy(_) {
    return "Repeats and more rows can't shrink this. "
      + "Use a more accurate instrument, or calibrate this one."
  }

  if share.cause == :between_rows {
    return "The rows differ more than the instruments explain. Look for a misread row, or add more."
  }

  column = lab.column(share.column()) else {
    remedy = if has_strays {
      "Start with the marked rows."
    } else {
      "Look for a curve in the residuals, or repeat each reading."
    }

    return "The points stray more than the instruments explain. {remedy}"
  }

  if share.doubt.scatter > lenient(share.doubt.scale) {
    return "It's mostly scatter between repeats. Four times as many would halve that."
  }

  rows = if column.kind is :reading(_) { ", or add rows over a wider range" } else { "" }
  "It's mostly the size of a division, which repeats can't shrink. Use a finer instrument{rows}."
}

pub fn percent(share: F64) -> Text {
  if share < 1.0 { return "<1%" }
  if 99.0 < share < 100.0 { return ">99%" }
  "{share.to_fixed(0)}%"
}

// Returns none for a value that's exact, or that can't be told from 0.
pub fn relative_uncertainty(answer: Quantity) -> F64? {
  if answer.uncertainty() == 0.0 or answer.uncertainty() >= answer.value.abs() { return none }
  100.0 * answer.uncertainty() / answer.value.abs()
}

pub table Agreement | words: Str         | tone: Literal {
  agrees            | "Agrees with"      | "success"
  doubtful          | "Is some way from" | "warning"
  disagrees         | "Disagrees with"   | "danger"
}

// Returns how well the answer matches an accepted value, and how many uncertainties it's away.
pub fn compare(answer: Quantity, accepted: F64) -> (Agreement, F64)? {
  if answer.uncertainty() == 0.0 { return none }
  distance = (answer.value - accepted).abs() / answer.uncertainty()
  if distance <= lenient(2.0) { return (:agrees, distance) }
  (if distance <= lenient(3.0) { :doubtful } else { :disagrees }, distance)
}

expect [0.4, 1.0, 61.5, 99.7, 100.0].map(percent) == ["<1%", "1%", "62%", ">99%", "100%"]
