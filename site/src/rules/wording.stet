// Writes quantities and columns for the page.
import ./experiment { Column, Experiment }
import ./quantity { Quantity }
import ./rounding { Figures, plain }

// A quantity with no uncertainty is written by itself.
pub fn amount(quantity: Quantity, figures: Figures, unit: Str = "") -> Text {
  claim if rounding.round(quantity.value, quantity.uncertainty(), figures) is some(shown) {
    result == shown.text() + unit or result == shown.text() + " " + unit
  }

  rounded = rounding.round(quantity.value, quantity.uncertainty(), figures)
  with_unit(rounded?.text() else plain(quantity.value), unit)
}

pub fn with_unit(number: Str, unit: Str) -> Text {
  if unit is "" | "°" { "{number}{unit}" } else { "{number} {unit}" }
}

// Enough figures to show any number as a person would have typed it.
pub fn as_typed(number: F64) -> Text { plain(number, figures: 12) }

// Enough figures that a difference of this size shows, with two or three to spare.
pub fn with_spare_figures(value: F64, difference: F64) -> Text {
  if difference == 0.0 { return as_typed(value) }
  plain(value, figures: ((value.abs() / difference).log10() + 4.0).to_int_clamped(5, 15))
}

// Says what a column's instrument is like, in short lines, since the longest sets the column's
// width.
pub fn instrument_notes(lab: Experiment, column: Column) -> List<Text> {
  instrument = column.instrument() else return []
  var accuracy = List<Text>(), scale = List<Text>()
  if instrument.percent != 0.0 { accuracy.push("{as_typed(instrument.percent)}%") }
  if instrument.fixed != 0.0 { accuracy.push("± {as_typed(instrument.fixed)}") }

  // A given value has no division either, but it isn't a count.
  if instrument.division != 0.0 {
    scale.push("division {as_typed(instrument.division)}")
  } else if accuracy.is_empty() {
    scale.push("counted")
  }

  if instrument.zero_error != 0.0 {
    sign = if instrument.zero_error > 0.0 { "+" } else { "" }
    scale.push("zero {sign}{as_typed(instrument.zero_error)}")
  }

  var lines: List<Text> = if scale.is_empty() { [] } else { [scale.join(", ")] }
  if not accuracy.is_empty() { lines.push("accuracy {accuracy.join(" and ")}") }
  sharing = lab.sharing_with(column)
  if not sharing.is_empty() { lines.push("same instrument as {listed(sharing)}") }
  lines
}

// An instrument goes by the symbols of the columns that it reads.
pub fn instrument_name(lab: Experiment, instrument: Int) -> Text {
  listed(lab.columns_on(instrument))
}

// Writes their symbols as in "A, B and C".
pub fn listed(columns: [Column]) -> Text {
  symbols = columns.map(column => column.symbol)
  if symbols.size < 2 { return symbols.join("") }
  "{symbols[..symbols.size - 1].join(", ")} and {symbols[symbols.size - 1]}"
}

// The unit of a slope. Nothing is canceled, unless the two are the same.
pub fn unit_ratio(top: Str, bottom: Str) -> Text {
  if top == bottom { return "" }
  if bottom.is_empty() { return top }
  "{top} per {bottom}".trim()
}
