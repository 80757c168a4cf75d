// Averages a column over its rows.
//
// The mean is a quantity like any other, so what every row shares doesn't average away, and a
// formula that uses a reading again, by way of the line or another mean, counts it once.
import ./calculus { chained }
import ./experiment { Column, Experiment }
import ./noise { unless_noise }
import ./quantity { Quantity, Source, Term, exact }
import ./readings
import ./worksheet { Worksheet }

// `values` has what was averaged, one from each of `rows`, and `deviation` is their standard
// deviation. That isn't in `quantity`, since the scatter between rows belongs to a whole formula.
pub data Mean {
  column: Column,
  rows: List<Int>,
  values: List<Quantity>,
  deviation: F64,
  quantity: Quantity,
}

// Returns none if there's nothing to average.
pub fn mean_of(column: Column, lab: Experiment, sheet: Worksheet) -> Mean? {
  proved require sheet.rows.size == lab.rows.size
  claim (result is none) == counted(column.symbol, lab, sheet).is_empty()
  claim if result is some(mean) { identical(mean.column, column) and is_mean(mean, lab, sheet) }

  // Nothing that was read in an excluded row, or in one with no value, reaches it.
  claim if result is some(mean) {
    every source, _ in mean.quantity.terms {
      any row, entry in lab.rows {
        not entry.is_excluded
          and sheet.rows[row].get(column.symbol) is some(:known(value))
          and value.terms.has(source)
      }
    }
  }

  (rows, values) = values_in_use(column.symbol, lab, sheet)
  if values.is_empty() { return none }

  count = F64(values.size)
  spread = readings.spread_of(values.map(it => it.value))
  var mean = exact(spread.mean)
  for value in values { mean.depend_on(value, 1.0 / count) }

  deviation = unless_noise(spread.deviation, spread.mean)
  Mean { column, rows, values, deviation, quantity: mean }
}

// It's the plain average of exactly the rows that have a value and aren't excluded. It depends on
// each measurement through every such row that it's in, however well the rows agree.
pub spec fn is_mean(mean: Mean, lab: Experiment, sheet: Worksheet) -> Bool {
  values = counted(mean.column.symbol, lab, sheet)
  values.size > 0
    and identical(mean.values, values)
    and are_from(mean.rows, mean.values, mean.column.symbol, lab, sheet)
    and identical(mean.quantity.value, readings.mean_of(mean.values.map(it => it.value)))
    and every source: Source {
      identical(
        mean.quantity.terms.get(source),
        gathered(source, mean.values, 1.0 / F64(mean.values.size)),
      )
    }
}

spec fn counted(symbol: Str, lab: Experiment, sheet: Worksheet) -> [Quantity] {
  range_list(0, lab.rows.size).filter_map(row => value_in_use(symbol, lab, sheet, row))
}

spec fn value_in_use(symbol: Str, lab: Experiment, sheet: Worksheet, row: Int) -> Quantity? {
  if (try lab.rows.get(row)).is_excluded { return none }
  if (try sheet.rows.get(row)).get(symbol) is some(:known(value)) { value } else { none }
}

spec fn are_from(
  rows: [Int],
  values: [Quantity],
  symbol: Str,
  lab: Experiment,
  sheet: Worksheet,
) -> Bool {
  rows.size == values.size and every at, row in rows {
    identical(value_in_use(symbol, lab, sheet, row), some(values[at]))
  }
}

// Returns how a sum depends on one measurement, if each value has this weight in it.
spec fn gathered(source: Source, values: [Quantity], weight: F64) -> Term? {
  last = try values.last()
  chained(
    source,
    gathered(source, values[..values.size - 1], weight),
    last.terms.get(source),
    weight,
  )
}

// Returns the rows that count, and their values.
fn values_in_use(symbol: Str, lab: Experiment, sheet: Worksheet) -> (List<Int>, List<Quantity>) {
  proved require sheet.rows.size == lab.rows.size
  claim identical(result.1, counted(symbol, lab, sheet))
  claim are_from(result.0, result.1, symbol, lab, sheet)

  var rows = List<Int>(), values = List<Quantity>()
  for row, entry in lab.rows {
    if not entry.is_excluded and sheet.cell(symbol, row) is :known(value) {
      rows.push(row)
      values.push(value)
    }
  }

  (rows, values)
}
