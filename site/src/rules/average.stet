// Averages a column over its rows.
//
// The mean is a quantity like any other, so what every row shares doesn't average away, and a
// formula that uses a reading again, by way of the line or another mean, counts it once.
import ./experiment { Column, Experiment }
import ./noise { lenient, unless_noise }
import ./quantity { Doubt, Quantity, exact }
import ./readings
import ./worksheet { Worksheet }

// `values` has what was averaged, and `deviation` is their standard deviation.
pub data Mean { column: Column, values: List<Quantity>, deviation: F64, quantity: Quantity }

// Returns none if there's nothing to average.
pub fn mean_of(column: Column, lab: Experiment, sheet: Worksheet) -> Mean? {
  values = values_in_use(column.symbol, lab, sheet)
  if values.is_empty() { return none }

  count = F64(values.size)
  spread = readings.spread_of(values.map(it => it.value))
  var mean = exact(spread.mean)
  for value in values { mean.depend_on(value, 1.0 / count) }

  deviation = unless_noise(spread.deviation, spread.mean)
  excess = Doubt { scatter: unexplained(deviation.powi(2) / count, mean.own_variance()) }
  mean.depend_on(quantity.measured(0.0, :between_rows(column.id), excess), 1.0)
  Mean { column, values, deviation, quantity: mean }
}

fn values_in_use(symbol: Str, lab: Experiment, sheet: Worksheet) -> List<Quantity> {
  var values = List<Quantity>()
  for row, entry in lab.rows {
    if not entry.is_excluded and sheet.cell(symbol, row) is :known(value) { values.push(value) }
  }

  values
}

// Returns the uncertainty that makes up the variance that's `seen`, beyond what the readings
// explain. Values that happen to agree too well don't make the instruments any better.
fn unexplained(seen: F64, explained: F64) -> F64 {
  if seen < lenient(explained) { 0.0 } else { (seen - explained).sqrt() }
}
