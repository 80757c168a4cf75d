// The scatter between rows, which counts once for a whole formula of means.
//
// Columns can rise and fall together, or come from the same readings. So each row's departures from
// the means are added, with their signs, before anything is squared.
import ./average { Mean }
import ./evaluate
import ./formula { Formula }
import ./noise { lenient, unless_noise }
import ./quantity { Doubt, Quantity, exact }
import ./readings { Mistake }
import ./worksheet { Cells }

// One of a formula's means, and the formula's derivative by it.
pub data Part { mean: Mean, rate: F64 }

// `sums` has what each row's departures do to the formula. `seen` is the uncertainty that they come
// to, and the averaged readings lead one to expect `explained`.
pub data RowScatter { parts: List<Part>, sums: Map<Int, F64>, seen: F64, explained: F64 }

// `inputs` has what the formula's names stand for, including the `means`.
pub fn RowScatter.of(formula: Formula, inputs: Cells, means: [Mean]) -> RowScatter fails Mistake {
  claim if succeeds and means.is_empty() { result.excess() == 0.0 }

  var parts = List<Part>()
  for mean in means.filter(has_a_part) {
    rate = evaluate.rate_by(mean.column.symbol, mean.quantity.value, formula, inputs)
    parts.push(Part { mean, rate })
  }

  from_parts(parts)
}

// The scatter of a mean that's a formula by itself, which is s/√n.
pub fn RowScatter.about(mean: Mean) -> RowScatter {
  from_parts(if has_a_part(mean) { [Part { mean, rate: 1.0 }] } else { [] })
}

// One row has no scatter, so its readings can't explain another mean's either. Exact values that
// all agree are left out too, so that they can be used where a formula has no slope.
fn has_a_part(mean: Mean) -> Bool {
  mean.values.size > 1 and (mean.deviation > 0.0 or mean.quantity.own_variance() > 0.0)
}

fn from_parts(take parts: List<Part>) -> RowScatter {
  claim if (old parts).is_empty() { result.excess() == 0.0 }

  var sums = Map<Int, F64>(), size = 0.0, carried = exact(0.0)
  for part in parts {
    mean = part.mean
    count = F64(mean.values.size)
    weight = part.rate / (count * (count - 1.0)).sqrt()
    for at, value in mean.values {
      sums.get_or_insert(mean.rows[at], 0.0) += weight * (value.value - mean.quantity.value)
    }

    size += weight.abs() * readings.largest(mean.values.map(it => it.value))
    carried.depend_on(mean.quantity, part.rate)
  }

  var seen = 0.0
  for _, edit sum in sums {
    sum = unless_noise(sum, size)
    seen = seen.hypot(sum)
  }

  // What every row shares makes no row differ from another.
  carried.terms.retain((source, _) => source is :reading(_, _))
  RowScatter { parts, sums, seen, explained: carried.uncertainty() }
}

// Returns the uncertainty that makes up what's seen, beyond what the readings explain. Values that
// happen to agree too well don't make the instruments any better.
pub fn RowScatter.excess(self) -> F64 {
  if @seen <= @explained { return 0.0 }
  share = (@explained / @seen).powi(2)
  if lenient(share) > 1.0 { 0.0 } else { @seen * (1.0 - share).sqrt() }
}

// Gives a formula's value the excess, as one more source of error.
pub fn RowScatter.added_to(self, take carried: Quantity) -> Quantity {
  carried.depend_on(quantity.measured(0.0, :between_rows, Doubt { scatter: @excess() }), 1.0)
  carried
}
