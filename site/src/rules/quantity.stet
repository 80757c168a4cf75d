// A number that remembers which measurements it came from, and how strongly it depends on each.
//
// Its uncertainty is never stored, but is worked out from those measurements when it's asked for.
// That's what makes a reading that's used twice count once: its two effects are added, with their
// signs, before anything is squared.
import ./calculus { chained }
import ./noise { unless_noise }

// One independent cause of error. A `reading` belongs to one row, and a `constant` was measured
// once and is shared by every row. `line` is a point's scatter about the line, beyond what its
// instruments explain, and `between_rows` is the same for the rows' scatter about all the means. An
// instrument's `accuracy` is in every value that it reads.
//
// A `probe` isn't an error. It tags one input while `evaluate.rate_by` finds a derivative, and no
// quantity that's kept or shown has one.
pub type Source =
  | reading(column: Int, row: Int)
  | constant(column: Int)
  | line(row: Int)
  | between_rows
  | accuracy(instrument: Int, part: AccuracyPart)
  | probe

// One error scales all of an instrument's values, and the other shifts them all.
pub table AccuracyPart | label: Str {
  percent              | "Percent accuracy"
  fixed                | "Fixed accuracy"
}

// How uncertain one measurement is, from its instrument's scale and from its repeats. Both are
// uncertainties, in the measurement's unit, and neither is squared. A count that was taken once
// would be exact, but for its column's scatter, so its doubt `is_all_borrowed`.
pub data Doubt { scale: F64 = 0.0, scatter: F64 = 0.0, is_all_borrowed: Bool = false }

pub fn Doubt.size(self) -> F64 { @scale.hypot(@scatter) }

// `rate` is the partial derivative of a quantity with respect to one source.
pub data Term { rate: F64, doubt: Doubt }

// How far this source alone could move the quantity.
pub fn Term.effect(self) -> F64 { @rate.abs() * @doubt.size() }

pub data Quantity { value: F64, terms: Map<Source, Term> }

pub fn exact(value: F64) -> Quantity { Quantity { value, terms: Map() } }

// An exact count gets no term, so that it can be used where a formula has no slope, as in sqrt(0).
pub fn measured(value: F64, source: Source, doubt: Doubt) -> Quantity {
  claim identical(result.value, value)
  claim if doubt.scale == 0.0 and doubt.scatter == 0.0 {
    not result.terms.has(source)
  } else {
    identical(result.terms.get(source), some(Term { rate: 1.0, doubt }))
  }

  claim every other: Source { other == source or not result.terms.has(other) }

  var quantity = exact(value)
  if doubt.scale != 0.0 or doubt.scatter != 0.0 {
    quantity.terms[source] = Term { rate: 1.0, doubt }
  }

  quantity
}

// Has a measured value depend on one of its instrument's errors, unless that's 0.
pub fn Quantity.with_accuracy(
  take self,
  instrument: Int,
  part: AccuracyPart,
  doubt: F64,
) -> Quantity {
  claim identical(result.value, old @value)
  claim every source: Source {
    identical(
      result.terms.get(source),
      if source == :accuracy(instrument, part) and doubt != 0.0 {
        some(Term {
          rate: if part == :percent { old @value } else { 1.0 },
          doubt: Doubt { scale: doubt },
        })
      } else {
        (old @terms).get(source)
      },
    )
  }

  if doubt == 0.0 { return self }
  rate = if part == :percent { @value } else { 1.0 }
  @terms[:accuracy(instrument, part)] = Term { rate, doubt: Doubt { scale: doubt } }
  self
}

pub fn Quantity.rate(self, source: Source) -> F64 { @terms.get(source)?.rate else 0.0 }

// The sources are independent, so their effects add in quadrature.
pub fn Quantity.uncertainty(self) -> F64 {
  claim identical(result, in_quadrature(@terms.values()))

  var total = 0.0
  for _, term in @terms { total = total.hypot(term.effect()) }
  total
}

spec fn in_quadrature(terms: [Term]) -> F64 {
  last = terms.last() else return 0.0
  effect = last.rate.abs() * last.doubt.scale.hypot(last.doubt.scatter)
  in_quadrature(terms[..terms.size - 1]).hypot(effect)
}

// The square of the uncertainty that one row doesn't share with the others.
pub fn Quantity.own_variance(self) -> F64 {
  // The weights, the scatter about the line and the marks all go by this, so accuracy isn't in it.
  claim identical(result, own_squares(@terms.keys(), @terms))

  var total = 0.0
  for source, term in @terms {
    if source is :reading(_, _) | :line(_) { total += term.effect().powi(2) }
  }

  total
}

spec fn own_squares(sources: [Source], terms: Map<Source, Term>) -> F64 {
  last = sources.last() else return 0.0
  rest = own_squares(sources[..sources.size - 1], terms)
  if last is :constant(_) | :between_rows | :accuracy(_, _) | :probe { return rest }
  rest + (terms.get(last)?.effect() else 0.0).powi(2)
}

// The parts of an instrument's accuracy that count here, which are those that don't cancel.
pub fn Quantity.accuracy_terms(self, instrument: Int) -> List<(AccuracyPart, Term)> {
  AccuracyPart.all.filter_map(part => {
    term = try @terms.get(:accuracy(instrument, part))
    if term.effect() == 0.0 { none } else { (part, term) }
  })
}

pub fn Quantity.is_finite(self) -> Bool { @value.is_finite() and @uncertainty().is_finite() }

// Records that this quantity changes by `rate` for each unit that `input` does. It's the chain
// rule, and every calculation's uncertainty goes through it.
pub fn Quantity.depend_on(edit self, input: Quantity, rate: F64) {
  // A source that's reached a second time is added to the term that it already has.
  claim every source: Source {
    identical(
      @terms.get(source),
      chained(source, (old @terms).get(source), input.terms.get(source), rate),
    )
  }

  claim identical(@value, old @value)

  for source, term in input.terms {
    // An accuracy that has no effect mustn't cost a value where `rate` is infinite, as in sqrt(0).
    // Nor must borrowing, which can't be carried through such a step.
    is_left_out = (term.rate == 0.0 and source is :accuracy(_, _))
      or (term.doubt.is_all_borrowed and not rate.is_finite())
    change = if is_left_out { 0.0 } else { rate * term.rate }
    @terms[source] = Term { rate: net(@rate(source), change), doubt: term.doubt }
  }
}

// Adds two numbers. Those that should cancel, such as the rates in x / x, do so exactly.
fn net(a: F64, b: F64) -> F64 { unless_noise(a + b, a) }

// Returns f(self), given f's value and its derivative there.
pub fn Quantity.through(self, value: F64, rate: F64) -> Quantity {
  var output = exact(value)
  output.depend_on(self, rate)
  output
}

// Returns f(a, b), given f's value and its two partial derivatives there.
fn joined(value: F64, a: Quantity, a_rate: F64, b: Quantity, b_rate: F64) -> Quantity {
  var output = a.through(value, a_rate)
  output.depend_on(b, b_rate)
  output
}

pub fn Quantity.plus(self, other: Quantity) -> Quantity {
  joined(net(@value, other.value), self, 1.0, other, 1.0)
}

pub fn Quantity.minus(self, other: Quantity) -> Quantity {
  joined(net(@value, -other.value), self, 1.0, other, -1.0)
}

pub fn Quantity.times(self, other: Quantity) -> Quantity {
  joined(@value * other.value, self, other.value, other, @value)
}

pub fn Quantity.over(self, other: Quantity) -> Quantity {
  quotient = @value / other.value
  joined(quotient, self, 1.0 / other.value, other, -quotient / other.value)
}

pub fn Quantity.to_the(self, power: Quantity) -> Quantity {
  value = @value.pow(power.value)
  base_rate = if power.value == 0.0 { 0.0 } else { power.value * @value.pow(power.value - 1.0) }
  power_rate = if value == 0.0 { 0.0 } else { value * @value.ln() }
  joined(value, self, base_rate, power, power_rate)
}

// A measurement taken from itself leaves no uncertainty, however it was arrived at.
pub proof fn cancels_itself(x: Quantity, source: Source) {
  require x.rate(source).abs() <= 1e50
  claim x.minus(x).rate(source) == 0.0

  rate = x.rate(source)
  prove net(net(0.0, 1.0 * rate), -1.0 * rate) == 0.0
}
