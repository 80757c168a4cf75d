// Works out a formula's value, and how it depends on each measurement.
import math
import ./calculus
import ./formula { Formula, Function, Operator }
import ./noise { unless_noise }
import ./quantity { Doubt, Quantity, Source, exact }
import ./readings { Mistake }
import ./worksheet { Cells }

// Each of the formula's names has to have a value in `cells`.
pub fn evaluate(formula: Formula, cells: Cells) -> Quantity fails Mistake {
  // Nothing is rounded, and a reading that's used twice is one measurement.
  claim if succeeds { calculus.follows(result, formula, cells) }

  output = match formula {
    :number(value, _) => exact(value)
    :pi => exact(math.pi)
    :name(name) | :mean(name) => {
      some(:known(input)) = cells.get(name) else panic("every name is looked up first")
      copy input
    }
    :negated(inner) => exact(0.0).minus(evaluate(inner, cells))
    :call(function, inner) => apply(function, evaluate(inner, cells))
    :joined(left, operator, right) => join(evaluate(left, cells), operator, evaluate(right, cells))
  }

  if not output.value.is_finite() {
    fail Mistake { message: "The value is too large to work out." }
  }

  if not output.is_finite() {
    fail Mistake { message: "The formula has no slope here, so its uncertainty can't be found." }
  }

  output
}

// Returns the formula's partial derivative by one of its names, where that has this value.
pub fn rate_by(name: Str, value: F64, formula: Formula, cells: Cells) -> F64 fails Mistake {
  var probed = copy cells
  probed[name] = :known(quantity.measured(value, :probe, Doubt { scatter: 1.0 }))
  evaluate(formula, probed).rate(:probe)
}

fn join(left: Quantity, operator: Operator, right: Quantity) -> Quantity fails Mistake {
  if operator == :divide and right.value == 0.0
      or operator == :power and left.value == 0.0 and right.value < 0.0 {
    fail Mistake { message: "This divides by zero." }
  }

  if operator == :power and left.value < 0.0 and right.value != right.value.round() {
    fail Mistake { message: "A negative number has no fractional power." }
  }

  match operator {
    :add => left.plus(right)
    :subtract => left.minus(right)
    :multiply => left.times(right)
    :divide => left.over(right)
    :power => left.to_the(right)
  }
}

fn apply(function: Function, input: Quantity) -> Quantity fails Mistake {
  x = input.value
  if unmet_need(function, x) is some(need) {
    fail Mistake { message: "{function.name} needs a number {need}." }
  }

  (value, rate) = match function {
    :sqrt => (x.sqrt(), 0.5 / x.sqrt())
    :ln => (unless_noise(x.ln(), 1.0), 1.0 / x)
    :log => (unless_noise(x.log10(), 1.0), 1.0 / (x * F64(10.0).ln()))
    :exp => (x.exp(), x.exp())
    :sin => (sine(x), cosine(x))
    :cos => (cosine(x), -sine(x))
    :tan => (unless_noise(x.tan(), min(x.abs(), 1.0)), 1.0 / x.cos().powi(2))
    :asin => (x.asin(), 1.0 / (1.0 - x * x).sqrt())
    :acos => (x.acos(), -1.0 / (1.0 - x * x).sqrt())
    :atan => (x.atan(), 1.0 / (1.0 + x * x))
    :abs => (x.abs(), if x < 0.0 { -1.0 } else { 1.0 })
    :rad => (x.to_radians(), math.pi / 180.0)
    :deg => (x.to_degrees(), 180.0 / math.pi)
  }

  input.through(value, rate)
}

// No float is exactly a right angle, but a tiny angle does have a tiny sine.
fn sine(x: F64) -> F64 { unless_noise(x.sin(), min(x.abs(), 1.0)) }

fn cosine(x: F64) -> F64 { unless_noise(x.cos(), 1.0) }

fn unmet_need(function: Function, x: F64) -> Str? {
  match function {
    :sqrt if x < 0.0 => "that isn't negative"
    :ln | :log if x <= 0.0 => "above zero"
    :tan if cosine(x) == 0.0 => "that isn't a right angle"
    :asin | :acos if x.abs() > 1.0 => "from −1 to 1"
    else => none
  }
}

// Counted as two measurements, f − f would be uncertain, and f + f only √2 times as uncertain as f.
pub proof fn never_counted_as_two(part: Formula, cells: Cells, source: Source) {
  spec rate = calculus.term_of(part, cells, source)?.rate else 0.0

  require rate.is_finite()

  claim if evaluate(:joined(part, :subtract, part), cells) returns difference {
    difference.rate(source) == 0.0
  }

  claim if evaluate(:joined(part, :add, part), cells) returns sum {
    sum.rate(source) == rate + rate
  }

  calculus.added_to_itself(rate)
}
