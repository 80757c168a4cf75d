// What a formula means, for claims to compare the code with. None of this runs, and it calls none
// of the code that it checks.
//
// It follows one measurement at a time, by the rules of differentiation. A `Term?` says how a
// number depends on that measurement, and is none if it doesn't.
import math
import ./formula { Formula, Function, Operator }
import ./quantity { Quantity, Source, Term }
import ./worksheet { Cells }

// Two numbers that agree to 13 figures are taken to cancel exactly.
pub spec fn added(a: F64, b: F64) -> F64 {
  if (a + b).abs() < 1e-13 * a.abs() { 0.0 } else { a + b }
}

// So is anything else that's beyond the 13th figure of the number that it came from.
pub spec fn beside(size: F64, value: F64) -> F64 {
  if value.abs() < 1e-13 * size.abs() { 0.0 } else { value }
}

spec fn sine(x: F64) -> F64 { beside(min(x.abs(), 1.0), x.sin()) }

spec fn cosine(x: F64) -> F64 { beside(1.0, x.cos()) }

pub proof fn added_to_itself(rate: F64) {
  require rate.is_finite()
  claim added(added(0.0, 1.0 * rate), -1.0 * rate) == 0.0
  claim added(added(0.0, 1.0 * rate), 1.0 * rate) == rate + rate

  if rate != 0.0 { prove identical(added(0.0, rate), rate) }
  prove (rate + rate).abs() >= rate.abs()
  prove 1e-13 * rate.abs() <= rate.abs()
}

// The chain rule. A measurement that's reached again, through an input, is still one term, and its
// two rates are added with their signs. An accuracy that doesn't move the input moves nothing else,
// however steep the way from there. A doubt that's all borrowed stops where there's no slope.
pub spec fn chained(source: Source, so_far: Term?, input: Term?, rate: F64) -> Term? {
  term = input else return so_far
  stops = term.doubt.is_all_borrowed and not rate.is_finite()
  change = if stops or (source is :accuracy(_, _) and term.rate == 0.0) {
    0.0
  } else {
    rate * term.rate
  }

  Term { rate: added(so_far?.rate else 0.0, change), doubt: term.doubt }
}

// The formula's value, by plain arithmetic with nothing rounded.
pub spec fn value_of(formula: Formula, cells: Cells) -> F64 {
  match formula {
    :number(value, _) => value
    :pi => math.pi
    :name(name) | :mean(name) => if cells.get(name) is some(:known(input)) {
      input.value
    } else {
      0.0
    }
    :negated(inner) => added(0.0, -value_of(inner, cells))
    :call(function, inner) => function_value(function, value_of(inner, cells))
    :joined(left, operator, right) =>
      operator_value(value_of(left, cells), operator, value_of(right, cells))
  }
}

// How the formula depends on one measurement, however many times it uses it.
pub spec fn term_of(formula: Formula, cells: Cells, source: Source) -> Term? {
  match formula {
    :number(_, _) | :pi => none
    :name(name) | :mean(name) => if cells.get(name) is some(:known(input)) {
      input.terms.get(source)
    } else {
      none
    }
    :negated(inner) => chained(source, none, term_of(inner, cells, source), -1.0)
    :call(function, inner) => chained(
      source,
      none,
      term_of(inner, cells, source),
      derivative(function, value_of(inner, cells)),
    )
    :joined(left, operator, right) => {
      (by_left, by_right) = partials(value_of(left, cells), operator, value_of(right, cells))
      from_left = chained(source, none, term_of(left, cells, source), by_left)
      chained(source, from_left, term_of(right, cells, source), by_right)
    }
  }
}

pub spec fn operator_value(a: F64, operator: Operator, b: F64) -> F64 {
  match operator {
    :add => added(a, b)
    :subtract => added(a, -b)
    :multiply => a * b
    :divide => a / b
    :power => a.pow(b)
  }
}

// The partial derivatives by a and by b.
pub spec fn partials(a: F64, operator: Operator, b: F64) -> (F64, F64) {
  match operator {
    :add => (1.0, 1.0)
    :subtract => (1.0, -1.0)
    :multiply => (b, a)
    :divide => (1.0 / b, -(a / b) / b)
    :power => (
      if b == 0.0 { 0.0 } else { b * a.pow(b - 1.0) },
      if a.pow(b) == 0.0 { 0.0 } else { a.pow(b) * a.ln() },
    )
  }
}

pub spec fn function_value(function: Function, x: F64) -> F64 {
  match function {
    :sqrt => x.sqrt()
    :ln => beside(1.0, x.ln())
    :log => beside(1.0, x.log10())
    :exp => x.exp()
    :sin => sine(x)
    :cos => cosine(x)
    :tan => beside(min(x.abs(), 1.0), x.tan())
    :asin => x.asin()
    :acos => x.acos()
    :atan => x.atan()
    :abs => x.abs()
    :rad => x.to_radians()
    :deg => x.to_degrees()
  }
}

pub spec fn derivative(function: Function, x: F64) -> F64 {
  match function {
    :sqrt => 0.5 / x.sqrt()
    :ln => 1.0 / x
    :log => 1.0 / (x * F64(10.0).ln())
    :exp => x.exp()
    :sin => cosine(x)
    :cos => -sine(x)
    :tan => 1.0 / (x.cos() * x.cos())
    :asin => 1.0 / (1.0 - x * x).sqrt()
    :acos => -1.0 / (1.0 - x * x).sqrt()
    :atan => 1.0 / (1.0 + x * x)
    :abs => if x < 0.0 { -1.0 } else { 1.0 }
    :rad => math.pi / 180.0
    :deg => 180.0 / math.pi
  }
}

// The quantity has the formula's value, and depends on each measurement just as the formula does.
pub spec fn follows(quantity: Quantity, formula: Formula, cells: Cells) -> Bool {
  identical(quantity.value, value_of(formula, cells)) and every source: Source {
    identical(quantity.terms.get(source), term_of(formula, cells, source))
  }
}

pub spec fn mentions(formula: Formula, symbol: Text) -> Bool {
  match formula {
    :number(_, _) | :pi => false
    :name(name) | :mean(name) => name == symbol
    :negated(inner) | :call(_, inner) => mentions(inner, symbol)
    :joined(left, _, right) => mentions(left, symbol) or mentions(right, symbol)
  }
}

// Whether the formula takes the mean of this symbol, or else whether it uses it bare.
pub spec fn uses(formula: Formula, symbol: Text, is_mean: Bool) -> Bool {
  claim if result { mentions(formula, symbol) }

  match formula {
    :number(_, _) | :pi => false
    :name(name) => name == symbol and not is_mean
    :mean(name) => name == symbol and is_mean
    :negated(inner) | :call(_, inner) => uses(inner, symbol, is_mean)
    :joined(left, _, right) => uses(left, symbol, is_mean) or uses(right, symbol, is_mean)
  }
}

pub spec fn averages(formula: Formula, symbol: Text) -> Bool { uses(formula, symbol, true) }

// No formula loses a measurement, makes one up, or changes how uncertain it was.
pub proof fn keeps_its_measurements(formula: Formula, cells: Cells, source: Source) {
  claim every name, cell in cells {
    if mentions(formula, name) and cell is :known(input) and input.terms.has(source) {
      term_of(formula, cells, source) is not none
    }
  }

  claim if term_of(formula, cells, source) is some(term) {
    any name, cell in cells {
      mentions(formula, name)
        and cell is :known(input)
        and identical(input.terms.get(source)?.doubt, some(term.doubt))
    }
  }
}

pub proof fn ignores_other_cells(formula: Formula, before: Cells, after: Cells) {
  require every name: Text {
    if mentions(formula, name) { identical(before.get(name), after.get(name)) }
  }

  claim identical(value_of(formula, before), value_of(formula, after))
  claim every source: Source {
    identical(term_of(formula, before, source), term_of(formula, after, source))
  }
}

// The formula, with `part` written out wherever it has this symbol.
spec fn written_out(formula: Formula, symbol: Text, part: Formula) -> Formula {
  match formula {
    :number(_, _) | :pi | :mean(_) => formula
    :name(name) => if name == symbol { part } else { formula }
    :negated(inner) => :negated(written_out(inner, symbol, part))
    :call(function, inner) => :call(function, written_out(inner, symbol, part))
    :joined(left, operator, right) =>
      :joined(written_out(left, symbol, part), operator, written_out(right, symbol, part))
  }
}

// Giving part of a formula a column of its own changes neither its value nor its uncertainty.
pub proof fn columns_change_nothing(
  formula: Formula,
  symbol: Text,
  part: Formula,
  cells: Cells,
  source: Source,
) {
  require cells.get(symbol) is some(:known(column)) and follows(column, part, cells)

  spec whole = written_out(formula, symbol, part)
  claim identical(value_of(whole, cells), value_of(formula, cells))
  claim identical(term_of(whole, cells, source), term_of(formula, cells, source))
}
