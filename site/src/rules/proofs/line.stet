// Why ordinary dots have a line: none of its sums overflows, and the one that it divides by
// isn't 0.
part of line

proof fn has_a_line(dots: [Dot], is_through_origin: Bool, centre_x: F64, centre_y: F64) {
  spec share = if is_through_origin { 0.0 } else { 1.0 / dots.sum(dot => dot.weight) }

  require are_ordinary(dots), are_spread_out(dots, is_through_origin)
  require identical((centre_x, centre_y), centre_of(dots, share))

  spec spread = dots.sum(dot => dot.weight * (dot.x - centre_x).powi(2))
  spec moment = dots.sum(dot => dot.weight * (dot.x - centre_x) * (dot.y - centre_y))
  claim any dot in dots { not ((dot.x - centre_x).abs() <= 1e-13 * dot.x.abs()) }
  claim spread.is_finite() and (moment / spread).is_finite()

  sums_are_bounded(dots)
  count = F64(dots.size)
  mean_is_bounded(count, dots.sum(dot => dot.weight), dots.sum(dot => dot.weight * dot.x))
  mean_is_bounded(count, dots.sum(dot => dot.weight), dots.sum(dot => dot.weight * dot.y))
  x = share * dots.sum(dot => dot.weight * dot.x)
  y = share * dots.sum(dot => dot.weight * dot.y)
  prove x.abs() <= 1e13 and y.abs() <= 1e13
  gaps_are_bounded(dots, x, y)
  centre_is_bounded(
    count,
    dots.sum(dot => dot.weight),
    x,
    dots.sum(dot => dot.weight * (dot.x - x)),
  )
  centre_is_bounded(
    count,
    dots.sum(dot => dot.weight),
    y,
    dots.sum(dot => dot.weight * (dot.y - y)),
  )
  prove centre_x.abs() <= 1e14 and centre_y.abs() <= 1e14
  if is_through_origin {
    prove centre_x == 0.0
    prove every dot in dots {
      if dot.x.abs() >= 1e-12 { is_off(dot.x, centre_x) }
    }
  } else {
    prove every a in dots {
      every b in dots {
        if are_apart(a.x, b.x) { is_off(a.x, centre_x) or is_off(b.x, centre_x) }
      }
    } by {
      if are_apart(a.x, b.x) { one_is_off(a.x, b.x, centre_x) }
    }
  }

  prove any dot in dots { is_off(dot.x, centre_x) }
  spread_is_bounded(dots, centre_x)
  moment_is_bounded(dots, centre_x, centre_y)
  prove moment.abs() <= 2e33 and 1e-25 <= spread <= 2e33
}

spec fn is_off(x: F64, centre: F64) -> Bool {
  (x - centre).abs() >= 4e-13 and not ((x - centre).abs() <= 1e-13 * x.abs())
}

proof fn one_is_off(a: F64, b: F64, centre: F64) {
  require a.abs() <= 1e12, b.abs() <= 1e12, centre.abs() <= 1e14, are_apart(a, b)
  claim is_off(a, centre) or is_off(b, centre) by {
    cases a >= 0.0, b >= 0.0, a - centre >= 0.0, b - centre >= 0.0
  }
}

proof fn sums_are_bounded(dots: [Dot]) {
  require are_ordinary(dots)

  spec count = F64(dots.size)
  claim 0.5 * count <= dots.sum(dot => dot.weight) <= 2.0 * count
  claim dots.sum(dot => dot.weight * dot.x).abs() <= 2e12 * count
  claim dots.sum(dot => dot.weight * dot.y).abs() <= 2e12 * count

  if dots.last() is some(last) {
    rest = dots[..dots.size - 1]
    sums_are_bounded(rest)
    adds_a_value(rest.sum(dot => dot.weight * dot.x), last.weight * last.x, dots.size)
    adds_a_value(rest.sum(dot => dot.weight * dot.y), last.weight * last.y, dots.size)
  }
}

proof fn mean_is_bounded(count: F64, weight: F64, total: F64) {
  require 1.0 <= count <= 1e4, 0.5 * count <= weight <= 2.0 * count, total.abs() <= 2e12 * count
  claim (1.0 / weight * total).abs() <= 1e13 and 0.0 * total == 0.0
}

proof fn gaps_are_bounded(dots: [Dot], x: F64, y: F64) {
  require are_ordinary(dots), x.abs() <= 1e13, y.abs() <= 1e13
  claim dots.sum(dot => dot.weight * (dot.x - x)).abs() <= 4e13 * F64(dots.size)
  claim dots.sum(dot => dot.weight * (dot.y - y)).abs() <= 4e13 * F64(dots.size)

  if dots.last() is some(last) {
    rest = dots[..dots.size - 1]
    gaps_are_bounded(rest, x, y)
    adds_a_gap(rest.sum(dot => dot.weight * (dot.x - x)), last.weight * (last.x - x), dots.size)
    adds_a_gap(rest.sum(dot => dot.weight * (dot.y - y)), last.weight * (last.y - y), dots.size)
  }
}

proof fn centre_is_bounded(count: F64, weight: F64, rough: F64, gaps: F64) {
  require 1.0 <= count <= 1e4, 0.5 * count <= weight <= 2.0 * count
  require rough.abs() <= 1e13, gaps.abs() <= 4e13 * count
  claim (rough + 1.0 / weight * gaps).abs() <= 1e14 and 0.0 * gaps == 0.0
}

proof fn spread_is_bounded(dots: [Dot], centre: F64) {
  require are_ordinary(dots), centre.abs() <= 1e14

  spec spread = dots.sum(dot => dot.weight * (dot.x - centre).powi(2))
  claim spread >= 0.0 and spread.abs() <= 1e29 * F64(dots.size)
  claim if (any dot in dots { (dot.x - centre).abs() >= 4e-13 }) { spread >= 1e-25 }

  if dots.last() is some(last) {
    rest = dots[..dots.size - 1]
    spread_is_bounded(rest, centre)
    square = last.weight * (last.x - centre).powi(2)
    prove 0.0 <= square <= 5e28
    prove if (last.x - centre).abs() >= 4e-13 { square >= 1e-25 }
    adds_a_product(rest.sum(dot => dot.weight * (dot.x - centre).powi(2)), square, dots.size)
  }
}

proof fn moment_is_bounded(dots: [Dot], x: F64, y: F64) {
  require are_ordinary(dots), x.abs() <= 1e14, y.abs() <= 1e14
  claim dots.sum(dot => dot.weight * (dot.x - x) * (dot.y - y)).abs() <= 1e29 * F64(dots.size)

  if dots.last() is some(last) {
    rest = dots[..dots.size - 1]
    moment_is_bounded(rest, x, y)
    product = last.weight * (last.x - x) * (last.y - y)
    adds_a_product(rest.sum(dot => dot.weight * (dot.x - x) * (dot.y - y)), product, dots.size)
  }
}

// In these three, each term is allowed twice its size, which leaves room for the sum's rounding.
proof fn adds_a_value(total: F64, term: F64, count: Int) {
  require 1 <= count <= 10_000, total.abs() <= 2e12 * F64(count - 1), term.abs() <= 1e12
  claim (total + term).abs() <= 2e12 * F64(count)
}

proof fn adds_a_gap(total: F64, term: F64, count: Int) {
  require 1 <= count <= 10_000, total.abs() <= 4e13 * F64(count - 1), term.abs() <= 2e13
  claim (total + term).abs() <= 4e13 * F64(count)
}

proof fn adds_a_product(total: F64, term: F64, count: Int) {
  require 1 <= count <= 10_000, total.abs() <= 1e29 * F64(count - 1), term.abs() <= 5e28
  claim (total + term).abs() <= 1e29 * F64(count)
  claim if total >= 0.0 and term >= 0.0 { total + term >= total and total + term >= term }
}
