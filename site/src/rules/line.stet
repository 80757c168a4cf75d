// Least squares on plain numbers.
import ./noise { noise_share }

part proofs/line

pub data Dot { x: F64, y: F64, weight: F64 }

// The line passes through (`centre_x`, `centre_y`), which is the dots' weighted mean, or else the
// origin. `spread` is Σ weight × (x − centre_x)², and `centre_share` is 1 / Σ weight, or 0 if the
// line is pinned to the origin.
pub data Line { slope: F64, centre_x: F64, centre_y: F64, spread: F64, centre_share: F64 }

// The line of least squares has every dot in each of its sums, with nothing rounded.
pub spec fn is_least_squares(best: Line, dots: [Dot], is_through_origin: Bool) -> Bool {
  share = if is_through_origin { 0.0 } else { 1.0 / dots.sum(dot => dot.weight) }
  moment = dots.sum(dot => dot.weight * (dot.x - best.centre_x) * (dot.y - best.centre_y))
  identical(best.centre_share, share)
    and identical((best.centre_x, best.centre_y), centre_of(dots, share))
    and identical(best.spread, dots.sum(dot => dot.weight * (dot.x - best.centre_x).powi(2)))
    and identical(best.slope, moment / best.spread)
}

// The dots' weighted mean. On paper the second sum is 0, and in floats it's what the first one
// lost.
spec fn centre_of(dots: [Dot], share: F64) -> (F64, F64) {
  x = share * dots.sum(dot => dot.weight * dot.x)
  y = share * dots.sum(dot => dot.weight * dot.y)
  (
    x + share * dots.sum(dot => dot.weight * (dot.x - x)),
    y + share * dots.sum(dot => dot.weight * (dot.y - y)),
  )
}

// These limits are only those of the proof that there's a line.
pub spec fn are_ordinary(dots: [Dot]) -> Bool {
  dots.size <= 10_000 and every dot in dots {
    dot.weight == 1.0 and dot.x.abs() <= 1e12 and dot.y.abs() <= 1e12
  }
}

pub spec fn are_spread_out(dots: [Dot], is_through_origin: Bool) -> Bool {
  if is_through_origin {
    return any dot in dots { dot.x.abs() >= 1e-12 }
  }

  any a in dots {
    any b in dots { are_apart(a.x, b.x) }
  }
}

spec fn are_apart(low: F64, high: F64) -> Bool {
  high - low >= 1e-12 and high - low >= 1e-12 * low.abs()
}

// Returns none if the dots' x values don't settle a slope.
pub fn through(dots: [Dot], is_through_origin: Bool) -> Line? {
  claim if result is some(best) { is_least_squares(best, dots, is_through_origin) }
  claim if are_ordinary(dots) and are_spread_out(dots, is_through_origin) { result is not none }

  centre_share = if is_through_origin { 0.0 } else { 1.0 / dots.sum(dot => dot.weight) }
  rough_x = centre_share * dots.sum(dot => dot.weight * dot.x)
  rough_y = centre_share * dots.sum(dot => dot.weight * dot.y)

  // A long sum loses its last figures, and dots that are bunched far from the origin need them.
  centre_x = rough_x + centre_share * dots.sum(dot => dot.weight * (dot.x - rough_x))
  centre_y = rough_y + centre_share * dots.sum(dot => dot.weight * (dot.y - rough_y))
  proof if are_ordinary(dots) and are_spread_out(dots, is_through_origin) {
    has_a_line(dots, is_through_origin, centre_x, centre_y)
  }

  if dots.all(dot => (dot.x - centre_x).abs() <= noise_share * dot.x.abs()) { return none }

  spread = dots.sum(dot => dot.weight * (dot.x - centre_x).powi(2))
  slope = dots.sum(dot => dot.weight * (dot.x - centre_x) * (dot.y - centre_y)) / spread
  if not (slope.is_finite() and spread.is_finite()) { return none }
  Line { slope, centre_x, centre_y, spread, centre_share }
}

pub fn Line.at(self, x: F64) -> F64 { @centre_y + @slope * (x - @centre_x) }

// How far a point is above the line.
pub fn Line.residual(self, x: F64, y: F64) -> F64 {
  // It's only ever changed if it's too small to tell from a float's noise.
  spec height = y - (@centre_y + @slope * (x - @centre_x))
  claim identical(result, height)
    or (result == 0.0 and height.abs() <= 1e-13 * (y.abs() + @centre_y.abs() + (@slope * x).abs()))

  gap = y - @at(x)
  size = y.abs() + @centre_y.abs() + (@slope * x).abs()
  if gap.abs() <= noise_share * size { 0.0 } else { gap }
}

// The variance of the line's height at x, if each dot's variance is 1 / weight.
pub fn Line.looseness(self, x: F64) -> F64 { @centre_share + (x - @centre_x).powi(2) / @spread }

// The share of a dot's own error that's left in its residual, once the line has bent toward it.
pub fn Line.slack(self, dot: Dot) -> F64 { 1.0 - dot.weight * @looseness(dot.x) }

// Returns the partial derivatives of the slope with respect to a dot's x and its y.
pub fn Line.slope_rates(self, dot: Dot) -> (F64, F64) {
  lever = dot.x - @centre_x
  by_x = dot.weight * (@residual(dot.x, dot.y) - @slope * lever) / @spread
  (by_x, dot.weight * lever / @spread)
}

// Returns the partial derivatives of the intercept with respect to a dot's x and its y.
pub fn Line.intercept_rates(self, dot: Dot) -> (F64, F64) {
  (slope_by_x, slope_by_y) = @slope_rates(dot)
  share = dot.weight * @centre_share
  (-@slope * share - @centre_x * slope_by_x, share - @centre_x * slope_by_y)
}
