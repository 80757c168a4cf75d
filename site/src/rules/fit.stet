// Fits a straight line, and carries each measurement's uncertainty into its slope and intercept.
//
// Both are quantities like any other, so a constant that's in every point doesn't average away, and
// a formula that uses both of them, or uses that constant again, counts each measurement once.
import ./experiment { Graph }
import ./line { Dot, Line }
import ./quantity { Doubt, Quantity, exact }

pub data Point { row: Int, x: Quantity, y: Quantity }

// - `rows` has the row of each dot.
// - `freedom` is how many points there are beyond those that the line needs.
// - `scatter` is Σ weight × residual² / freedom, which for a weighted fit is the reduced χ².
// - `is_weighted` is false if a point has no uncertainty of its own to be weighted by.
pub data Fit {
  slope: Quantity,
  intercept: Quantity,
  line: Line,
  dots: List<Dot>,
  rows: List<Int>,
  freedom: Int,
  scatter: F64,
  is_weighted: Bool,
}

// The weights depend on the slope, and it on them. They settle within a few rounds.
const weighting_rounds = 6

pub fn points_needed(graph: Graph) -> Int {
  if graph.is_through_origin { 1 } else { 2 }
}

// Returns none if the points don't settle a line.
pub fn fit(points: [Point], graph: Graph) -> Fit? {
  // The line is fitted to every point that it's given, just as it was measured.
  claim if result is some(found) {
    found.rows == points.map(point => point.row) and are_at(found.dots, points)
  }

  freedom = points.size - points_needed(graph)
  if freedom < 0 { return none }

  (best, dots, is_weighted) = try settle(points, graph)
  misfit = dots.sum(dot => dot.weight * best.residual(dot.x, dot.y).powi(2))
  excess = if freedom == 0 { 0.0 } else { unexplained(misfit, points, dots, best) / F64(freedom) }
  (slope, intercept) = carry_uncertainty(points, dots, best, excess)
  if not (slope.is_finite() and intercept.is_finite()) { return none }

  Fit {
    slope,
    intercept,
    line: best,
    dots,
    rows: points.map(point => point.row),
    freedom,
    scatter: if freedom == 0 { 0.0 } else { misfit / F64(freedom) },
    is_weighted,
  }
}

spec fn are_at(dots: [Dot], points: [Point]) -> Bool {
  dots.size == points.size and every at, dot in dots {
    identical(dot.x, points[at].x.value) and identical(dot.y, points[at].y.value)
  }
}

// How far the point's own measurements could move it off a line of this slope, as a variance. Its
// x counts as well as its y, and a reading that's in both counts once.
pub fn Point.variance(self, slope: F64) -> F64 { @y.minus(@x.times(exact(slope))).own_variance() }

// Returns the line, the dots that it was fitted to, and whether those are weighted.
fn settle(points: [Point], graph: Graph) -> (Line, List<Dot>, Bool)? {
  even_dots = points.map(point => Dot { x: point.x.value, y: point.y.value, weight: 1.0 })
  even_line = try line.through(even_dots, graph.is_through_origin)
  if not graph.is_weighted { return (even_line, even_dots, false) }

  var best = even_line, dots = copy even_dots
  for _ in 0..weighting_rounds {
    for at, point in points { dots[at].weight = 1.0 / point.variance(best.slope) }
    best = line.through(dots, graph.is_through_origin) else return (even_line, even_dots, false)
  }

  (best, dots, true)
}

// Returns how much of the misfit is more than the instruments lead one to expect. Points that
// happen to line up too well don't make the instruments any better, so it's never negative.
fn unexplained(misfit: F64, points: [Point], dots: [Dot], best: Line) -> F64 {
  var expected = 0.0
  for at, dot in dots {
    expected += dot.weight * best.slack(dot) * points[at].variance(best.slope)
  }

  max(misfit - expected, 0.0)
}

// Returns the slope and the intercept. Any excess scatter is one more source of error in each y.
fn carry_uncertainty(
  points: [Point],
  dots: [Dot],
  best: Line,
  excess: F64,
) -> (Quantity, Quantity) {
  var slope = exact(best.slope), intercept = exact(-best.residual(0.0, 0.0))
  for at, point in points {
    dot = dots[at]
    doubt = Doubt { scatter: (excess / dot.weight).sqrt() }
    y = point.y.plus(quantity.measured(0.0, :line(point.row), doubt))
    (slope_by_x, slope_by_y) = best.slope_rates(dot)
    slope.depend_on(point.x, slope_by_x)
    slope.depend_on(y, slope_by_y)
    (intercept_by_x, intercept_by_y) = best.intercept_rates(dot)
    intercept.depend_on(point.x, intercept_by_x)
    intercept.depend_on(y, intercept_by_y)
  }

  (slope, intercept)
}
