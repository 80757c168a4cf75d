// Fits a straight line, and carries each measurement's uncertainty into its slope and intercept.
//
// Both are quantities like any other, so a constant that's in every point doesn't average away, and
// a formula that uses both of them, or uses that constant again, counts each measurement once.
import ./calculus { chained }
import ./experiment { Graph }
import ./goal { LinePart }
import ./line { Dot, Line }
import ./quantity { Doubt, Quantity, Source, Term, exact }

pub data Point { row: Int, x: Quantity, y: Quantity }

// - `rows` has the row of each dot.
// - `freedom` is how many points there are beyond those that the line needs.
// - `residual_variance` is Σ weight × residual² / freedom. In a weighted fit, it's the reduced χ².
// - `is_weighted` is false if a point has no uncertainty of its own to be weighted by.
pub data Fit {
  slope: Quantity,
  intercept: Quantity,
  line: Line,
  dots: List<Dot>,
  rows: List<Int>,
  freedom: Int,
  residual_variance: F64,
  is_weighted: Bool,
}

pub fn Fit.part(self, part: LinePart) -> read Quantity {
  match part {
    :slope => @slope
    :intercept => @intercept
  }
}

// The weights depend on the slope, and it on them. They settle within a few rounds if the points
// are near a line, but may never do so while a gross misreading is among them.
const weighting_rounds = 6

pub fn points_needed(graph: Graph) -> Int {
  if graph.is_through_origin { 1 } else { 2 }
}

// Returns none if the points don't settle a line.
pub fn fit(points: [Point], graph: Graph) -> Fit? {
  // The line is fitted to every point that it's given, just as it was measured.
  claim if result is some(found) {
    found.rows == points.map(point => point.row)
      and are_at(found.dots, points)
      and line.is_least_squares(found.line, found.dots, graph.is_through_origin)
  }

  // No point counts for less because it's off the line.
  claim if result is some(found) { are_fairly_weighted(found.dots, points, found.is_weighted) }

  // It's weighted just if that's asked for, however many points there are, unless a try at a
  // weighted line gives none.
  claim if result is some(found) and found.is_weighted != graph.is_weighted {
    graph.is_weighted and any line.through(tried, _) returned none {
      are_at(tried, points) and are_fairly_weighted(tried, points, true)
    }
  }

  // A measurement that's in several points, or in both x and y, is still one measurement.
  claim if result is some(found) {
    are_carried_cleanly(found.slope, found.intercept, points, found.dots, found.line)
  }

  // However far off a point is, there's a line, unless it or its uncertainty overflows.
  spec even = points.map(point => Dot { x: point.x.value, y: point.y.value, weight: 1.0 })
  claim if result is none
      and line.are_ordinary(even)
      and line.are_spread_out(even, graph.is_through_origin) {
    any carry_uncertainty(_, _, _, _) returned (slope, intercept) {
      not (slope.is_finite() and intercept.is_finite())
    }
  }

  freedom = points.size - points_needed(graph)
  if freedom < 0 { return none }

  (best, dots, is_weighted) = try settle(points, graph)
  misfit = dots.sum(dot => dot.weight * best.residual(dot.x, dot.y).powi(2))
  excess = if freedom == 0 { 0.0 } else { unexplained(misfit, points, dots, best) / F64(freedom) }
  (slope, intercept) = carry_uncertainty(points, dots, best, excess)
  if not (slope.is_finite() and intercept.is_finite()) { return none }

  Fit {
    slope: with_accuracy_canceled(slope, points, dots, best, 1.0 / best.spread),
    intercept: with_accuracy_canceled(intercept, points, dots, best, best.looseness(0.0)),
    line: best,
    dots,
    rows: points.map(point => point.row),
    freedom,
    residual_variance: if freedom == 0 { 0.0 } else { misfit / F64(freedom) },
    is_weighted,
  }
}

spec fn are_at(dots: [Dot], points: [Point]) -> Bool {
  dots.size == points.size and every at, dot in dots {
    identical(dot.x, points[at].x.value) and identical(dot.y, points[at].y.value)
  }
}

// The dots all weigh the same, or else each has the weight that its own uncertainty gives it.
spec fn are_fairly_weighted(dots: [Dot], points: [Point], is_weighted: Bool) -> Bool {
  if not is_weighted {
    return every dot in dots { dot.weight == 1.0 }
  }

  any slope: F64 { are_weighted_at(slope, dots, points) }
}

spec fn are_weighted_at(slope: F64, dots: [Dot], points: [Point]) -> Bool {
  dots.size == points.size
    and every at, dot in dots { identical(dot.weight, 1.0 / points[at].variance(slope)) }
}

// The slope and the intercept are the line's own, and depend on each measurement through every
// point that it's in.
spec fn are_carried(
  slope: Quantity,
  intercept: Quantity,
  points: [Point],
  dots: [Dot],
  best: Line,
) -> Bool {
  points.size <= dots.size
    and identical(slope.value, best.slope)
    and identical(intercept.value, -best.residual(0.0, 0.0))
    and every source: Source {
      source is :line(_)
        or identical(
          (slope.terms.get(source), intercept.terms.get(source)),
          gathered(source, points, dots, best),
        )
    }
}

// The same, except that an accuracy which cancels does so exactly.
spec fn are_carried_cleanly(
  slope: Quantity,
  intercept: Quantity,
  points: [Point],
  dots: [Dot],
  best: Line,
) -> Bool {
  points.size <= dots.size
    and identical(slope.value, best.slope)
    and identical(intercept.value, -best.residual(0.0, 0.0))
    and every source: Source {
      (by_slope, by_intercept) = gathered(source, points, dots, best)
      most = reach(source, points, dots, best)
      source is :line(_)
        or identical(
          (slope.terms.get(source), intercept.terms.get(source)),
          (
            cleaned(source, by_slope, most * (1.0 / best.spread).sqrt()),
            cleaned(source, by_intercept, most * best.looseness(0.0).sqrt()),
          ),
        )
    }
}

spec fn cleaned(source: Source, found: Term?, most: F64) -> Term? {
  term = try found
  if source is :accuracy(_, _) and term.rate.abs() < 1e-9 * most {
    Term { ..term, rate: 0.0 }
  } else {
    term
  }
}

// Returns how the slope and the intercept depend on one measurement.
spec fn gathered(source: Source, points: [Point], dots: [Dot], best: Line) -> (Term?, Term?) {
  require points.size <= dots.size

  last = points.last() else return (none, none)
  at = points.size - 1
  (slope, intercept) = gathered(source, points[..at], dots, best)
  (x, y) = (last.x.terms.get(source), last.y.terms.get(source))
  (slope_rates, intercept_rates) = (best.slope_rates(dots[at]), best.intercept_rates(dots[at]))
  (
    chained(source, chained(source, slope, x, slope_rates.0), y, slope_rates.1),
    chained(source, chained(source, intercept, x, intercept_rates.0), y, intercept_rates.1),
  )
}

// How far the point's own measurements could move it off a line of this slope, as a variance. Its
// x counts as well as its y, and a reading that's in both counts once.
pub fn Point.variance(self, slope: F64) -> F64 { @y.minus(@x.times(exact(slope))).own_variance() }

// Returns the line, the dots that it was fitted to, and whether those are weighted.
fn settle(points: [Point], graph: Graph) -> (Line, List<Dot>, Bool)? {
  claim if result is some((best, dots, is_weighted)) {
    are_at(dots, points)
      and line.is_least_squares(best, dots, graph.is_through_origin)
      and are_fairly_weighted(dots, points, is_weighted)
  }

  even_dots = points.map(point => Dot { x: point.x.value, y: point.y.value, weight: 1.0 })
  even_line = try line.through(even_dots, graph.is_through_origin)
  if not graph.is_weighted { return (even_line, even_dots, false) }

  var best = even_line, dots = copy even_dots
  for round in 0..weighting_rounds {
    // Only the weights change, and the line is fitted afresh to each set of them.
    invariant are_at(dots, points) and line.is_least_squares(best, dots, graph.is_through_origin)
    invariant round == 0 or are_fairly_weighted(dots, points, true)

    for at, point in points { dots[at].weight = 1.0 / point.variance(best.slope) }
    best = line.through(dots, graph.is_through_origin) else return (even_line, even_dots, false)
  }

  (best, dots, true)
}

// Returns how much of the misfit is more than the instruments lead one to expect. Points that
// happen to line up too well don't make the instruments any better, so it's never negative.
fn unexplained(misfit: F64, points: [Point], dots: [Dot], best: Line) -> F64 {
  var expected = 0.0
  for at, dot in dots {
    expected += dot.weight * best.slack(dot) * points[at].variance(best.slope)
  }

  max(misfit - expected, 0.0)
}

// Returns the slope and the intercept. Any excess scatter is one more source of error in each y.
fn carry_uncertainty(
  points: [Point],
  dots: [Dot],
  best: Line,
  excess: F64,
) -> (Quantity, Quantity) {
  proved require dots.size == points.size
  claim are_carried(result.0, result.1, points, dots, best)

  var slope = exact(best.slope), intercept = exact(-best.residual(0.0, 0.0))
  for at, point in points {
    invariant are_carried(slope, intercept, points[..at], dots, best)

    dot = dots[at]
    doubt = Doubt { scatter: (excess / dot.weight).sqrt() }
    scatter = quantity.measured(0.0, :line(point.row), doubt)
    (slope_by_x, slope_by_y) = best.slope_rates(dot)
    slope.depend_on(point.x, slope_by_x)
    slope.depend_on(point.y, slope_by_y)
    slope.depend_on(scatter, slope_by_y)
    (intercept_by_x, intercept_by_y) = best.intercept_rates(dot)
    intercept.depend_on(point.x, intercept_by_x)
    intercept.depend_on(point.y, intercept_by_y)
    intercept.depend_on(scatter, intercept_by_y)
  }

  (slope, intercept)
}

// An accuracy cancels in a sum over all the points, which leaves more noise than one subtraction
// does. So it's taken to cancel if it has under this share of the effect that it could have had.
const least_accuracy_share = 1e-9

// Takes out each accuracy that cancels in the slope or the intercept, and changes nothing else.
// `looseness` is the variance of what was `found`, if each dot's is 1 / weight.
fn with_accuracy_canceled(
  take found: Quantity,
  points: [Point],
  dots: [Dot],
  best: Line,
  looseness: F64,
) -> Quantity {
  proved require dots.size == points.size
  claim identical(result.value, old found.value)
  claim every source: Source {
    most = reach(source, points, dots, best) * looseness.sqrt()
    identical(result.terms.get(source), cleaned(source, (old found).terms.get(source), most))
  }

  for source, edit term in found.terms {
    if source is not :accuracy(_, _) { continue }
    most = reach(source, points, dots, best) * looseness.sqrt()
    if term.rate.abs() < least_accuracy_share * most { term.rate = 0.0 }
  }

  found
}

// How far a source could move the points off the line if nothing canceled, by their weights.
fn reach(source: Source, points: [Point], dots: [Dot], best: Line) -> F64 {
  proved require points.size <= dots.size

  var total = 0.0
  for at, point in points {
    moved = point.y.rate(source).abs() + (best.slope * point.x.rate(source)).abs()
    total = total.hypot(dots[at].weight.sqrt() * moved)
  }

  total
}
