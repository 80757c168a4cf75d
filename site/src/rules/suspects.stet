// Finds the readings that are worth taking again. It only points at them, and changes nothing.
//
// A reading is judged against the others, without itself, since a bad one drags a line or a mean
// toward it and so hides its own error.
import ./experiment { Column, Experiment, Graph }
import ./fit { Fit, Point }
import ./line
import ./noise { lenient }
import ./pooling { Pool, PooledColumn }
import ./readings { Reading }
import ./repeats { Repeat }

// `gap` is how far the point is above the line through the others, and `expected` is how far its
// instruments and the others' scatter would usually put it.
pub data Stray { row: Int, gap: F64, expected: F64 }

// A repeat that disagrees with the rest of its cell.
pub data OddCell { repeat: Repeat, rest: Rest }

// If the rest is only `one` repeat, there's no telling which of the two is wrong.
pub type Rest = several(mean: F64) | one(Repeat)

// One of a cell's repeats, by its position there, and the mean of the rest.
data OddRepeat { position: Int, reading: Reading, others_mean: F64 }

// A reading has to be off by more than this many of its standard uncertainties.
const least_margin = 3.0

// Scatter that's estimated from a few readings is itself uncertain, so it needs a wider margin.
// These are Student's t at 99%, by degrees of freedom.
table margin(freedom: Int) -> F64 {
  1    => 63.66
  2    => 9.92
  3    => 5.84
  4    => 4.60
  5    => 4.03
  6    => 3.71
  7    => 3.50
  8    => 3.36
  9    => 3.25
  10   => 3.17
  else => least_margin
}

// Two bad points can hide each other, so the worst few are set aside one after another. Whenever
// the latest of them is a stray, all so far are judged against the points that are left.
pub fn strays(points: [Point], graph: Graph, whole: Fit) -> List<Stray> {
  same_weighting = Graph { ..graph, is_weighted: whole.is_weighted }
  var rest: List<Point> = points, current = copy whole
  var aside = List<Point>(), found = List<Stray>()
  for _ in 0..((points.size - 2) / 3).clamp(1, 3) {
    worst = rest.remove(worst_position(current, graph))
    current = fit.fit(rest, same_weighting) else break
    if current.freedom == 0 { break }
    aside.push(worst)
    if judge(worst, current) is not none { found = aside.filter_map(it => judge(it, current)) }
  }

  found.sorted_by(stray => stray.row)
}

fn worst_position(fitted: Fit, graph: Graph) -> Int {
  var worst = 0, most = 0.0
  for at in 0..fitted.dots.size {
    misfit = misfit_of(fitted, at, graph) else continue
    if misfit > most { (worst, most) = (at, misfit) }
  }

  worst
}

// A dot with less slack than this has bent the line all the way to itself.
const least_slack = 1e-9

// The square of a dot's gap from the line through the others, over that gap's variance. It's none
// if the others don't settle a line.
fn misfit_of(fitted: Fit, at: Int, graph: Graph) -> F64? {
  dot = fitted.dots[at]
  slack = fitted.line.slack(dot)
  if slack >= least_slack {
    return dot.weight * fitted.line.residual(dot.x, dot.y).powi(2) / slack
  }

  // With no slack, that shortcut would divide noise by noise.
  others = try line.through(fitted.dots[..at] + fitted.dots[at + 1..], graph.is_through_origin)
  others.residual(dot.x, dot.y).powi(2) / (1.0 / dot.weight + others.looseness(dot.x))
}

// A point is a stray if neither its instruments nor the others' scatter can explain its distance
// from their line.
fn judge(point: Point, others: Fit) -> Stray? {
  gap = others.line.residual(point.x.value, point.y.value)
  predicted = others.slope.times(point.x).plus(others.intercept)
  by_instruments = point.y.minus(predicted).own_variance().sqrt()
  own_share = if others.is_weighted { point.variance(others.slope.value) } else { 1.0 }
  looseness = own_share + others.line.looseness(point.x.value)
  by_scatter = (others.residual_variance * looseness).sqrt()
  limit = max(least_margin * by_instruments, margin(others.freedom) * by_scatter)
  if gap.abs() <= lenient(limit) { return none }

  Stray { row: point.row, gap, expected: max(by_instruments, by_scatter) }
}

// Returns the column's cells whose repeats disagree. A row that's excluded isn't judged.
pub fn odd_cells(lab: Experiment, column: Column) -> List<OddCell> {
  pooled = PooledColumn.of(lab, column) else return []
  var found = List<OddCell>()
  for at, row in pooled.rows {
    cell = pooled.cells[at]
    elsewhere = pooled.pools_besides(cell)
    if odd_repeat(cell, elsewhere, pooled.scale_doubt) is some(odd) {
      repeat = Repeat { column, row, position: odd.position, reading: odd.reading }
      found.push(OddCell { repeat, rest: :several(odd.others_mean) })
    } else if odd_pair(cell, elsewhere, pooled.scale_doubt) is some((first, second)) {
      repeat = Repeat { column, row, position: first, reading: cell[first] }
      other = Repeat { column, row, position: second, reading: cell[second] }
      found.push(OddCell { repeat, rest: :one(other) })
    }
  }

  found
}

fn positions_in_use(repeats: [Reading]) -> List<Int> {
  List.filled_by(repeats.size, at => at).filter(at => not repeats[at].is_excluded)
}

// Looks for one repeat that disagrees with the rest of its cell. Two or three repeats say little
// about their own scatter, so that of the column's other cells, `elsewhere`, is taken in too.
fn odd_repeat(repeats: [Reading], elsewhere: [Pool], scale_doubt: F64) -> OddRepeat? {
  values = readings.in_use(repeats)
  if values.size < 3 { return none }

  mean = readings.spread_of(values).mean
  candidates = positions_in_use(repeats)
  position = try candidates.max_by(at => (repeats[at].value - mean).abs().ordered_bits())
  rest = repeats[..position] + repeats[position + 1..]
  others = readings.spread_of(readings.in_use(rest))
  pool = Pool.joining(elsewhere + [Pool.of(rest)])
  deviation = max(max(pool.deviation(), others.deviation), scale_doubt)
  expected = deviation * (1.0 + 1.0 / F64(values.size - 1)).sqrt()
  if (repeats[position].value - others.mean).abs() <= lenient(margin(pool.freedom) * expected) {
    return none
  }

  OddRepeat { position, reading: repeats[position], others_mean: others.mean }
}

// If a cell has just two repeats in use and they disagree, returns their positions. A pair can't
// show what's usual, so it's only judged if the column's other cells can.
fn odd_pair(repeats: [Reading], elsewhere: [Pool], scale_doubt: F64) -> (Int, Int)? {
  // The two that it names are in use, and no other is.
  claim if result is some((i, j)) {
    0 <= i < j < repeats.size
      and every at, repeat in repeats { repeat.is_excluded == (at != i and at != j) }
  }

  [first, second] = positions_in_use(repeats) else return none
  pool = Pool.joining(elsewhere)
  if pool.freedom == 0 { return none }

  allowed = lenient(2.0.sqrt() * max(pool.deviation(), scale_doubt) * margin(pool.freedom))
  (a, b) = (repeats[first].value, repeats[second].value)
  if a - b > allowed or b - a > allowed { (first, second) } else { none }
}

// Whether a pair is marked doesn't depend on which of the two was typed first.
pub proof fn either_order(a: Reading, b: Reading, elsewhere: [Pool], scale_doubt: F64) {
  claim (odd_pair([a, b], elsewhere, scale_doubt) is none)
    == (odd_pair([b, a], elsewhere, scale_doubt) is none)
}
