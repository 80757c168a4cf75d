// Turns a worksheet's rows into the graph's points, and says why those give no line.
import ./experiment { Experiment, Graph }
import ./fit { Point }
import ./noise { unless_noise }
import ./quantity { Quantity }
import ./worksheet { Plan, Worksheet }

// The row's value in the column that has this id.
spec fn value_in(lab: Experiment, sheet: Worksheet, row: Int, id: Int?) -> Quantity? {
  column = try lab.columns.first_where(it => some(it.id) == id)
  if (try sheet.rows.get(row)).get(column.symbol) is some(:known(value)) { value } else { none }
}

pub spec fn can_plot(lab: Experiment, sheet: Worksheet, row: Int) -> Bool {
  value_in(lab, sheet, row, lab.graph.x) is not none
    and value_in(lab, sheet, row, lab.graph.y) is not none
}

// Each row that has both values is one point, at just those values, and there are no other points.
pub spec fn are_plotted(points: [Point], lab: Experiment, sheet: Worksheet) -> Bool {
  (every point in points {
    0 <= point.row < lab.rows.size
      and identical(value_in(lab, sheet, point.row, lab.graph.x), some(point.x))
      and identical(value_in(lab, sheet, point.row, lab.graph.y), some(point.y))
  })
    and (every at in 1..points.size { points[at - 1].row < points[at].row })
    and every row in 0..lab.rows.size {
      if can_plot(lab, sheet, row) {
        any point in points { point.row == row }
      }
    }
}

pub fn points_of(lab: Experiment, sheet: Worksheet) -> List<Point> {
  proved require sheet.rows.size == lab.rows.size
  claim are_plotted(result, lab, sheet)

  var points = List<Point>()
  for row in 0..lab.rows.size {
    invariant every point in points { point.row < row }

    if point_at(lab, sheet, row) is some(point) { points.push(point) }
  }

  points
}

fn point_at(lab: Experiment, sheet: Worksheet, row: Int) -> Point? {
  proved require 0 <= row < sheet.rows.size
  claim (result is not none) == can_plot(lab, sheet, row)
  claim if result is some(point) {
    point.row == row
      and identical(value_in(lab, sheet, row, lab.graph.x), some(point.x))
      and identical(value_in(lab, sheet, row, lab.graph.y), some(point.y))
  }

  :known(x) = sheet.cell((try lab.column(lab.graph.x)).symbol, row) else return none
  :known(y) = sheet.cell((try lab.column(lab.graph.y)).symbol, row) else return none
  Point { row, x, y }
}

pub fn why_no_line(lab: Experiment, plan: Plan, points: [Point]) -> Text {
  (some(x), some(y)) =
    (lab.column(lab.graph.x), lab.column(lab.graph.y)) else return "Pick two columns to plot."
  for column in [x, y] {
    if plan.why_broken(column.symbol) is some(reason) { return reason }
  }

  if are_enough(points.filter(point => not lab.is_excluded(point.row)), lab.graph) {
    return "The plotted values are too large or too small to fit a line to."
  }

  if are_enough(points, lab.graph) { return "Too many rows are excluded to leave a line." }
  if lab.graph.is_through_origin { return "The line needs a row where {x.symbol} isn't 0." }
  "The line needs two full rows with different values of {x.symbol}."
}

// Whether these would settle a line on paper.
fn are_enough(points: [Point], graph: Graph) -> Bool {
  first = points.first() else return false
  pivot = if graph.is_through_origin { 0.0 } else { first.x.value }
  points.any(point => unless_noise(point.x.value - pivot, pivot) != 0.0)
}
