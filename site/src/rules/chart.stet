// Lays out the graph and its residuals, in the units of the drawing.
import ./analysis { Analysis, Standing }
import ./axis { Axis }
import ./experiment { Experiment }
import ./fit { Fit, Point }
import ./quantity { Quantity, exact }

pub const width = 500.0
pub const left = 58.0
pub const right = 486.0

// A point, and how far its error bars reach to each side.
pub data Mark { key row: Int, x: F64, y: F64, x_reach: F64, y_reach: F64, standing: Standing }

// One of the two plots, which share their x axis.
pub data Frame { top: F64, bottom: F64, x_axis: Axis, y_axis: Axis }

pub data Plot { frame: Frame, marks: List<Mark> }

// `line` has the fitted line's height at each side, and `band` is the outline of its uncertainty.
pub data Chart { main: Plot, line: (F64, F64)?, band: List<(F64, F64)>, residuals: Plot? }

pub fn Frame.x(self, value: F64) -> F64 { left + (right - left) * @x_axis.fraction(value) }

pub fn Frame.y(self, value: F64) -> F64 { @bottom - (@bottom - @top) * @y_axis.fraction(value) }

pub fn lay_out(lab: Experiment, found: Analysis) -> Chart? {
  marks = found.points.map(point => Mark {
    row: point.row,
    x: point.x.value,
    y: point.y.value,
    x_reach: point.x.uncertainty(),
    y_reach: point.y.uncertainty(),
    standing: found.standing(lab, point.row),
  })

  origin: List<F64> = if lab.graph.is_through_origin and not marks.is_empty() { [0.0] } else { [] }
  xs = marks.flat_map(mark => [mark.x - mark.x_reach, mark.x + mark.x_reach]) + origin
  frame = Frame {
    top: 10.0,
    bottom: 240.0,
    x_axis: try axis.covering(xs, 8),
    y_axis: try axis.covering(heights(marks) + origin, 7),
  }

  main = frame.plot(marks)
  fitted = found.fit else return Chart { main, line: none, band: [], residuals: none }
  Chart {
    main,
    line: (
      frame.y(fitted.line.at(frame.x_axis.low())),
      frame.y(fitted.line.at(frame.x_axis.high())),
    ),
    band: frame.band(fitted),
    residuals: residuals(frame.x_axis, found.points, marks, fitted),
  }
}

fn heights(marks: [Mark]) -> List<F64> {
  marks.flat_map(mark => [mark.y - mark.y_reach, mark.y + mark.y_reach])
}

// Takes marks in the data's units to the drawing's.
fn Frame.plot(self, marks: [Mark]) -> Plot {
  placed = marks.map(mark => Mark {
    ..mark,
    x: @x(mark.x),
    y: @y(mark.y),
    x_reach: @x(mark.x + mark.x_reach) - @x(mark.x),
    y_reach: @y(mark.y) - @y(mark.y + mark.y_reach),
  })

  Plot { frame: self, marks: placed }
}

fn Frame.band(self, fitted: Fit) -> List<(F64, F64)> {
  steps = 16
  (low, high) = (@x_axis.low(), @x_axis.high())
  var upper = List<(F64, F64)>(), lower = List<(F64, F64)>()
  for step in 0..=steps {
    x = low + (high - low) * F64(step) / F64(steps)
    height: Quantity = fitted.slope.times(exact(x)).plus(fitted.intercept)
    upper.push((@x(x), @y(height.value + height.uncertainty())))
    lower.push((@x(x), @y(height.value - height.uncertainty())))
  }

  upper + lower.reversed()
}

// A residual's bar has only what could move that one point off the line. Excluded points are left
// out, so that they don't squash the rest.
fn residuals(x_axis: Axis, points: [Point], marks: [Mark], fitted: Fit) -> Plot? {
  if fitted.freedom == 0 { return none }

  var gaps = List<Mark>()
  for at, mark in marks {
    if mark.standing == :excluded { continue }
    y_reach = points[at].variance(fitted.slope.value).sqrt()
    gaps.push(Mark { ..mark, y: fitted.line.residual(mark.x, mark.y), x_reach: 0.0, y_reach })
  }

  y_axis = try axis.covering(heights(gaps) + [0.0], 3)
  Frame { top: 256.0, bottom: 326.0, x_axis, y_axis }.plot(gaps)
}
