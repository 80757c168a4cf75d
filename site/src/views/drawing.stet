// Draws the graph, with its residuals under it.
import ../bench
import ../rules/axis { Axis }
import ../rules/chart { Chart, Frame, Mark, Plot, left, right, width }
import ../rules/experiment { Column }
import ../rules/rounding
import ../rules/wording

pub view Drawing(layout: Chart, x: Column, y: Column) {
  main = layout.main.frame
  lowest = layout.residuals?.frame else main

  <svg
    viewBox="0 0 {width} {lowest.bottom + 42.0}"
    role="img"
    aria-label="{y.symbol} against {x.symbol}"
  >
    <g class="main-plot">
      <Paper frame={main} title={axis_title(y, main.y_axis)}/>
      if layout.line is some((start, end)) {
        <FittedLine frame={main} start={start} end={end} band={layout.band}/>
      }
      <Marks plot={layout.main} x={x} y={y}/>
    </g>
    if layout.residuals is some(plot) {
      <g class="residuals">
        <Paper frame={plot.frame} title="Residual{rounding.times_ten(plot.frame.y_axis.power)}"/>
        <line class="fitted" x1={left} x2={right} y1={plot.frame.y(0.0)} y2={plot.frame.y(0.0)}/>
        <Marks plot={plot} x={x} y={y}/>
      </g>
    }
    for at, tick in main.x_axis.ticks() key at {
      <text class="x-tick" x={main.x(tick.value)} y={lowest.bottom + 17.0}>{tick.label}</text>
    }
    <text class="axis-title" x={(left + right) / 2.0} y={lowest.bottom + 37.0}>
      {axis_title(x, main.x_axis)}
    </text>
  </svg>
}

fn axis_title(column: Column, axis: Axis) -> Text {
  unit = "{rounding.times_ten(axis.power)} {column.unit}".trim()
  name = "{column.label} {column.symbol}".trim()
  if unit.is_empty() { name } else { "{name} ({unit})" }
}

view Paper(frame: Frame, title: Str) {
  <rect
    class="paper"
    x={left}
    y={frame.top}
    width={right - left}
    height={frame.bottom - frame.top}
  />
  for at, tick in frame.x_axis.ticks() key at {
    <line
      class="rule"
      x1={frame.x(tick.value)}
      x2={frame.x(tick.value)}
      y1={frame.top}
      y2={frame.bottom}
    />
  }
  for at, tick in frame.y_axis.ticks() key at {
    <line class="rule" x1={left} x2={right} y1={frame.y(tick.value)} y2={frame.y(tick.value)}/>
    <text class="y-tick" x={left - 6.0} y={frame.y(tick.value) + 4.0}>{tick.label}</text>
  }
  <text class="axis-title" transform="translate(13 {(frame.top + frame.bottom) / 2.0}) rotate(-90)">
    {title}
  </text>
}

// An inner <svg> cuts off whatever leaves the frame.
view FittedLine(frame: Frame, start: F64, end: F64, band: [(F64, F64)]) {
  (across, down) = (right - left, frame.bottom - frame.top)

  <svg
    x={left}
    y={frame.top}
    width={across}
    height={down}
    viewBox="{left} {frame.top} {across} {down}"
  >
    <polygon
      class="band"
      points={band.map(((x, y)) => "{x.to_fixed(1)},{y.to_fixed(1)}").join(" ")}
    />
    <line class="fitted" x1={left} y1={start} x2={right} y2={end}/>
  </svg>
}

view Marks(plot: Plot, x: Column, y: Column) {
  for mark in plot.marks {
    <g
      role="presentation"
      class="mark {mark.standing.name}"
      class.chosen={bench.worked_row == mark.row}
      on.click={bench.choose_row(mark.row)}
      data-tip="Row {mark.row + 1}: {reading(x, mark.row)}, {reading(y, mark.row)}"
    >
      <circle class="halo" cx={mark.x} cy={mark.y} r="10"/>
      <path class="bars" d={error_bars(mark)}/>
      <circle class="dot" cx={mark.x} cy={mark.y} r="3"/>
    </g>
  }
}

fn error_bars(mark: Mark) -> Text {
  (x, y) = (mark.x, mark.y)
  across = "M{(x - mark.x_reach).to_fixed(1)} {y.to_fixed(1)}h{(2.0 * mark.x_reach).to_fixed(1)}"
  down = "M{x.to_fixed(1)} {(y - mark.y_reach).to_fixed(1)}v{(2.0 * mark.y_reach).to_fixed(1)}"
  across + down
}

fn reading(column: Column, row: Int) -> Text {
  :known(quantity) = bench.found.sheet.cell(column.symbol, row) else return ""
  "{column.symbol} = {wording.amount(quantity, bench.book.figures, unit: column.unit)}"
}
