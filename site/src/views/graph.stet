// The graph's panel: what to plot, the drawing, and the line's equation.
import icons { Icon }
import widgets/menus
import ../bench
import ../rules/chart
import ../rules/fit { Fit }
import ../rules/plotting
import ../rules/rounding { plain }
import ../rules/wording
import ./drawing { Drawing }

pub view Graph() {
  live layout = chart.lay_out(bench.lab, bench.found)

  <section class="panel" aria-label="Graph">
    <header>
      <h2>"Graph"</h2>
      <ColumnChoice
        label="Vertical axis"
        chosen={bench.lab.graph.y}
        on.choose={bench.change(lab => lab.graph.y = value)}
      />
      <span class="hint">"against"</span>
      <ColumnChoice
        label="Horizontal axis"
        chosen={bench.lab.graph.x}
        on.choose={bench.change(lab => lab.graph.x = value)}
      />
      <FitOptions/>
    </header>
    if @layout is some(drawn)
        and bench.lab.column(bench.lab.graph.x) is some(x)
        and bench.lab.column(bench.lab.graph.y) is some(y) {
      <Drawing layout={drawn} x={x} y={y}/>
    }
    if bench.found.fit is some(fitted) {
      <Equation fitted={fitted}/>
    } else {
      <div class="empty">
        <Icon name={icons.chart_scatter}/>
        <p>{plotting.why_no_line(bench.lab, bench.found.sheet.plan, bench.found.points)}</p>
      </div>
    }
  </section>
}

view ColumnChoice(label: Str, chosen: Int?, on.choose: Int?) {
  <select aria-label={label} value={chosen} on.change={on.choose(value)}>
    <option value="">"Choose…"</option>
    for column in bench.lab.columns {
      if column.id != chosen and bench.found.sheet.plan.shared.has(column.symbol) { continue }
      <option value={column.id}>{column.symbol}</option>
    }
  </select>
}

view FitOptions() {
  graph = bench.lab.graph

  <menus.Menu class="ghost icon small" aria-label="How the line is fitted">
    view label() { <Icon name={icons.settings_2}/> }
    <menus.CheckboxItem
      checked={graph.is_weighted}
      on.click={bench.change(lab => lab.graph.is_weighted = not lab.graph.is_weighted)}
    >
      "Weight points by their uncertainty"
    </menus.CheckboxItem>
    <menus.CheckboxItem
      checked={graph.is_through_origin}
      on.click={bench.change(lab => lab.graph.is_through_origin = not lab.graph.is_through_origin)}
    >
      "Pass through the origin"
    </menus.CheckboxItem>
  </menus.Menu>
}

view Equation(fitted: Fit) {
  x_unit = bench.lab.column(bench.lab.graph.x)?.unit else ""
  y_unit = bench.lab.column(bench.lab.graph.y)?.unit else ""

  <dl class="equation">
    <div>
      <dt>"slope"</dt>
      <dd>
        {wording.amount(fitted.slope, bench.book.figures, unit: wording.unit_ratio(y_unit, x_unit))}
      </dd>
    </div>
    <div>
      <dt>"intercept"</dt>
      <dd>{wording.amount(fitted.intercept, bench.book.figures, unit: y_unit)}</dd>
    </div>
  </dl>
  <p class="hint fit-note">{fit_note(fitted)}</p>
}

fn fit_note(fitted: Fit) -> Text {
  method = if fitted.is_weighted { "Weighted" } else { "Unweighted" }
  var note = "{method} fit to {fitted.rows.size} of {bench.lab.rows.size.with_noun("row", "rows")}"
  if bench.lab.graph.is_through_origin { note.add(", through the origin") }
  if fitted.is_weighted and fitted.freedom > 0 {
    note.add(", with reduced χ² = {plain(fitted.residual_variance, figures: 2)}")
  }

  note.add(".")
  if bench.lab.graph.is_weighted and not fitted.is_weighted {
    note.add(" A point has no uncertainty of its own to weight it by.")
  }

  if fitted.freedom == 0 { note.add(" Add rows to check that the line is straight.") }
  note
}
