// One row's whole calculation, from its readings to the result.
import ../bench
import ../rules/wording
import ../rules/working { Step }
import ./math { Math, MeanOf, Symbol }

pub view WorkedRow() {
  live steps = working.steps(bench.lab, bench.found.sheet, bench.worked_row)
  live means: List<Step> = if bench.found.outcome is :found(answer) {
    answer.means.map(mean => working.mean_step(bench.lab, mean))
  } else {
    []
  }

  <section class="panel worked" aria-label="Worked row">
    <header>
      <h2>"Worked row"</h2>
      if bench.worked_row is some(row) {
        <select aria-label="Row to work through" value={row} on.change={bench.choose_row(value)}>
          for at in 0..bench.lab.rows.size { <option value={at}>"Row {at + 1}"</option> }
        </select>
      }
    </header>
    if @steps.is_empty() and @means.is_empty() {
      <p class="hint">
        "Once a row has readings, each step of its calculation is written out here."
      </p>
    } else {
      <p class="hint">
        "Each step uses the unrounded values of those before it. δ is a measurement's uncertainty "
        "from its division and repeats."
      </p>
      <ol>
        for step in @steps key step.symbol { <Working step={step}/> }
        for step in @means key step.symbol { <Working step={step} class="mean"/> }
        if bench.found.outcome is :found(answer) {
          <Working step={working.answer_step(bench.lab, answer, bench.worked_row)} class="answer"/>
        }
      </ol>
    }
  </section>
}

view Working(step: Step, ...li) {
  <li ...>
    <h3><Subject step={step}/>" {step.label}"</h3>
    if step.formula is some(formula) {
      <p class="substitution">
        <Math formula={formula}/>
        if formula is not (:name(_) | :mean(_)) and not formula.names().is_empty() {
          " = "
          <Math formula={formula} values={step.values}/>
        }
        " = {working.in_full(step.quantity)}"
      </p>
    }
    <dl>
      for at, line in step.lines key at {
        <div><dt>{line.label}</dt><dd>{with_good_breaks(line.sum)}</dd></div>
      }
    </dl>
    <p class="conclusion">
      <Subject step={step}/>
      " = {wording.amount(step.quantity, bench.book.figures, unit: step.unit)}"
    </p>
  </li>
}

view Subject(step: Step) {
  if step.is_mean { <MeanOf name={step.symbol}/> } else { <Symbol name={step.symbol}/> }
}

// A long sum may break before an equals sign, but not inside a number or a division.
fn with_good_breaks(sum: Str) -> Text {
  sum.replace("= ", "=\u{a0}").replace(" × 10", "\u{a0}×\u{a0}10").replace(" / ", "\u{a0}/\u{a0}")
}
