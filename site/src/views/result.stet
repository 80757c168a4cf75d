// The answer, and the ranking of what limits it.
import ../bench
import ../rules/answer { Answer }
import ../rules/budget { Share }
import ../rules/rounding { two_figures }
import ../rules/verdict
import ../rules/wording
import ./degrees_warning { DegreesWarning }
import ./goal_dialog { GoalButton }
import ./math { Math, Symbol }

pub view Result() {
  <section class="panel" aria-label="Result">
    <header><h2>"Result"</h2><GoalButton key={bench.edition}/></header>
    match bench.found.outcome {
      :found(answer) => <Headline answer={answer}/>
      :waiting(reason) => <p class="waiting">"There's no result yet. {reason}"</p>
    }
    <DegreesWarning text={bench.lab.goal.formula}/>
    if bench.found.outcome is :found(answer) { <Ranking shares={answer.ranking}/> }
  </section>
}

view Headline(answer: Answer) {
  goal = bench.lab.goal

  <p class="headline" role="status">
    if goal.symbol.is_empty() {
      <Math formula={answer.formula}/>
    } else {
      <Symbol name={goal.symbol}/>
    }
    " = "
    <strong>{wording.amount(answer.quantity, bench.book.figures, unit: goal.unit)}</strong>
  </p>
  <p class="remarks">
    if verdict.relative_uncertainty(answer.quantity) is some(percent) {
      <span class="badge">"± {two_figures(percent)}%"</span>
    }
    if goal.accepted is some(accepted)
        and verdict.compare(answer.quantity, accepted) is some((agreement, distance)) {
      <span class="badge {agreement.tone}">
        "{agreement.words} {wording.as_typed(accepted)}: off by {distance.to_fixed(1)} × the uncertainty"
      </span>
    }
  </p>
  for mean in answer.means key mean.column.id {
    <p class="hint mean-note">
      "Mean of "
      <Symbol name={mean.column.symbol}/>
      " over {mean.values.size.with_noun("row", "rows")}."
    </p>
  }
}

view Ranking(shares: [Share]) {
  first = shares.first() else return

  <p class="limit">
    <strong>"{verdict.source_name(bench.lab, first.cause).text()} limits the answer. "</strong>
    {verdict.advice(bench.lab, first, not bench.found.strays.is_empty())}
  </p>
  <ol class="ranking" aria-label="Sources of error, by their share of the variance">
    for share in shares key "{share.cause}" { <RankedSource share={share}/> }
  </ol>
  <p class="hint legend">
    <span>"Shares of the uncertainty², from"</span>
    <span><i class="scale"></i>"divisions"</span>
    <span><i class="scatter"></i>"scatter"</span>
    if shares.any(share => share.cause is :accuracy(_)) {
      <span><i class="accuracy"></i>"accuracy"</span>
    }
  </p>
}

view RankedSource(share: Share) {
  name = verdict.source_name(bench.lab, share.cause)
  from_scale = share.percent() * (share.doubt.scale / share.doubt.size()).powi(2)

  <li>
    <span class="source">
      if name.symbol is some(symbol) {
        "{name.label} "
        <Symbol name={symbol}/>
      } else {
        {name.label}
      }
    </span>
    <span class="bar">
      if share.cause is :accuracy(_) {
        <i class="accuracy" style.width="{share.percent().round_to(1)}%"></i>
      } else {
        <i class="scale" style.width="{from_scale.round_to(1)}%"></i>
        <i class="scatter" style.width="{(share.percent() - from_scale).round_to(1)}%"></i>
      }
    </span>
    <span class="amount percent">{verdict.percent(share.percent())}</span>
    <span class="amount hint">"± {two_figures(share.doubt.size())}"</span>
  </li>
}
