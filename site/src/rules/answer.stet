// Works out what the experiment is to find, from its line, its means and what's measured once.
import ./average { Mean }
import ./budget { Share }
import ./calculus
import ./evaluate { evaluate }
import ./experiment { Experiment }
import ./fit { Fit, Point }
import ./formula { Formula }
import ./goal { LinePart }
import ./plotting
import ./quantity { Quantity, Source }
import ./readings { Mistake }
import ./row_scatter { RowScatter }
import ./worksheet { Cells, Worksheet }

// `inputs` has what the formula's names stand for, which for a column that's averaged is its mean.
pub data Answer {
  quantity: Quantity,
  formula: Formula,
  inputs: Cells,
  means: List<Mean>,
  row_scatter: RowScatter,
  ranking: List<Share>,
}

// If there's no answer yet, the mistake says what it's waiting for.
pub fn work_out(lab: Experiment, sheet: Worksheet, points: [Point], fitted: Fit?) -> Answer
    fails Mistake {
  proved require sheet.rows.size == lab.rows.size
  claim if succeeds { is_answer(result, lab, sheet, fitted) }

  parsed = goal.parse(lab.goal.formula, lab.columns)
  means = means_in(parsed, lab, sheet)
  inputs = inputs_from(sheet.constants, means, fitted)
  for name in parsed.names() {
    if inputs.get(name) is some(:known(_)) { continue }
    if goal.is_from_line(name) {
      fail Mistake { message: plotting.why_no_line(lab, sheet.plan, points) }
    }

    fail Mistake { message: "{name} has no value yet." }
  }

  carried = evaluate(parsed, inputs)
  row_scatter = RowScatter.of(parsed, inputs, means)
  total = row_scatter.added_to(carried)
  if not total.is_finite() {
    fail Mistake { message: "The uncertainty is too large to work out." }
  }

  ranking = budget.ranking(total)
  Answer { quantity: total, formula: parsed, inputs, means, row_scatter, ranking }
}

fn means_in(goal: Formula, lab: Experiment, sheet: Worksheet) -> List<Mean> fails Mistake {
  proved require sheet.rows.size == lab.rows.size
  claim if succeeds { are_means(result, goal, lab, sheet) }

  var means = List<Mean>()
  for symbol in goal.averaged() {
    column = lab.columns.first_where(it => it.symbol == symbol)
      else panic("only a column's mean gets past goal.parse")
    mean = average.mean_of(column, lab, sheet)
      else fail Mistake { message: "{symbol} has no value in any row that's in use." }
    if not (mean.quantity.is_finite() and mean.deviation.is_finite()) {
      fail Mistake { message: "The values of {symbol} are too large to average." }
    }

    means.push(mean)
  }

  means
}

fn inputs_from(constants: Cells, means: [Mean], fitted: Fit?) -> Cells {
  var inputs = copy constants
  for done, mean in means {
    invariant every name: Text {
      if any at in 0..done { means[at].column.symbol == name } {
        any at in 0..done {
          means[at].column.symbol == name
            and identical(inputs.get(name), some(:known(means[at].quantity)))
        }
      } else {
        identical(inputs.get(name), constants.get(name))
      }
    }

    inputs[mean.column.symbol] = :known(mean.quantity)
  }

  if fitted is some(found) {
    for part in LinePart.all { inputs[part.name] = :known(found.part(part)) }
  }

  inputs
}

// The answer is the goal's formula of the line, the means and the constants, each with all its
// measurements. With means, all that it has besides is one source for the scatter between rows.
pub spec fn is_answer(answer: Answer, lab: Experiment, sheet: Worksheet, fitted: Fit?) -> Bool {
  formula.parse(lab.goal.formula) returns goal
    and identical(answer.formula, goal)
    and identical(answer.quantity.value, calculus.value_of(goal, answer.inputs))
    and (every source: Source {
      (source == :between_rows and not answer.means.is_empty())
        or identical(
          answer.quantity.terms.get(source),
          calculus.term_of(goal, answer.inputs, source),
        )
    })
    and identical(answer.ranking, budget.ranking(answer.quantity))
    and are_means(answer.means, goal, lab, sheet)
    and every name: Text {
      if calculus.averages(goal, name) {
        not calculus.uses(goal, name, false) and any mean in answer.means {
          mean.column.symbol == name
            and identical(answer.inputs.get(name), some(:known(mean.quantity)))
        }
      } else {
        identical(answer.inputs.get(name), match fitted {
          some(found) if name == "slope" => some(:known(found.slope))
          some(found) if name == "intercept" => some(:known(found.intercept))
          else => sheet.constants.get(name)
        })
      }
    }
}

// There's a mean for each column that the goal averages, and for no other.
spec fn are_means(means: [Mean], goal: Formula, lab: Experiment, sheet: Worksheet) -> Bool {
  (every mean in means { average.is_mean(mean, lab, sheet) }) and every name: Text {
    calculus.averages(goal, name) == any mean in means { mean.column.symbol == name }
  }
}
