// Everything that follows from an experiment: its cells, its line, its suspects and its answer.
import ./average { Mean }
import ./budget { Share }
import ./calculus
import ./experiment { Column, Experiment }
import ./fit { Fit, Point }
import ./formula { Formula }
import ./goal { LinePart, is_from_line }
import ./plotting { are_plotted, can_plot }
import ./quantity { Quantity, Source }
import ./readings { Mistake }
import ./rounding
import ./row_scatter { RowScatter }
import ./suspects { OddCell, Stray }
import ./worked_out { is_worked_out }
import ./worksheet { Cells, Plan, Worksheet }

// `inputs` has what the formula's names stand for, which for a column that's averaged is its mean.
pub data Answer {
  quantity: Quantity,
  formula: Formula,
  inputs: Cells,
  means: List<Mean>,
  row_scatter: RowScatter,
  ranking: List<Share>,
}

// While there's no answer, this says what it's waiting for.
pub type Outcome = found(Answer) | waiting(Text)

// `points` has every row that can be plotted, even one that's excluded.
pub data Analysis {
  sheet: Worksheet,
  points: List<Point>,
  fit: Fit?,
  strays: List<Stray>,
  odd_cells: List<OddCell>,
  outcome: Outcome,
}

pub fn analyze(lab: Experiment) -> Analysis {
  // Rounding affects only what's displayed.
  claim rounding.round never called and rounding.plain never called

  // A row that can be plotted is in the fit unless the student has excluded it, suspect or not.
  // Whether there's a line at all depends on those rows alone, as `fit.fit` says.
  claim are_plotted(result.points, lab, result.sheet)
  claim identical(
    result.fit,
    fit.fit(result.points.filter(point => not lab.rows[point.row].is_excluded), lab.graph),
  )
  claim if result.fit is some(fitted) {
    every row, entry in lab.rows {
      fitted.rows.has(row) == (can_plot(lab, result.sheet, row) and not entry.is_excluded)
    }
  }

  // A reading is one measurement all the way from its cell to the answer.
  claim is_worked_out(result.sheet.constants, lab, none) and result.sheet.rows.size == lab.rows.size
  claim every row, cells in result.sheet.rows { is_worked_out(cells, lab, row) }
  claim if result.outcome is :found(answer) { is_answer(answer, lab, result.sheet, result.fit) }

  sheet = worksheet.work_out(lab)
  points = plotting.points_of(lab, sheet)
  included = points.filter(point => not lab.rows[point.row].is_excluded)
  fitted = fit.fit(included, lab.graph)
  Analysis {
    points,
    strays: if fitted is some(whole) { suspects.strays(included, lab.graph, whole) } else { [] },
    odd_cells: lab.columns.flat_map(column => suspects.odd_cells(lab, column)),
    outcome: outcome(lab, sheet, points, fitted),
    fit: fitted,
    sheet,
  }
}

// The answer is the goal's formula of the line, the means and the constants, each with all its
// measurements. With means, all that it has besides is one source for the scatter between rows.
spec fn is_answer(answer: Answer, lab: Experiment, sheet: Worksheet, fitted: Fit?) -> Bool {
  formula.parse(lab.goal.formula) returns goal
    and identical(answer.formula, goal)
    and identical(answer.quantity.value, calculus.value_of(goal, answer.inputs))
    and (every source: Source {
      (source == :between_rows and not answer.means.is_empty())
        or identical(
          answer.quantity.terms.get(source),
          calculus.term_of(goal, answer.inputs, source),
        )
    })
    and identical(answer.ranking, budget.ranking(answer.quantity))
    and are_means(answer.means, goal, lab, sheet)
    and every name: Text {
      if calculus.averages(goal, name) {
        not calculus.uses(goal, name, false) and any mean in answer.means {
          mean.column.symbol == name
            and identical(answer.inputs.get(name), some(:known(mean.quantity)))
        }
      } else {
        identical(answer.inputs.get(name), match fitted {
          some(found) if name == "slope" => some(:known(found.slope))
          some(found) if name == "intercept" => some(:known(found.intercept))
          else => sheet.constants.get(name)
        })
      }
    }
}

// There's a mean for each column that the goal averages, and for no other.
spec fn are_means(means: [Mean], goal: Formula, lab: Experiment, sheet: Worksheet) -> Bool {
  (every mean in means { average.is_mean(mean, lab, sheet) }) and every name: Text {
    calculus.averages(goal, name) == any mean in means { mean.column.symbol == name }
  }
}

fn outcome(lab: Experiment, sheet: Worksheet, points: [Point], fitted: Fit?) -> Outcome {
  proved require sheet.rows.size == lab.rows.size
  claim if result is :found(answer) { is_answer(answer, lab, sheet, fitted) }

  parsed = goal.parse(lab.goal.formula, lab.columns) catch mistake {
    return :waiting(mistake.message)
  }

  means = means_in(parsed, lab, sheet) catch mistake { return :waiting(mistake.message) }
  var inputs = copy sheet.constants
  for done, mean in means {
    invariant every name: Text {
      if any at in 0..done { means[at].column.symbol == name } {
        any at in 0..done {
          means[at].column.symbol == name
            and identical(inputs.get(name), some(:known(means[at].quantity)))
        }
      } else {
        identical(inputs.get(name), sheet.constants.get(name))
      }
    }

    inputs[mean.column.symbol] = :known(mean.quantity)
  }

  if fitted is some(found) {
    for part in LinePart.all { inputs[part.name] = :known(found.part(part)) }
  }

  match worksheet.calculate(parsed, inputs) {
    :known(carried) => {
      spread = RowScatter.of(parsed, inputs, means) catch mistake {
        return :waiting(mistake.message)
      }

      total = spread.added_to(carried)
      if not total.is_finite() { return :waiting("The uncertainty is too large to work out.") }
      ranking = budget.ranking(total)
      :found(Answer {
        quantity: total,
        formula: parsed,
        inputs,
        means,
        row_scatter: spread,
        ranking,
      })
    }
    :wrong(message) => :waiting(message)
    :missing => {
      name = parsed.names().first_where(it => inputs.get(it) is not some(:known(_)))
        else panic("only a missing input leaves a formula without a value")
      if not is_from_line(name) { return :waiting("{name} has no value yet.") }
      :waiting(plotting.why_no_line(lab, sheet.plan, points))
    }
  }
}

fn means_in(goal: Formula, lab: Experiment, sheet: Worksheet) -> List<Mean> fails Mistake {
  proved require sheet.rows.size == lab.rows.size
  claim if succeeds { are_means(result, goal, lab, sheet) }

  var means = List<Mean>()
  for symbol in goal.averaged() {
    column = lab.columns.first_where(it => it.symbol == symbol)
      else panic("only a column's mean gets past goal.parse")
    mean = average.mean_of(column, lab, sheet)
      else fail Mistake { message: "{symbol} has no value in any row that's in use." }
    if not (mean.quantity.is_finite() and mean.deviation.is_finite()) {
      fail Mistake { message: "The values of {symbol} are too large to average." }
    }

    means.push(mean)
  }

  means
}
