// Everything that follows from an experiment: its cells, its line, its suspects and its answer.
import ./answer { Answer, is_answer }
import ./experiment { Experiment }
import ./fit { Fit, Point }
import ./plotting { are_plotted, can_plot }
import ./rounding
import ./suspects { OddCell, Stray }
import ./worked_out { is_worked_out }
import ./worksheet { Worksheet }

// While there's no answer, this says what it's waiting for.
pub type Outcome = found(Answer) | waiting(Text)

// `points` has every row that can be plotted, even one that's excluded.
pub data Analysis {
  sheet: Worksheet,
  points: List<Point>,
  fit: Fit?,
  strays: List<Stray>,
  odd_cells: List<OddCell>,
  outcome: Outcome,
}

pub fn analyze(lab: Experiment) -> Analysis {
  // Rounding affects only what's displayed.
  claim rounding.round never called and rounding.plain never called

  // A row that can be plotted is in the fit unless the student has excluded it, suspect or not.
  // Whether there's a line at all depends on those rows alone, as `fit.fit` says.
  claim are_plotted(result.points, lab, result.sheet)
  claim identical(
    result.fit,
    fit.fit(result.points.filter(point => not lab.rows[point.row].is_excluded), lab.graph),
  )
  claim if result.fit is some(fitted) {
    every row, entry in lab.rows {
      fitted.rows.has(row) == (can_plot(lab, result.sheet, row) and not entry.is_excluded)
    }
  }

  // A reading is one measurement all the way from its cell to the answer.
  claim is_worked_out(result.sheet.constants, lab, none) and result.sheet.rows.size == lab.rows.size
  claim every row, cells in result.sheet.rows { is_worked_out(cells, lab, row) }
  claim if result.outcome is :found(given) { is_answer(given, lab, result.sheet, result.fit) }

  sheet = worksheet.work_out(lab)
  points = plotting.points_of(lab, sheet)
  included = points.filter(point => not lab.rows[point.row].is_excluded)
  fitted = fit.fit(included, lab.graph)
  outcome: Outcome = :found(answer.work_out(lab, sheet, points, fitted)) catch mistake {
    :waiting(mistake.message)
  }

  Analysis {
    points,
    strays: if fitted is some(whole) { suspects.strays(included, lab.graph, whole) } else { [] },
    odd_cells: lab.columns.flat_map(column => suspects.odd_cells(lab, column)),
    outcome,
    fit: fitted,
    sheet,
  }
}

// How a row is shown, in the table and on the graph.
pub type Standing = ordinary | suspect | excluded

pub fn Analysis.standing(self, lab: Experiment, row: Int) -> Standing {
  if lab.is_excluded(row) { return :excluded }
  if @strays.any(it => it.row == row) or @odd_cells.any(it => it.repeat.row == row) {
    return :suspect
  }

  :ordinary
}
