// One reading can't show how much it scatters, so it borrows the scatter of its column's repeats.
// Otherwise a row would get surer by losing its repeats, and take over the line.
import ./experiment { Column, Experiment }
import ./readings
import ./repeats
import ./suspects { Pool }

// `deviation` is the standard deviation that's pooled over this many of a column's `cells`.
pub data Loan { deviation: F64, cells: Int }

// With fewer cells that have repeats, there's no telling whether one is wild.
const least_cells = 3

// Returns what a cell of this column borrows, if it has just one reading in use.
pub fn loan_for(lab: Experiment, column: Column) -> Loan? {
  // What's measured once never borrows.
  claim column.kind is :reading(_) or result is none

  :reading(instrument) = column.kind else return none
  rows = repeats.rows_of(lab, column).filter(row => not lab.is_excluded(row))
  cells = rows.map(row => repeats.in_cell(lab, column, row))
  if cells.count(cell => readings.in_use(cell).size > 1) < least_cells { return none }

  pools = suspects.tame_pools(cells, instrument.division / lab.scale_rule.divisor)
  deviation = Pool.joining(pools).deviation()

  // Scatter that overflows would leave the cell without a value.
  if deviation.is_finite() { Loan { deviation, cells: pools.size } } else { none }
}
