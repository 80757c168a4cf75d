// One reading can't show how much it scatters, so it borrows the scatter of its column's repeats.
// Otherwise a row would get surer by losing its repeats, and take over the line.
import ./experiment { Column, Experiment }
import ./pooling { Pool, PooledColumn }
import ./readings

// `deviation` is the standard deviation that's pooled over this many of a column's `cells`.
pub data Loan { deviation: F64, cells: Int }

// With fewer cells that have repeats, there's no telling whether one is wild.
const least_cells = 3

// Each column's loan, by the column's id.
pub type Loans = Map<Int, Loan>

pub spec fn are_loans_of(loans: Loans, lab: Experiment) -> Bool {
  every column in lab.columns { identical(loans.get(column.id), loan_for(lab, column)) }
}

pub fn loans_in(lab: Experiment) -> Loans {
  claim are_loans_of(result, lab)

  var loans: Loans = Map()
  for done, column in lab.columns {
    invariant every at, other in lab.columns {
      identical(loans.get(other.id), if at < done { loan_for(lab, other) } else { none })
    }

    if loan_for(lab, column) is some(loan) { loans[column.id] = loan }
  }

  loans
}

// Returns what a cell of this column borrows, if it has just one reading in use.
pub fn loan_for(lab: Experiment, column: Column) -> Loan? {
  // What's measured once never borrows.
  claim column.kind is :reading(_) or result is none

  if column.kind is not :reading(_) { return none }
  pooled = try PooledColumn.of(lab, column)
  if pooled.cells.count(cell => readings.in_use(cell).size > 1) < least_cells { return none }

  deviation = Pool.joining(pooled.pools).deviation()

  // Scatter that overflows would leave the cell without a value.
  if deviation.is_finite() { Loan { deviation, cells: pooled.pools.size } } else { none }
}
