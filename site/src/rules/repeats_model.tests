// A plain model of the rules for repeats: which cells are wild or marked, and what a lone reading
// borrows. It calls none of the code that it checks.
//
// It works in whole numbers so that nothing is rounded. Readings are in tenths, and a cell has its
// repeats in use, of which there are at most eight. Squares are counted in 840ths, which every
// division here leaves whole. `least` is one reading's variance from its instrument's division.
import ./readings { ScaleRule }

pub fn typed(tenths: Int) -> Text { (F64(tenths) / 10.0).to_fixed(1) }

fn model_squares(cell: [Int]) -> Int {
  840 * cell.sum(it => it * it) - 840 / cell.size * cell.sum().pow(2)
}

fn model_variance(cell: [Int]) -> Int { model_squares(cell) / (cell.size - 1) }

pub table model_division_variance(rule: ScaleRule) -> Int {
  :half    => 210
  :whole   => 840
  :uniform => 70
}

// `column` has the cells with two or more repeats.
fn model_is_wild(cell: [Int], column: [List<Int>], least: Int) -> Bool {
  variances = column.map(it => model_variance(it)).sorted()
  (low, high) = (variances[(column.size - 1) / 2], variances[column.size / 2])
  if high == 0 and least == 0 { return false }

  // This is √own > 5 × (√low + √high) / 2, squared twice.
  own = model_variance(cell)
  excess = 4 * own - 25 * (low + high)
  own > 25 * least and excess > 0 and excess.pow(2) > 2500 * low * high
}

// Whether the cell is marked. `others` has the rest of its column.
pub fn model_marks(cell: [Int], others: [List<Int>], least: Int) -> Bool {
  count = cell.size
  if count < 2 { return false }
  repeated = others.filter(other => other.size >= 2)
  var pooled = repeated.filter(other => not model_is_wild(other, repeated + [cell.list()], least))

  // A repeat's gap from the mean of the rest is this over count − 1.
  gaps = cell.map(it => (count * it - cell.sum()).abs())
  worst = gaps.find_max_by(gap => gap) else panic("the cell has repeats")
  rest = cell[..worst] + cell[worst + 1..]
  if count > 2 { pooled.push(rest) }
  freedom = pooled.sum(it => it.size - 1)
  if freedom == 0 { return false }

  hundredths = [6366, 992, 584, 460, 403, 371, 350, 336, 325, 317].get(freedom - 1) else 300
  (gap_squared, allowed) =
    (840 * (100 * gaps[worst]).pow(2), count * (count - 1) * hundredths.pow(2))
  gap_squared * freedom > allowed * pooled.sum(it => model_squares(it))
    and gap_squared > allowed * least
    and (count == 2 or gap_squared > allowed * model_variance(rest))
}

// The square of a cell's uncertainty. `column` has each row that isn't excluded.
pub fn model_doubt_squared(cell: [Int], column: [List<Int>], least: Int) -> F64 {
  if cell.size > 1 {
    return F64(least) + F64(model_squares(cell)) / F64(cell.size * (cell.size - 1))
  }

  repeated = column.filter(it => it.size > 1)
  if repeated.size < 3 { return F64(least) }
  tame = repeated.filter(it => not model_is_wild(it, repeated, least))
  F64(least) + F64(tame.sum(it => model_squares(it))) / F64(tame.sum(it => it.size - 1))
}
