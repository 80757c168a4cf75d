// Pools the scatter within a column's cells. That's what each cell's repeats are judged by, and
// what a lone reading borrows, so it sets uncertainties as well as marks.
import ./experiment { Column, Experiment }
import ./noise { lenient }
import ./readings { Reading }
import ./repeats

// `cells` has a column's repeats in each of `rows`, which are those that aren't excluded. `pools`
// has the scatter of each cell that has two or more in use and isn't wild. `scale_doubt` is one
// reading's uncertainty from the division.
pub data PooledColumn {
  rows: List<Int?>,
  cells: List<List<Reading>>,
  pools: List<Pool>,
  scale_doubt: F64,
}

// Returns none for a formula, which has no repeats.
pub fn PooledColumn.of(lab: Experiment, column: Column) -> PooledColumn? {
  scale_doubt = (try column.instrument()).scale_doubt(lab.scale_rule)
  rows = repeats.rows_of(lab, column).filter(row => not lab.is_excluded(row))
  cells = rows.map(row => repeats.in_cell(lab, column, row))
  PooledColumn { pools: tame_pools(cells, scale_doubt), rows, cells, scale_doubt }
}

// A cell isn't judged by its own pool. Any other that's equal to it can be left out in its place.
pub fn PooledColumn.pools_besides(self, cell: [Reading]) -> List<Pool> {
  own = @pools.find(Pool.of(cell)) else return @pools
  @pools[..own] + @pools[own + 1..]
}

// The scatter within cells, added up so that several cells' can be pooled.
pub data Pool { squares: F64 = 0.0, freedom: Int = 0 }

pub fn Pool.of(repeats: [Reading]) -> Pool {
  values = readings.in_use(repeats)
  if values.size < 2 { return Pool {} }
  freedom = values.size - 1
  Pool { squares: readings.spread_of(values).deviation.powi(2) * F64(freedom), freedom }
}

pub fn Pool.joining(pools: [Pool]) -> Pool {
  Pool { squares: pools.sum(pool => pool.squares), freedom: pools.sum(pool => pool.freedom) }
}

pub fn Pool.deviation(self) -> F64 { (@squares / F64(@freedom)).sqrt() }

// A cell is wild if it scatters more than this many times what's typical of its column.
const wild_ratio = 5.0

// A wild cell's pool is left out, or else two slips would each widen the scatter that the other is
// judged by.
fn tame_pools(cells: [List<Reading>], scale_doubt: F64) -> List<Pool> {
  pools = in_order(pools_of(cells))
  if pools.is_empty() { return [] }

  deviations = pools.map(pool => pool.deviation()).sorted_by(it => it.ordered_bits())
  median = (deviations[(pools.size - 1) / 2] + deviations[pools.size / 2]) / 2.0
  typical = max(median, scale_doubt)
  pools.filter(pool => typical == 0.0 or pool.deviation() <= lenient(wild_ratio * typical))
}

fn pools_of(cells: [List<Reading>]) -> List<Pool> {
  cells.map(cell => Pool.of(cell)).filter(pool => pool.freedom > 0)
}

// A sum of floats depends on their order, which mustn't be that of the rows.
fn in_order(pools: [Pool]) -> List<Pool> { pools.sorted_by(pool => pool.rank()) }

fn Pool.rank(self) -> (u64, Int) { (@squares.ordered_bits(), @freedom) }

// What a column's cells are judged by doesn't depend on the order of its rows, to the last bit.
pub proof fn any_row_order(cells: [List<Reading>], reordered: [List<Reading>], scale_doubt: F64) {
  require is_permutation(cells, reordered)
  claim identical(tame_pools(cells, scale_doubt), tame_pools(reordered, scale_doubt))

  sorts_alike(pools_of(cells), pools_of(reordered))
}

proof fn sorts_alike(a: [Pool], b: [Pool]) {
  require is_permutation(a, b)
  claim identical(in_order(a), in_order(b))

  permutation_sorted(in_order(a), in_order(b), (p, q) => p.rank() < q.rank())
}
