// Which readings of a whole experiment are marked, whichever check finds them.
import random
import ./analysis { analyze }
import ./experiment { Experiment, Graph, Kind }
import ./helpers { constant, known, lab_with, reading }
import ./readings { ScaleRule }
import ./repeats_model { model_division_variance, model_marks, typed }

// Plots these cells of I against a V that counts from 1.
fn circuit(cells: [Text]) -> Experiment {
  rows = List.filled_by(cells.size, row => "{row + 1} | {cells[row]}")
  var lab = lab_with([("V", reading(0.1)), ("I", reading(0.1))], rows.map(row => row[..]))
  lab.graph = Graph { x: 1, y: 2 }
  lab
}

fn marked_rows(lab: Experiment) -> List<Int> {
  found = analyze(lab)
  List.filled_by(lab.rows.size, row => row).filter(row => found.standing(lab, row) == :suspect)
}

test "a slipped decimal point is marked, however many repeats were taken" (seed: u32) {
  var rng = random.new(seed)
  for count in 1..=5 {
    var tenths = List.filled_by(6 + rng.below(7), row => {
      List.filled_by(count, _ => 20 * (row + 1) + rng.below(2))
    })

    expect marked_rows(circuit(tenths.map(cell => cell.map(typed).join(" ")))).is_empty()
    (row, position) = (rng.below(tenths.size), rng.below(count))
    tenths[row][position] *= 10
    expect marked_rows(circuit(tenths.map(cell => cell.map(typed).join(" ")))).has(row)
  }
}

test "a misreading is the repeat that's marked, however many it's among" (seed: u32) {
  var rng = random.new(seed)
  for count in List.filled_by(20, it => it + 3) + [23 + rng.below(100), 300] {
    var tenths = List.filled_by(count, _ => 480 + rng.below(2))
    position = rng.below(count)
    tenths[position] = [840, 48][rng.below(2)]
    cell = tenths.map(typed).join(" ")
    found = analyze(lab_with([("I", reading(0.1)), ("d", constant(0.1, cell))], [cell[..]]))
    expect found.odd_cells.map(odd => (odd.repeat.column.id, odd.repeat.position))
      == [(1, position), (2, position)]
  }
}

fn column_of(cells: [Str], division: F64 = 0.1) -> Experiment {
  lab_with([("I", reading(division))], cells)
}

test "slips in fewer than half of a column's cells are all marked, and nothing else is" (
  seed: u32,
  rule: ScaleRule,
) {
  var rng = random.new(seed)
  size = 3 + rng.below(20)
  for slips in 1..=(size - 1) / 2 {
    var has_slip = List.filled_by(size, row => row < slips), lab = column_of([])
    rng.shuffle(edit has_slip)
    lab.scale_rule = rule
    for row in 0..size {
      var tenths = List.filled_by(2 + rng.below(3), _ => 20 * (row + 1) + rng.below(2))
      if has_slip[row] {
        tenths[rng.below(tenths.size)] *= [10, 100, 1000][rng.below(3)]
      }

      lab.set_cell(1, row, tenths.map(typed).join(" "))
    }

    expect marked_rows(lab) == List.filled_by(size, row => row).filter(row => has_slip[row])
  }
}

test "the cells that are marked are those that a plain model marks" (seed: u32, rule: ScaleRule) {
  var rng = random.new(seed)
  for division in [0.1, 0.1, 0.0].repeat(6) {
    var lab = lab_with([("I", reading(division, zero_error: 0.3))], []), in_use = List<List<Int>>()
    lab.scale_rule = rule
    for row in 0..rng.below(14) {
      var words = List<Text>(), counted = List<Int>()
      (center, reach) = (rng.below(2000) - 1000, [1, 2, 2, 2, 3, 3, 8, 20, 200][rng.below(9)])
      for _ in 0..[0, 1, 2, 2, 2, 2, 2, 3, 3, 4, 6, 8][rng.below(12)] {
        slip = if rng.below(12) == 0 { rng.below(30) } else { 0 }
        (tenths, is_out) = (center + rng.below(reach) + slip, rng.below(6) == 0)
        words.push(if is_out { "[{typed(tenths)}]" } else { typed(tenths) })
        if not is_out { counted.push(tenths) }
      }

      lab.set_cell(1, row, words.join(" "))
      lab.set_excluded(row, rng.below(8) == 0)
      in_use.push(if lab.is_excluded(row) { [] } else { counted })
    }

    marked = marked_rows(lab)
    least = if division == 0.0 { 0 } else { model_division_variance(rule) }
    for row, cell in in_use {
      expect marked.has(row) == model_marks(cell, in_use[..row] + in_use[row + 1..], least)
    }
  }
}

test "a cell that scatters exactly five times the typical isn't wild" {
  steady = ["2.0 2.0", "4.0 4.0", "6.0 6.0"]
  expect marked_rows(column_of(steady + ["7.00 7.25 7.50", "8.0 8.6"])).is_empty()
  expect marked_rows(column_of(steady + ["7.0 7.3 7.6", "8.0 8.6"])) == [4]
}

test "a float's noise doesn't make a cell wild" (tenths: u16) {
  // The median is √0.02 / 2, which is the mean of a pair that agrees and one that's 0.2 apart.
  others = ["2.0 2.0", "4.0 4.0", "6.0 6.0", "8.0 8.2", "9.0 9.9"]
  for gap in [5, 6] {
    pair = "{typed(tenths)} {typed(Int(tenths) + gap)}"
    expect marked_rows(column_of(others + [pair[..]])).has(4) == (gap > 5)
  }
}

test "no cell is wild if the typical scatter is 0" {
  expect marked_rows(column_of(["5 5", "6 6", "7 7", "8 9", "9 10"], division: 0.0)).is_empty()
}

test "a cell whose scatter overflows hides no slip" {
  cells = ["2.0 2.1", "4.0 4.0 4.1", "6.0 6.1", "8.0 80.1", "10.0 10.0"]
  for huge in ["1 1e200", "1e308 -1e308"] {
    expect marked_rows(column_of(cells + [huge])) == [3, 5]
  }

  // This one's scatter isn't a number. It has no value, and no one repeat of it is to blame.
  expect marked_rows(column_of(cells + ["1e308 1.7e308 1.7e308 1.7e308 -1e308"])) == [3]
}

fn circuit_with(fourth: Str, others: [Str]) -> Experiment {
  circuit((others[..3] + [fourth] + others[3..]).map(cell => "{cell}"))
}

test "where the other pairs agree, the division sets the limit" {
  // It's √2 × 0.05 × 4.03 = 0.285.
  steady = ["2.0 2.0", "4.0 4.0", "6.0 6.0", "10.0 10.0", "12.0 12.0"]
  expect marked_rows(circuit_with("8.0 8.2", steady)).is_empty()
  var lab = circuit_with("8.0 8.3", steady)
  expect marked_rows(lab) == [3]
  lab.scale_rule = :whole
  expect marked_rows(lab).is_empty()
}

fn timings_with(fourth: Str) -> Experiment {
  cells = ["25.41 25.28", "29.69 29.84", "33.62 33.49", fourth, "40.05 40.21", "43.11 42.95"]
  lab_with([("t", reading(0.01))], cells)
}

test "where the other pairs scatter, they set the limit" {
  expect marked_rows(timings_with("36.94 38.85")) == [3]
  expect marked_rows(timings_with("36.94 37.40")).is_empty()

  // It's a little over 0.59.
  expect marked_rows(timings_with("36.94 37.53")).is_empty()
  expect marked_rows(timings_with("36.94 37.54")) == [3]
}

test "a pair that's exactly at the limit isn't marked" {
  // Eleven other pairs that differ by 0.1 make the limit 3 × 0.1.
  others = List.filled(11, "2.0 2.1"[..])
  for (pair, is_marked) in [("8.0 8.3", false), ("80.1 80.4", false), ("8.0 8.4", true)] {
    expect marked_rows(lab_with([("I", reading(0.1))], others + [pair])).has(11) == is_marked
  }
}

test "a pair isn't judged without other repeats in its column, or if it's measured once" {
  expect marked_rows(circuit_with("8.0 80.1", ["2.0", "4.0", "6.0", "10.0", "12.0"])).is_empty()
  columns: List<(Text, Kind)> = [("I", reading(0.01)), ("d", constant(0.01, "0.48 0.84"))]
  expect analyze(lab_with(columns, List.filled(6, "0.48 0.48"[..]))).odd_cells.is_empty()
}

test "a pair's mark doesn't depend on its order, and both readings count" (a: i8, b: i8) {
  others = ["2.0 2.1", "4.0 4.0", "6.0 6.1", "10.0 9.9", "12.0 12.0"]
  forward = circuit_with("{typed(a)} [9.5] {typed(b)}", others)
  backward = circuit_with("{typed(b)} [9.5] {typed(a)}", others)

  // The limit is 4.03 × √0.006 = 0.312.
  for lab in [forward, backward] {
    found = analyze(lab)
    expect found.odd_cells.size == if (Int(a) - b).abs() > 3 { 1 } else { 0 }
    mean = known(found.sheet.cell("I", 3))
    expect mean.value.is_near(F64(Int(a) + b) / 20.0, 1e-9) and found.fit?.rows.size == 6
  }
}

test "a wild misreading on the horizontal axis is marked" {
  var lab = lab_with(
    [("L", reading(0.001)), ("t", reading(0.01)), ("Q", :formula("(t / 20)^2"))],
    [
      "0.40 | 25410", "0.55 | 29.75", "0.70 | 33.58", "0.85 | 37.00", "1.00 | 40.12",
      "1.15 | 43.03",
    ],
  )
  lab.graph = Graph { x: 3, y: 1 }
  expect marked_rows(lab) == [0]
}

test "a misreading is marked and no other row is, however large and on either axis" (
  seed: u32,
  is_weighted: Bool,
  is_through_origin: Bool,
) {
  var rng = random.new(seed)
  tenths = List.filled_by(6 + rng.below(7), row => 20 * (row + 1) + rng.below(2))
  for power in [1, 2, 3, 4, 5, 6, 9, 12, 20, 40] {
    for (x, y) in [(1, 2), (2, 1)] {
      var lab = circuit(tenths.map(typed))
      lab.graph = Graph { x, y, is_weighted, is_through_origin }
      row = rng.below(tenths.size)
      lab.set_cell(2, row, "{typed(tenths[row])}e{power}")
      expect (power, x, marked_rows(lab)) == (power, x, [row])
    }
  }
}

test "a far point that's on the line isn't marked, and hides no misreading" {
  for far in ["1000 | 2000", "1e6 | 2e6", "1e9 | 2e9"] {
    var lab = lab_with(
      [("V", reading(0.1)), ("I", reading(0.1))],
      ["1 | 2", "2 | 4", "3 | 9", "4 | 8", "5 | 10", far],
    )
    lab.graph = Graph { x: 1, y: 2 }
    expect marked_rows(lab) == [2]
  }
}

test "a repeat that's exactly at the limit isn't marked" (tenths: u16) {
  // These have a variance of 0.08 / 12, with the cell's own pair, which makes the limit 0.3.
  others = List.filled(4, "2.0 2.2"[..]) + List.filled(7, "2.0 2.0"[..])
  for gap in [3, 4] {
    cell = [Int(tenths), Int(tenths), Int(tenths) + gap].map(typed).join(" ")
    expect marked_rows(lab_with([("I", reading(0.1))], others + [cell[..]])).has(11) == (gap > 3)
  }
}

test "a row that's exactly at the limit isn't marked" (tenths: u16) {
  // At 0, the line through the others has 1.25 times a reading's variance, so the limit is
  // 3 × 0.1 × √2.25 = 0.45.
  for gap in [45, 46] {
    level = typed(tenths)
    odd = (F64(10 * Int(tenths) + gap) / 100.0).to_fixed(2)
    var lab = lab_with(
      [("n", reading(0.0)), ("I", reading(0.2))],
      ["0 | {odd}", "1 | {level}", "1 | {level}", "3 | {level}", "3 | {level}"],
    )
    lab.graph = Graph { x: 1, y: 2 }
    expect marked_rows(lab).has(0) == (gap > 45)
  }
}

// Returns a pair that's only just too far apart to go unmarked beside these cells, and one that
// isn't quite.
fn pairs_at_limit(others: [Str]) -> List<Text> {
  var within = 0.0, beyond = 1e6
  for _ in 0..80 {
    gap = (within + beyond) / 2.0
    pair = "0 {gap}"
    if marked_rows(column_of([pair[..]] + others)).has(0) { beyond = gap } else { within = gap }
  }

  ["0 {beyond}", "0 {within}"]
}

test "the order of the rows changes no mark, even at the last bit of a limit" {
  others = ["2.0 2.1", "4.0 4.3", "6.0 6.2 6.7", "8.0 8.4", "10.0 99", "12.1 12.3", "14.2 14.9"]
  var rng = random.new(1)
  for pair in pairs_at_limit(others) {
    cells = others[..] + [pair[..]]
    marked = marked_rows(column_of(cells)).map(row => cells[row]).sorted()
    for _ in 0..50 {
      var shuffled = copy cells
      rng.shuffle(edit shuffled)
      expect marked_rows(column_of(shuffled)).map(row => shuffled[row]).sorted() == marked
    }
  }
}
