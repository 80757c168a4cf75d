// Which readings of a whole experiment are marked, whichever check finds them.
import random
import ./analysis { analyze }
import ./chart
import ./experiment { Experiment, Graph, Kind }
import ./helpers { constant, lab_with, reading }
import ./readings { ScaleRule }

// Plots these cells of I against a V that counts from 1.
fn circuit(cells: [Text]) -> Experiment {
  rows = List.filled_by(cells.size, row => "{row + 1} | {cells[row]}")
  var lab = lab_with([("V", reading(0.1)), ("I", reading(0.1))], rows.map(row => row[..]))
  lab.graph = Graph { x: 1, y: 2 }
  lab
}

fn marked_rows(lab: Experiment) -> List<Int> {
  found = analyze(lab)
  List
    .filled_by(lab.rows.size, row => row)
    .filter(row => chart.standing(lab, found, row) == :suspect)
}

fn typed(tenths: Int) -> Text { (F64(tenths) / 10.0).to_fixed(1) }

test "a slipped decimal point is marked, however many repeats were taken" (seed: u32) {
  var rng = random.new(seed)
  for count in 1..=5 {
    var tenths = List.filled_by(6 + rng.below(7), row => {
      List.filled_by(count, _ => 20 * (row + 1) + rng.below(2))
    })

    expect marked_rows(circuit(tenths.map(cell => cell.map(typed).join(" ")))).is_empty()
    (row, position) = (rng.below(tenths.size), rng.below(count))
    tenths[row][position] *= 10
    expect marked_rows(circuit(tenths.map(cell => cell.map(typed).join(" ")))).has(row)
  }
}

// The rule for a pair, in whole numbers so that nothing is rounded. Readings are in divisions, and
// `others` has the repeats in use of the other cells, with at most four in each.
fn model_marks(gap: Int, others: [List<Int>], rule: ScaleRule) -> Bool {
  var freedom = 0, twelve_squares = 0
  for cell in others {
    if cell.size < 2 { continue }
    freedom += cell.size - 1
    twelve_squares += 12 * cell.sum(it => it * it) - 12 / cell.size * cell.sum().pow(2)
  }

  if freedom == 0 { return false }
  hundredths = [6366, 992, 584, 460, 403, 371, 350, 336, 325, 317].get(freedom - 1) else 300
  (gap_squared, allowed) = ((100 * gap).pow(2), 2 * hundredths.pow(2))
  divisor_squared = match rule {
    :half => 4
    :whole => 1
    :uniform => 12
  }

  gap_squared * 12 * freedom > allowed * twelve_squares and gap_squared * divisor_squared > allowed
}

test "the pairs that are marked are those that a plain model marks" (seed: u32, rule: ScaleRule) {
  var rng = random.new(seed)
  for _ in 0..10 {
    var lab = lab_with([("I", reading(0.1, zero_error: 0.3))], []), in_use = List<List<Int>>()
    lab.scale_rule = rule
    for row in 0..rng.below(14) {
      var words = List<Text>(), counted = List<Int>()
      (center, reach) = (rng.below(2000) - 1000, [1, 2, 2, 2, 3, 3, 8, 200][rng.below(8)])
      for _ in 0..[0, 1, 2, 2, 2, 2, 3, 4][rng.below(8)] {
        (tenths, is_out) = (center + rng.below(reach), rng.below(6) == 0)
        words.push(if is_out { "[{typed(tenths)}]" } else { typed(tenths) })
        if not is_out { counted.push(tenths) }
      }

      lab.set_cell(1, row, words.join(" "))
      lab.set_excluded(row, rng.below(8) == 0)
      in_use.push(if lab.is_excluded(row) { [] } else { counted })
    }

    marked = marked_rows(lab)
    for row, cell in in_use {
      if cell.size > 2 { continue }
      others = in_use[..row] + in_use[row + 1..]
      expect marked.has(row) == (cell.size == 2 and model_marks(cell[0] - cell[1], others, rule))
    }
  }
}

fn circuit_with(fourth: Str, others: [Str]) -> Experiment {
  circuit((others[..3] + [fourth] + others[3..]).map(cell => "{cell}"))
}

test "where the other pairs agree, the division sets the limit" {
  // It's √2 × 0.05 × 4.03 = 0.285.
  steady = ["2.0 2.0", "4.0 4.0", "6.0 6.0", "10.0 10.0", "12.0 12.0"]
  expect marked_rows(circuit_with("8.0 8.2", steady)).is_empty()
  var lab = circuit_with("8.0 8.3", steady)
  expect marked_rows(lab) == [3]
  lab.scale_rule = :whole
  expect marked_rows(lab).is_empty()
}

fn timings_with(fourth: Str) -> Experiment {
  cells = ["25.41 25.28", "29.69 29.84", "33.62 33.49", fourth, "40.05 40.21", "43.11 42.95"]
  lab_with([("t", reading(0.01))], cells)
}

test "where the other pairs scatter, they set the limit" {
  expect marked_rows(timings_with("36.94 38.85")) == [3]
  expect marked_rows(timings_with("36.94 37.40")).is_empty()

  // It's a little over 0.59.
  expect marked_rows(timings_with("36.94 37.53")).is_empty()
  expect marked_rows(timings_with("36.94 37.54")) == [3]
}

test "a pair that's exactly at the limit isn't marked" {
  // Eleven other pairs that differ by 0.1 make the limit 3 × 0.1.
  others = List.filled(11, "2.0 2.1"[..])
  for (pair, is_marked) in [("8.0 8.3", false), ("80.1 80.4", false), ("8.0 8.4", true)] {
    expect marked_rows(lab_with([("I", reading(0.1))], others + [pair])).has(11) == is_marked
  }
}

test "a pair isn't judged without other repeats in its column, or if it's measured once" {
  expect marked_rows(circuit_with("8.0 80.1", ["2.0", "4.0", "6.0", "10.0", "12.0"])).is_empty()
  columns: List<(Text, Kind)> = [("I", reading(0.01)), ("d", constant(0.01, "0.48 0.84"))]
  expect analyze(lab_with(columns, List.filled(6, "0.48 0.48"[..]))).odd_cells.is_empty()
}

test "a pair's mark doesn't depend on its order, and both readings count" (a: i8, b: i8) {
  others = ["2.0 2.1", "4.0 4.0", "6.0 6.1", "10.0 9.9", "12.0 12.0"]
  forward = circuit_with("{typed(a)} [9.5] {typed(b)}", others)
  backward = circuit_with("{typed(b)} [9.5] {typed(a)}", others)

  // The limit is 4.03 × √0.006 = 0.312.
  for lab in [forward, backward] {
    found = analyze(lab)
    expect found.odd_cells.size == if (Int(a) - b).abs() > 3 { 1 } else { 0 }
    :known(mean) = found.sheet.cell("I", 3) else panic("the cell has readings")
    expect mean.value.is_near(F64(Int(a) + b) / 20.0, 1e-9) and found.fit?.rows.size == 6
  }
}

test "a wild misreading on the horizontal axis is marked" {
  var lab = lab_with(
    [("L", reading(0.001)), ("t", reading(0.01)), ("Q", :formula("(t / 20)^2"))],
    [
      "0.40 | 25410", "0.55 | 29.75", "0.70 | 33.58", "0.85 | 37.00", "1.00 | 40.12",
      "1.15 | 43.03",
    ],
  )
  lab.graph = Graph { x: 3, y: 1 }
  expect marked_rows(lab) == [0]
}

test "a misreading is marked and no other row is, however large and on either axis" (
  seed: u32,
  is_weighted: Bool,
  is_through_origin: Bool,
) {
  var rng = random.new(seed)
  tenths = List.filled_by(6 + rng.below(7), row => 20 * (row + 1) + rng.below(2))
  for power in [1, 2, 3, 4, 5, 6, 9, 12, 20, 40] {
    for (x, y) in [(1, 2), (2, 1)] {
      var lab = circuit(tenths.map(typed))
      lab.graph = Graph { x, y, is_weighted, is_through_origin }
      row = rng.below(tenths.size)
      lab.set_cell(2, row, "{typed(tenths[row])}e{power}")
      expect (power, x, marked_rows(lab)) == (power, x, [row])
    }
  }
}

test "a far point that's on the line isn't marked, and hides no misreading" {
  for far in ["1000 | 2000", "1e6 | 2e6", "1e9 | 2e9"] {
    var lab = lab_with(
      [("V", reading(0.1)), ("I", reading(0.1))],
      ["1 | 2", "2 | 4", "3 | 9", "4 | 8", "5 | 10", far],
    )
    lab.graph = Graph { x: 1, y: 2 }
    expect marked_rows(lab) == [2]
  }
}

test "a repeat that's exactly at the limit isn't marked" (tenths: u16) {
  // These have a variance of 0.08 / 12, with the cell's own pair, which makes the limit 0.3.
  others = List.filled(4, "2.0 2.2"[..]) + List.filled(7, "2.0 2.0"[..])
  for gap in [3, 4] {
    cell = [Int(tenths), Int(tenths), Int(tenths) + gap].map(typed).join(" ")
    expect marked_rows(lab_with([("I", reading(0.1))], others + [cell[..]])).has(11) == (gap > 3)
  }
}

test "a row that's exactly at the limit isn't marked" (tenths: u16) {
  // At 0, the line through the others has 1.25 times a reading's variance, so the limit is
  // 3 × 0.1 × √2.25 = 0.45.
  for gap in [45, 46] {
    level = typed(tenths)
    odd = (F64(10 * Int(tenths) + gap) / 100.0).to_fixed(2)
    var lab = lab_with(
      [("n", reading(0.0)), ("I", reading(0.2))],
      ["0 | {odd}", "1 | {level}", "1 | {level}", "3 | {level}", "3 | {level}"],
    )
    lab.graph = Graph { x: 1, y: 2 }
    expect marked_rows(lab).has(0) == (gap > 45)
  }
}
