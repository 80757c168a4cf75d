import random
import ./helpers { points_at }

fn strays_among(heights: [F64], scale: F64, graph: Graph = Graph {}) -> List<Stray> {
  points = points_at(List.filled_by(heights.size, at => (F64(at), heights[at])), scale)
  strays(points, graph, fit.fit(points, graph) else panic("the x values differ"))
}

fn stray_rows(heights: [F64], scale: F64) -> List<Int> {
  strays_among(heights, scale).map(stray => stray.row)
}

test "a point is measured from the line through the others" {
  [stray] = strays_among([0.0, 1.0, 4.0, 3.0, 4.0], 0.1) else panic("there's one stray")
  expect stray.row == 2 and stray.gap.is_near(2.0, 1e-9)

  // The line's own doubt adds a quarter to the point's variance.
  expect stray.expected.is_near(0.1118034, 1e-6)
}

test "a bad point at the end is found, though it drags the line toward itself" {
  expect stray_rows([0.0, 1.1, 1.9, 3.0, 4.0, 9.0], 0.1) == [5]
}

test "two bad points don't hide each other" {
  expect stray_rows([0.0, 1.0, 5.0, 3.1, 4.0, 7.9, 6.0, 7.0], 0.1) == [2, 5]
}

test "a point isn't a stray if its instrument, or the others' scatter, explains it" {
  expect stray_rows([0.0, 1.0, 2.3, 3.0, 4.0], 0.1).is_empty()
  expect stray_rows([0.0, 1.0, 2.4, 3.0, 4.0], 0.1) == [2]
  expect stray_rows([0.5, 0.4, 2.9, 2.6, 4.4, 4.5], 0.01).is_empty()
}

test "three points are too few to say which is wrong" {
  expect stray_rows([0.0, 9.0, 2.0], 0.1).is_empty()
  expect stray_rows([0.0, 9.0], 0.1).is_empty()
}

test "exact points on a line aren't strays" {
  expect stray_rows([0.1, 0.2, 0.3, 0.4, 0.5, 0.6, 0.7], 0.0).is_empty()
}

test "honest scatter is seldom marked, and a blunder nearly always is" {
  var rng = random.new(7), false_alarms = 0, caught = 0
  for trial in 0..200 {
    // The sum of twelve uniform numbers is close to normal, with a deviation of 1.
    var heights = List.filled_by(8, at => {
      2.0 * F64(at) + List.filled_by(12, _ => rng.float()).sum() - 6.0
    })

    if not stray_rows(heights, 1.0).is_empty() { false_alarms += 1 }
    heights[trial % 8] += 10.0
    if stray_rows(heights, 1.0).has(trial % 8) { caught += 1 }
  }

  expect false_alarms <= 10 and caught >= 190
}

fn odd_text(cell: Str, other_cells: [Str]) -> Text? {
  elsewhere = other_cells.map(other => Pool.of(readings.parse(other)))
  odd_repeat(readings.parse(cell), elsewhere, 0.005)?.reading.text
}

test "a repeat is odd by the scatter of its whole column" {
  steady = ["10.0 10.1 10.2", "15.1 15.0 15.2", "25.3 25.2 25.1"]
  expect odd_text("20.1 21.1 20.2", steady) == "21.1"
  expect odd_text("20.1 21.1 20.2", []) is none
  expect odd_text("20.1 2.01 20.2", []) == "2.01"
  expect odd_text("20.1 20.4 20.1", steady) is none
}

test "it takes three repeats in use to say which is odd" {
  expect odd_text("20.1 2.01", []) is none
  expect odd_text("20.1 [2.01] 20.2 20.3", []) is none
  expect odd_text("[99] 20.1 2.01 20.2", []) == "2.01"
}

test "where the others scatter more than their instrument, that sets what's expected" {
  // The others are each 0.1 off y = x, so their variance is 0.02, and the line adds a quarter.
  [stray] = strays_among([0.1, 0.9, 9.0, 2.9, 4.1], 0.01) else panic("there's one stray")
  expect stray.expected.is_near(0.1581139, 1e-6)
}
