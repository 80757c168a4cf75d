import random
import ./helpers { is_about, points_at }
import ./quantity { measured }

const tolerance = 1e-6

// By hand: Sxx = 10, Sxy = 6, so y = 0.6x + 2.2, and the squared residuals add up to 2.4.
const scattered: List<(F64, F64)> = [(1.0, 2.0), (2.0, 4.0), (3.0, 5.0), (4.0, 4.0), (5.0, 5.0)]

fn fitted(points: [Point], graph: Graph = Graph {}) -> Fit {
  fit(points, graph) else panic("these points settle a line")
}

test "when scatter outweighs the instruments, the errors are the textbook's" {
  for is_weighted in [true, false] {
    found = fitted(points_at(scattered, 0.1), graph: Graph { is_weighted })
    expect is_about(found.slope, 0.6, 0.2828427, tolerance)
    expect is_about(found.intercept, 2.2, 0.9380832, tolerance)
  }

  expect fitted(points_at(scattered, 0.1)).residual_variance.is_near(80.0, 1e-9)
}

test "points that line up well are still as uncertain as their instrument" {
  expect is_about(fitted(points_at(scattered, 2.0)).slope, 0.6, 0.6324555, tolerance)
  expect is_about(fitted(points_at([(1.0, 1.0), (2.0, 3.0)], 0.1)).slope, 2.0, 0.1414214, tolerance)
}

test "a line through the origin has an exact intercept" {
  // Σxy = 66 and Σx² = 55.
  found = fitted(points_at(scattered, 2.0), graph: Graph { is_through_origin: true })
  expect is_about(found.slope, 1.2, 0.2696799, tolerance)
  expect is_about(found.intercept, 0.0, 0.0, tolerance) and found.freedom == 4
}

test "a less certain point pulls less, unless weighting is off" {
  var points = points_at([(0.0, 0.0), (1.0, 1.0), (2.0, 5.0)], 1.0)
  points[2].y = measured(5.0, :reading(2, 2), Doubt { scale: 2.0 })
  expect fitted(points).slope.value.is_near(2.0, 1e-9)
  expect fitted(points, graph: Graph { is_weighted: false }).slope.value.is_near(2.5, 1e-9)
}

test "each point is weighted by its uncertainty in x and y, however many there are" (seed: u32) {
  var rng = random.new(seed)
  for count in [3 + rng.below(10), 13 + rng.below(20), 33 + rng.below(200)] {
    doubts = List.filled_by(count, _ => (0.01 + rng.float(), 0.01 + rng.float()))
    found = fitted(List.filled_by(count, row => Point {
      row,
      x: measured(F64(row), :reading(1, row), Doubt { scale: doubts[row].0 }),
      y: measured(3.0 * F64(row), :reading(2, row), Doubt { scale: doubts[row].1 }),
    }))

    expect found.is_weighted
    for row, (in_x, in_y) in doubts {
      expect (found.dots[row].weight * (9.0 * in_x * in_x + in_y * in_y)).is_near(1.0, 1e-9)
    }
  }
}

test "uncertainty in x counts as much as the slope makes it" {
  points = List.filled_by(3, row => Point {
    row,
    x: measured(F64(row), :reading(1, row), Doubt { scale: 0.1 }),
    y: measured(3.0 * F64(row), :reading(2, row), Doubt { scale: 0.4 }),
  })

  // Each point is uncertain by 0.5, and Sxx = 2.
  expect is_about(fitted(points).slope, 3.0, 0.3535534, tolerance)
}

test "a constant that's in every point doesn't average away" {
  shared = measured(2.0, :constant(3), Doubt { scale: 0.2 })
  exact_points = points_at(List.filled_by(50, i => (F64(i), 3.0 * F64(i) + 1.0)), 0.0)
  found = fitted(exact_points.map(point => Point { ..point, y: point.y.times(shared) }))
  expect not found.is_weighted
  expect is_about(found.slope, 6.0, 0.6, tolerance)
  expect found.slope.over(shared).uncertainty() < 1e-12
}

test "there's no line without two different x values" {
  expect fit([], Graph {}) is none
  expect fit(points_at([(1.0, 2.0)], 0.1), Graph {}) is none
  expect fit(points_at([(0.1, 2.0), (0.1, 3.0), (0.1, 4.0)], 0.1), Graph {}) is none
  expect fit(points_at([(0.0, 2.0)], 0.1), Graph { is_through_origin: true }) is none
}

test "the rates match a nudge of each point" (seed: u32, is_through_origin: Bool) {
  var rng = random.new(seed)
  dots = List.filled_by(5, i => Dot {
    x: F64(i) + rng.float(),
    y: 5.0 * rng.float(),
    weight: 0.5 + rng.float(),
  })

  best = line.through(dots, is_through_origin) else panic("the x values differ")
  step = 1e-7
  for at, dot in dots {
    for (dx, dy) in [(step, 0.0), (0.0, step)] {
      var nudged = copy dots
      nudged[at] = Dot { ..dot, x: dot.x + dx, y: dot.y + dy }
      moved = line.through(nudged, is_through_origin) else panic("the x values differ")
      (slope, intercept) = (best.slope_rates(dot), best.intercept_rates(dot))
      expect (moved.slope - best.slope).is_near(slope.0 * dx + slope.1 * dy, 1e-11)
      expect (moved.at(0.0) - best.at(0.0)).is_near(intercept.0 * dx + intercept.1 * dy, 1e-11)
    }
  }
}
