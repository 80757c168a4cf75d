import ./helpers { is_about }

const tolerance = 1e-12

fn reading(column: Int, value: F64, scale: F64) -> Quantity {
  measured(value, :reading(column, 0), Doubt { scale })
}

test "different readings add in quadrature" {
  (a, b) = (reading(1, 10.0, 0.3), reading(2, 5.0, 0.4))
  expect is_about(a.plus(b), 15.0, 0.5, tolerance)
  expect is_about(a.minus(b), 5.0, 0.5, tolerance)

  // These are uncertain by 3% and 4%, so their product and quotient are by 5%.
  c = reading(3, 5.0, 0.2)
  expect is_about(a.times(c), 50.0, 2.5, tolerance)
  expect is_about(a.over(c), 2.0, 0.1, tolerance)
}

test "a reading used twice is one measurement" {
  x = reading(1, 3.0, 0.1)
  expect is_about(x.plus(x), 6.0, 0.2, tolerance)
  expect is_about(x.times(x), 9.0, 0.6, tolerance)
  expect is_about(x.to_the(exact(2.0)), 9.0, 0.6, tolerance)
  expect x.minus(x).uncertainty() == 0.0
}

test "a reading that cancels leaves nothing behind" (a: u16, b: u16) {
  (x, y) = (reading(1, F64(a) / 7.0 + 0.1, 0.1), reading(2, F64(b) / 3.0 + 0.1, 0.1))
  expect x.over(x).uncertainty() == 0.0
  expect x.times(y).over(x).rate(:reading(1, 0)) == 0.0
}

test "the same column in two rows is two measurements" {
  first = measured(1.0, :reading(1, 0), Doubt { scale: 0.3 })
  second = measured(1.0, :reading(1, 1), Doubt { scale: 0.4 })
  expect is_about(first.minus(second), 0.0, 0.5, tolerance)
}

test "a power of a negative number or of zero keeps its uncertainty finite" {
  expect is_about(reading(1, -3.0, 0.1).to_the(exact(2.0)), 9.0, 0.6, tolerance)
  expect is_about(reading(1, 0.0, 0.1).to_the(exact(0.0)), 1.0, 0.0, tolerance)
  expect is_about(exact(0.0).to_the(reading(1, 2.0, 0.1)), 0.0, 0.0, tolerance)
}

test "a row's own variance leaves out what every row shares" {
  shared = measured(2.0, :constant(2), Doubt { scale: 0.5 })
  own = measured(1.0, :reading(1, 0), Doubt { scale: 0.3, scatter: 0.4 })
  expect own.plus(shared).own_variance().is_near(0.25, 1e-12)
}
