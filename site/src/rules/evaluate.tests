import ./quantity { measured }
import ./worksheet { Cell }

fn at(text: Str, x: F64, y: F64 = 0.0) -> Quantity fails Mistake {
  var cells: Cells = Map()
  cells["x"] = :known(measured(x, :reading(1, 0), Doubt { scale: 0.1 }))
  cells["y"] = :known(measured(y, :reading(2, 0), Doubt { scale: 0.2 }))
  evaluate(worksheet.parse_among(text, ["x", "y"]), cells)
}

test "each function gives its value" {
  expect at("sqrt(x) + ln(exp(2)) + log(1000) + abs(-1)", 16.0).value.is_near(10.0, 1e-12)
  expect at("sin(rad(x)) + 2 * cos(rad(60)) + 4 * tan(pi / 4)", 30.0).value.is_near(5.5, 1e-12)
  expect at("deg(asin(x) + 2 * acos(x) + atan(1))", 0.5).value.is_near(195.0, 1e-9)
}

test "a reading used twice in a formula is one measurement" {
  // Its derivatives are y / (x + y)² = 1/16 and -x / (x + y)² = -3/16.
  expect at("x / (x + y)", 3.0, y: 1.0).uncertainty().is_near(0.0380173, 1e-7)
  expect at("x - x", 3.0).uncertainty() == 0.0
  expect at("sin(x)^2 + cos(x)^2", 0.7).uncertainty() == 0.0
}

// Nudging a reading is a second way to find its rate, which knows none of the derivatives.
test "each rate matches a nudge of its reading" (function: Function, operator: Operator, n: u8) {
  sign = ["+", "-", "*", "/", "^"][Int(operator)]
  text = "-(2 + {function.name}(x * y)^2) {sign} (x + y)"
  (x, y, step) = (0.2 + F64(n) / 400.0, 0.9 - F64(n) / 700.0, 1e-6)
  by_x = (at(text, x + step, y: y).value - at(text, x - step, y: y).value) / (2.0 * step)
  by_y = (at(text, x, y: y + step).value - at(text, x, y: y - step).value) / (2.0 * step)
  found = at(text, x, y: y)
  expect found.rate(:reading(1, 0)).is_near(by_x, 1e-6 * (1.0 + by_x.abs()))
  expect found.rate(:reading(2, 0)).is_near(by_y, 1e-6 * (1.0 + by_y.abs()))
}

test "a derivative by one name holds the others still, even if they have the same reading" {
  reading = measured(3.0, :reading(1, 0), Doubt { scale: 0.1 })
  cells: Cells = Map.of(["x", "y"], name => ("{name}", Cell.known(reading)))
  product = worksheet.parse_among("x^2 * y", ["x", "y"])
  expect rate_by("x", 3.0, product, cells) == 18.0 and rate_by("y", 3.0, product, cells) == 9.0
}

test "a value that doesn't exist is explained" {
  expect at("1 / x", 0.0) fails Mistake { message: "This divides by zero." }
  expect at("x^-1", 0.0) fails Mistake { message: "This divides by zero." }
  expect at("x^0.5", -1.0) fails Mistake { message: "A negative number has no fractional power." }
  expect at("sqrt(x)", -1.0) fails Mistake { message: "sqrt needs a number that isn't negative." }
  expect at("ln(x)", 0.0) fails Mistake { message: "ln needs a number above zero." }
  expect at("asin(x)", 1.1) fails Mistake { message: "asin needs a number from −1 to 1." }
  expect at("exp(x)", 1000.0) fails Mistake { message: "The value is too large to work out." }
  expect at("sqrt(x)", 0.0) fails Mistake {
    message: "The formula has no slope here, so its uncertainty can't be found.",
  }
}
