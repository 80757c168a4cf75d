import ./helpers { constant, is_about, known, lab_with, reading }

const tolerance = 1e-9

test "a formula may use a column that comes after it" {
  lab = lab_with(
    [("t", reading(0.2, zero_error: 0.5)), ("Q", :formula("T^2")), ("T", :formula("t / 10"))],
    ["20.5"],
  )
  expect is_about(known(work_out(lab).cell("Q", 0)), 4.0, 0.04, tolerance)
}

test "a reading that arrives by two columns is still one measurement" {
  lab = lab_with(
    [
      ("x", reading(0.2)), ("a", :formula("3 * x")), ("b", :formula("2 * x")),
      ("c", :formula("a - b")),
    ],
    ["7"],
  )
  expect is_about(known(work_out(lab).cell("c", 0)), 7.0, 0.1, tolerance)
}

test "a formula of constants is a constant" {
  lab = lab_with(
    [
      ("F", reading(1.0)),
      ("d", constant(0.2, "3")),
      ("A", :formula("d^2")),
      ("p", :formula("F / A")),
    ],
    [],
  )
  sheet = work_out(lab)
  expect sheet.plan.shared == Set.of(["d", "A"])
  expect is_about(known(sheet.cell("A", none)), 9.0, 0.6, tolerance)
  expect sheet.cell("p", none) == :missing
}

test "a blank or a mistake affects only the cells that need it" {
  lab = lab_with(
    [("x", reading(1.0)), ("y", reading(1.0)), ("r", :formula("1 / x"))],
    ["2 | oops", " | 1", "0 | 1", "1e308 -1e308 | 1"],
  )
  sheet = work_out(lab)
  expect is_about(known(sheet.cell("r", 0)), 0.5, 0.125, tolerance)
  expect sheet.cell("y", 0) == :wrong("“oops” isn't a number.")
  expect sheet.cell("r", 1) == :missing
  expect sheet.cell("r", 2) == :wrong("This divides by zero.")
  expect sheet.cell("x", 3) == :wrong("That's too large to work with.")
}

test "a circle of formulas, or an unknown name, is a fault of its column" {
  lab = lab_with(
    [
      ("x", reading(1.0)),
      ("a", :formula("b + x")),
      ("b", :formula("a")),
      ("c", :formula("z")),
      ("d", :formula("c + 1")),
    ],
    ["1"],
  )
  sheet = work_out(lab)
  expect sheet.plan.faults.keys().sorted() == ["a", "b", "c"]
  expect sheet.plan.faults.get("c") == "Nothing is called z."
  expect ["a", "b", "c", "d"].all(symbol => sheet.cell(symbol, 0) == :missing)
}

test "a row's reading is its own measurement, and a constant is every row's" {
  lab = lab_with(
    [("x", reading(0.6)), ("k", constant(0.8, "2")), ("y", :formula("x + k"))],
    ["1", "1"],
  )
  sheet = work_out(lab)
  (first, second) = (known(sheet.cell("y", 0)), known(sheet.cell("y", 1)))

  // k cancels in the difference, and counts double in the sum.
  expect first.minus(second).uncertainty().is_near(F64(0.18).sqrt(), 1e-12)
  expect first.plus(second).uncertainty().is_near(F64(0.82).sqrt(), 1e-12)
}

test "a count of 0 has a square root" {
  lab = lab_with([("n", reading(0.0)), ("r", :formula("sqrt(n)"))], ["0"])
  expect is_about(known(work_out(lab).cell("r", 0)), 0.0, 0.0, tolerance)
}

test "a count behaves as the number itself would in any formula" (n: i8) {
  calls = formula.Function.all.map(function => "{function.name}(n)")
  for text in calls + ["x^n", "n^x", "n^0.5 * x", "(-1)^n", "(-x)^n", "x / n"] {
    for count in [-1, 0, 1, Int(n)] {
      lab = lab_with(
        [
          ("n", reading(0.0)),
          ("x", reading(0.1)),
          ("counted", :formula(text)),
          ("written", :formula(formula.renamed(text, "n", "({count})"))),
        ],
        ["{count} | 1.5"],
      )
      sheet = work_out(lab)
      expect match sheet.cell("written", 0) {
        :known(wanted) =>
          is_about(known(sheet.cell("counted", 0)), wanted.value, wanted.uncertainty(), tolerance)
        else => sheet.cell("counted", 0) is :wrong(_)
      }
    }
  }
}
