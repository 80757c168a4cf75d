import ./helpers { reading }

fn warned_of(text: Str, unit: Str = "°") -> Text? {
  kind = reading(1.0)
  columns = [Column { id: 1, symbol: "A", unit, kind }, Column { id: 2, symbol: "D", unit, kind }]
  warning(text, columns)?.first_bytes(1)
}

test "converting one angle doesn't excuse another" {
  expect warned_of("sin(rad(A) + D)") == "D"
  expect warned_of("cos(pi / 2 - A)") == "A"
}

test "the mean of an angle is still in degrees" {
  columns = [Column { id: 1, symbol: "A", unit: "°", kind: reading(1.0) }]
  expect warning("sin(mean(A))", columns) == "A is in degrees, so write rad(mean(A))."
  expect warning("sin(rad(mean(A)))", columns) is none
}

test "degrees are known however they're spelled" {
  expect ["°", "º", "˚", "deg", "Deg", "DEGREES"].all(
    unit => warned_of("sin(A)", unit: unit) == "A"
  )
  expect ["", "rad", "°C"].all(unit => warned_of("sin(A)", unit: unit) is none)
}

test "there's a warning just if some part of an angle is left in degrees" (
  terms: List<(u8, Bool)>,
  function: u8,
) {
  converted = ["pi / 2", "rad(A)", "A * pi / 180", "pi * (A + D) / 360", "rad(A - D) / 2", "0.1"]
  left_alone = ["A", "2 * D", "(A + D) / 2", "(rad(A) - D) / 2", "-(pi - A)", "abs(D)"]
  chosen = terms[..min(terms.size, 4)]
  parts =
    chosen.map(((at, is_left)) => if is_left { left_alone[at % 6] } else { converted[at % 6] })
  text = "A / {["sin", "cos", "tan"][function % 3]}({(["0"] + parts).join(" + ")})"
  expect (warned_of(text) is not none) == chosen.any(term => term.1)
}
