test "a division and a zero error keep every figure, however often the form is saved" (
  division: F64,
  zero_error: F64,
) {
  if not (division.is_finite() and zero_error.is_finite()) { return }

  var lab = Experiment("Test")
  ColumnForm {
    sort: :reading,
    symbol: "x",
    division: "{division.abs()}",
    zero_error: "{zero_error}",
  }.save(edit lab)

  wanted = Instrument { division: division.abs(), zero_error }
  expect lab.columns[0].instrument() == wanted
  ColumnForm.of(lab.columns[0]).save(edit lab)
  expect lab.columns[0].instrument() == wanted
}

test "an accuracy keeps every figure, or is refused if it's negative" (percent: F64, fixed: F64) {
  var lab = Experiment("Test")
  form = ColumnForm {
    sort: :constant,
    symbol: "x",
    division: "1",
    percent: "{percent}",
    fixed: "{fixed}",
  }

  if not [percent, fixed].all(it => it.is_finite() and it >= 0.0) {
    expect form.save(edit lab) fails Mistake { .. }
    return
  }

  form.save(edit lab)
  ColumnForm.of(lab.columns[0]).save(edit lab)
  expect lab.columns[0].instrument() == Instrument { division: 1.0, percent, fixed }
}

fn warned_of(text: Str, unit: Str = "°") -> Text? {
  kind: Kind = :reading(Instrument { division: 1.0 })
  columns = [Column { id: 1, symbol: "A", unit, kind }, Column { id: 2, symbol: "D", unit, kind }]
  degrees_warning(text, columns)?.first_bytes(1)
}

test "converting one angle doesn't excuse another" {
  expect warned_of("sin(rad(A) + D)") == "D"
  expect warned_of("cos(pi / 2 - A)") == "A"
}

test "degrees are known however they're spelled" {
  expect ["°", "º", "˚", "deg", "Deg", "DEGREES"].all(
    unit => warned_of("sin(A)", unit: unit) == "A"
  )
  expect ["", "rad", "°C"].all(unit => warned_of("sin(A)", unit: unit) is none)
}

test "there's a warning just if some part of an angle is left in degrees" (
  terms: List<(u8, Bool)>,
  function: u8,
) {
  converted = ["pi / 2", "rad(A)", "A * pi / 180", "pi * (A + D) / 360", "rad(A - D) / 2", "0.1"]
  left_alone = ["A", "2 * D", "(A + D) / 2", "(rad(A) - D) / 2", "-(pi - A)", "abs(D)"]
  chosen = terms[..min(terms.size, 4)]
  parts =
    chosen.map(((at, is_left)) => if is_left { left_alone[at % 6] } else { converted[at % 6] })
  text = "A / {["sin", "cos", "tan"][function % 3]}({(["0"] + parts).join(" + ")})"
  expect (warned_of(text) is not none) == chosen.any(term => term.1)
}
