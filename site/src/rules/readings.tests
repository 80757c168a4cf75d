fn measurement(cell: Str, instrument: Instrument, rule: ScaleRule = :half) -> Measurement {
  measure(parse(cell), instrument, rule, none) else panic("the cell has a reading")
}

test "repeats are read with spaces, semicolons, or a comma and a space" {
  expect parse(" 1.5  2, 3; −4e-1 ").map(reading => reading.value) == [1.5, 2.0, 3.0, -0.4]
  expect parse("").is_empty()
}

test "anything else is refused, and never guessed at" {
  expect parse("20,21") fails Mistake {
    message: "Use a point for decimals, and a space between repeats.",
  }

  expect parse("1 2O") fails Mistake { message: "“2O” isn't a number." }
  expect parse("inf") fails Mistake { .. }
  expect parse("[1") fails Mistake { .. }
}

const thousands_advice =
  "Leave out the space between thousands, and put an ordinary space between repeats."

test "a space between thousands is refused, whatever else is in the cell" (
  before: Text,
  after: Text,
  left: u8,
  right: u8,
) {
  for space in ["\u{a0}", "\u{202f}", "\u{2009}"] {
    for (start, end) in [
      ("", ""),
      ("7 −", ".5 8"),
      ("[", "]"),
      ("", ",5"),
      (before[..], after[..]),
    ] {
      expect parse("{start}{left}{space}{right}{end}") fails Mistake { message: thousands_advice }
    }
  }
}

test "a no-break space that isn't between two digits still separates repeats" {
  for cell in ["1 _2", "1_ 2", "1__2", "_1 2_", "1;_2", "1_+2", "1._2", "[1]_2", "1_[2]"] {
    expect parse(cell.replace("_", "\u{a0}")).map(reading => reading.value) == [1.0, 2.0]
  }
}

test "the zero error is taken off, whichever its sign" {
  expect measurement("5.25", Instrument { division: 0.01, zero_error: 0.25 }).value == 5.0
  expect measurement("5.25", Instrument { division: 0.01, zero_error: -0.25 }).value == 5.5
}

test "one reading is as uncertain as the rule says" {
  ruler = Instrument { division: 0.1 }
  expect measurement("5", ruler).doubt == Doubt { scale: 0.05 }
  expect measurement("5", ruler, rule: :whole).doubt.scale == 0.1
  expect measurement("5", ruler, rule: :uniform).doubt.scale.is_near(0.0288675, 1e-7)
}

test "repeats add the standard error of their mean" {
  // Their standard deviation is 2, so the standard error is 2 / √3.
  made = measurement("8 10 12", Instrument { division: 1.0 })
  expect made.value == 10.0 and made.doubt.scale == 0.5
  expect made.doubt.scatter.is_near(1.1547005, 1e-7)
  expect measurement("0.1 0.1 0.1", Instrument { division: 0.0 }).doubt.size() == 0.0
}

test "a cell reads the same once it's been rewritten, however it was typed" (
  typed: List<(u8, Bool, u8)>,
  is_excluded: Bool,
) {
  var cell = ""
  for (spelling, is_out, gap) in typed {
    number = ["1", "1.0", "−.5", "+2.", "4E−3", "-0"][spelling % 6]
    word = if is_out { "[{number}]" } else { "{number}" }

    // Between two digits, a no-break space alone would be refused.
    if cell.strip_suffix("\u{a0}")?.bytes.last()?.is_digit() == true and word[0].is_digit() {
      cell.add(" ")
    }

    cell.add(word)
    cell.add([" ", ", ", ";", " ; ", "\u{a0}", "\t"][gap % 6])
  }

  before = parse(cell)
  expect before.map(reading => reading.is_excluded) == typed.map(word => word.1)
  for position in 0..before.size {
    var wanted = copy before
    wanted[position].is_excluded = is_excluded
    expect parse(with_exclusion(before, position, is_excluded)) == wanted
  }
}

test "an excluded repeat stays in the cell, and out of the mean" {
  cell = with_exclusion(parse("8.0 99 12.00"), 1, true)
  expect cell == "8.0 [99] 12.00"
  expect measurement(cell, Instrument { division: 1.0 }).value == 10.0
  expect with_exclusion(parse(cell), 1, false) == "8.0 99 12.00"
  expect measure(parse("[99]"), Instrument { division: 1.0 }, :half, none) is none
}
