fn problem(text: Str) -> Text {
  _ = parse(text) catch mistake { return mistake.message }
  "none"
}

test "operators bind as they do on paper" {
  expect parse("a + b * c") == parse("a + (b * c)")
  expect parse("a - b - c") == parse("(a - b) - c")
  expect parse("a / b * c") == parse("(a / b) * c")
  expect parse("-a^2") == parse("-(a^2)")
  expect parse("a^b^c") == parse("a^(b^c)")
  expect parse("a^-b * c") == parse("(a^(-b)) * c")
  expect parse("a + b * c") != parse("(a + b) * c")
}

test "signs from a textbook or a spreadsheet are understood" {
  expect parse("= 4 × π² ÷ θ_1 − x**3") == parse("4*pi^2/θ_1-x^3")
  expect parse("1.5e-3") == :number(0.0015, "1.5e-3")
}

test "a number keeps every figure" (value: F64) {
  typed = "{value.abs()}"
  if value.is_finite() { expect parse(typed) == :number(value.abs(), typed) }
}

test "a mistake says what to do about it" {
  expect problem(" ") == "Write a formula."
  expect problem("2 * ") == "The formula stops too soon."
  expect problem("2pi") == "Put * before “pi” to multiply."
  expect problem("2e") == "Put * before “e” to multiply."
  expect problem("(a + b") == "A closing bracket is missing."
  expect problem("a + b)") == "There's a closing bracket too many."
  expect problem("a + * b") == "A number or a symbol is missing before “* b”."
  expect problem("sqrt x") == "Write sqrt with brackets, as in sqrt(x)."
  expect problem("m(a + b)") == "There's no function called m. To multiply, write m * (…)."
  expect problem("1.2.3") == "“1.2.3” isn't a number."
  expect problem("a % b") == "“% b” can't be read as part of a formula."
  expect problem("(".repeat(200)) == "The formula stops too soon."
  expect problem("(".repeat(201)) == "That's over 200 characters. Split it into two columns."
}

test "a name is one word that means nothing else" {
  expect ["L", "T2", "θ", "d_outer", "e"].all(is_name)
  expect not ["", "2T", "a b", "pi", "sin", "(a)", " a", "T²"].any(is_name)
}

test "each name is listed once" {
  expect parse("a * sin(b) / (a - c)").names() == ["a", "b", "c"]
}

test "renaming changes whole names only" {
  expect renamed("t/t2 + tan(t) × 1e3", "t", "τ") == "τ/t2 + tan(τ) × 1e3"
  expect renamed("1e3 * e3", "e3", "x") == "1e3 * x"
}

test "any text is parsed or refused, and survives a rename" (text: Text) {
  _ = problem(text)
  expect renamed(text, "x", "x") == text
}

test "a mean is of one symbol, and nothing else" {
  expect parse("mean ( θ_1 )^2") == :joined(:mean("θ_1"), :power, :number(2.0, "2"))
  expect parse("mean(b) / a + mean(c) * mean(b)").averaged() == ["b", "c"]
  expect problem("mean(a") == "A closing bracket is missing."
  inside = each("", "2", "1e3", "pi", "-a", "a + b", "a, b", "a b", "(a)", "sin(a)", "mean(a)")
  expect problem("mean({inside})")
    == "mean takes just one column's symbol, as in mean(x). To average a formula, give it a column."
}

test "mean is still a name where no bracket follows it" {
  expect is_name("mean") and parse("mean(mean)") == :mean("mean")
  expect renamed("mean (mean) + mean * (2)", "mean", "m") == "mean (m) + m * (2)"
  expect renamed("mean(f)", "f", "mean") == "mean(mean)"
}
