fn shown(value: F64, uncertainty: F64, figures: Figures = :usual) -> Text {
  round(value, uncertainty, figures)?.text() else "none"
}

test "the value ends where its uncertainty does" {
  expect shown(9.81234, 0.0432) == "9.81 ± 0.04"
  expect shown(9.8, 0.0043) == "9.800 ± 0.004"
  expect shown(343.7, 23.0) == "340 ± 20"
  expect shown(-0.01234, 0.0005) == "−0.0123 ± 0.0005"
  expect shown(0.2, 4.0) == "0 ± 4"
}

test "a whole number ends in as many zeros as its uncertainty" {
  expect shown(3437.0, 230.0) == "3400 ± 200"
  expect shown(34567.0, 2300.0) == "35000 ± 2000"
  expect shown(34567.0, 1340.0) == "34600 ± 1300"
  expect shown(-34567.0, 23000.0) == "−30000 ± 20000"
  expect shown(449.0, 960.0, figures: :one) == "0 ± 1000"
  expect shown(345678.0, 2300.0) == "(3.46 ± 0.02) × 10⁵"
}

test "each convention keeps its own number of figures" {
  expect shown(9.81234, 0.0143) == "9.812 ± 0.014"
  expect shown(9.81234, 0.0143, figures: :one) == "9.81 ± 0.01"
  expect shown(9.81234, 0.0432, figures: :two) == "9.812 ± 0.043"
}

test "an uncertainty that rounds up to another place takes the value with it" {
  expect shown(5.4321, 0.096, figures: :one) == "5.4 ± 0.1"
  expect shown(5.4321, 0.096) == "5.43 ± 0.10"
  expect shown(5.4321, 0.196) == "5.4 ± 0.2"
  expect shown(5.4321, 0.0996, figures: :two) == "5.43 ± 0.10"
  expect shown(9.996, 0.03) == "10.00 ± 0.03"
}

test "a half rounds away from zero, whatever the float's noise" {
  expect shown(2.675, 0.03) == "2.68 ± 0.03"
  expect shown(20.149999999999999, 0.3) == "20.2 ± 0.3"
  expect shown(-2.5, 3.0) == "−3 ± 3"
  expect shown(1.0, 0.024999999999999998) == "1.00 ± 0.03"
}

test "a value that rounds to nothing has no minus sign" {
  expect shown(-0.001, 0.3) == "0.0 ± 0.3"
  expect shown(-1e-300, 0.3) == "0.0 ± 0.3"
  expect shown(0.0, 0.00000003) == "(0 ± 3) × 10⁻⁸"
}

test "very large and very small results share one power of ten" {
  expect shown(2.0134e11, 5.2e9) == "(2.01 ± 0.05) × 10¹¹"
  expect shown(1.602e-19, 1.3e-21) == "(1.602 ± 0.013) × 10⁻¹⁹"
  expect shown(99999.7, 3.0) == "(1.00000 ± 0.00003) × 10⁵"
}

test "there's nothing to round to without a finite uncertainty" {
  expect shown(1.0, 0.0) == "none"
  expect shown(1.0, F64.infinity()) == "none"
  expect shown(F64.nan(), 1.0) == "none"
}

test "a plain number drops its last zeros" {
  expect [plain(0.1 + 0.2), plain(-1200.0), plain(0.0)] == ["0.3", "−1200", "0"]
  expect plain(2.0 / 3.0, figures: 3) == "0.667"
  expect plain(0.0000012) == "1.2 × 10⁻⁶"
}

fn read_back(numeral: Str, power: Int) -> F64 {
  "{numeral.replace("−", "-")}e{power}".to_float() else panic("{numeral} isn't a number")
}

test "both numbers are the nearest that end at the uncertainty's last place" (
  digits: i32,
  doubt: u16,
  place: i8,
  gap: u8,
  figures: Figures,
) {
  value = F64.from_decimal(digits, place)
  uncertainty = F64.from_decimal(Int(doubt) + 1, Int(place) + Int(gap) % 12 - 6)
  rounded = round(value, uncertainty, figures) else panic("both are finite")
  shown_value = read_back(rounded.value, rounded.power)
  shown_doubt = read_back(rounded.uncertainty, rounded.power)

  // This finds the last place by floats alone.
  var unit = F64(10.0).pow(uncertainty.log10().floor() - 2.0)
  while uncertainty / unit >= F64(figures.most) + 0.4999999 { unit *= 10.0 }
  expect (shown_doubt - uncertainty).abs() <= unit * 0.500001
  expect (shown_value - value).abs() <= unit * 0.500001 + value.abs() * 1e-15
  expect (shown_doubt / unit).is_near((shown_doubt / unit).round(), 1e-9)
  expect (shown_value / unit).is_near(
    (shown_value / unit).round(),
    1e-9 + (value / unit).abs() * 1e-14,
  )
  expect shown_doubt > 0.0
}

test "any two floats can be shown" (value: F64, uncertainty: F64, figures: Figures) {
  _ = shown(value, uncertainty, figures: figures)
  _ = plain(value)
}
