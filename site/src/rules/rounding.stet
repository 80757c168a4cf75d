// Turns numbers into the text that's shown. Everything here gives text, so nothing that has been
// rounded can find its way back into a calculation.
part proofs/rounding

// How many figures of an uncertainty to show. Read as a whole number, they're at most `most`.
pub table Figures | label: Str                     | most: Int {
  usual           | "One figure, or two after a 1" | 19
  one             | "Always one figure"            | 9
  two             | "Always two figures"           | 99
}

// The number `(value ± uncertainty) × 10^power`, as it's written.
pub type Rounded {
  pub readonly value: Text,
  pub readonly uncertainty: Text,
  pub readonly power: Int,
}
  // A result always ends at the same decimal place as its uncertainty.
  claim decimals_in(@value) == decimals_in(@uncertainty)

spec fn decimals_in(numeral: Str) -> Int {
  if numeral.bytes.find_last('.') is some(point) { numeral.size - point - 1 } else { 0 }
}

// The whole number that a numeral's digits make, without its sign or its point.
spec fn figures_in(numeral: [u8]) -> Int {
  value_of_digits(numeral.filter(byte => '0' <= byte <= '9'), 10)
}

// The nearest whole number of 10^place to `digits × 10^exponent`. A half goes up.
spec fn nearest(digits: Int, exponent: Int, place: Int) -> Int {
  if exponent >= place { return digits * Int(10).power(exponent - place) }
  unit = Int(10).power(place - exponent)
  (2 * digits + unit) / (2 * unit)
}

// The same, once a float's noise has been rounded off, seven places further on.
spec fn rounded(digits: Int, exponent: Int, place: Int) -> Int {
  if exponent >= place - 7 { return nearest(digits, exponent, place) }
  nearest(nearest(digits, exponent, place - 7), place - 7, place)
}

// `numeral × 10^power` is the number rounded to this place. If the place is left of the point, as
// in 3400 ± 200, the digits from there on are zeros.
spec fn ends_at(place: Int, number: F64, numeral: Str, power: Int) -> Bool {
  (digits, exponent) = number.decimal_digits() else return false
  units = rounded(digits.abs(), exponent, place)
  decimals_in(numeral) == max(power - place, 0)
    and figures_in(numeral) == units * Int(10).power(max(place - power, 0))
    and numeral.bytes.starts_with("−") == (number < 0.0 and units != 0)
}

// At this place the uncertainty has as many figures as the student chose, and one place further it
// would have too many.
spec fn is_last_place(place: Int, uncertainty: F64, figures: Figures) -> Bool {
  (digits, exponent) = uncertainty.decimal_digits() else return false
  rounded(digits.abs(), exponent, place) <= figures.most
    and (digits == 0 or rounded(digits.abs(), exponent, place - 1) > figures.most)
}

// Rounding never moves a number by more than half of its last place and a float's noise.
pub proof fn stays_close(digits: Int, exponent: Int, place: Int) {
  require digits >= 0, exponent < place

  spec unit = Int(10).power(place - exponent)
  claim 20_000_000 * (rounded(digits, exponent, place) * unit - digits).abs() <= 10_000_001 * unit

  if exponent < place - 7 { power_of_sum(10, place - 7 - exponent, 7) }
}

// The number `digits × 10^place`, without its sign. Rounding is done on these decimal digits, as a
// person would do it, since 2.675 as a float is a little under 2.675.
data Digits { digits: Int, place: Int } where 0 <= digits <= 100_000_000_000_000_000

// A float's last few digits are noise, which can turn a tie such as 20.15 into 20.149999999999999.
// So a number is first rounded this many places past the last one that's shown.
const guard_places = 7

// Returns none if there's no uncertainty to round to, or if either number isn't finite.
pub fn round(value: F64, uncertainty: F64, figures: Figures) -> Rounded? {
  claim (result is not none)
    == (uncertainty > 0.0 and uncertainty.is_finite() and value.is_finite())

  // Both are rounded to the same place, whichever side of the point it's on.
  claim if result is some(shown) {
    any place: Int {
      is_last_place(place, uncertainty, figures)
        and ends_at(place, uncertainty, shown.uncertainty, shown.power)
        and ends_at(place, value, shown.value, shown.power)
    }
  }

  if not (uncertainty > 0.0 and uncertainty.is_finite() and value.is_finite()) { return none }

  doubt = Digits.of(uncertainty)
  place = doubt.finest_place(figures.most)
  shown_doubt = doubt.rounded_to(place)
  shown_value = Digits.of(value).rounded_to(place)
  first_place = max(shown_value.first_place(), shown_doubt.first_place())
  power = power_for(first_place)
  decimals = max(power - place, 0)

  shown = Rounded {
    value: shown_value.numeral(value < 0.0, power, decimals),
    uncertainty: shown_doubt.numeral(false, power, decimals),
    power,
  }

  proof {
    power_of_sum(10, shown_value.place - place, max(place - power, 0))
    power_of_sum(10, shown_doubt.place - place, max(place - power, 0))
  }

  // This is the place that the claim asks for.
  proof {
    prove is_last_place(place, uncertainty, figures)
    prove ends_at(place, uncertainty, shown.uncertainty, power)
    prove ends_at(place, value, shown.value, power)
  }

  shown
}

pub fn Rounded.text(self) -> Text {
  claim if @power == 0 {
    result == "{@value} ± {@uncertainty}"
  } else {
    result.bytes.starts_with("({@value} ± {@uncertainty}) × 10")
  }

  pair = "{@value} ± {@uncertainty}"
  if @power == 0 { pair } else { "({pair}){times_ten(@power)}" }
}

// Writes a number that has no uncertainty beside it, with no zeros at the end of its decimals.
pub fn plain(number: F64, figures: Int = 6) -> Text {
  if not number.is_finite() { return "∞" }

  exact = Digits.of(number)
  var shown = exact.rounded_to(exact.first_place() - figures + 1)
  if shown.digits == 0 { return "0" }
  while shown.digits % 10 == 0 {
    shown = Digits { digits: shown.digits / 10, place: shown.place + 1 }
  }

  power = power_for(shown.first_place())
  shown.numeral(number < 0.0, power, max(power - shown.place, 0)) + times_ten(power)
}

// Writes a size that isn't 0 to two figures, even if the second is a 0.
pub fn two_figures(size: F64) -> Text {
  rounded = round(size, size, :two) else return plain(size)
  rounded.uncertainty + times_ten(rounded.power)
}

// Whether a number that `plain` wrote could be misread in the middle of a formula.
pub fn needs_brackets(number: Str) -> Bool { number.starts_with("−") or number.contains("×") }

// Numbers from 0.0001 to 99999 are written out, and the rest get a power of ten.
fn power_for(first_place: Int) -> Int {
  if -4 <= first_place <= 4 { 0 } else { first_place }
}

pub fn times_ten(power: Int) -> Text {
  if power == 0 { return "" }

  var text = if power < 0 { " × 10⁻" } else { " × 10" }
  for digit in "{power.abs()}".bytes { text.add(superscripts[digit - '0']) }
  text
}

const superscripts: List<Text> = ["⁰", "¹", "²", "³", "⁴", "⁵", "⁶", "⁷", "⁸", "⁹"]

fn Digits.of(number: F64) -> Digits {
  (digits, place) = number.decimal_digits() else panic("only a finite number is rounded")
  Digits { digits: digits.abs(), place }
}

fn Digits.first_place(self) -> Int { @place + "{@digits}".size - 1 }

// Returns the finest decimal place at which the number rounds to no more than `most` units.
fn Digits.finest_place(self, most: Int) -> Int {
  proved require most < 100
  claim rounded(@digits, @place, result) <= most
  claim @digits == 0 or rounded(@digits, @place, result - 1) > most

  proof if @digits != 0 { three_figures(@digits, @place) }
  var place = @first_place() - 1
  while @rounded_to(place).units(place) > most { place += 1 }

  place
}

fn Digits.units(self, place: Int) -> Int { @digits * Int(10).pow(@place - place) }

fn Digits.rounded_to(self, place: Int) -> Digits {
  claim result.place >= place
  claim result.digits * Int(10).power(result.place - place) == rounded(@digits, @place, place)

  @cut_at(place - guard_places).cut_at(place)
}

fn Digits.cut_at(self, place: Int) -> Digits {
  claim if @place >= place and @digits != 0 {
    result == self
  } else {
    result.place == place and result.digits == nearest(@digits, @place, place)
  }

  dropped = place - @place
  if dropped <= 0 and @digits != 0 { return self }

  // A float has at most 17 digits, so dropping more than that leaves nothing.
  if @digits == 0 or dropped > 17 { return Digits { digits: 0, place } }
  Digits { digits: nearest_quotient(@digits, Int(10).pow(dropped)), place }
}

// A half goes up.
fn nearest_quotient(number: Int, unit: Int) -> Int {
  require number >= 0, unit > 0
  claim -unit < 2 * (result * unit - number) <= unit

  (2 * number + unit) / (2 * unit)
}

// Writes the number, divided by 10^power, with exactly this many decimals.
fn Digits.numeral(self, is_negative: Bool, power: Int, decimals: Int) -> Text {
  require decimals >= 0
  proved require @place - power + decimals >= 0
  claim decimals_in(result) == decimals
  claim figures_in(result) == @digits * Int(10).power(@place - power + decimals)
  claim result.bytes.starts_with("−") == (is_negative and @digits != 0)

  zeros = if @digits == 0 { 0 } else { @place - power + decimals }
  digits = ("{@digits}" + "0".repeat(zeros)).pad_start(decimals + 1, '0')
  point = digits.size - decimals
  proof {
    decimal_back(@digits)
    zeros_multiply("{@digits}", zeros)
    zeros_add_nothing(
      digits.size - "{@digits}".size - zeros,
      "{@digits}" + repeated_byte('0', zeros),
    )
  }

  prove value_of_digits(digits, 10) == @digits * Int(10).power(@place - power + decimals)
  prove every byte in digits.bytes { '0' <= byte <= '9' }
  var text = if is_negative and @digits != 0 { "−" } else { "" }
  for at, digit in digits.bytes {
    invariant text.bytes.filter(byte => '0' <= byte <= '9') == digits.bytes[..at]
    invariant if at <= point {
      not text.bytes.has('.')
    } else {
      text.bytes.find_last('.') == text.size - (at - point) - 1
    }

    if at == point { text.push('.') }
    text.push(digit)
  }

  text
}
