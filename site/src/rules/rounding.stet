// Turns numbers into the text that's shown. Everything here gives text, so nothing that has been
// rounded can find its way back into a calculation.

// How many figures of an uncertainty to show. Read as a whole number, they're at most `most`.
pub table Figures | label: Str                     | most: Int {
  usual           | "One figure, or two after a 1" | 19
  one             | "Always one figure"            | 9
  two             | "Always two figures"           | 99
}

// The number `(value ± uncertainty) × 10^power`, as it's written.
pub type Rounded {
  pub readonly value: Text,
  pub readonly uncertainty: Text,
  pub readonly power: Int,
}
  // A result always ends at the same decimal place as its uncertainty.
  claim decimals_in(@value) == decimals_in(@uncertainty)

spec fn decimals_in(numeral: Str) -> Int {
  if numeral.bytes.find_last('.') is some(point) { numeral.size - point - 1 } else { 0 }
}

// The number `digits × 10^place`, without its sign. Rounding is done on these decimal digits, as a
// person would do it, since 2.675 as a float is a little under 2.675.
data Digits { digits: Int, place: Int } where digits >= 0

// A float's last few digits are noise, which can turn a tie such as 20.15 into 20.149999999999999.
// So a number is first rounded this many places past the last one that's shown.
const guard_places = 7

// Returns none if there's no uncertainty to round to, or if either number isn't finite.
pub fn round(value: F64, uncertainty: F64, figures: Figures) -> Rounded? {
  if not (uncertainty > 0.0 and uncertainty.is_finite() and value.is_finite()) { return none }

  doubt = Digits.of(uncertainty)
  place = doubt.finest_place(figures.most)
  shown_doubt = doubt.rounded_to(place)
  shown_value = Digits.of(value).rounded_to(place)
  first_place = max(shown_value.first_place(), shown_doubt.first_place())
  power = power_for(first_place)
  decimals = max(power - place, 0)

  Rounded {
    value: shown_value.numeral(value < 0.0, power, decimals),
    uncertainty: shown_doubt.numeral(false, power, decimals),
    power,
  }
}

pub fn Rounded.text(self) -> Text {
  pair = "{@value} ± {@uncertainty}"
  if @power == 0 { pair } else { "({pair}){times_ten(@power)}" }
}

// Writes a number that has no uncertainty beside it, with no zeros at the end of its decimals.
pub fn plain(number: F64, figures: Int = 6) -> Text {
  if not number.is_finite() { return "∞" }

  exact = Digits.of(number)
  var shown = exact.rounded_to(exact.first_place() - figures + 1)
  if shown.digits == 0 { return "0" }
  while shown.digits % 10 == 0 {
    shown = Digits { digits: shown.digits / 10, place: shown.place + 1 }
  }

  power = power_for(shown.first_place())
  shown.numeral(number < 0.0, power, max(power - shown.place, 0)) + times_ten(power)
}

// Writes a size that isn't 0 to two figures, even if the second is a 0.
pub fn two_figures(size: F64) -> Text {
  rounded = round(size, size, :two) else return plain(size)
  rounded.uncertainty + times_ten(rounded.power)
}

// Whether a number that `plain` wrote could be misread in the middle of a formula.
pub fn needs_brackets(number: Str) -> Bool { number.starts_with("−") or number.contains("×") }

// Numbers from 0.0001 to 99999 are written out, and the rest get a power of ten.
fn power_for(first_place: Int) -> Int {
  if -4 <= first_place <= 4 { 0 } else { first_place }
}

pub fn times_ten(power: Int) -> Text {
  if power == 0 { return "" }

  var text = if power < 0 { " × 10⁻" } else { " × 10" }
  for digit in "{power.abs()}".bytes { text.add(superscripts[digit - '0']) }
  text
}

const superscripts: List<Text> = ["⁰", "¹", "²", "³", "⁴", "⁵", "⁶", "⁷", "⁸", "⁹"]

fn Digits.of(number: F64) -> Digits {
  (digits, place) = number.decimal_digits() else panic("only a finite number is rounded")
  Digits { digits: digits.abs(), place }
}

fn Digits.first_place(self) -> Int { @place + "{@digits}".size - 1 }

// Returns the finest decimal place at which the number rounds to no more than `most` units.
fn Digits.finest_place(self, most: Int) -> Int {
  var place = @first_place() - 1
  while @rounded_to(place).units(place) > most { place += 1 }
  place
}

fn Digits.units(self, place: Int) -> Int { @digits * Int(10).pow(@place - place) }

fn Digits.rounded_to(self, place: Int) -> Digits { @cut_at(place - guard_places).cut_at(place) }

fn Digits.cut_at(self, place: Int) -> Digits {
  dropped = place - @place
  if dropped <= 0 and @digits != 0 { return self }

  // A float has at most 17 digits, so dropping more than that leaves nothing.
  if @digits == 0 or dropped > 17 { return Digits { digits: 0, place } }
  Digits { digits: nearest_quotient(@digits, Int(10).pow(dropped)), place }
}

// A half goes up.
fn nearest_quotient(number: Int, unit: Int) -> Int {
  require number >= 0, unit > 0
  claim -unit < 2 * (result * unit - number) <= unit

  (2 * number + unit) / (2 * unit)
}

// Writes the number, divided by 10^power, with exactly this many decimals.
fn Digits.numeral(self, is_negative: Bool, power: Int, decimals: Int) -> Text {
  require decimals >= 0
  claim decimals_in(result) == decimals

  zeros = if @digits == 0 { 0 } else { @place - power + decimals }
  digits = ("{@digits}" + "0".repeat(zeros)).pad_start(decimals + 1, '0')
  point = digits.size - decimals
  var text = if is_negative and @digits != 0 { "−" } else { "" }
  for at, digit in digits.bytes {
    invariant if at <= point {
      not text.bytes.has('.')
    } else {
      text.bytes.find_last('.') == text.size - (at - point) - 1
    }

    if at == point { text.push('.') }
    text.push(digit)
  }

  text
}
