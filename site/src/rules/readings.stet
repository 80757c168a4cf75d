// What's typed in one cell, and the measurement that it makes.
//
// A cell holds one reading, or several repeats with spaces between them. One that the student has
// excluded stays in the cell, in brackets, as it would stay in a notebook with a line through it.
import json { Json }
import ./borrowing { Loan }
import ./calculus { beside }
import ./noise { unless_noise }
import ./quantity { AccuracyPart, Doubt }

part proofs/readings

// `zero_error` is what the instrument shows when it should show 0. A count has a `division` of 0.
// Its accuracy is a `percent` of the reading, and a `fixed` amount in the reading's unit.
pub data Instrument { division: F64, zero_error: F64 = 0.0, percent: F64 = 0.0, fixed: F64 = 0.0 }
pub Instrument is Json

// Courses disagree on how much of a division one reading is uncertain by.
pub table ScaleRule | label: Str        | divisor: F64 {
  half              | "Half a division" | 2.0
  whole             | "One division"    | 1.0
  uniform           | "Division ÷ √12"  | 3.4641016151377544
}

pub ScaleRule is Json

// How uncertain one reading is from the size of a division.
pub fn Instrument.scale_doubt(self, rule: ScaleRule) -> F64 { @division / rule.divisor }

// How uncertain one part of the accuracy is. For the percent, that's a fraction of the value.
pub fn Instrument.accuracy(self, part: AccuracyPart, rule: ScaleRule) -> F64 {
  stated = if part == :percent { @percent / 100.0 } else { @fixed }
  if rule == :uniform { stated / F64(3.0).sqrt() } else { stated }
}

pub data Reading { text: Text, value: F64, is_excluded: Bool }

// Something that the student has to mend, said in a whole sentence.
pub data Mistake { message: Text }

// A text field would drop a line break, and run the readings on either side of it together.
pub fn on_one_line(cell: Str) -> Text {
  claim is_one_line(result)
  claim if is_one_line(cell) { result == cell }

  cell.replace("\r\n", " ").replace("\n", " ").replace("\r", " ").replace("\u{c}", " ")
}

pub spec fn is_one_line(text: [u8]) -> Bool {
  not text.has('\n') and not text.has('\r') and not text.has(12)
}

pub fn parse_number(text: Str) -> F64? { text.trim().replace("−", "-").to_float() }

spec fn words_of(cell: [u8]) -> [[u8]] {
  cell.replace(", ", " ").replace(";", " ").replace("\u{a0}", " ").word_list()
}

spec fn spelling(text: [u8], is_excluded: Bool) -> [u8] {
  if is_excluded { "[" + text + "]" } else { text }
}

// The reading has all the figures that were typed, and its text can only be read in one way.
pub spec fn is_as_typed(reading: Reading) -> Bool {
  is_numeral(reading.text)
    and identical(reading.text.trim().replace("−", "-").to_float(), some(reading.value))
}

spec fn is_numeral(text: [u8]) -> Bool {
  text.size > 0
    and text[0] != '['
    and text[text.size - 1] != ','
    and is_unbroken(text)
    and lacks_thin_spaces(text)
}

// The thin and the narrow no-break space both have this byte, and the minus sign doesn't.
spec fn lacks_thin_spaces(text: [u8]) -> Bool { not text.has(0x80) }

spec fn is_unbroken(word: [u8]) -> Bool {
  not has_hard_space(word)
    and every byte in word { byte is not (';' | ' ' | '\t' | '\n' | '\r' | 12) }
}

spec fn has_hard_space(text: [u8]) -> Bool {
  any at in 1..text.size { text[at - 1] == 0xc2 and text[at] == 0xa0 }
}

// A no-break, narrow no-break or thin space stands directly between two digits.
spec fn has_thousands_space(cell: [u8]) -> Bool {
  any at in 1..cell.size {
    is_between_digits(cell, "\u{a0}", at)
      or is_between_digits(cell, "\u{202f}", at)
      or is_between_digits(cell, "\u{2009}", at)
  }
}

spec fn is_between_digits(cell: [u8], space: [u8], at: Int) -> Bool {
  0 < at < cell.size - space.size
    and appears_at(cell, space, at)
    and cell[at - 1].is_digit()
    and cell[at + space.size].is_digit()
}

// Each word of the cell is one reading, which is excluded just if it's in brackets. No number is
// split into two.
pub spec fn spells(cell: [u8], readings: [Reading]) -> Bool {
  words = words_of(cell)
  not has_thousands_space(cell) and words.size == readings.size and every at, reading in readings {
    words[at] == spelling(reading.text, reading.is_excluded) and is_as_typed(reading)
  }
}

pub fn parse(cell: Str) -> List<Reading> {
  claim if succeeds { spells(cell, result) }
  claim every readings: List<Reading> {
    if spells(cell, readings) { succeeds and identical(result, readings) }
  }

  if splits_a_number(cell) {
    fail Mistake {
      message: "Leave out the space between thousands, and put an ordinary space between repeats.",
    }
  }

  proof words_are_clean(cell)
  var found = List<Reading>()
  for word in cell.replace(", ", " ").replace(";", " ").replace("\u{a0}", " ").words() {
    invariant found.size <= words_of(cell).size
      and _rest.remaining() == words_of(cell)[found.size..]
    invariant every at, reading in found {
      words_of(cell)[at] == spelling(reading.text, reading.is_excluded) and is_as_typed(reading)
    }

    bracketed = word.strip_prefix("[")?.strip_suffix("]")
    text = bracketed else word
    value = parse_number(text) else fail Mistake { message: why_unreadable(text) }
    proof number_is_numeral(text)
    found.push(Reading { text, value, is_excluded: bracketed is not none })
  }

  found
}

// Spreadsheets put these spaces between thousands, so one between digits may not start a repeat.
fn splits_a_number(cell: [u8]) -> Bool {
  claim result == has_thousands_space(cell)

  for at in 1..cell.size {
    if not cell[at - 1].is_digit() { continue }
    rest = cell[at..]
    after = rest.strip_prefix("\u{a0}")
      else rest.strip_prefix("\u{202f}")
      else rest.strip_prefix("\u{2009}")
      else continue
    if after.first()?.is_digit() == true { return true }
  }

  false
}

// "20,21" could be one reading or two, and "1,250" could be 1.25 or 1250, so a comma isn't guessed
// at.
fn why_unreadable(word: Str) -> Text {
  if word.has(',') {
    return "Use a point for decimals, and a space between repeats."
  }

  "“{word}” isn't a number."
}

pub spec fn with_standing(readings: [Reading], position: Int, is_excluded: Bool) -> [Reading] {
  reading = readings.get(position) else return readings
  readings.with_item_at(position, Reading { ..reading, is_excluded })
}

// Returns the cell's text with one repeat excluded or put back, and the rest as they were typed.
pub fn with_exclusion(readings: [Reading], position: Int, is_excluded: Bool) -> Text {
  proved require every reading in readings { is_as_typed(reading) }
  claim spells(result, with_standing(readings, position, is_excluded)) and is_one_line(result)

  var words = List<Text>()
  for at, reading in readings {
    invariant words.size == at and every done in 0..at {
      words[done] == spelling(
        readings[done].text,
        if done == position { is_excluded } else { readings[done].is_excluded },
      )
    }

    is_out = if at == position { is_excluded } else { reading.is_excluded }
    words.push(if is_out { "[{reading.text}]" } else { reading.text })
  }

  proof reads_back(words)
  words.join(" ")
}

pub fn in_use(readings: [Reading]) -> List<F64> {
  readings.filter(reading => not reading.is_excluded).map(reading => reading.value)
}

// `deviation` is the standard deviation of the values, or 0 if there's just one.
pub data Spread { mean: F64, deviation: F64 }

pub spec fn mean_of(values: [F64]) -> F64 {
  require values.size > 0

  beside(size_of(values), plain_mean(values))
}

// Floats that are added in another order can differ in their last bit, so this follows the order
// of `average`.
spec fn plain_mean(values: [F64]) -> F64 {
  require values.size > 0

  values[0] + values.sum(value => value - values[0]) / F64(values.size)
}

spec fn size_of(values: [F64]) -> F64 {
  last = values.last() else return 0.0
  max(size_of(values[..values.size - 1]), last.abs())
}

spec fn deviation_about(mean: F64, values: [F64]) -> F64 {
  if values.size == 1 { return 0.0 }
  (values.sum(value => (value - mean).powi(2)) / (F64(values.size) - 1.0)).sqrt()
}

// Working from the first value gives equal repeats a deviation of exactly 0.
fn average(values: [F64]) -> F64 {
  require values.size > 0
  claim identical(result, plain_mean(values))

  values[0] + values.sum(value => value - values[0]) / F64(values.size)
}

// A float's noise in the values' mean goes by the largest of them, whichever its sign.
pub fn largest(values: [F64]) -> F64 {
  claim identical(result, size_of(values))

  var most = 0.0
  for value in values { most = max(most, value.abs()) }
  most
}

pub fn spread_of(values: [F64]) -> Spread {
  require values.size > 0
  claim identical(result.mean, mean_of(values))
  claim identical(result.deviation, deviation_about(result.mean, values))

  count = F64(values.size)
  mean = unless_noise(average(values), largest(values))
  squares = values.sum(value => (value - mean).powi(2))
  Spread { mean, deviation: if values.size == 1 { 0.0 } else { (squares / (count - 1.0)).sqrt() } }
}

// `used` has the repeats that went into it, and `value` is their mean less the zero error. It has
// a `loan` if its scatter is borrowed.
pub data Measurement { used: List<F64>, spread: Spread, value: F64, doubt: Doubt, loan: Loan? }

// It only takes the loan if just one reading is in use.
pub fn measure(
  readings: [Reading],
  instrument: Instrument,
  rule: ScaleRule,
  loan: Loan?,
) -> Measurement? {
  // Every repeat counts, however odd it is, until it's excluded.
  claim (result is none) == readings.all(reading => reading.is_excluded)
  claim if result is some(made) {
    identical(made.used, readings.filter(it => not it.is_excluded).map(it => it.value))
  }

  // Nothing is rounded: these hold to the last bit, unless the readings cancel to 13 figures.
  claim if result is some(made) {
    made.used.size > 0
      and identical(
        made.value,
        beside(size_of(made.used), mean_of(made.used) - instrument.zero_error),
      )
      and identical(made.doubt.scale, instrument.division / rule.divisor)
      and (not made.doubt.is_all_borrowed or (made.used.size == 1 and instrument.division == 0.0))
      and identical(
        made.doubt.scatter,
        if made.used.size == 1 {
          loan?.deviation else 0.0
        } else {
          deviation_about(mean_of(made.used), made.used) / F64(made.used.size).sqrt()
        },
      )
  }

  used = in_use(readings)
  if used.is_empty() { return none }

  // Repeats average away their scatter, but can't make the scale any finer.
  spread = spread_of(used)
  doubt = Doubt {
    scale: instrument.scale_doubt(rule),
    scatter: if used.size == 1 {
      loan?.deviation else 0.0
    } else {
      spread.deviation / F64(used.size).sqrt()
    },
    is_all_borrowed: used.size == 1 and instrument.division == 0.0 and loan is not none,
  }

  value = unless_noise(spread.mean - instrument.zero_error, largest(used))
  Measurement { used, spread, value, doubt, loan: if used.size == 1 { loan } else { none } }
}

// Borrowing changes no cell's value, and nothing at all in a cell that has repeats in use.
pub proof fn borrowing_changes_no_more(
  readings: [Reading],
  instrument: Instrument,
  rule: ScaleRule,
  loan: Loan,
) {
  spec alone = measure(readings, instrument, rule, none)
  spec with_loan = measure(readings, instrument, rule, loan)
  claim identical(with_loan?.value, alone?.value)
  claim if readings.count(reading => not reading.is_excluded) > 1 { identical(with_loan, alone) }
}
