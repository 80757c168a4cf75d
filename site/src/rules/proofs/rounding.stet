// Facts about digits and powers of ten.
part of rounding

proof fn zeros_add_nothing(count: Int, digits: [u8]) {
  require count >= 0
  claim value_of_digits(repeated_byte('0', count) + digits, 10) == value_of_digits(digits, 10)
}

proof fn zeros_multiply(digits: [u8], count: Int) {
  require count >= 0
  claim value_of_digits(digits + repeated_byte('0', count), 10)
    == value_of_digits(digits, 10) * Int(10).power(count)
}

proof fn has_its_size(number: Int) {
  require number > 0
  claim Int(10).power(signed_decimal(number).size - 1) <= number
}

// No convention shows three figures of an uncertainty, so the search starts at two.
proof fn three_figures(digits: Int, exponent: Int) {
  require digits > 0

  spec size = signed_decimal(digits).size
  claim rounded(digits, exponent, exponent + size - 3) >= 100

  has_its_size(digits)

  // Past ten digits, it's first rounded to ten.
  if size > 10 { at_least(digits, exponent, exponent + size - 10, 9) }
}

proof fn at_least(digits: Int, exponent: Int, place: Int, zeros: Int) {
  require place > exponent, zeros >= 0, digits >= Int(10).power(place - exponent + zeros)
  claim nearest(digits, exponent, place) >= Int(10).power(zeros)

  power_of_sum(10, place - exponent, zeros)
}
