// Shows that adding one to a joined number keeps its width, unless it's all nines, and so gives a
// word that sorts later.
part of bumps

spec fn power_of_ten(exponent: Int) -> Int {
  claim result >= 1

  if exponent <= 0 { 1 } else { 10 * power_of_ten(exponent - 1) }
}

proof fn nines_are_highest(digits: [u8]) {
  require all_digits(digits)
  claim value_of_digits(digits, 10) < power_of_ten(digits.size)
  claim if any digit in digits { digit != '9' } {
    value_of_digits(digits, 10) + 1 < power_of_ten(digits.size)
  }

  if digits.size > 0 { nines_are_highest(digits[..digits.size - 1]) }
}

proof fn fits_the_width(number: Int, width: Int) {
  require width >= 1, 0 <= number < power_of_ten(width)
  claim decimal(number).size <= width

  if number >= 10 { fits_the_width(number / 10, width - 1) }
}

proof fn next_fits_the_width(digits: [u8]) {
  require all_digits(digits), any digit in digits { digit != '9' }
  claim decimal(value_of_digits(digits, 10) + 1).size <= digits.size

  nines_are_highest(digits)
  fits_the_width(value_of_digits(digits, 10) + 1, digits.size)
}

proof fn one_width_sorts_by_value(a: [u8], b: [u8]) {
  require all_digits(a), all_digits(b), a.size == b.size
  claim (a < b) == (value_of_digits(a, 10) < value_of_digits(b, 10))
  claim (a == b) == (value_of_digits(a, 10) == value_of_digits(b, 10))

  if a.size > 0 {
    last = a.size - 1
    one_width_sorts_by_value(a[..last], b[..last])
    if a[..last] == b[..last] { less_past(a, b, last) } else { less_before(a, b, last) }
  }
}

proof fn with_other_digits(word: [u8], digits: [u8]) {
  require is_joined(word), all_digits(digits), digits.size == after_letters(word).size

  spec other = leading_letters(word) + digits
  claim leading_letters(other) == leading_letters(word) and after_letters(other) == digits
  claim (word < other) == (value_of_digits(after_letters(word), 10) < value_of_digits(digits, 10))

  one_width_sorts_by_value(after_letters(word), digits)
  less_past(word, other, leading_letters(word).size)
}
