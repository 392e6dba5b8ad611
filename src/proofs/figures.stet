// Facts about digits, points and commas, for the proofs that figures are read and written exactly.
part of figures

// Each trailing zero multiplies a number by ten.
proof fn zeros_scale(digits: [u8], kept: Int) {
  require 0 <= kept <= digits.size, every at in kept..digits.size { digits[at] == '0' }
  claim value_of_digits(digits, 10)
    == value_of_digits(digits[..kept], 10) * pow10(digits.size - kept)

  if kept < digits.size { zeros_scale(digits[..digits.size - 1], kept) }
}

// A multiple of a power of ten ends in that many zeros.
proof fn ends_in_zeros(digits: [u8], factor: Int, zeros: Int) {
  require is_digits(digits), 0 <= zeros <= digits.size
  require value_of_digits(digits, 10) == factor * pow10(zeros)
  claim every at in digits.size - zeros..digits.size { digits[at] == '0' }

  if zeros > 0 { ends_in_zeros(digits[..digits.size - 1], factor, zeros - 1) }
}

proof fn replace_drops_commas(text: [u8]) {
  decreases text.size
  claim text.replace(",", "") == text.filter(c => c != ',')

  if text.find_bytes(",") is some(at) {
    replace_drops_commas(text[at + 1..])
    filter_all(text[..at], c => c != ',')
  }
}

// A figure is the same number when it's counted in a smaller place.
pub proof fn spells_with_more_places(text: [u8], units: Int, places: Int, more: Int) {
  require spells(text, units, places), 0 <= places <= more
  claim spells(text, units * pow10(more - places), more)

  pow10_of_sum(places, more - places)
}

proof fn padded_digits_read_back(number: Int, places: Exponent) {
  require places > 0, 0 <= number < pow10(places)

  spec digits = zero_padded(number, places)
  claim is_digits(digits) and digits.size == places and value_of_digits(digits, 10) == number
}

proof fn parts_spell(whole: [u8], fraction: [u8]) {
  require is_digits(whole), is_digits(fraction), whole.size > 0

  spec units = value_of_digits(whole, 10) * pow10(fraction.size) + value_of_digits(fraction, 10)
  claim spells(whole + ['.'] + fraction, units, fraction.size)
}
