// What a written number means to the editor. Claims use this to say that a number was read or
// printed truly. None of it is built.
import big { power }

pub spec data Number { numerator: Int, denominator: Int }

pub spec fn is_digits(text: [u8]) -> Bool {
  text.size > 0 and every byte in text { '0' <= byte <= '9' }
}

// Digits with at most one point, so 12.50 is 1250 / 100.
pub spec fn decimal_value(text: [u8]) -> Number? {
  (whole, after_point) = text.cut('.')
  decimals = after_point else []
  if not is_digits(whole + decimals) { return none }
  Number { numerator: value_of_digits(whole + decimals, 10), denominator: power(10, decimals.size) }
}

// A decimal and then a percent sign, so 12.50% is 1250 / 10,000.
pub spec fn percentage_value(text: [u8]) -> Number? {
  if text.last() != '%' { return none }
  percent = try decimal_value(text[..text.size - 1])
  Number { numerator: percent.numerator, denominator: 100 * percent.denominator }
}

// A whole number, or two of them with a slash between.
pub spec fn fraction_value(text: [u8]) -> Number? {
  (above, after_slash) = text.cut('/')
  below = after_slash else "1"
  if not is_digits(above) or not is_digits(below) { return none }
  Number { numerator: value_of_digits(above, 10), denominator: value_of_digits(below, 10) }
}

// The text is the chance, rounded down to a hundredth of a percent. So it's never too high, and a
// chance that's too small to show isn't called impossible.
pub spec fn is_percentage_for(text: [u8], numerator: Int, denominator: Int) -> Bool {
  if 0 < numerator * 10_000 < denominator { return text == "<0.01%" }
  percentage_value(text) is some(shown)
    and shown.denominator == 10_000
    and shown.numerator * denominator <= numerator * 10_000 < (shown.numerator + 1) * denominator
}

// The text is the chance, rounded down to a whole percent, or says that it's below 1%.
pub spec fn is_whole_percentage_for(text: [u8], numerator: Int, denominator: Int) -> Bool {
  if numerator * 100 < denominator { return text == "<1%" }
  percentage_value(text) is some(shown)
    and shown.denominator == 100
    and shown.numerator * denominator <= numerator * 100 < (shown.numerator + 1) * denominator
}

// The text is the number to the nearest tenth, where a half goes up.
pub spec fn is_tenths_for(text: [u8], numerator: Int, denominator: Int) -> Bool {
  decimal_value(text) is some(shown)
    and shown.denominator == 10
    and -denominator <= 20 * numerator - 2 * shown.numerator * denominator < denominator
}

// The text is exactly the number.
pub spec fn is_fraction_for(text: [u8], numerator: Int, denominator: Int) -> Bool {
  fraction_value(text) is some(shown)
    and shown.denominator > 0
    and shown.numerator * denominator == numerator * shown.denominator
}
