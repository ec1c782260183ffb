// Each way of printing a number reads back as that number.
part of fraction

proof fn cut_after_digits(digits: [u8], mark: u8, rest: [u8]) {
  require numerals.is_digits(digits), mark < '0'
  claim (digits + [mark] + rest).cut(mark) == (digits, some(rest))
  claim digits.cut(mark) == (digits, none)
}

proof fn one_more_digit(digits: [u8], digit: u8) {
  require numerals.is_digits(digits), '0' <= digit <= '9'
  claim numerals.is_digits(digits + [digit])
  claim value_of_digits(digits + [digit], 10) == value_of_digits(digits, 10) * 10 + (digit - '0')
}

proof fn tenths_read_back(whole: Int, tenths: Int) {
  require whole >= 0, 0 <= tenths < 10
  claim numerals.decimal_value(decimal(whole) + "." + decimal(tenths))
    == numerals.Number { numerator: whole * 10 + tenths, denominator: 10 }
}

proof fn percentage_reads_back(whole: Int, hundredths: Int) {
  spec decimals = decimal(hundredths).pad_start(2, '0')

  require whole >= 0, 0 <= hundredths < 100

  claim numerals.percentage_value(decimal(whole) + "." + decimals + "%")
    == numerals.Number { numerator: whole * 100 + hundredths, denominator: 10_000 }

  (first, second) = (u8('0' + hundredths / 10), u8('0' + hundredths % 10))
  prove decimals == [first, second]
  cut_after_digits(decimal(whole), '.', decimals)
  one_more_digit(decimal(whole), first)
}

proof fn fraction_reads_back(above: Int, below: Int) {
  require above >= 0, below > 0
  claim numerals.fraction_value(decimal(above))
    == numerals.Number { numerator: above, denominator: 1 }
  claim numerals.fraction_value(decimal(above) + "/" + decimal(below))
    == numerals.Number { numerator: above, denominator: below }
}
