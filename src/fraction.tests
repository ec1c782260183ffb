import decimal

test "a percentage is rounded down" {
  expect Fraction.of(2, 3).percent() == "66.66%"
  expect Fraction.of(1, 4).percent() == "25.00%"
  expect Fraction.of(101, 10_000).percent() == "1.01%"
  expect Fraction.of(1, 10_000).percent() == "0.01%"
}

test "only a certainty is 100%, and only an impossibility is 0%" {
  expect Fraction.of(7, 7).percent() == "100.00%"
  expect Fraction.of(999_999_999, 1_000_000_000).percent() == "99.99%"
  expect Fraction.of(1, 10_001).percent() == "<0.01%"
  expect Fraction.of(0, 7).percent() == "0.00%"
}

type Hundredths = Int where 2 <= it <= 10_000

test "a chance a hair below a percentage is shown as the one before" (hundredths: Hundredths) {
  hair = nat(10).pow(40)
  exact = Fraction { numerator: nat(hundredths).mul(hair), denominator: nat(10_000).mul(hair) }
  just_under = Fraction { ..exact, denominator: exact.denominator.add(nat(1)) }
  expect exact.percent() == "{decimal.text(hundredths, 2)}%"
  expect just_under.percent() == "{decimal.text(hundredths - 1, 2)}%"
}

test "a whole percent is never above the chance, however near it is" {
  expect Fraction.of(9727, 10_000).whole_percent() == "97%"
  expect Fraction.of(2, 3).whole_percent() == "66%"
  expect Fraction.of(1, 8).whole_percent() == "12%"
  expect Fraction.of(999_999_999, 1_000_000_000).whole_percent() == "99%"
  expect Fraction.of(7, 7).whole_percent() == "100%"
}

test "a chance below 1% has no whole percent" {
  expect Fraction.of(1, 100).whole_percent() == "1%"
  expect Fraction.of(1, 101).whole_percent() == "<1%"
  expect Fraction.of(0, 7).whole_percent() == "<1%"
}

test "fractions that a float can't tell apart are compared exactly" {
  huge = nat(10).pow(40)
  third = Fraction { numerator: huge, denominator: huge.mul(nat(3)) }
  just_under = Fraction { numerator: huge, denominator: huge.mul(nat(3)).add(nat(1)) }
  expect third.is_at_least(Fraction.of(1, 3))
  expect not just_under.is_at_least(Fraction.of(1, 3))
}

test "a fraction is written in its lowest terms" {
  expect Fraction.of(18, 24).lowest_terms() == "3/4"
  expect Fraction.of(7, 7).lowest_terms() == "1"
  expect Fraction.of(0, 7).lowest_terms() == "0"
}

test "reducing leaves no common factor, however long it is" (above: u16, below: u16, factor: u64) {
  long_factor = Nat.from_u64(factor).add(nat(1)).pow(5)
  (numerator, denominator) = (Int(above), Int(below) + 1)
  common = numerator.gcd(denominator)
  expect Fraction.reduced(nat(numerator).mul(long_factor), nat(denominator).mul(long_factor))
    == Fraction.of(numerator / common, denominator / common)
}

test "a sum is rounded to the nearest tenth" {
  expect Fraction.of(1, 3).add(Fraction.of(25, 2)).to_tenths() == "12.8"
  expect Fraction.of(199, 20).to_tenths() == "10.0"
  expect Fraction.of(49, 1000).to_tenths() == "0.0"
}
