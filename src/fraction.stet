// Exact fractions of any size, and the ways that a report shows them.
part proofs/fraction

import big { Nat }
import ./numerals

pub data Fraction { numerator: Nat, denominator: Positive }
pub type Positive = Nat where not it.is_zero()

pub fn nat(n: Size) -> Nat {
  claim result.value() == n

  Nat.from_u64(u64(n))
}

// Whether the fraction is `numerator / denominator`, in whatever terms.
pub spec fn Fraction.equals(self, numerator: Int, denominator: Int) -> Bool {
  @numerator.value() * denominator == numerator * @denominator.value()
}

pub fn Fraction.of(numerator: Size, denominator: Size) -> Fraction {
  require denominator > 0
  claim result.numerator.value() == numerator and result.denominator.value() == denominator

  Fraction { numerator: nat(numerator), denominator: nat(denominator) }
}

pub fn Fraction.is_at_least(self, other: Fraction) -> Bool {
  claim result
    == (@numerator.value() * other.denominator.value()
      >= other.numerator.value() * @denominator.value())

  @numerator.mul(other.denominator).compare(other.numerator.mul(@denominator)) >= 0
}

pub fn Fraction.add(self, other: Fraction) -> Fraction {
  claim result.numerator.value()
    == @numerator.value() * other.denominator.value()
      + other.numerator.value() * @denominator.value()
  claim result.denominator.value() == @denominator.value() * other.denominator.value()

  Fraction {
    numerator: @numerator.mul(other.denominator).add(other.numerator.mul(@denominator)),
    denominator: @denominator.mul(other.denominator),
  }
}

// Returns 1 minus the fraction, which can't be above 1.
pub fn Fraction.complement(self) -> Fraction {
  claim result.numerator.value() == @denominator.value() - @numerator.value()
  claim result.denominator == @denominator

  numerator = @denominator.checked_sub(@numerator) else panic("a chance is at most 1")
  Fraction { numerator, denominator: @denominator }
}

// Returns the fraction in its lowest terms. The library's gcd is only tested, so every call checks
// that it divides both parts.
pub fn Fraction.reduced(numerator: Nat, denominator: Positive) -> Fraction {
  claim result.equals(numerator.value(), denominator.value())

  common: Positive = numerator.gcd(denominator)
  (above, below) = (divide(numerator, common), divide(denominator, common))
  if not above.remainder.is_zero() or not below.remainder.is_zero() {
    panic("a gcd divides both numbers")
  }

  Fraction { numerator: above.quotient, denominator: below.quotient }
}

// Returns how many whole parts of size 1 / parts fit in the fraction.
pub fn Fraction.whole_parts(self, parts: Size) -> Nat {
  claim result.value() * @denominator.value() <= @numerator.value() * parts
  claim (result.value() + 1) * @denominator.value() > @numerator.value() * parts

  divide(@numerator.mul(nat(parts)), @denominator).quotient
}

pub fn divide(dividend: Nat, divisor: Positive) -> big.NatDivision {
  claim result.quotient.value() == dividend.value() / divisor.value()
  claim result.remainder.value() == dividend.value() % divisor.value()

  dividend.div_rem(divisor) else panic("a positive number isn't zero")
}

// Rounds down, so that a chance never looks better than it is, and only a certainty is 100.00%.
pub fn Fraction.percent(self) -> Text {
  claim numerals.is_percentage_for(result, @numerator.value(), @denominator.value())
  claim if result == "100.00%" { @numerator.value() >= @denominator.value() } by {
    percentage_reads_back(100, 0)
  }

  claim if result == "0.00%" { @numerator.value() == 0 } by { percentage_reads_back(0, 0) }

  hundredths = @whole_parts(10_000)
  if hundredths.is_zero() and not @numerator.is_zero() { return "<0.01%" }
  split = divide(hundredths, nat(100))
  proof percentage_reads_back(split.quotient.value(), split.remainder.value())
  "{split.quotient}.{split.remainder.decimal().pad_start(2, '0')}%"
}

// Rounds down too, since the nearest whole percent to 99.6% would promise a certainty.
pub fn Fraction.whole_percent(self) -> Text {
  claim numerals.is_whole_percentage_for(result, @numerator.value(), @denominator.value())
  claim if result == "100%" { @numerator.value() >= @denominator.value() }

  whole = @whole_parts(100)
  if whole.is_zero() { "<1%" } else { "{whole}%" }
}

// Rounds to the nearest tenth, and a half goes up.
pub fn Fraction.to_tenths(self) -> Text {
  claim numerals.is_tenths_for(result, @numerator.value(), @denominator.value())

  split = divide(@add(Fraction.of(1, 20)).whole_parts(10), nat(10))
  proof tenths_read_back(split.quotient.value(), split.remainder.value())
  "{split.quotient}.{split.remainder}"
}

// Writes the fraction exactly, in its lowest terms.
pub fn Fraction.lowest_terms(self) -> Text {
  claim numerals.is_fraction_for(result, @numerator.value(), @denominator.value())

  Fraction { numerator: above, denominator: below } = Fraction.reduced(@numerator, @denominator)
  proof fraction_reads_back(above.value(), below.value())
  if below == nat(1) { "{above}" } else { "{above}/{below}" }
}
