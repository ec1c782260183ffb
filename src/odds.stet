// Weighs each total of errors that a chapter could have.
//
// Errors are equally visible, so a reader who caught c errors in a pool of n, planted or not, was
// as likely to catch any c of them as any other c. A total's likelihood is then the number of ways
// that the readers' overlap could arise, out of all the ways that they could have caught as many.
import big { Nat }
import ./fraction { Fraction, Positive, divide, nat }

pub data Tally {
  found: Size,          // the book's own errors that at least one reader marked
  planted: Size,        // whether or not anyone marked them
  catches: List<Size>,  // for each reader, how many errors of both kinds they marked
} where every caught in catches { caught <= found + planted }

// The weights are whole numbers whose length grows with the ceiling, so they aren't stored. Each
// one is worked out from the one before when it's needed.
pub type Odds {
  pub readonly tally: Tally,
  pub readonly most_remaining: Size,
  pub readonly scale: Positive,
  pub readonly total_weight: Positive,
}

pub data CeilingTooLow { ceiling: Size, found: Size }

pub fn weigh(tally: Tally, ceiling: Size) -> Odds {
  most_remaining = Size.of(ceiling - tally.found)
    else fail CeilingTooLow { ceiling, found: tally.found }
  scale = common_scale(tally, most_remaining)
  var row = first_row(scale)
  while row.remaining < most_remaining { row = next_row(tally, row) }

  Odds { tally, most_remaining, scale, total_weight: row.at_most }
}

pub data Chances {
  remaining: Size,
  exactly: Fraction,  // the chance that just this many remain
  at_most: Fraction,  // the chance that this many or fewer do
}

// Passes `visit` the chances for each number remaining, from 0 up, for as long as it returns true.
pub fn Odds.each_number(self, visit: fn(Chances) -> Bool) {
  var row = first_row(@scale)
  while visit(@chances(row)) and row.remaining < @most_remaining { row = next_row(@tally, row) }
}

fn Odds.chances(self, row: Row) -> Chances {
  Chances {
    remaining: row.remaining,
    exactly: Fraction { numerator: row.weight, denominator: @total_weight },
    at_most: Fraction { numerator: row.at_most, denominator: @total_weight },
  }
}

data Row { remaining: Size, weight: Nat, at_most: Positive }

fn first_row(scale: Positive) -> Row { Row { remaining: 0, weight: scale, at_most: scale } }

fn next_row(tally: Tally, row: Row) -> Row {
  ratio = ratio_to_next(tally, row.remaining)
  division = divide(row.weight.mul(ratio.numerator), ratio.denominator)
  if not division.remainder.is_zero() { panic("the scale makes every weight a whole number") }
  weight = division.quotient
  Row { remaining: row.remaining + 1, at_most: row.at_most.add(weight), weight }
}

// How many times likelier the marks are if one more error remains. It follows from
// choose(n + 1, k) / choose(n, k) = (n + 1) / (n + 1 - k).
fn ratio_to_next(tally: Tally, remaining: Size) -> Fraction {
  total = tally.found + remaining
  pool = total + tally.planted
  var numerator = nat(total + 1), denominator = nat(remaining + 1)
  for caught in tally.catches {
    numerator = numerator.mul(nat(pool + 1 - caught))
    denominator = denominator.mul(nat(pool + 1))
  }

  Fraction { numerator, denominator }
}

// The least first weight that makes all the later ones whole numbers.
fn common_scale(tally: Tally, most_remaining: Size) -> Positive {
  var scale = nat(1), weight = nat(1)
  for remaining in 0..most_remaining {
    ratio = ratio_to_next(tally, remaining)
    product = weight.mul(ratio.numerator)
    common = product.gcd(ratio.denominator)
    scale = scale.mul(divide(ratio.denominator, common).quotient)
    weight = divide(product, common).quotient
  }

  scale
}
