// Weighs each total of errors that a chapter could have.
//
// Errors are equally visible, so a reader who caught c errors in a pool of n, planted or not, was
// as likely to catch any c of them as any other c. A total's likelihood is then the number of ways
// that the readers' overlap could arise, out of all the ways that they could have caught as many.
part proofs/odds

import big { Nat }
import ./fraction { Fraction, Positive, divide, nat }

pub data Tally {
  found: Size,          // the book's own errors that at least one reader marked
  planted: Size,        // whether or not anyone marked them
  catches: List<Size>,  // for each reader, how many errors of both kinds they marked
} where every caught in catches { caught <= found + planted }

// The number of ways to choose k things from n, by Pascal's triangle.
pub spec fn choose(n: Int, k: Int) -> Int {
  claim result >= 0
  claim (result > 0) == (0 <= k <= n)

  if k < 0 or k > n { 0 } else if k == 0 { 1 } else { choose(n - 1, k - 1) + choose(n - 1, k) }
}

// The ways that readers could make these catches from a pool of errors.
pub spec fn ways_to_catch(catches: [Size], pool: Int) -> Int {
  claim result >= 0
  claim if every caught in catches { caught <= pool } { result > 0 }

  last = catches.last() else return 1
  ways_to_catch(catches[..catches.size - 1], pool) * choose(pool, last)
}

pub spec fn Tally.all_ways(self, remaining: Int) -> Int {
  ways_to_catch(@catches, @found + remaining + @planted)
}

// The ways that the overlap could arise, which is how many sets of errors could be the found ones.
// Sharing those out among the readers multiplies every total's ways alike, so it's left out.
pub spec fn Tally.overlap_ways(self, remaining: Int) -> Int { choose(@found + remaining, @found) }

// A weight is the likelihood that so many errors remain, scaled so that the weight for none is
// `first`.
pub spec fn Tally.is_weight(self, first: Int, remaining: Int, weight: Int) -> Bool {
  weight * @all_ways(remaining) == first * @all_ways(0) * @overlap_ways(remaining)
}

pub spec fn Tally.weight(self, first: Int, remaining: Int) -> Int {
  if @all_ways(remaining) == 0 { return 0 }
  first * @all_ways(0) * @overlap_ways(remaining) / @all_ways(remaining)
}

// No weight up to that for `most` loses anything by rounding.
pub spec fn Tally.has_whole_weights(self, first: Int, most: Int) -> Bool {
  every remaining in 0..=most { @is_weight(first, remaining, @weight(first, remaining)) }
}

pub spec fn Tally.weight_of_at_most(self, first: Int, remaining: Int) -> Int {
  range_list(0, remaining + 1).sum(fewer => @weight(first, fewer))
}

// Adds up each number from 0 to `most`, times its weight.
pub spec fn Tally.weighted_sum(self, first: Int, most: Int) -> Int {
  range_list(0, most + 1).sum(remaining => remaining * @weight(first, remaining))
}

// The weights are whole numbers whose length grows with the ceiling, so they aren't stored. Each
// one is worked out from the one before when it's needed.
pub type Odds {
  pub readonly tally: Tally,
  pub readonly most_remaining: Size,
  pub readonly first_weight: Positive,
  pub readonly total_weight: Positive,
  pub readonly expected: Fraction,  // the average number remaining, by these odds
}
  claim @tally.has_whole_weights(@first_weight.value(), @most_remaining)
  // The chances add up to 1.
  claim @total_weight.value() == @tally.weight_of_at_most(@first_weight.value(), @most_remaining)
  // The expected number is the average by those chances, so it's never more than could remain.
  claim @expected.numerator.value() == @tally.weighted_sum(@first_weight.value(), @most_remaining)
    and @expected.denominator == @total_weight
  claim @expected.numerator.value() <= @most_remaining * @expected.denominator.value()

pub data CeilingTooLow { found: Size }

pub fn weigh(tally: Tally, ceiling: Size) -> Odds {
  claim fails == (ceiling < tally.found)
  claim if fails CeilingTooLow(refusal) { refusal.found == tally.found }

  // The totals that are weighed run from the number found to the ceiling.
  claim if succeeds {
    result.tally == tally and tally.found + result.most_remaining == ceiling
  }

  most_remaining = Size.of(ceiling - tally.found) else fail CeilingTooLow { found: tally.found }
  first_weight = least_first_weight(tally, most_remaining)
  var row = first_row(tally, first_weight), weighted_sum = nat(0)
  while row.remaining < most_remaining {
    // Each row has the weight that the count of ways gives, and the sum of those so far.
    invariant row.remaining <= most_remaining and row.is_right(tally, first_weight.value())
    invariant weighted_sum.value() == tally.weighted_sum(first_weight.value(), row.remaining)
    invariant weighted_sum.value() <= row.remaining * row.at_most.value()

    row = next_row(tally, first_weight, row)
    weighted_sum = weighted_sum.add(row.weight.mul(nat(row.remaining)))
  }

  expected = Fraction { numerator: weighted_sum, denominator: row.at_most }
  Odds { tally, most_remaining, first_weight, total_weight: row.at_most, expected }
}

pub data Chances {
  remaining: Size,
  exactly: Fraction,  // the chance that just this many remain
  at_most: Fraction,  // the chance that this many or fewer do
}

pub spec fn Chances.are_of(self, odds: Odds) -> Bool {
  @remaining <= odds.most_remaining
    and @exactly.numerator.value() == odds.tally.weight(odds.first_weight.value(), @remaining)
    and @at_most.numerator.value() == odds.weight_of_at_most(@remaining)
    and @exactly.denominator == odds.total_weight
    and @at_most.denominator == odds.total_weight
}

pub fn Odds.first_chances(self) -> Chances {
  claim result.remaining == 0 and result.are_of(self)

  @chances(first_row(@tally, @first_weight))
}

// The chances for one more remaining.
pub fn Odds.next_chances(self, take chances: Chances) -> Chances {
  proved require chances.are_of(self) and chances.remaining < @most_remaining
  claim result.remaining == old chances.remaining + 1 and result.are_of(self)

  row = Row {
    remaining: chances.remaining,
    weight: chances.exactly.numerator,
    at_most: chances.at_most.numerator,
  }

  @chances(next_row(@tally, @first_weight, row))
}

// The chance that no more than `allowed` errors remain.
pub fn Odds.chance_of_at_most(self, allowed: Size) -> Fraction {
  claim result.numerator.value() == @weight_of_at_most(allowed)
  claim result.denominator == @total_weight

  // It's a certainty only if the ceiling leaves no room for more.
  claim (result.numerator.value() >= result.denominator.value()) == (allowed >= @most_remaining)

  last = min(allowed, @most_remaining)
  var row = first_row(@tally, @first_weight)
  while row.remaining < last { row = next_row(@tally, @first_weight, row) }

  proof weight_grows(self, last, @most_remaining)
  @chances(row).at_most
}

// Nothing above the ceiling has any weight.
pub spec fn Odds.weight_of_at_most(self, allowed: Int) -> Int {
  @tally.weight_of_at_most(@first_weight.value(), min(allowed, @most_remaining))
}

fn Odds.chances(self, row: Row) -> Chances {
  proved require row.remaining <= @most_remaining and row.is_right(@tally, @first_weight.value())
  claim result.remaining == row.remaining and result.are_of(self)

  Chances {
    remaining: row.remaining,
    exactly: Fraction { numerator: row.weight, denominator: @total_weight },
    at_most: Fraction { numerator: row.at_most, denominator: @total_weight },
  }
}

data Row { remaining: Size, weight: Nat, at_most: Positive }

spec fn Row.is_right(self, tally: Tally, first: Int) -> Bool {
  tally.is_weight(first, @remaining, @weight.value())
    and @weight.value() == tally.weight(first, @remaining)
    and @at_most.value() == tally.weight_of_at_most(first, @remaining)
}

fn first_row(tally: Tally, first: Positive) -> Row {
  claim result.remaining == 0 and result.is_right(tally, first.value())

  proof choose_all(tally.found)
  Row { remaining: 0, weight: first, at_most: first }
}

fn next_row(tally: Tally, first: Positive, row: Row) -> Row {
  proved require row.is_right(tally, first.value())
  proved require tally.has_whole_weights(first.value(), row.remaining + 1)
  claim result.remaining == row.remaining + 1 and result.is_right(tally, first.value())

  ratio = ratio_to_next(tally, row.remaining)
  proof leaves_no_remainder(tally, first.value(), row.remaining, ratio)
  weight = divide(row.weight.mul(ratio.numerator), ratio.denominator).quotient
  Row { remaining: row.remaining + 1, at_most: row.at_most.add(weight), weight }
}

spec fn Tally.is_ratio_to_next(self, remaining: Int, ratio: Fraction) -> Bool {
  ratio.numerator.value() * (@all_ways(remaining + 1) * @overlap_ways(remaining))
    == ratio.denominator.value() * (@all_ways(remaining) * @overlap_ways(remaining + 1))
}

// How many times likelier the marks are if one more error remains. It follows from
// choose(n + 1, k) / choose(n, k) = (n + 1) / (n + 1 - k).
fn ratio_to_next(tally: Tally, remaining: Size) -> Fraction {
  claim tally.is_ratio_to_next(remaining, result)

  total = tally.found + remaining
  pool = total + tally.planted
  var numerator = nat(total + 1), denominator = nat(remaining + 1)
  proof choose_from_one_more(total, tally.found)
  for done, caught in tally.catches {
    invariant numerator.value()
        * (ways_to_catch(tally.catches[..done], pool + 1) * tally.overlap_ways(remaining))
      == denominator.value()
        * (ways_to_catch(tally.catches[..done], pool) * tally.overlap_ways(remaining + 1))

    proof one_more_reader(
      tally.catches[..done + 1],
      pool,
      numerator.value(),
      denominator.value(),
      tally.overlap_ways(remaining),
      tally.overlap_ways(remaining + 1),
    )
    numerator = numerator.mul(nat(pool + 1 - caught))
    denominator = denominator.mul(nat(pool + 1))
  }

  Fraction { numerator, denominator }
}

// Finds the least first weight that makes all the later ones whole numbers.
fn least_first_weight(tally: Tally, most_remaining: Size) -> Positive {
  claim tally.has_whole_weights(result.value(), most_remaining)

  var first: Positive = nat(1), weight = nat(1)
  proof choose_all(tally.found)
  for remaining in 0..most_remaining {
    // The weights so far are whole numbers, and `weight` is the latest of them.
    invariant tally.has_whole_weights(first.value(), remaining)
      and tally.is_weight(first.value(), remaining, weight.value())

    ratio = ratio_to_next(tally, remaining)
    next = Fraction.reduced(weight.mul(ratio.numerator), ratio.denominator)

    // Scaling every weight by the next one's denominator makes that a whole number too.
    proof scale_weights(tally, first.value(), remaining, weight.value(), ratio, next)
    first = first.mul(next.denominator)
    weight = next.numerator
  }

  first
}
