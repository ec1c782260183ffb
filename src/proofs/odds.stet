// The algebra behind working out each weight from the one before.
part of odds

proof fn choose_all(n: Int) {
  require n >= 0
  claim choose(n, n) == 1
}

proof fn choose_from_one_more(n: Int, k: Int) {
  require 0 <= k <= n
  claim choose(n + 1, k) * (n + 1 - k) == choose(n, k) * (n + 1)
}

// Taking in the last reader multiplies both sides of the ratio's equation by the same number.
proof fn one_more_reader(
  catches: [Size],
  pool: Int,
  above: Int,
  below: Int,
  ways: Int,
  next_ways: Int,
) {
  require catches.size > 0, catches[catches.size - 1] <= pool
  require above * (ways_to_catch(catches[..catches.size - 1], pool + 1) * ways)
    == below * (ways_to_catch(catches[..catches.size - 1], pool) * next_ways)
  claim above * (pool + 1 - catches[catches.size - 1]) * (ways_to_catch(catches, pool + 1) * ways)
    == below * (pool + 1) * (ways_to_catch(catches, pool) * next_ways)

  caught = catches[catches.size - 1]
  choose_from_one_more(pool, caught)
}

proof fn next_weight(
  tally: Tally,
  first: Int,
  remaining: Int,
  weight: Int,
  next: Int,
  above: Int,
  below: Int,
) {
  require remaining >= 0, below > 0, tally.is_weight(first, remaining, weight)
  require next * below == weight * above
  require above * (tally.all_ways(remaining + 1) * tally.overlap_ways(remaining))
    == below * (tally.all_ways(remaining) * tally.overlap_ways(remaining + 1))
  claim tally.is_weight(first, remaining + 1, next)

  scale = first * tally.all_ways(0)
  (all, next_all) = (tally.all_ways(remaining), tally.all_ways(remaining + 1))
  (ways, next_ways) = (tally.overlap_ways(remaining), tally.overlap_ways(remaining + 1))
  multiply_both_sides(weight * all, scale * ways, below * next_ways)
}

// If the next weight is a whole number, multiplying by the ratio gives just that number.
proof fn leaves_no_remainder(tally: Tally, first: Int, remaining: Int, ratio: Fraction) {
  spec weight = tally.weight(first, remaining)
  spec next = tally.weight(first, remaining + 1)
  spec above = ratio.numerator.value()
  spec below = ratio.denominator.value()

  require remaining >= 0, first > 0, tally.is_ratio_to_next(remaining, ratio)
  require tally.is_weight(first, remaining, weight), tally.is_weight(first, remaining + 1, next)

  claim weight * above == next * below
  claim weight * above / below == next

  scale = first * tally.all_ways(0)
  (all, next_all) = (tally.all_ways(remaining), tally.all_ways(remaining + 1))
  (ways, next_ways) = (tally.overlap_ways(remaining), tally.overlap_ways(remaining + 1))

  // Put the three equations on one scale. What's left cancels to the claim.
  multiply_both_sides(weight * all, scale * ways, below * next_ways)
  multiply_both_sides(next * next_all, scale * next_ways, below * ways)
  multiply_both_sides(above * (next_all * ways), below * (all * next_ways), weight)
}

// Multiplying the first weight multiplies any other alike.
proof fn scale_weight(tally: Tally, first: Int, remaining: Int, weight: Int, factor: Int) {
  require remaining >= 0, first > 0, factor > 0, tally.is_weight(first, remaining, weight)
  claim tally.is_weight(first * factor, remaining, weight * factor)
  claim tally.weight(first * factor, remaining) == weight * factor
}

// One pass of `least_first_weight` keeps the earlier weights whole, and makes the next one whole.
proof fn scale_weights(
  tally: Tally,
  first: Int,
  remaining: Int,
  weight: Int,
  ratio: Fraction,
  next: Fraction,
) {
  spec factor = next.denominator.value()

  require remaining >= 0, first > 0, tally.has_whole_weights(first, remaining)
  require tally.is_weight(first, remaining, weight), tally.is_ratio_to_next(remaining, ratio)
  require next.numerator.value() * ratio.denominator.value()
    == weight * ratio.numerator.value() * factor

  claim tally.is_weight(first * factor, remaining + 1, next.numerator.value())
  claim tally.has_whole_weights(first * factor, remaining + 1)

  scaled = first * factor
  prove every earlier in 0..=remaining {
    tally.is_weight(scaled, earlier, tally.weight(scaled, earlier))
  } by {
    scale_weight(tally, first, earlier, tally.weight(first, earlier), factor)
  }

  next_weight(
    tally,
    scaled,
    remaining,
    weight * factor,
    next.numerator.value(),
    ratio.numerator.value(),
    ratio.denominator.value(),
  )
}

// Every number up to the ceiling has some weight.
proof fn weight_grows(odds: Odds, fewer: Int, more: Int) {
  require 0 <= fewer <= more <= odds.most_remaining
  claim odds.weight_of_at_most(fewer) <= odds.weight_of_at_most(more)
  claim if fewer < more { odds.weight_of_at_most(fewer) < odds.weight_of_at_most(more) }
  decreases more

  if fewer < more {
    weight_grows(odds, fewer, more - 1)
    first = odds.first_weight.value()
    prove odds.tally.is_weight(first, more, odds.tally.weight(first, more))
    prove first * odds.tally.all_ways(0) * odds.tally.overlap_ways(more) > 0
  }
}
