// The algebra behind working out each weight from the one before.
part of odds

proof fn choose_all(n: Int) {
  require n >= 0
  claim choose(n, n) == 1
}

proof fn choose_one_more(n: Int, k: Int) {
  require n >= 0
  claim choose(n, k) * k == choose(n, k - 1) * (n + 1 - k)
  decreases n

  if n > 0 {
    choose_one_more(n - 1, k)
    choose_one_more(n - 1, k - 1)
  }
}

proof fn choose_from_one_more(n: Int, k: Int) {
  require 0 <= k <= n
  claim choose(n + 1, k) * (n + 1 - k) == choose(n, k) * (n + 1)

  choose_one_more(n, k)
  prove choose(n + 1, k) == choose(n, k - 1) + choose(n, k)
}

// Taking in the last reader multiplies both sides of the ratio's equation by the same number.
proof fn one_more_reader(
  catches: [Size],
  pool: Int,
  above: Int,
  below: Int,
  ways: Int,
  next_ways: Int,
) {
  require catches.size > 0, catches[catches.size - 1] <= pool
  require above * (ways_to_catch(catches[..catches.size - 1], pool + 1) * ways)
    == below * (ways_to_catch(catches[..catches.size - 1], pool) * next_ways)
  claim above * (pool + 1 - catches[catches.size - 1]) * (ways_to_catch(catches, pool + 1) * ways)
    == below * (pool + 1) * (ways_to_catch(catches, pool) * next_ways)

  caught = catches[catches.size - 1]
  others = catches[..catches.size - 1]
  choose_from_one_more(pool, caught)
  multiply_equations(
    above * (ways_to_catch(others, pool + 1) * ways),
    below * (ways_to_catch(others, pool) * next_ways),
    choose(pool + 1, caught) * (pool + 1 - caught),
    choose(pool, caught) * (pool + 1),
  )
}

proof fn multiply_equations(a: Int, b: Int, c: Int, d: Int) {
  require a == b, c == d
  claim a * c == b * d
}

proof fn next_weight(
  tally: Tally,
  first: Int,
  remaining: Int,
  weight: Int,
  next: Int,
  above: Int,
  below: Int,
) {
  require remaining >= 0, below > 0, tally.is_weight(first, remaining, weight)
  require next * below == weight * above
  require above * (tally.all_ways(remaining + 1) * tally.overlap_ways(remaining))
    == below * (tally.all_ways(remaining) * tally.overlap_ways(remaining + 1))
  claim tally.is_weight(first, remaining + 1, next)

  scale = first * tally.all_ways(0)
  (all, next_all) = (tally.all_ways(remaining), tally.all_ways(remaining + 1))
  (ways, next_ways) = (tally.overlap_ways(remaining), tally.overlap_ways(remaining + 1))
  multiply_both_sides(next * below, weight * above, next_all * ways)
  multiply_both_sides(above * (next_all * ways), below * (all * next_ways), weight)
  multiply_both_sides(weight * all, scale * ways, below * next_ways)
  prove (next * next_all) * (below * ways) == (scale * next_ways) * (below * ways)
  prove below * ways > 0
  scaling_keeps_order(next * next_all, scale * next_ways, below * ways)
}

proof fn weight_is_unique(tally: Tally, first: Int, remaining: Int, weight: Int) {
  require remaining >= 0, weight >= 0, tally.is_weight(first, remaining, weight)
  claim weight == tally.weight(first, remaining)

  prove tally.all_ways(remaining) > 0
}

// Every number up to the ceiling has some weight.
proof fn weight_grows(odds: Odds, fewer: Int, more: Int) {
  require 0 <= fewer <= more <= odds.most_remaining
  claim odds.weight_of_at_most(fewer) <= odds.weight_of_at_most(more)
  claim if fewer < more { odds.weight_of_at_most(fewer) < odds.weight_of_at_most(more) }
  decreases more

  if fewer < more {
    weight_grows(odds, fewer, more - 1)
    first = odds.first_weight.value()
    prove odds.tally.is_weight(first, more, odds.tally.weight(first, more))
    prove first * odds.tally.all_ways(0) * odds.tally.overlap_ways(more) > 0
    prove odds.tally.weight(first, more) > 0
  }
}
