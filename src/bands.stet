// Chooses the rows of a table of chances. Most numbers under a high ceiling are very unlikely, so
// those at each end can share a row.
import ./fraction { Fraction }
import ./odds { Chances, Odds }

const negligible = Fraction.of(1, 10_000)

pub data Band {
  fewest: Size,
  most: Size,
  chance: Fraction,   // that the number remaining is from `fewest` to `most`
  at_most: Fraction,  // that it's no more than `most`
}

pub spec fn Band.is_of(self, odds: Odds) -> Bool {
  total = odds.total_weight.value()
  @fewest <= @most <= odds.most_remaining
    and @chance.equals(odds.weight_of_at_most(@most) - odds.weight_of_at_most(@fewest - 1), total)
    and @at_most.equals(odds.weight_of_at_most(@most), total)
}

spec fn is_too_small_to_show(chance: Fraction) -> Bool {
  chance.numerator.value() * 10_000 < chance.denominator.value()
}

// The bands that have been passed so far end just before this number.
spec fn bands_stop_before(number: Int) -> Bool {
  number == 0 and not pass_band called
    or last pass_band(band, _) returned _ and band.most + 1 == number
}

// Passes `visit` bands that cover every number from 0 to the most that could remain. If
// `joins_ends` is false, each band has one number.
pub fn each_band(odds: Odds, joins_ends: Bool, visit: fn(Band)) {
  claim before pass_band(band, _) { band.is_of(odds) }

  // No number is left out or repeated.
  claim before pass_band(band, _) { bands_stop_before(band.fewest) }
  claim bands_stop_before(odds.most_remaining + 1)

  // A number with a chance that's worth seeing is never hidden among others.
  claim before pass_band(band, _) {
    band.fewest == band.most or joins_ends and is_too_small_to_show(band.chance)
  }

  // The unlikely numbers at the low end share a band.
  var chances = odds.first_chances(), low_end: Band? = none
  while joins_ends and is_negligible(chances.at_most) {
    invariant if low_end is some(band) {
      joins_ends
        and band.is_of(odds)
        and is_too_small_to_show(band.chance)
        and band.fewest == 0
        and band.most + 1 == chances.remaining
    } else {
      chances.remaining == 0
    }

    at_most = chances.at_most
    low_end = Band { fewest: 0, most: chances.remaining, chance: at_most, at_most }
    chances = odds.next_chances(chances)
  }

  if low_end is some(band) { pass_band(band, visit) }

  // Then each number has its own, until all the rest are unlikely too.
  loop {
    invariant chances.are_of(odds) and bands_stop_before(chances.remaining)

    remaining = chances.remaining
    prove odds.weight_of_at_most(remaining) - odds.weight_of_at_most(remaining - 1)
      == chances.exactly.numerator.value()
    pass_band(Band.of_one(chances), visit)
    if remaining == odds.most_remaining { return }

    more = chances.at_most.complement()
    if joins_ends and is_negligible(more) {
      high_end = Band {
        fewest: remaining + 1,
        most: odds.most_remaining,
        chance: more,
        at_most: Fraction.of(1, 1),
      }

      pass_band(high_end, visit)
      return
    }

    chances = odds.next_chances(chances)
  }
}

fn Band.of_one(chances: Chances) -> Band {
  remaining = chances.remaining
  Band { fewest: remaining, most: remaining, chance: chances.exactly, at_most: chances.at_most }
}

fn is_negligible(chance: Fraction) -> Bool {
  claim result == is_too_small_to_show(chance)

  not chance.is_at_least(negligible)
}

// Claims can't name a callback's calls, so `visit` is only ever called through this.
fn pass_band(band: Band, visit: fn(Band)) { visit(band) }
