// Chooses the rows of a table of chances. Most numbers under a high ceiling are very unlikely, so
// those at each end can share a row.
import ./fraction { Fraction }
import ./odds { Odds }

const negligible = Fraction.of(1, 10_000)

pub data Band {
  fewest: Size,
  most: Size,
  chance: Fraction,   // that the number remaining is from `fewest` to `most`
  at_most: Fraction,  // that it's no more than `most`
}

// Passes `visit` bands that cover every number from 0 to the most that could remain. If
// `joins_ends` is false, each band has one number.
pub fn each_band(odds: Odds, joins_ends: Bool, visit: fn(Band)) {
  var low_end: Band? = none
  odds.each_number(chances => {
    (remaining, at_most) = (chances.remaining, chances.at_most)
    if joins_ends and not at_most.is_at_least(negligible) {
      low_end = Band { fewest: 0, most: remaining, chance: at_most, at_most }
      return true
    }

    if low_end.take() is some(band) { visit(band) }
    visit(Band { fewest: remaining, most: remaining, chance: chances.exactly, at_most })
    more = at_most.complement()
    if joins_ends and remaining < odds.most_remaining and not more.is_at_least(negligible) {
      visit(Band {
        fewest: remaining + 1,
        most: odds.most_remaining,
        chance: more,
        at_most: Fraction.of(1, 1),
      })

      return false
    }

    true
  })
}
