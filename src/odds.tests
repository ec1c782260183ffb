fn every_chance(tally: Tally, ceiling: Size) -> List<Chances> {
  odds = weigh(tally, ceiling)
  var all: List<Chances> = [odds.first_chances()]
  for at in 0..odds.most_remaining { all.push(odds.next_chances(all[at])) }
  all
}

fn is_same(a: Fraction, b: Fraction) -> Bool { a.is_at_least(b) and b.is_at_least(a) }

test "two readers who agree on two errors" {
  // The second reader hits the first one's pair with a chance of 1, 1/3 and 1/6.
  chances = every_chance(Tally { found: 2, planted: 0, catches: [2, 2] }, 4)
  expect chances.map(row => row.exactly.percent()) == ["66.66%", "22.22%", "11.11%"]
  expect chances.map(row => row.at_most.percent()) == ["66.66%", "88.88%", "100.00%"]
}

test "a lone reader, or readers who found nothing, leave every total equally likely" {
  tally = each(
    Tally { found: 5, planted: 0, catches: [5] },
    Tally { found: 0, planted: 0, catches: [0, 0] },
  )
  chances = every_chance(tally, tally.found + 3)
  expect chances.map(row => row.exactly.percent()) == ["25.00%", "25.00%", "25.00%", "25.00%"]
}

test "the ceiling can equal the number found, but can't be below it" {
  tally = Tally { found: 3, planted: 1, catches: [2, 3] }
  expect every_chance(tally, 3).map(row => row.exactly.percent()) == ["100.00%"]
  expect weigh(tally, 2) fails CeilingTooLow { found: 3 }
}

// The model below uses no formula. A reader's finds are the bits of a number, whose lowest bits are
// the planted errors, and it tries every set of finds that the readers could have made.
fn ones(bits: Int) -> Size { u64(bits).count_ones() }

// For each error that was found, whether it was planted and who found it.
fn overlap(finds: [Int], planted: Size) -> List<Int> {
  var kinds = List<Int>()
  for error in 0..8 {
    var finders = 0
    for bits in finds { finders = finders * 2 + ((bits >> error) & 1) }
    if finders > 0 {
      kinds.push(if error < planted { -finders } else { finders })
    }
  }

  kinds.sorted()
}

fn likelihood_by_trying(finds: [Int], planted: Size, total: Size) -> (Size, Size) {
  var outcomes: List<List<Int>> = [[]]
  for bits in finds {
    var longer = List<List<Int>>()
    for other in 0..(1 << (total + planted)) {
      if ones(other) != ones(bits) { continue }
      for outcome in outcomes { longer.push(outcome + [other]) }
    }

    outcomes = longer
  }

  seen = overlap(finds, planted)
  (outcomes.count(outcome => overlap(outcome, planted) == seen), outcomes.size)
}

type Finds = Int where 0 <= it < 16
type FewPlanted = Int where 0 <= it <= 2

test "the chances match a count of everything that the readers could have found" (
  first: Finds,
  second: Finds?,
  third: Finds?,
  planted: FewPlanted,
) {
  var finds: List<Int> = [first], found_by_any: Int = first
  for other in [second, third] {
    some(bits) = other else continue
    finds.push(bits)
    found_by_any |= bits
  }

  found = ones(found_by_any >> planted)
  ceiling = 5 - planted

  // Any count of sets of up to five errors divides 60, so 60 cubed is a common denominator.
  var weights = List<Int>()
  for total in 0..=ceiling {
    (matching, all) = if total < found {
      (0, 1)
    } else {
      likelihood_by_trying(finds, planted, total)
    }

    weights.push(matching * 216_000 / all)
  }

  tally = Tally { found, planted, catches: finds.map(ones) }
  errors_left = List.filled_by(weights.size, total => (total - found) * weights[total]).sum()
  expect is_same(weigh(tally, ceiling).expected, Fraction.of(errors_left, weights.sum()))

  chances = every_chance(tally, ceiling)
  expect chances.size == ceiling - found + 1
  for remaining, row in chances {
    total = found + remaining
    expect row.remaining == remaining
    expect is_same(row.exactly, Fraction.of(weights[total], weights.sum()))
    expect is_same(row.at_most, Fraction.of(weights[..total + 1].sum(), weights.sum()))
  }
}
