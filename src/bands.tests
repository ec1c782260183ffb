import ./odds { Tally }

fn all_bands(weighed: Odds, joins_ends: Bool) -> List<Band> {
  var all = List<Band>()
  each_band(weighed, joins_ends, band => all.push(band))
  all
}

test "the unlikely numbers at each end share a row" {
  bands = all_bands(odds.weigh(Tally { found: 150, planted: 0, catches: [100, 100] }, 400), true)
  (low, high) = (bands[0], bands[bands.size - 1])
  expect low.fewest == 0 and low.most > 0 and low.chance.percent() == "<0.01%"
  expect high.most == 250 and high.fewest < 250 and high.chance.percent() == "<0.01%"
  expect bands[1..bands.size - 1].all(band => band.fewest == band.most)
}

test "a chance of exactly 0.01% keeps its own row" {
  // With no marks, each of the 10,000 numbers is as likely as the next.
  unread = Tally { found: 0, planted: 0, catches: [0] }
  expect all_bands(odds.weigh(unread, 9_999), true).size == 10_000
}

type Count = Int where 0 <= it <= 40

test "the bands cover each number once, with the sum of those numbers' chances" (
  both: Count,
  only_ann: Count,
  only_bob: Count,
  room: Count,
) {
  found = both + only_ann + only_bob
  tally = Tally { found, planted: 0, catches: [both + only_ann, both + only_bob] }
  weighed = odds.weigh(tally, found + room)
  singles = all_bands(weighed, false)
  expect singles.map(band => (band.fewest, band.most))
    == List.filled_by(room + 1, n => (Size(n), Size(n)))

  var next = 0
  for band in all_bands(weighed, true) {
    expect band.fewest == next and band.most >= next
    var weight = fraction.nat(0)
    for single in singles[band.fewest..band.most + 1] {
      weight = weight.add(single.chance.numerator)
    }

    expect band.chance == Fraction { numerator: weight, denominator: weighed.total_weight }
    expect band.at_most.percent() == singles[band.most].at_most.percent()
    next = band.most + 1
  }

  expect next == room + 1
}
