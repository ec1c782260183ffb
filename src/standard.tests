import ./odds { Tally }

fn passes(tally: Tally, ceiling: Size, allowed: Size, percent: Str) -> Bool {
  confidence = Confidence.read(percent) else panic("the test's percentage is valid")
  Standard { allowed, confidence }.judge(odds.weigh(tally, ceiling)).passes
}

test "a chance that equals the standard meets it, and one a hair below doesn't" {
  // Each of the ten totals has a chance of 1/10, which floats add up to just under 0.8 at the
  // eighth.
  unread = Tally { found: 0, planted: 0, catches: [0, 0] }
  expect passes(unread, 9, 7, "80%")
  expect not passes(unread, 9, 7, "80.000000000000000000000000000001%")
}

test "near certainty isn't certainty" {
  agreed = Tally { found: 200, planted: 0, catches: [200, 200, 200] }
  expect passes(agreed, 400, 199, "99.9999999999999999999999%")
  expect not passes(agreed, 400, 199, "100%")
  expect passes(agreed, 400, each(200, 201, 1 << 56), "100%")
}

test "readers who agree pass, and readers who don't are sent back" {
  expect passes(Tally { found: 21, planted: 0, catches: [20, 20] }, 100, 1, "95%")
  expect not passes(Tally { found: 35, planted: 0, catches: [20, 20] }, 100, 1, "95%")
}

test "a lone reader is judged by the planted errors" {
  // Catching all 19 planted errors and nothing else gives a chance of a little over 18/19.
  expect passes(Tally { found: 0, planted: 19, catches: [19] }, 50, 0, "94.7%")
  expect not passes(Tally { found: 0, planted: 19, catches: [19] }, 50, 0, "94.8%")
  expect not passes(Tally { found: 0, planted: 19, catches: [10] }, 50, 0, "50%")
}

test "a percentage is read exactly" {
  (text, numerator, denominator) = each(
    ("95%", 95, 100),
    ("99.50%", 9950, 10_000),
    (".5%", 5, 1000),
    ("0%", 0, 100),
    ("100.0%", 1000, 1000),
  )
  expect Confidence.read(text)?.chance == Fraction.of(numerator, denominator)
}

test "a confidence that isn't a percentage from 0% to 100% is refused" {
  text = each("95", "0.95", "%", ".%", "", "-1%", "100.01%", "9.5.1%", "1e1%", "9 5%", "95%%")
  expect Confidence.read(text) is none
}

test "the usual confidence is what it's shown as" {
  expect Confidence.read("{usual_confidence}") == usual_confidence
}
