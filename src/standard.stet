// The editor's standard, and whether some odds meet it.
import big { Nat }
import ./fraction { Fraction, nat }
import ./numerals
import ./odds { Odds }

// A percentage from 0 to 100, with as many decimal places as the editor gave.
pub type Confidence { pub readonly chance: Fraction, pub readonly written: Text }
  // The chance that decides is exactly the percentage that the report quotes.
  claim numerals.percentage_value(@written) is some(typed)
    and @chance.numerator.value() == typed.numerator
    and @chance.denominator.value() == typed.denominator
  claim @chance.numerator.value() <= @chance.denominator.value()

pub const usual_confidence = Confidence { chance: Fraction.of(95, 100), written: "95%" }

pub Confidence is Shown, FromText {
  misfit = "must be a percentage from 0% to 100%, such as 95% or 99.5%"

  fn text(self) -> Text {
    claim result == @written

    @written
  }

  fn read(text: Str) -> Confidence? {
    claim (result is not none)
      == (numerals.percentage_value(text) is some(typed) and typed.numerator <= typed.denominator)
    claim if result is some(confidence) { confidence.written == text }

    (whole, after_point) = (try text.strip_suffix("%")).cut('.')
    decimals = after_point else ""
    chance = Fraction {
      numerator: try Nat.parse_decimal("{whole}{decimals}", text.size),
      denominator: nat(10).pow(decimals.size + 2),
    }

    if not Fraction.of(1, 1).is_at_least(chance) { return none }
    Confidence { chance, written: text }
  }
}

// At most `allowed` errors remain, with a chance of at least `confidence`.
pub data Standard { allowed: Size, confidence: Confidence }

// Only `judge` can make one.
pub type Verdict { pub readonly chance: Fraction, pub readonly passes: Bool }

pub fn Standard.judge(self, odds: Odds) -> Verdict {
  spec required = @confidence.chance
  claim result.chance.numerator.value() == odds.weight_of_at_most(@allowed)
  claim result.chance.denominator == odds.total_weight
  claim result.passes
    == (odds.weight_of_at_most(@allowed) * required.denominator.value()
      >= required.numerator.value() * odds.total_weight.value())

  // An editor who asks for certainty gets no pass while the ceiling leaves room for too many
  // errors.
  claim if result.passes and required.numerator.value() == required.denominator.value() {
    odds.most_remaining <= @allowed
  }

  chance = odds.chance_of_at_most(@allowed)
  Verdict { chance, passes: chance.is_at_least(@confidence.chance) }
}
