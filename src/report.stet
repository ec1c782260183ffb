// Words the results for the editor.
import printf
import unicode
import ./marks { Marks }
import ./odds { Chances, Odds }
import ./standard { Standard, Verdict }

// The length of the bar for a chance of 100%.
const bar_length = 40

// `names` has a name for each reader.
pub fn write(
  names: [Text],
  marks: Marks,
  odds: Odds,
  standard: Standard,
  verdict: Verdict,
) -> Text {
  [
    "Standard: a chance of at least {standard.confidence} that {goal(standard)}\n",
    findings(names, marks, odds),
    chances_table(odds),
    "The chance that {goal(standard)} is {verdict.chance.percent()}: {advice(verdict)}.\n",
  ].join("\n")
}

fn goal(standard: Standard) -> Text {
  match standard.allowed {
    0 => "no errors remain"
    1 => "at most 1 error remains"
    else => "at most {standard.allowed.with_commas()} errors remain"
  }
}

fn advice(verdict: Verdict) -> Str {
  if verdict.passes { "passes" } else { "read again" }
}

fn findings(names: [Text], marks: Marks, odds: Odds) -> Text {
  tally = odds.tally
  catches = List.filled_by(names.size, at => {
    "{printf.replace_control_chars(names[at])} {tally.catches[at].with_commas()}"
  })

  overlap = marks.found().count(place => marks.finders(place) > 1)
  ceiling = tally.found + odds.most_remaining
  var text = "Marks: {catches.join(", ")}\n"
  text.add("Found: {tally.found.with_noun("error")} of at most {ceiling.with_commas()}, ")
  text.add("{overlap.with_commas()} by more than one reader\n")
  if tally.planted > 0 { text.add(planted_errors(marks)) }
  text
}

fn planted_errors(marks: Marks) -> Text {
  missed = marks.missed_plants()
  caught = marks.planted.size - missed.size
  var text = "Planted: {marks.planted.size.with_commas()}, {caught.with_commas()} caught"
  if not missed.is_empty() {
    text.add(" (missed: {missed.map(place => "{place}").join(", ")})")
  }

  text + "\n"
}

fn chances_table(odds: Odds) -> Text {
  var rows: List<List<Text>> = [["Remaining", "Chance", "Or fewer"]]
  odds.each_number(chances => {
    rows.push(chances_row(chances))
    true
  })

  unicode.format_table(rows, [:right, :right, :right])
}

fn chances_row(chances: Chances) -> List<Text> {
  var row: List<Text> = [
    chances.remaining.with_commas(),
    chances.exactly.percent(),
    chances.at_most.percent(),
  ]
  bar = chances.exactly.whole_parts(bar_length).to_u64() else panic("a chance is at most 1")
  if bar > 0 { row.push("#".repeat(Int(bar))) }
  row
}
