// Words the report, in full or in brief.
import printf
import unicode
import ./bands { Band }
import ./chapters { Chapter }
import ./fraction { Fraction }
import ./marks { Marks, Place }
import ./numerals
import ./odds { Odds }
import ./queries { Query }
import ./review { Review }
import ./standard { Standard }

// The length of the bar for a chance of 100%.
const bar_length = 40

pub data Style {
  lists_all: Bool,        // whether even the least likely numbers get a row each
  shows_fractions: Bool,  // in place of percentages
  // Whether each chapter's details give way to one line of the planted errors that were missed,
  // and percentages are whole.
  is_brief: Bool,
}

// The text is the chance, either exactly or rounded down.
spec fn Style.is_text_for(self, text: [u8], chance: Fraction) -> Bool {
  (numerator, denominator) = (chance.numerator.value(), chance.denominator.value())
  if @shows_fractions {
    numerals.is_fraction_for(text, numerator, denominator)
  } else if @is_brief {
    numerals.is_whole_percentage_for(text, numerator, denominator)
  } else {
    numerals.is_percentage_for(text, numerator, denominator)
  }
}

fn Style.show(self, chance: Fraction) -> Text {
  claim @is_text_for(result, chance)

  if @shows_fractions { return chance.lowest_terms() }
  if @is_brief { chance.whole_percent() } else { chance.percent() }
}

// `names` has a name for each reader. `queries` is none if no file of rulings was given.
pub fn write(
  names: [Text],
  reviews: [Review],
  queries: List<Query>?,
  standard: Standard,
  style: Style,
) -> Text {
  // However brief the report is, its table of chapters is made from all the reviews.
  claim any summary(listed, used) returned _ { identical(listed, reviews) and used == style }

  // A brief report's line of missed plants is made from all of them too.
  claim if style.is_brief {
    any review.missed_in_any_chapter(listed) returned missed {
      identical(listed, reviews) and any missed_line(shown) returned _ { shown == missed }
    }
  }

  // Each paragraph ends with a line break, so joining them leaves an empty line between.
  var paragraphs = List<Text>()
  if not style.is_brief {
    paragraphs = reviews.map(reviewed => details(names, reviewed, style))
  }

  if queries is some(listed) { paragraphs.push(rulings_line(listed)) }
  if style.is_brief and missed_line(review.missed_in_any_chapter(reviews)) is some(line) {
    paragraphs.push(line)
  }

  paragraphs.push(standard_line(standard))
  paragraphs.push(summary(reviews, style))
  paragraphs.push(recommendation(reviews))
  paragraphs.join("\n")
}

fn rulings_line(queries: [Query]) -> Text {
  dropped = queries.count(query => query.status is :ruled(:stet)).with_commas()
  moved = queries.count(query => query.status is :ruled(:move(_))).with_commas()
  kept = queries.count(query => query.status is :ruled(:keep)).with_commas()
  undecided = queries.count(query => query.status is :undecided(_)).with_commas()
  "Rulings: {dropped} stet, {moved} move, {kept} keep, {undecided} undecided\n"
}

// A brief report has no details of each chapter, where these would be listed.
fn missed_line(missed: [Place]) -> Text? {
  if missed.is_empty() { none } else { "Planted and missed: {list_places(missed)}\n" }
}

fn list_places(places: [Place]) -> Text { places.map(place => "{place}").join(", ") }

fn standard_line(standard: Standard) -> Text {
  "Standard: a chance of at least {standard.confidence} that {goal(standard)}.\n"
}

fn goal(standard: Standard) -> Text {
  match standard.allowed {
    0 => "no errors remain"
    1 => "at most 1 error remains"
    else => "at most {standard.allowed.with_commas()} errors remain"
  }
}

fn details(names: [Text], reviewed: Review, style: Style) -> Text {
  [
    "== {title_and_pages(reviewed.chapter)} ==",
    findings(names, reviewed.marks, reviewed.odds),
    chances_table(reviewed.odds, style),
  ].join("\n")
}

fn title(chapter: Chapter) -> Text { printf.replace_control_chars(chapter.title) }

fn title_and_pages(chapter: Chapter) -> Text {
  if chapter.is_whole_book() { return title(chapter) }
  "{title(chapter)} (pages {chapter.first_page}-{chapter.last_page})"
}

spec fn is_row_for(row: List<Text>, reviewed: Review) -> Bool {
  row is [name, _, _, _, verdict]
    and name == title(reviewed.chapter)
    and (verdict == "passes") == reviewed.verdict.passes
}

fn summary(reviews: [Review], style: Style) -> Text {
  // In any style, each chapter has a row with its own verdict, in order, below the heading.
  claim any unicode.format_table(cells, _) returned text {
    text == result
      and cells.size == 1 + reviews.size + if reviews.size > 1 { 1 } else { 0 }
      and every at in 0..reviews.size { is_row_for(cells[1 + at], reviews[at]) }
  }

  var rows: List<List<Text>> = [["Chapter", "Found", "Expected left", "Chance", "Verdict"]]
  for done, reviewed in reviews {
    invariant rows.size == 1 + done
    invariant every at in 0..done { is_row_for(rows[1 + at], reviews[at]) }

    rows.push(summary_row(reviewed, style))
  }

  if reviews.size > 1 { rows.push(totals(reviews)) }
  unicode.format_table(rows, [:left, :right, :right, :right])
}

fn summary_row(reviewed: Review, style: Style) -> List<Text> {
  spec expected = reviewed.odds.expected
  claim is_row_for(result, reviewed)
  claim result is [_, found, left, chance, verdict]
    and found == decimal_with_commas(reviewed.odds.tally.found)
    and numerals.is_tenths_for(left, expected.numerator.value(), expected.denominator.value())
    and style.is_text_for(chance, reviewed.verdict.chance)
    and (verdict == "passes") == reviewed.verdict.passes

  [
    title(reviewed.chapter),
    reviewed.odds.tally.found.with_commas(),
    reviewed.odds.expected.to_tenths(),
    style.show(reviewed.verdict.chance),
    if reviewed.verdict.passes { "passes" } else { "read again" },
  ]
}

// The sum of the chapters' expected numbers.
spec fn all_expected(reviews: [Review]) -> numerals.Number {
  last = reviews.last() else return numerals.Number { numerator: 0, denominator: 1 }
  earlier = all_expected(reviews[..reviews.size - 1])
  (above, below) = (last.odds.expected.numerator.value(), last.odds.expected.denominator.value())
  numerals.Number {
    numerator: earlier.numerator * below + above * earlier.denominator,
    denominator: earlier.denominator * below,
  }
}

fn totals(reviews: [Review]) -> List<Text> {
  spec sum = all_expected(reviews)
  claim result is [_, all_found, left]
    and all_found == decimal_with_commas(reviews.sum(reviewed => reviewed.odds.tally.found))
    and numerals.is_tenths_for(left, sum.numerator, sum.denominator)

  var expected = Fraction.of(0, 1)
  for done, reviewed in reviews {
    invariant expected.numerator.value() == all_expected(reviews[..done]).numerator
    invariant expected.denominator.value() == all_expected(reviews[..done]).denominator

    expected = expected.add(reviewed.odds.expected)
  }

  found = reviews.sum(reviewed => reviewed.odds.tally.found)
  ["All chapters", found.with_commas(), expected.to_tenths()]
}

fn recommendation(reviews: [Review]) -> Text {
  claim (result == "No further pass is needed.\n")
    == reviews.all(reviewed => reviewed.verdict.passes)

  again = review.to_read_again(reviews)
  if again.is_empty() { return "No further pass is needed.\n" }
  "Read again: {again.map(title_and_pages).join("; ")}\n"
}

fn findings(names: [Text], marks: Marks, odds: Odds) -> Text {
  tally = odds.tally
  catches = List.filled_by(names.size, at => {
    "{printf.replace_control_chars(names[at])} {tally.catches[at].with_commas()}"
  })

  overlap = marks.found().count(place => marks.finders(place) > 1)
  ceiling = tally.found + odds.most_remaining
  var text = "Marks: {catches.join(", ")}\n"
  text.add("Found: {tally.found.with_noun("error")} of at most {ceiling.with_commas()}, ")
  text.add("{overlap.with_commas()} by more than one reader\n")
  if tally.planted > 0 { text.add(planted_errors(marks)) }
  text
}

fn planted_errors(marks: Marks) -> Text {
  missed = marks.missed_plants()
  caught = marks.planted.size - missed.size
  var text = "Planted: {marks.planted.size.with_commas()}, {caught.with_commas()} caught"
  if not missed.is_empty() { text.add(" (missed: {list_places(missed)})") }
  text + "\n"
}

fn chances_table(odds: Odds, style: Style) -> Text {
  claim before band_row(band, _) { band.is_of(odds) }

  var rows: List<List<Text>> = [["Remaining", "Chance", "Or fewer"]]
  bands.each_band(odds, not style.lists_all, band => rows.push(band_row(band, style)))
  unicode.format_table(rows, [:right, :right, :right])
}

fn band_row(band: Band, style: Style) -> List<Text> {
  claim result is [label, chance, at_most, ..]
    and style.is_text_for(chance, band.chance)
    and style.is_text_for(at_most, band.at_most)
    and label
      == decimal_with_commas(band.fewest)
        + if band.most > band.fewest { "-" + decimal_with_commas(band.most) } else { "" }

  var numbers = band.fewest.with_commas()
  if band.most > band.fewest { numbers.add("-{band.most.with_commas()}") }
  var row: List<Text> = [numbers, style.show(band.chance), style.show(band.at_most)]
  bar = band.chance.whole_parts(bar_length).to_u64() else panic("a chance is at most 1")
  if bar > 0 { row.push("#".repeat(Int(bar))) }
  row
}
