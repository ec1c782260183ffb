// Says what the rows of the editor's files mean, as marks, chapters or rulings.
import ./chapters { Ceiling, Chapter, Contents }
import ./csv_file { Columns, CsvFile, Row, cell }
import ./marks { Marks, Place, highest_page_or_line }
import ./mistakes { Mistake }
import ./numerals
import ./rulings { Entry, Ruling, Rulings }

const place_columns = Columns { needed: ["page", "line"] }

const chapter_columns = Columns {
  needed: ["chapter", "first_page", "last_page"],
  optional: ["ceiling"],
}

const ruling_columns = Columns {
  needed: ["page", "line", "ruling"],
  optional: ["to_page", "to_line"],
}

fn digits(row: Row, column: Str) -> Str {
  text = cell(row, column)
  if text.is_empty() or not text.bytes.all(byte => byte.is_digit()) {
    fail Mistake { message: "{column} has to be a whole number, not \"{text}\"" }
  }

  text
}

fn number(row: Row, column: Str) -> Size {
  spec typed = cell(row, column)
  claim succeeds
    == (numerals.is_digits(typed) and value_of_digits(typed, 10) <= highest_page_or_line)
  claim if succeeds { result == value_of_digits(typed, 10) }

  too_large = Mistake { message: "{column} is too large" }
  Size.of(digits(row, column).to_int() else fail too_large) else fail too_large
}

fn own_ceiling(row: Row) -> Ceiling {
  spec typed = cell(row, "ceiling")
  claim succeeds == (numerals.is_digits(typed) and value_of_digits(typed, 10) <= 100_000)
  claim if succeeds { result == value_of_digits(typed, 10) }

  too_high = Mistake { message: "ceiling must be 0 to {chapters.highest_ceiling}" }
  Ceiling.of(digits(row, "ceiling").to_int() else fail too_high) else fail too_high
}

// Reads a reader's marks, or the planted errors. A place that's repeated counts once.
pub fn places(text: Str) -> Set<Place> {
  file = CsvFile.of(text, place_columns)

  // A sheet of rulings that was taken for a reader would second every doubtful mark.
  if file.heading.has("ruling") {
    fail Mistake { message: "it has a column called ruling, so it can only be given to --rulings" }
  }

  var all = Set<Place>()
  file.each_row(row => { all.add(place(row)) })
  all
}

fn place(row: Row) -> Place {
  claim if succeeds {
    result.page == value_of_digits(cell(row, "page"), 10)
      and result.line == value_of_digits(cell(row, "line"), 10)
  }

  Place { page: number(row, "page"), line: number(row, "line") }
}

pub data ChapterList { contents: Contents, may_misspell_ceiling: Bool }

// Reads the list of chapters. One with no ceiling of its own gets `usual_ceiling`.
pub fn chapter_list(text: Str, usual_ceiling: Ceiling?) -> ChapterList {
  // Each chapter is added just as its row gave it.
  claim before chapter(_, usual) { usual == usual_ceiling }
  claim before Contents.add(_, added) { last chapter returned read and read == added }

  file = CsvFile.of(text, chapter_columns)
  var all = Contents.new()
  file.each_row(row => {
    all.add(chapter(row, usual_ceiling)) catch chapters.SharedPage(e) {
      fail Mistake { message: "page {e.page} is already in the chapter \"{e.earlier_title}\"" }
    }
  })

  if all.chapters.is_empty() { fail Mistake { message: "there are no chapters" } }
  ChapterList { contents: all, may_misspell_ceiling: has_other_name_but_no_ceiling(file.heading) }
}

// Spellings aren't guessed at, so any name that isn't read could have been meant as "ceiling".
fn has_other_name_but_no_ceiling(names: [Text]) -> Bool {
  not names.has("ceiling") and names.any(name => name != "" and not chapter_columns.has(name))
}

fn chapter(row: Row, usual_ceiling: Ceiling?) -> Chapter {
  claim if succeeds {
    result.first_page == value_of_digits(cell(row, "first_page"), 10)
      and result.last_page == value_of_digits(cell(row, "last_page"), 10)
  }

  // A chapter's own ceiling comes before the usual one.
  claim if succeeds {
    if cell(row, "ceiling") == "" {
      result.ceiling == usual_ceiling
    } else {
      result.ceiling == value_of_digits(cell(row, "ceiling"), 10)
    }
  }

  title = cell(row, "chapter")
  if title.is_empty() { fail Mistake { message: "the chapter has no title" } }
  (first_page, last_page) = (number(row, "first_page"), number(row, "last_page"))
  if last_page < first_page { fail Mistake { message: "last_page is before first_page" } }
  ceiling = if not cell(row, "ceiling").is_empty() {
    own_ceiling(row)
  } else {
    usual_ceiling
      else fail Mistake { message: "the chapter has no ceiling, and there's no --ceiling" }
  }

  Chapter { title, first_page, last_page, ceiling }
}

// Reads the editor's rulings on these marks. A row with no ruling is ignored.
pub fn rulings_on(text: Str, marks: Marks) -> Rulings {
  claim if succeeds {
    any Rulings.of(_, checked) returned all { identical(checked, marks) and identical(all, result) }
  }

  var entries = List<Entry>()
  CsvFile.of(text, ruling_columns).each_row(row => {
    if entry(row) is some(read) { entries.push(read) }
  })

  Rulings.of(entries, marks) catch refusal { fail mistakes.of_ruling(refusal) }
}

fn entry(row: Row) -> Entry? {
  spec typed = cell(row, "ruling").lower_ascii()
  claim (typed == "") == (succeeds and result is none)
  claim if succeeds and result is some(read) {
    read.place.page == value_of_digits(cell(row, "page"), 10)
      and read.place.line == value_of_digits(cell(row, "line"), 10)
      and match read.ruling {
        :stet => typed == "stet"
        :move(to) => typed == "move"
          and to.page == value_of_digits(cell(row, "to_page"), 10)
          and to.line == value_of_digits(cell(row, "to_line"), 10)
        :keep => typed == "keep"
      }
  }

  word = cell(row, "ruling")
  ruling: Ruling = match word.lower_ascii() {
    "" => return none
    "stet" => :stet
    "move" => :move(Place { page: number(row, "to_page"), line: number(row, "to_line") })
    "keep" => :keep
    else => fail Mistake { message: "ruling has to be stet, move or keep, not \"{word}\"" }
  }

  Entry { row: row.number, place: place(row), ruling }
}
