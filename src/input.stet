// Reads the editor's CSV files. Columns are found by name, and any others are ignored.
import csv
import ./chapters { Ceiling, Chapter, Contents }
import ./marks { Marks, Place }
import ./mistakes { Mistake }
import ./numerals
import ./rulings { Entry, Ruling, Rulings }

const separators: [csv.Separator; 4] = [',', ';', '\t', '|']

data Row { number: Size, names: [Text], cells: [Text] } where names.size == cells.size

// Passes each row after the heading to `handle`. A mistake in a row gains the row's number.
fn each_row(
  text: Str,
  needed: [Str],
  optional: [Str],
  handle: fn(Row) fails Mistake,
  refuses_rulings: Bool = false,
) {
  separator = find_separator(text, needed, optional)
  if refuses_rulings and has_columns(text, separator, ["ruling"]) {
    fail Mistake { message: "it has a column called ruling, so it can only be given to --rulings" }
  }

  // Broken CSV is left for `split_rows` to report, in its turn among the other mistakes.
  if (find_joined_row(text, separator) catch _ { none }) is some(line) {
    fail Mistake { message: "line {line} of the file: a quotation mark there may be joining rows" }
  }

  split_rows(text, separator, needed, optional, handle)
}

// CSV reads the lines between two ditto marks as one long note. This finds the first row that has
// two lines with enough separators to be whole rows, and returns the line on which it begins.
fn find_joined_row(text: Str, separator: csv.Separator) -> Size? {
  var heading = csv.reader(text, separator), rows = csv.reader(text, separator)
  enough = read_heading(edit heading).size - 1
  between = "{Char(separator)}"
  while rows.next() {
    if not rows.row.any(value => value.has('\n')) { continue }
    written = rows.row.join(between)
    if written.split('\n').filter(line => line.count(between) >= enough).size >= 2 {
      return rows.line
    }
  }

  none
}

fn split_rows(
  text: Str,
  separator: csv.Separator,
  needed: [Str],
  optional: [Str],
  handle: fn(Row) fails Mistake,
) {
  {
    var rows = csv.reader(text, separator)
    names = read_heading(edit rows)
    for column in needed {
      if not names.any(name => name == column) {
        fail Mistake { message: "the first row has to name a column called {column}" }
      }
    }

    for name in names {
      is_used = needed.has(name) or optional.has(name)
      if is_used and names.count(other => other == name) > 1 {
        fail csv.ParseError { line: rows.line, kind: :duplicate_column }
      }
    }

    while next_filled_row(edit rows) {
      if rows.row.size != names.size {
        fail csv.ParseError { line: rows.line, kind: :wrong_cell_count }
      }

      handle(Row { number: rows.row_number, names, cells: rows.row }) catch e {
        fail e.in_row(rows.row_number)
      }
    }
  } catch csv.ParseError(e) {
    fail Mistake { message: "line {e.line} of the file: {e.kind.message()}" }
  }
}

// Goes by the heading, since commas in other columns can mislead a guess. If no separator gives the
// columns that are needed, the guess is still the best way to say what's wrong.
fn find_separator(text: Str, needed: [Str], optional: [Str]) -> csv.Separator {
  candidates = separators.filter(separator => has_columns(text, separator, needed))
  first = candidates.first() else return csv.guess_separator(text)
  if candidates.size == 1 { return first }

  // A heading such as "see also: book, page, line" gives the columns too, so the rows decide.
  readings = candidates.filter_map(separator => reading(text, separator, needed, optional))

  // If tabs and something else both fit, the tabs are only lining up the cells.
  chosen = readings.min_by(one => one.separator == '\t') else return first
  if readings.any(other => other.cells != chosen.cells) {
    fail Mistake {
      message: "the separator is unclear, so rename the column whose heading lists other columns",
    }
  }

  chosen.separator
}

fn has_columns(text: Str, separator: csv.Separator, columns: [Str]) -> Bool {
  var rows = csv.reader(text, separator)
  names = read_heading(edit rows) catch _ { return false }
  columns.all(column => names.any(name => name == column))
}

// The cells that would be used, if the file had this separator.
data Reading { separator: csv.Separator, cells: List<Text> }

// Returns none if the file doesn't fit the separator.
fn reading(text: Str, separator: csv.Separator, needed: [Str], optional: [Str]) -> Reading? {
  var cells = List<Text>()
  split_rows(text, separator, needed, optional, row => {
    for column in needed + optional { cells.push(cell(row, column)) }
  }) catch _ {
    return none
  }

  Reading { separator, cells }
}

fn read_heading(edit rows: csv.Reader) -> List<Text> {
  if not next_filled_row(edit rows) { return [] }
  rows.row.map(column_name)
}

// Pasted text may have zero-width and no-break spaces, which the editor can't see.
fn column_name(written: Str) -> Text {
  visible = written.replace("\u{200b}", "").replace("\u{a0}", " ")
  visible.trim().lower_ascii().replace(" ", "_")
}

// Skips empty rows, which a spreadsheet saves as lines of commas.
fn next_filled_row(edit rows: csv.Reader) -> Bool {
  while rows.next() {
    if not rows.row.all(value => value.is_blank()) { return true }
  }

  false
}

// A column that the file doesn't have is taken as empty.
fn cell(row: Row, column: Str) -> Str {
  claim never panics
  claim if row.names.any(name => name == column) {
    any at in 0..row.names.size { row.names[at] == column and result == row.cells[at].trim() }
  } else {
    result == ""
  }

  at = row.names.find_where(name => name == column) else return ""
  row.cells[at].trim()
}

fn digits(row: Row, column: Str) -> Str {
  text = cell(row, column)
  if text.is_empty() or not text.bytes.all(byte => byte.is_digit()) {
    fail Mistake { message: "{column} has to be a whole number, not \"{text}\"" }
  }

  text
}

fn number(row: Row, column: Str) -> Size {
  spec typed = cell(row, column)
  claim succeeds == (numerals.is_digits(typed) and value_of_digits(typed, 10) <= 1 << 56)
  claim if succeeds { result == value_of_digits(typed, 10) }

  too_large = Mistake { message: "{column} is too large" }
  Size.of(digits(row, column).to_int() else fail too_large) else fail too_large
}

fn own_ceiling(row: Row) -> Ceiling {
  spec typed = cell(row, "ceiling")
  claim succeeds == (numerals.is_digits(typed) and value_of_digits(typed, 10) <= 100_000)
  claim if succeeds { result == value_of_digits(typed, 10) }

  too_high = Mistake { message: "ceiling must be 0 to {chapters.highest_ceiling}" }
  Ceiling.of(digits(row, "ceiling").to_int() else fail too_high) else fail too_high
}

// Reads a reader's marks, or the planted errors. A place that's repeated counts once.
pub fn places(text: Str) -> Set<Place> {
  var all = Set<Place>()

  // A sheet of rulings that was taken for a reader would second every doubtful mark.
  each_row(text, ["page", "line"], [], row => { all.add(place(row)) }, refuses_rulings: true)
  all
}

fn place(row: Row) -> Place {
  claim if succeeds {
    result.page == value_of_digits(cell(row, "page"), 10)
      and result.line == value_of_digits(cell(row, "line"), 10)
  }

  Place { page: number(row, "page"), line: number(row, "line") }
}

const chapter_columns: [Str; 3] = ["chapter", "first_page", "last_page"]

pub data ChapterList { contents: Contents, may_misspell_ceiling: Bool }

// Reads the list of chapters. One with no ceiling of its own gets `usual_ceiling`.
pub fn chapter_list(text: Str, usual_ceiling: Ceiling?) -> ChapterList {
  // Each chapter is added just as its row gave it.
  claim before chapter(_, usual) { usual == usual_ceiling }
  claim before Contents.add(_, added) { last chapter returned read and read == added }

  var all = Contents.new(), may_misspell_ceiling = false
  each_row(text, chapter_columns, ["ceiling"], row => {
    may_misspell_ceiling = has_other_name_but_no_ceiling(row.names)
    all.add(chapter(row, usual_ceiling)) catch chapters.SharedPage(e) {
      fail Mistake { message: "page {e.page} is already in the chapter \"{e.earlier_title}\"" }
    }
  })

  if all.chapters.is_empty() { fail Mistake { message: "there are no chapters" } }
  ChapterList { contents: all, may_misspell_ceiling }
}

// Spellings aren't guessed at, so any name that isn't read could have been meant as "ceiling".
fn has_other_name_but_no_ceiling(names: [Text]) -> Bool {
  not names.has("ceiling") and names.any(name => name != "" and not chapter_columns.has(name))
}

fn chapter(row: Row, usual_ceiling: Ceiling?) -> Chapter {
  claim if succeeds {
    result.first_page == value_of_digits(cell(row, "first_page"), 10)
      and result.last_page == value_of_digits(cell(row, "last_page"), 10)
  }

  // A chapter's own ceiling comes before the usual one.
  claim if succeeds {
    if cell(row, "ceiling") == "" {
      result.ceiling == usual_ceiling
    } else {
      result.ceiling == value_of_digits(cell(row, "ceiling"), 10)
    }
  }

  title = cell(row, "chapter")
  if title.is_empty() { fail Mistake { message: "the chapter has no title" } }
  (first_page, last_page) = (number(row, "first_page"), number(row, "last_page"))
  if last_page < first_page { fail Mistake { message: "last_page is before first_page" } }
  ceiling = if not cell(row, "ceiling").is_empty() {
    own_ceiling(row)
  } else {
    usual_ceiling
      else fail Mistake { message: "the chapter has no ceiling, and there's no --ceiling" }
  }

  Chapter { title, first_page, last_page, ceiling }
}

// Reads the editor's rulings on these marks. A row with no ruling is ignored.
pub fn rulings_on(text: Str, marks: Marks) -> Rulings {
  claim if succeeds {
    any Rulings.of(_, checked) returned all { identical(checked, marks) and identical(all, result) }
  }

  var entries = List<Entry>()
  each_row(text, ["page", "line", "ruling"], ["to_page", "to_line"], row => {
    if entry(row) is some(read) { entries.push(read) }
  })

  Rulings.of(entries, marks) catch refusal { fail mistakes.of_ruling(refusal) }
}

fn entry(row: Row) -> Entry? {
  spec typed = cell(row, "ruling").lower_ascii()
  claim (typed == "") == (succeeds and result is none)
  claim if succeeds and result is some(read) {
    read.place.page == value_of_digits(cell(row, "page"), 10)
      and read.place.line == value_of_digits(cell(row, "line"), 10)
      and match read.ruling {
        :stet => typed == "stet"
        :move(to) => typed == "move"
          and to.page == value_of_digits(cell(row, "to_page"), 10)
          and to.line == value_of_digits(cell(row, "to_line"), 10)
        :keep => typed == "keep"
      }
  }

  word = cell(row, "ruling")
  ruling: Ruling = match word.lower_ascii() {
    "" => return none
    "stet" => :stet
    "move" => :move(Place { page: number(row, "to_page"), line: number(row, "to_line") })
    "keep" => :keep
    else => fail Mistake { message: "ruling has to be stet, move or keep, not \"{word}\"" }
  }

  Entry { row: row.number, place: place(row), ruling }
}
