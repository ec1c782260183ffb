// Reads the editor's CSV files. Columns are found by name, and any others are ignored.
import csv
import ./chapters { Chapter, Contents }
import ./marks { Place }

// What's wrong with a file, in words for the editor.
pub data Mistake { message: Text }

// Passes each row after the heading to `handle`. A mistake in a row gains the row's number.
fn each_row(text: Str, columns: [Str], handle: fn(csv.Reader) fails Mistake) {
  {
    var rows = csv.named_reader(text, csv.guess_separator(text))
    rows.rename_columns(name => name.trim().lower_ascii().replace(" ", "_"))
    for column in columns {
      if not rows.names.any(name => name == column) {
        fail Mistake { message: "the first row has to name a column called {column}" }
      }
    }

    while rows.next() {
      // A spreadsheet saves an empty row as a line of commas.
      if rows.row.all(value => value.is_blank()) { continue }
      handle(rows) catch e {
        fail Mistake { message: "row {rows.row_number}: {e.message}" }
      }
    }
  } catch csv.ParseError(e) {
    fail Mistake { message: "line {e.line} of the file: {e.kind.message()}" }
  }
}

fn cell(row: csv.Reader, column: Str) -> Str {
  (row.get(column) else panic("each_row checked the columns")).trim()
}

fn number(row: csv.Reader, column: Str) -> Size {
  text = cell(row, column)
  if text.is_empty() or not text.bytes.all(byte => byte.is_digit()) {
    fail Mistake { message: "{column} has to be a whole number, not \"{text}\"" }
  }

  too_large = Mistake { message: "{column} is too large" }
  Size.of(text.to_int() else fail too_large) else fail too_large
}

// Reads a reader's marks, or the planted errors. A place that's repeated counts once.
pub fn places(text: Str) -> Set<Place> {
  var all = Set<Place>()
  each_row(text, ["page", "line"], row => {
    all.add(Place { page: number(row, "page"), line: number(row, "line") })
  })

  all
}

// Reads the list of chapters. One with no ceiling of its own gets `usual_ceiling`.
pub fn contents(text: Str, usual_ceiling: Size?) -> Contents {
  var all = Contents.new()
  each_row(text, ["chapter", "first_page", "last_page"], row => {
    all.add(chapter(row, usual_ceiling)) catch chapters.SharedPage(e) {
      fail Mistake { message: "page {e.page} is already in the chapter \"{e.earlier_title}\"" }
    }
  })

  if all.chapters.is_empty() { fail Mistake { message: "there are no chapters" } }
  all
}

fn chapter(row: csv.Reader, usual_ceiling: Size?) -> Chapter {
  title = cell(row, "chapter")
  if title.is_empty() { fail Mistake { message: "the chapter has no title" } }
  (first_page, last_page) = (number(row, "first_page"), number(row, "last_page"))
  if last_page < first_page { fail Mistake { message: "last_page is before first_page" } }
  ceiling = if row.get("ceiling") is some(own) and not own.is_blank() {
    number(row, "ceiling")
  } else {
    usual_ceiling
      else fail Mistake { message: "the chapter has no ceiling, and there's no --ceiling" }
  }

  Chapter { title, first_page, last_page, ceiling }
}
