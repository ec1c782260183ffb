// Reads the editor's CSV files. Columns are found by name, and any others are ignored.
import csv
import ./marks { Place }

// What's wrong with a file, in words for the editor.
pub data Mistake { message: Text }

// Passes each row after the heading to `handle`. A mistake in a row gains the row's number.
fn each_row(text: Str, columns: [Str], handle: fn(csv.Reader) fails Mistake) {
  {
    var rows = csv.named_reader(text, csv.guess_separator(text))
    rows.rename_columns(name => name.trim().lower_ascii())
    for column in columns {
      if not rows.names.any(name => name == column) {
        fail Mistake { message: "the first row has to name a column called {column}" }
      }
    }

    while rows.next() {
      // A spreadsheet saves an empty row as a line of commas.
      if rows.row.all(value => value.is_blank()) { continue }
      handle(rows) catch e {
        fail Mistake { message: "row {rows.row_number}: {e.message}" }
      }
    }
  } catch csv.ParseError(e) {
    fail Mistake { message: "line {e.line} of the file: {e.kind.message()}" }
  }
}

fn cell(row: csv.Reader, column: Str) -> Str {
  (row.get(column) else panic("each_row checked the columns")).trim()
}

fn number(row: csv.Reader, column: Str) -> Size {
  text = cell(row, column)
  if text.is_empty() or not text.bytes.all(byte => byte.is_digit()) {
    fail Mistake { message: "{column} has to be a whole number, not \"{text}\"" }
  }

  too_large = Mistake { message: "{column} is too large" }
  Size.of(text.to_int() else fail too_large) else fail too_large
}

// Reads a reader's marks, or the planted errors. A place that's repeated counts once.
pub fn places(text: Str) -> Set<Place> {
  var all = Set<Place>()
  each_row(text, ["page", "line"], row => {
    all.add(Place { page: number(row, "page"), line: number(row, "line") })
  })

  all
}
