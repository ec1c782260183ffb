// Splits a CSV file into a heading and rows. Columns are found by name, and any others are ignored.
import csv
import ./mistakes { Mistake }

const separators: [csv.Separator; 4] = [',', ';', '\t', '|']

pub data Row { number: Size, names: [Text], cells: [Text] } where names.size == cells.size

// Passes each row after the heading to `handle`. A mistake in a row gains the row's number.
pub fn each_row(
  text: Str,
  needed: [Str],
  optional: [Str],
  handle: fn(Row) fails Mistake,
  refuses_rulings: Bool = false,
) {
  separator = find_separator(text, needed, optional)
  if refuses_rulings and has_columns(text, separator, ["ruling"]) {
    fail Mistake { message: "it has a column called ruling, so it can only be given to --rulings" }
  }

  // Broken CSV is left for `split_rows` to report, in its turn among the other mistakes.
  if (find_joined_row(text, separator) catch _ { none }) is some(line) {
    fail Mistake { message: "line {line} of the file: a quotation mark there may be joining rows" }
  }

  split_rows(text, separator, needed, optional, handle)
}

// CSV reads the lines between two ditto marks as one long note. This finds the first row that has
// two lines with enough separators to be whole rows, and returns the line on which it begins.
fn find_joined_row(text: Str, separator: csv.Separator) -> Size? {
  var heading = csv.reader(text, separator), rows = csv.reader(text, separator)
  enough = read_heading(edit heading).size - 1
  between = "{Char(separator)}"
  while rows.next() {
    if not rows.row.any(value => value.has('\n')) { continue }
    written = rows.row.join(between)
    if written.split('\n').filter(line => line.count(between) >= enough).size >= 2 {
      return rows.line
    }
  }

  none
}

fn split_rows(
  text: Str,
  separator: csv.Separator,
  needed: [Str],
  optional: [Str],
  handle: fn(Row) fails Mistake,
) {
  {
    var rows = csv.reader(text, separator)
    names = read_heading(edit rows)
    for column in needed {
      if not names.any(name => name == column) {
        fail Mistake { message: "the first row has to name a column called {column}" }
      }
    }

    for name in names {
      is_used = needed.has(name) or optional.has(name)
      if is_used and names.count(other => other == name) > 1 {
        fail csv.ParseError { line: rows.line, kind: :duplicate_column }
      }
    }

    while next_filled_row(edit rows) {
      if rows.row.size != names.size {
        fail csv.ParseError { line: rows.line, kind: :wrong_cell_count }
      }

      handle(Row { number: rows.row_number, names, cells: rows.row }) catch e {
        fail e.in_row(rows.row_number)
      }
    }
  } catch csv.ParseError(e) {
    fail Mistake { message: "line {e.line} of the file: {e.kind.message()}" }
  }
}

// Goes by the heading, since commas in other columns can mislead a guess. If no separator gives the
// columns that are needed, the guess is still the best way to say what's wrong.
fn find_separator(text: Str, needed: [Str], optional: [Str]) -> csv.Separator {
  candidates = separators.filter(separator => has_columns(text, separator, needed))
  first = candidates.first() else return csv.guess_separator(text)
  if candidates.size == 1 { return first }

  // A heading such as "see also: book, page, line" gives the columns too, so the rows decide.
  readings = candidates.filter_map(separator => reading(text, separator, needed, optional))

  // If tabs and something else both fit, the tabs are only lining up the cells.
  chosen = readings.min_by(one => one.separator == '\t') else return first
  if readings.any(other => other.cells != chosen.cells) {
    fail Mistake {
      message: "the separator is unclear, so rename the column whose heading lists other columns",
    }
  }

  chosen.separator
}

fn has_columns(text: Str, separator: csv.Separator, columns: [Str]) -> Bool {
  var rows = csv.reader(text, separator)
  names = read_heading(edit rows) catch _ { return false }
  columns.all(column => names.any(name => name == column))
}

// The cells that would be used, if the file had this separator.
data Reading { separator: csv.Separator, cells: List<Text> }

// Returns none if the file doesn't fit the separator.
fn reading(text: Str, separator: csv.Separator, needed: [Str], optional: [Str]) -> Reading? {
  var cells = List<Text>()
  split_rows(text, separator, needed, optional, row => {
    for column in needed + optional { cells.push(cell(row, column)) }
  }) catch _ {
    return none
  }

  Reading { separator, cells }
}

fn read_heading(edit rows: csv.Reader) -> List<Text> {
  if not next_filled_row(edit rows) { return [] }
  rows.row.map(column_name)
}

// Pasted text may have zero-width and no-break spaces, which the editor can't see.
fn column_name(written: Str) -> Text {
  visible = written.replace("\u{200b}", "").replace("\u{a0}", " ")
  visible.trim().lower_ascii().replace(" ", "_")
}

// Skips empty rows, which a spreadsheet saves as lines of commas.
fn next_filled_row(edit rows: csv.Reader) -> Bool {
  while rows.next() {
    if not rows.row.all(value => value.is_blank()) { return true }
  }

  false
}

// A column that the file doesn't have is taken as empty.
pub fn cell(row: Row, column: Str) -> Str {
  claim never panics
  claim if row.names.any(name => name == column) {
    any at in 0..row.names.size { row.names[at] == column and result == row.cells[at].trim() }
  } else {
    result == ""
  }

  at = row.names.find_where(name => name == column) else return ""
  row.cells[at].trim()
}
