// Splits a CSV file into a heading and rows. Columns are found by name, and any others are ignored.
import csv
import ./mistakes { Mistake }

const separators: [csv.Separator; 4] = [',', ';', '\t', '|']

// The columns that are read from one kind of file.
pub data Columns { needed: [Str], optional: [Str] = [] }

pub fn Columns.has(self, name: Str) -> Bool { @needed.has(name) or @optional.has(name) }

// A file whose heading has been read.
pub type CsvFile {
  pub readonly heading: List<Text>,  // as `column_name` gives each name
  text: Str,
  columns: Columns,
  separator: csv.Separator,
  at_heading: csv.Reader,  // each pass over the rows starts from a copy of this
}

pub data Row { number: Size, names: [Text], cells: [Text] } where names.size == cells.size

// Finds the separator by the heading, since commas in other columns can mislead a guess. If none
// gives the columns that are needed, the guess is still the best way to say what's wrong.
pub fn CsvFile.of(text: Str, columns: Columns) -> CsvFile {
  candidates = separators
    .filter_map(separator => CsvFile.split_by(text, columns, separator) catch _ { none })
    .filter(file => file.find_missing_column() is none)
  first = candidates.first() else return CsvFile.split_by(text, columns, csv.guess_separator(text))
  if candidates.size == 1 { return first }

  // A heading such as "see also: book, page, line" gives the columns too, so the rows decide.
  fits = candidates.filter_map(file => Fit { file, cells: try file.used_cells() })

  // If tabs and something else both fit, the tabs are only lining up the cells.
  chosen = fits.min_by(fit => fit.file.separator == '\t') else return first
  if fits.any(other => other.cells != chosen.cells) {
    fail Mistake {
      message: "the separator is unclear, so rename the column whose heading lists other columns",
    }
  }

  chosen.file
}

// A file whose rows all fit its separator, and the cells that would be used.
data Fit { file: CsvFile, cells: List<Text> }

// Returns none if the file doesn't fit its separator.
fn CsvFile.used_cells(self) -> List<Text>? {
  var cells = List<Text>()
  @split_rows(row => {
    for column in @columns.needed + @columns.optional { cells.push(cell(row, column)) }
  }) catch _ {
    return none
  }

  cells
}

fn CsvFile.split_by(text: Str, columns: Columns, separator: csv.Separator) -> CsvFile {
  var rows = csv.reader(text, separator)
  has_heading = next_filled_row(edit rows)
  heading: List<Text> = if has_heading { rows.row.map(column_name) } else { [] }
  CsvFile { heading, text, columns, separator, at_heading: rows }
}

fn CsvFile.find_missing_column(self) -> Str? {
  for column in @columns.needed {
    if not @heading.has(column) { return column }
  }

  none
}

// Passes each row after the heading to `handle`. A mistake in a row gains the row's number.
pub fn CsvFile.each_row(self, handle: fn(Row) fails Mistake) {
  // Broken CSV is left for `split_rows` to report, in its turn among the other mistakes.
  if (@find_joined_row() catch _ { none }) is some(line) {
    fail Mistake { message: "line {line} of the file: a quotation mark there may be joining rows" }
  }

  @split_rows(handle)
}

// CSV reads the lines between two ditto marks as one long note. This finds the first row that has
// two lines with enough separators to be whole rows, and returns the line on which it begins. That
// may be the heading, or an empty row above it.
fn CsvFile.find_joined_row(self) -> Size? {
  var rows = csv.reader(@text, @separator)
  enough = @heading.size - 1
  between = "{Char(@separator)}"
  while rows.next() {
    if not rows.row.any(value => value.has('\n')) { continue }
    written = rows.row.join(between)
    if written.split('\n').filter(line => line.count(between) >= enough).size >= 2 {
      return rows.line
    }
  }

  none
}

fn CsvFile.split_rows(self, handle: fn(Row) fails Mistake) {
  if @find_missing_column() is some(column) {
    fail Mistake { message: "the first row has to name a column called {column}" }
  }

  if @heading.any(name => @columns.has(name) and @heading.count(other => other == name) > 1) {
    fail broken_csv(@at_heading.line, :duplicate_column)
  }

  var rows = copy @at_heading
  while next_filled_row(edit rows) {
    if rows.row.size != @heading.size { fail broken_csv(rows.line, :wrong_cell_count) }

    handle(Row { number: rows.row_number, names: @heading, cells: rows.row }) catch e {
      fail e.in_row(rows.row_number)
    }
  }
}

fn broken_csv(line: Size, kind: csv.ErrorKind) -> Mistake {
  Mistake { message: "line {line} of the file: {kind.message()}" }
}

// Pasted text may have zero-width and no-break spaces, which the editor can't see.
fn column_name(written: Str) -> Text {
  visible = written.replace("\u{200b}", "").replace("\u{a0}", " ")
  visible.trim().lower_ascii().replace(" ", "_")
}

// Skips empty rows, which a spreadsheet saves as lines of commas.
fn next_filled_row(edit rows: csv.Reader) -> Bool {
  while (rows.next() catch e { fail broken_csv(e.line, e.kind) }) {
    if not rows.row.all(value => value.is_blank()) { return true }
  }

  false
}

// A column that the file doesn't have is taken as empty.
pub fn cell(row: Row, column: Str) -> Str {
  claim never panics
  claim if row.names.any(name => name == column) {
    any at in 0..row.names.size { row.names[at] == column and result == row.cells[at].trim() }
  } else {
    result == ""
  }

  at = row.names.find_where(name => name == column) else return ""
  row.cells[at].trim()
}
