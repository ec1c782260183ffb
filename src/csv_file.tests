// These split files that are read as marks or chapters, so they show what would reach the book.
import ./input { chapter_list, places }
import ./marks { Place }

test "marks are read as a spreadsheet saves them" {
  text = "\u{feff}Line, Note , PAGE\r\n7,\"teh, twice\",3\r\n,,\r\n\r\n 12 ,,004\r\n"
  expect places(text).keys() == [Place { page: 3, line: 7 }, Place { page: 4, line: 12 }]
}

test "cells may be separated by semicolons or tabs" {
  expect places(each("page;line\n3;7\n", "page\tline\n3\t7\n")).keys()
    == [Place { page: 3, line: 7 }]
}

test "other columns and empty rows never get a file refused" {
  text = each(
    "page,line,note,Note\n3,7,a,b\n",
    "page;line;right, wrong, why, who\n3;7;a, b, c, d\n",
    ",,\npage,line,note\n3,7,\n",
    "page,line\n  \n3,7\n",
    "page|line\n|||\n3|7\n",
  )
  expect places(text).keys() == [Place { page: 3, line: 7 }]
}

test "a heading that mentions a page and a line doesn't change the separator" {
  expect places("page;line;see also: book, page, line\n3;7;none\n").keys()
    == [Place { page: 3, line: 7 }]
}

test "a file that gives different cells by two separators is refused, since either might be meant" {
  unclear = Mistake {
    message: "the separator is unclear, so rename the column whose heading lists other columns",
  }

  expect places("page;line;see also: book, page, line\n3;7;Psalms, 12, 4\n") fails unclear
  expect chapter_list(
    "chapter|first_page|last_page|old, chapter, first page, last page\n"
      + "One|1|9|yes, Two, 10, 19\n",
    30,
  ) fails unclear
}

test "tabs may line up cells that something else separates" {
  expect places(each("page\t,\tline\n3\t,\t7\n", "page\t|\tline\n3\t|\t7\n")).keys()
    == [Place { page: 3, line: 7 }]
}

pub table Between | mark: Str {
  comma           | ","
  semicolon       | ";"
  tab             | "\t"
  bar             | "|"
}

type Width = Int where 0 <= it <= 4
type SheetRow = mark(place: Place, note: Text) | empty(Width)

test "every mark is read, however the sheet is laid out" (
  between: Between,
  above_heading: Width?,
  other_heading: Text,
  rows: List<SheetRow>,
) {
  other = quoted("note {other_heading}")
  var lines = List<Text>(), marked = Set<Place>()
  if above_heading is some(width) { lines.push(between.mark.repeat(width)) }
  lines.push([other, " LINE", other, "Page "].join(between.mark))
  for row in rows {
    match row {
      :mark(place, note) => {
        marked.add(place)
        lines.push([quoted(note), "{place.line}", "", " {place.page}"].join(between.mark))
      }
      :empty(width) => lines.push(" {between.mark.repeat(width)}")
    }
  }

  expect_marks_unless_joined(lines, "\r\n", between, marked)
}

// Each of `rows` is as it's written in a sheet of four columns. The sheet is refused at the first
// row that has three separators on two of its lines, and otherwise every mark is read.
fn expect_marks_unless_joined(rows: [Text], ending: Str, between: Between, marked: Set<Place>) {
  text = rows.join(ending)
  var first_line = 1
  for row in rows {
    if row.lines().count(line => line.count(between.mark) >= 3) >= 2 {
      expect places(text) fails joined_at(first_line)
      return
    }

    first_line += row.count("\n") + 1
  }

  expect places(text) == marked
}

pub fn joined_at(line: Int) -> Mistake {
  Mistake { message: "line {line} of the file: a quotation mark there may be joining rows" }
}

// How many separators are on each of the note's lines.
type LongNote = List<Width> where it.size <= 3
data LongRow { before: LongNote, place: Place, after: LongNote, is_after_gap: Bool }

fn saved(note: LongNote, between: Between, ending: Str) -> Text {
  quoted(note.map(width => "a" + between.mark.repeat(width)).join(ending))
}

test "a sheet with long notes is refused just if two lines of a row could be whole rows" (
  between: Between,
  is_from_windows: Bool,
  heading: LongNote?,
  rows: List<LongRow>,
) {
  ending = if is_from_windows { "\r\n" } else { "\n" }
  other = if heading is some(note) { saved(note, between, ending) } else { "note" }
  var lines: List<Text> = [["who", "page", "line", other].join(between.mark)]
  for row in rows {
    if row.is_after_gap { lines.push("") }
    (before, after) = (saved(row.before, between, ending), saved(row.after, between, ending))
    lines.push([before, "{row.place.page}", "{row.place.line}", after].join(between.mark))
  }

  expect_marks_unless_joined(lines, ending, between, Set.of(rows.map(row => row.place)))
}

// A comma stands for the file's separator.
table TypedNote | typed: Str {
  word          | "teh"
  ditto         | "\""
  two_quotes    | "\"\""
  opening       | "\"teh"
  closing       | "teh\""
  opening_list  | "\"a,b"
  closing_list  | "a,b\""
  whole_list    | "\"a,b\""
}

data TypedRow { before: TypedNote?, after: TypedNote? }
type TypedRows = List<TypedRow> where it.size <= 5

// Each row is on the page with its own number, from 0.
fn typed_file(heading: Str, rows: [TypedRow], between: Between, cells: fn(Int) -> Text) -> Text {
  var text = "who,{heading},note\n"
  for page, row in rows {
    text.add("{row.before?.typed else ""},{cells(page)},{row.after?.typed else ""}\n")
  }

  text.replace(",", between.mark)
}

test "if each line is a whole row, every mark counts or the file is refused" (
  between: Between,
  rows: TypedRows,
) {
  text = typed_file("page,line", rows, between, page => "{page},7")
  read = places(text) catch _ { return }
  expect read.keys().map(place => place.page) == List.filled_by(rows.size, page => page)
}

test "if each line is a whole row, every chapter counts or the file is refused" (
  between: Between,
  rows: TypedRows,
) {
  text = typed_file("chapter,first_page,last_page", rows, between, page => "Title,{page},{page}")
  read = chapter_list(text, 30) catch _ { return }
  expect read.contents.chapters.map(chapter => chapter.first_page)
    == List.filled_by(rows.size, page => page)
}

test "a quotation mark in the heading or in an empty row can't join rows" {
  (text, line) = each(
    ("page,line,\"\n1,1,teh\n2,5,\"\n3,7,comma\n", 1),
    ("\u{feff}\n,,\n\",page,line\n\",1,1\n", 3),
    ("page\tline\tnote\n\t\t\"\n\t\t\"\n", 2),
    ("\t\t\"\n\t\t\"\npage\tline\tnote\n", 1),
  )
  expect places(text) fails joined_at(line)
}

test "ditto marks in different columns are blamed, and not the number of cells" {
  expect places("who,page,line,note\nann,1,1,\"\n\",2,5,teh\n") fails joined_at(2)
}

test "joined rows are found by the file's own separator, if the heading fits several" {
  expect places("page;line;see also: book, page, line\n3;7;\"\n4;2;\"\n") fails joined_at(2)
  expect places("page;line;see also: book, page, line\n3;7;\"a, b, c\nd, e, f\"\n").keys()
    == [Place { page: 3, line: 7 }]
}

type Word = page | line | book
type Words = List<Word> where it.size <= 4
data NotedMark { place: Place, cited: u8? }

// A spreadsheet quotes a cell only for its own separator, so a note may hold any of the others.
test "no note is taken for a mark, and a file that can be split only one way is read" (
  between: Between,
  in_notes: Between,
  words: Words,
  rows: List<NotedMark>,
) {
  if in_notes == between { return }
  heading = "see" + words.map(word => "{in_notes.mark}{word.name}").join("")
  var lines: List<Text> = [["page", "line", heading].join(between.mark)]
  for row in rows {
    citation = if row.cited is some(n) { "{in_notes.mark}{n}".repeat(words.size) } else { "" }
    lines.push(["{row.place.page}", "{row.place.line}", "see{citation}"].join(between.mark))
  }

  read = places(lines.join("\n")) catch _ {
    expect words.has(:page) and words.has(:line)
    expect not rows.is_empty() and rows.all(row => row.cited is not none)
    return
  }

  expect read == Set.of(rows.map(row => row.place))
}

fn quoted(value: Str) -> Text { "\"{value.replace("\"", "\"\"")}\"" }

test "a column that's used can't be named twice, since either might be meant" {
  twice = Mistake { message: "line 1 of the file: two columns have the same name" }
  expect places("page,line,Page\n1,2,3\n") fails twice
  expect chapter_list("chapter,first_page,last_page,ceiling,Ceiling\nOne,1,9,5,6\n", 30) fails twice
}

test "a row with a cell too many or too few is refused, since its cells may have shifted" {
  expect places("note,page,line\n{each("a,1,2,3", "1,2")}\n") fails Mistake {
    message: "line 2 of the file: a row has a different number of cells than the header",
  }
}

test "a file with no heading is refused, so that its first mark isn't lost" {
  expect places(each("3,7\n4,1\n", "")) fails Mistake {
    message: "the first row has to name a column called page",
  }
}

test "broken CSV is refused" {
  expect places("page,line\n1,\"2\n") fails Mistake {
    message: "line 2 of the file: a quote isn't closed",
  }

  expect places("page,line\n1\n") fails Mistake { .. }
}

test "damaged marks are read or refused, without a panic" (position: u8, new_byte: u8?) {
  var bytes = copy "page,line,note\n3,7,\"a, b\"\n14,2,\n".bytes
  index = Int(position) % bytes.size
  if new_byte is some(byte) { bytes[index] = byte } else { bytes.truncate(index) }
  _ = places(bytes.utf8_lossy()) catch _ { Set() }
}
