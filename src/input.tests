import random

test "marks are read as a spreadsheet saves them" {
  text = "\u{feff}Line, Note , PAGE\r\n7,\"teh, twice\",3\r\n,,\r\n\r\n 12 ,,004\r\n"
  expect places(text).keys() == [Place { page: 3, line: 7 }, Place { page: 4, line: 12 }]
}

test "cells may be separated by semicolons or tabs" {
  expect places(each("page;line\n3;7\n", "page\tline\n3\t7\n")).keys()
    == [Place { page: 3, line: 7 }]
}

test "other columns and empty rows never get a file refused" {
  text = each(
    "page,line,note,Note\n3,7,a,b\n",
    "page;line;right, wrong, why, who\n3;7;a, b, c, d\n",
    ",,\npage,line,note\n3,7,\n",
    "page,line\n  \n3,7\n",
    "page|line\n|||\n3|7\n",
  )
  expect places(text).keys() == [Place { page: 3, line: 7 }]
}

test "a heading that mentions a page and a line doesn't change the separator" {
  expect places("page;line;see also: book, page, line\n3;7;none\n").keys()
    == [Place { page: 3, line: 7 }]
}

test "a file that gives different cells by two separators is refused, since either might be meant" {
  unclear = Mistake {
    message: "the separator is unclear, so rename the column whose heading lists other columns",
  }

  expect places("page;line;see also: book, page, line\n3;7;Psalms, 12, 4\n") fails unclear
  expect chapter_list(
    "chapter|first_page|last_page|old, chapter, first page, last page\n"
      + "One|1|9|yes, Two, 10, 19\n",
    30,
  ) fails unclear
}

test "tabs may line up cells that something else separates" {
  expect places(each("page\t,\tline\n3\t,\t7\n", "page\t|\tline\n3\t|\t7\n")).keys()
    == [Place { page: 3, line: 7 }]
}

table Between | mark: Str {
  comma       | ","
  semicolon   | ";"
  tab         | "\t"
  bar         | "|"
}

type Width = Int where 0 <= it <= 4
type SheetRow = mark(place: Place, note: Text) | empty(Width)

test "every mark is read, however the sheet is laid out" (
  between: Between,
  above_heading: Width?,
  other_heading: Text,
  rows: List<SheetRow>,
) {
  other = quoted("note {other_heading}")
  var lines = List<Text>(), marked = Set<Place>()
  if above_heading is some(width) { lines.push(between.mark.repeat(width)) }
  lines.push([other, " LINE", other, "Page "].join(between.mark))
  for row in rows {
    match row {
      :mark(place, note) => {
        marked.add(place)
        lines.push([quoted(note), "{place.line}", "", " {place.page}"].join(between.mark))
      }
      :empty(width) => lines.push(" {between.mark.repeat(width)}")
    }
  }

  expect_marks_unless_joined(lines, "\r\n", between, marked)
}

// Each of `rows` is as it's written in a sheet of four columns. The sheet is refused at the first
// row that has three separators on two of its lines, and otherwise every mark is read.
fn expect_marks_unless_joined(rows: [Text], ending: Str, between: Between, marked: Set<Place>) {
  text = rows.join(ending)
  var first_line = 1
  for row in rows {
    if row.lines().count(line => line.count(between.mark) >= 3) >= 2 {
      expect places(text) fails joined_at(first_line)
      return
    }

    first_line += row.count("\n") + 1
  }

  expect places(text) == marked
}

fn joined_at(line: Int) -> Mistake {
  Mistake { message: "line {line} of the file: a quotation mark there may be joining rows" }
}

// How many separators are on each of the note's lines.
type LongNote = List<Width> where it.size <= 3
data LongRow { before: LongNote, place: Place, after: LongNote, is_after_gap: Bool }

fn saved(note: LongNote, between: Between, ending: Str) -> Text {
  quoted(note.map(width => "a" + between.mark.repeat(width)).join(ending))
}

test "a sheet with long notes is refused just if two lines of a row could be whole rows" (
  between: Between,
  is_from_windows: Bool,
  heading: LongNote?,
  rows: List<LongRow>,
) {
  ending = if is_from_windows { "\r\n" } else { "\n" }
  other = if heading is some(note) { saved(note, between, ending) } else { "note" }
  var lines: List<Text> = [["who", "page", "line", other].join(between.mark)]
  for row in rows {
    if row.is_after_gap { lines.push("") }
    (before, after) = (saved(row.before, between, ending), saved(row.after, between, ending))
    lines.push([before, "{row.place.page}", "{row.place.line}", after].join(between.mark))
  }

  expect_marks_unless_joined(lines, ending, between, Set.of(rows.map(row => row.place)))
}

// A comma stands for the file's separator.
table TypedNote | typed: Str {
  word          | "teh"
  ditto         | "\""
  two_quotes    | "\"\""
  opening       | "\"teh"
  closing       | "teh\""
  opening_list  | "\"a,b"
  closing_list  | "a,b\""
  whole_list    | "\"a,b\""
}

data TypedRow { before: TypedNote?, after: TypedNote? }
type TypedRows = List<TypedRow> where it.size <= 5

// Each row is on the page with its own number, from 0.
fn typed_file(heading: Str, rows: [TypedRow], between: Between, cells: fn(Int) -> Text) -> Text {
  var text = "who,{heading},note\n"
  for page, row in rows {
    text.add("{row.before?.typed else ""},{cells(page)},{row.after?.typed else ""}\n")
  }

  text.replace(",", between.mark)
}

test "if each line is a whole row, every mark counts or the file is refused" (
  between: Between,
  rows: TypedRows,
) {
  text = typed_file("page,line", rows, between, page => "{page},7")
  read = places(text) catch _ { return }
  expect read.keys().map(place => place.page) == List.filled_by(rows.size, page => page)
}

test "if each line is a whole row, every chapter counts or the file is refused" (
  between: Between,
  rows: TypedRows,
) {
  text = typed_file("chapter,first_page,last_page", rows, between, page => "Title,{page},{page}")
  read = chapter_list(text, 30) catch _ { return }
  expect read.contents.chapters.map(chapter => chapter.first_page)
    == List.filled_by(rows.size, page => page)
}

test "a quotation mark in the heading or in an empty row can't join rows" {
  (text, line) = each(
    ("page,line,\"\n1,1,teh\n2,5,\"\n3,7,comma\n", 1),
    ("\u{feff}\n,,\n\",page,line\n\",1,1\n", 3),
    ("page\tline\tnote\n\t\t\"\n\t\t\"\n", 2),
    ("\t\t\"\n\t\t\"\npage\tline\tnote\n", 1),
  )
  expect places(text) fails joined_at(line)
}

test "ditto marks in different columns are blamed, and not the number of cells" {
  expect places("who,page,line,note\nann,1,1,\"\n\",2,5,teh\n") fails joined_at(2)
}

test "joined rows are found by the file's own separator, if the heading fits several" {
  expect places("page;line;see also: book, page, line\n3;7;\"\n4;2;\"\n") fails joined_at(2)
  expect places("page;line;see also: book, page, line\n3;7;\"a, b, c\nd, e, f\"\n").keys()
    == [Place { page: 3, line: 7 }]
}

type Word = page | line | book
type Words = List<Word> where it.size <= 4
data NotedMark { place: Place, cited: u8? }

// A spreadsheet quotes a cell only for its own separator, so a note may hold any of the others.
test "no note is taken for a mark, and a file that can be split only one way is read" (
  between: Between,
  in_notes: Between,
  words: Words,
  rows: List<NotedMark>,
) {
  if in_notes == between { return }
  heading = "see" + words.map(word => "{in_notes.mark}{word.name}").join("")
  var lines: List<Text> = [["page", "line", heading].join(between.mark)]
  for row in rows {
    citation = if row.cited is some(n) { "{in_notes.mark}{n}".repeat(words.size) } else { "" }
    lines.push(["{row.place.page}", "{row.place.line}", "see{citation}"].join(between.mark))
  }

  read = places(lines.join("\n")) catch _ {
    expect words.has(:page) and words.has(:line)
    expect not rows.is_empty() and rows.all(row => row.cited is not none)
    return
  }

  expect read == Set.of(rows.map(row => row.place))
}

fn quoted(value: Str) -> Text { "\"{value.replace("\"", "\"\"")}\"" }

test "a column that's used can't be named twice, since either might be meant" {
  twice = Mistake { message: "line 1 of the file: two columns have the same name" }
  expect places("page,line,Page\n1,2,3\n") fails twice
  expect chapter_list("chapter,first_page,last_page,ceiling,Ceiling\nOne,1,9,5,6\n", 30) fails twice
}

test "a row with a cell too many or too few is refused, since its cells may have shifted" {
  expect places("note,page,line\n{each("a,1,2,3", "1,2")}\n") fails Mistake {
    message: "line 2 of the file: a row has a different number of cells than the header",
  }
}

test "a line that a reader marked twice counts once" {
  expect places("page,line\n3,7\n3,7\n").size == 1
}

test "a reader may have found nothing" { expect places("page,line\n").is_empty() }

test "a file with no heading is refused, so that its first mark isn't lost" {
  expect places(each("3,7\n4,1\n", "")) fails Mistake {
    message: "the first row has to name a column called page",
  }
}

test "a page has to be a whole number" {
  page = each("xii", "-3", "+3", "2.5", "3-4", "")
  expect places("page,line\n1,1\n{page},7\n") fails Mistake {
    message: "row 3: page has to be a whole number, not \"{page}\"",
  }
}

test "a number that's too large is refused" {
  line = each("99999999999999999999", "9000000000000000000")
  expect places("page,line\n1,{line}\n") fails Mistake { message: "row 2: line is too large" }
}

test "broken CSV is refused" {
  expect places("page,line\n1,\"2\n") fails Mistake {
    message: "line 2 of the file: a quote isn't closed",
  }

  expect places("page,line\n1\n") fails Mistake { .. }
}

test "damaged marks are read or refused, without a panic" (position: u8, new_byte: u8?) {
  var bytes = copy "page,line,note\n3,7,\"a, b\"\n14,2,\n".bytes
  index = Int(position) % bytes.size
  if new_byte is some(byte) { bytes[index] = byte } else { bytes.truncate(index) }
  _ = places(bytes.utf8_lossy()) catch _ { Set() }
}

test "a chapter's own ceiling comes before the usual one" {
  text = "Chapter,First page,Last page,Ceiling\n\"One, at sea\",1,9,\nTwo,10,10,0\n"
  expect chapter_list(text, 30).contents.chapters == [
    Chapter { title: "One, at sea", first_page: 1, last_page: 9, ceiling: 30 },
    Chapter { title: "Two", first_page: 10, last_page: 10, ceiling: 0 },
  ]
  expect chapter_list("chapter,first_page,last_page\nOne,1,9\n", 30).contents.chapters[0].ceiling
    == 30
}

test "a chapter's ceiling may be as high as 100,000" {
  text =
    "chapter,first_page,last_page,ceiling\nOne,1,9,{each("100000", "000000000000000000100000")}"
  expect chapter_list(text, none).contents.chapters[0].ceiling == 100_000
}

test "mistakes in the list of chapters are refused" {
  (rows, message) = each(
    ("", "there are no chapters"),
    (",1,9,5", "row 2: the chapter has no title"),
    ("One,9,1,5", "row 2: last_page is before first_page"),
    ("One,1,9,", "row 2: the chapter has no ceiling, and there's no --ceiling"),
    ("One,1,9,lots", "row 2: ceiling has to be a whole number, not \"lots\""),
    ("One,1,9,5\nTwo,9,12,5", "row 3: page 9 is already in the chapter \"One\""),
  )
  expect chapter_list("chapter,first_page,last_page,ceiling\n{rows}", none) fails Mistake {
    message: Text(message),
  }
}

test "a file with a ruling column isn't taken for marks, even if it has no rows" {
  text = each(
    "page,line,ruling\n3,7,\n",
    "page,line,ruling,to_page,to_line,marked_by\n",
    "\u{feff};;\r\n RULING ;Page;Line\r\nstet;3;7\r\n",
  )
  expect places(text) fails Mistake {
    message: "it has a column called ruling, so it can only be given to --rulings",
  }
}

test "marks may mention a ruling, and a list of chapters may have a ruling column" {
  text = each("page,line,my ruling\n3,7,ruling\n", "page;line;see: ruling, page, line\n3;7;none\n")
  expect places(text).keys() == [Place { page: 3, line: 7 }]
  expect chapter_list(
    "chapter,first_page,last_page,ruling\nOne,1,9,stet\n",
    30,
  ).contents.chapters.size == 1
}

// One reader marked line 7 of the first four pages, and the last of those errors was planted.
fn read_rulings(text: Str) -> List<Ruling?> {
  marked = List.filled_by(4, at => Place { page: at + 1, line: 7 })
  read = rulings_on(text, Marks { readers: [Set.of(marked)], planted: Set.of([marked[3]]) })
  marked.map(mark => read.on(mark))
}

test "rulings are read in any letter case, and only a move reads its destination" {
  text = "Ruling;Page;Line;To page;To line\n STET ;1;7;x;\nMove;2;007;9;0\nkeeP;3;7;1;7\n"
  expect read_rulings(text) == [:stet, :move(Place { page: 9, line: 0 }), :keep, none]
  expect read_rulings("page,line,ruling\n1,7,stet\n") == [:stet, none, none, none]
}

test "a row with no ruling is ignored, whatever else it says" {
  text = "page,line,ruling,to_page,to_line\n1,7,,2,7\n1,7,keep,,\n99,99, ,,\nxii,,,x,\n"
  expect read_rulings(text) == [:keep, none, none, none]
}

test "a mistake in the rulings is refused with its row" {
  (row, message) = each(
    ("2,7,drop,,", "ruling has to be stet, move or keep, not \"drop\""),
    ("2,x,keep,,", "line has to be a whole number, not \"x\""),
    ("2,7,move,,8", "to_page has to be a whole number, not \"\""),
    ("2,7,move,2,-8", "to_line has to be a whole number, not \"-8\""),
    ("01,7,stet,,", "page 1 line 7 already has a ruling"),
    ("2,8,keep,,", "no reader marked page 2 line 8"),
    ("4,7,stet,,", "page 4 line 7 is a planted error, so it can't be ruled stet or move"),
    ("2,7,move,1,7", "marks can't be moved to page 1 line 7, which is itself ruled stet or move"),
  )
  text = "page,line,ruling,to_page,to_line\n1,7,stet,,\n3,7,,,\n{row}\n3,7,keep,,\n"
  expect read_rulings(text) fails Mistake { message: "row 4: {message}" }
}

test "rulings need their columns, and can't be lost between ditto marks" {
  expect read_rulings("page,line\n1,7\n") fails Mistake {
    message: "the first row has to name a column called ruling",
  }

  expect read_rulings("page,line,ruling\n1,7,move\n") fails Mistake {
    message: "row 2: to_page has to be a whole number, not \"\"",
  }

  expect read_rulings("page,line,ruling,why\n1,7,stet,\"\n2,7,stet,\"\n") fails joined_at(2)
}

// The file with its heading as pasted text may have it: some spaces are no-break ones, and there
// are zero-width spaces anywhere.
fn pasted(text: Str, seed: u64) -> Text {
  var rng = random.new(seed), heading = ""
  (typed, rows) = text.cut('\n')
  for char in "{typed}\n".chars {
    while rng.below(6) == 0 { heading.add("\u{200b}") }
    heading.push_char(if char == ' ' and rng.below(2) == 0 { '\u{a0}' } else { char })
  }

  heading + (rows else "")
}

test "a file is read or refused alike, whether its heading was typed or pasted" (
  between: Between,
  seed: u64,
) {
  file = each(
    " Page ,line  ,my ruling\n3,7,a\n",
    "page,line, ruling \n3,7,\n",
    "page,line, page\n3,7,4\n",
    " chapter,first page, last page , Ceiling \nOne,1,9,5\n",
    "chapter,first_page,last_page,ceiling,ceiling \nOne,1,9,5,6\n",
    "chapter,first_page,last_page,cei ling\nOne,1,9,5\n",
    " ruling ,page,line, to page,to line \nmove,1,7,2,8\n",
  ).replace(",", between.mark)
  expect all_readings(pasted(file, seed)) == all_readings(file)
}

// What the file gives as marks, as chapters and as rulings, or why it's refused.
fn all_readings(text: Str) -> List<Text> {
  [
    "{places(text).keys()}" catch e { e.message },
    "{chapter_list(text, 30).contents.chapters}" catch e { e.message },
    "{read_rulings(text).filter_map(ruling => ruling)}" catch e { e.message },
  ]
}

test "bars that are lined up by tabs aren't taken for columns that may be the ceiling" {
  text = "chapter,first_page,last_page\nOne,1,9\n".replace(",", "\t{each(",", ";", "|")}\t")
  expect not chapter_list(text, 30).may_misspell_ceiling
}
