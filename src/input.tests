import random
import ./csv_file { Between, joined_at }

test "a line that a reader marked twice counts once" {
  expect places("page,line\n3,7\n3,7\n").size == 1
}

test "a reader may have found nothing" { expect places("page,line\n").is_empty() }

test "a page has to be a whole number" {
  page = each("xii", "-3", "+3", "2.5", "3-4", "")
  expect places("page,line\n1,1\n{page},7\n") fails Mistake {
    message: "row 3: page has to be a whole number, not \"{page}\"",
  }
}

test "a number that's too large is refused" {
  line = each("99999999999999999999", "9000000000000000000")
  expect places("page,line\n1,{line}\n") fails Mistake { message: "row 2: line is too large" }
}

test "a chapter's own ceiling comes before the usual one" {
  text = "Chapter,First page,Last page,Ceiling\n\"One, at sea\",1,9,\nTwo,10,10,0\n"
  expect chapter_list(text, 30).contents.chapters == [
    Chapter { title: "One, at sea", first_page: 1, last_page: 9, ceiling: 30 },
    Chapter { title: "Two", first_page: 10, last_page: 10, ceiling: 0 },
  ]
  expect chapter_list("chapter,first_page,last_page\nOne,1,9\n", 30).contents.chapters[0].ceiling
    == 30
}

test "a chapter's ceiling may be as high as 100,000" {
  text =
    "chapter,first_page,last_page,ceiling\nOne,1,9,{each("100000", "000000000000000000100000")}"
  expect chapter_list(text, none).contents.chapters[0].ceiling == 100_000
}

test "mistakes in the list of chapters are refused" {
  (rows, message) = each(
    ("", "there are no chapters"),
    (",1,9,5", "row 2: the chapter has no title"),
    ("One,9,1,5", "row 2: last_page is before first_page"),
    ("One,1,9,", "row 2: the chapter has no ceiling, and there's no --ceiling"),
    ("One,1,9,lots", "row 2: ceiling has to be a whole number, not \"lots\""),
    ("One,1,9,5\nTwo,9,12,5", "row 3: page 9 is already in the chapter \"One\""),
  )
  expect chapter_list("chapter,first_page,last_page,ceiling\n{rows}", none) fails Mistake {
    message: Text(message),
  }
}

test "a file with a ruling column isn't taken for marks, even if it has no rows" {
  text = each(
    "page,line,ruling\n3,7,\n",
    "page,line,ruling,to_page,to_line,marked_by\n",
    "\u{feff};;\r\n RULING ;Page;Line\r\nstet;3;7\r\n",
  )
  expect places(text) fails Mistake {
    message: "it has a column called ruling, so it can only be given to --rulings",
  }
}

test "marks may mention a ruling, and a list of chapters may have a ruling column" {
  text = each("page,line,my ruling\n3,7,ruling\n", "page;line;see: ruling, page, line\n3;7;none\n")
  expect places(text).keys() == [Place { page: 3, line: 7 }]
  expect chapter_list(
    "chapter,first_page,last_page,ruling\nOne,1,9,stet\n",
    30,
  ).contents.chapters.size == 1
}

// One reader marked line 7 of the first four pages, and the last of those errors was planted.
fn read_rulings(text: Str) -> List<Ruling?> {
  marked = List.filled_by(4, at => Place { page: at + 1, line: 7 })
  read = rulings_on(text, Marks { readers: [Set.of(marked)], planted: Set.of([marked[3]]) })
  marked.map(mark => read.on(mark))
}

test "rulings are read in any letter case, and only a move reads its destination" {
  text = "Ruling;Page;Line;To page;To line\n STET ;1;7;x;\nMove;2;007;9;0\nkeeP;3;7;1;7\n"
  expect read_rulings(text) == [:stet, :move(Place { page: 9, line: 0 }), :keep, none]
  expect read_rulings("page,line,ruling\n1,7,stet\n") == [:stet, none, none, none]
}

test "a row with no ruling is ignored, whatever else it says" {
  text = "page,line,ruling,to_page,to_line\n1,7,,2,7\n1,7,keep,,\n99,99, ,,\nxii,,,x,\n"
  expect read_rulings(text) == [:keep, none, none, none]
}

test "a mistake in the rulings is refused with its row" {
  (row, message) = each(
    ("2,7,drop,,", "ruling has to be stet, move or keep, not \"drop\""),
    ("2,x,keep,,", "line has to be a whole number, not \"x\""),
    ("2,7,move,,8", "to_page has to be a whole number, not \"\""),
    ("2,7,move,2,-8", "to_line has to be a whole number, not \"-8\""),
    ("01,7,stet,,", "page 1 line 7 already has a ruling"),
    ("2,8,keep,,", "no reader marked page 2 line 8"),
    ("4,7,stet,,", "page 4 line 7 is a planted error, so it can't be ruled stet or move"),
    ("2,7,move,1,7", "marks can't be moved to page 1 line 7, which is itself ruled stet or move"),
  )
  text = "page,line,ruling,to_page,to_line\n1,7,stet,,\n3,7,,,\n{row}\n3,7,keep,,\n"
  expect read_rulings(text) fails Mistake { message: "row 4: {message}" }
}

test "rulings need their columns, and can't be lost between ditto marks" {
  expect read_rulings("page,line\n1,7\n") fails Mistake {
    message: "the first row has to name a column called ruling",
  }

  expect read_rulings("page,line,ruling\n1,7,move\n") fails Mistake {
    message: "row 2: to_page has to be a whole number, not \"\"",
  }

  expect read_rulings("page,line,ruling,why\n1,7,stet,\"\n2,7,stet,\"\n") fails joined_at(2)
}

// The file with its heading as pasted text may have it: some spaces are no-break ones, and there
// are zero-width spaces anywhere.
fn pasted(text: Str, seed: u64) -> Text {
  var rng = random.new(seed), heading = ""
  (typed, rows) = text.cut('\n')
  for char in "{typed}\n".chars {
    while rng.below(6) == 0 { heading.add("\u{200b}") }
    heading.push_char(if char == ' ' and rng.below(2) == 0 { '\u{a0}' } else { char })
  }

  heading + (rows else "")
}

test "a file is read or refused alike, whether its heading was typed or pasted" (
  between: Between,
  seed: u64,
) {
  file = each(
    " Page ,line  ,my ruling\n3,7,a\n",
    "page,line, ruling \n3,7,\n",
    "page,line, page\n3,7,4\n",
    " chapter,first page, last page , Ceiling \nOne,1,9,5\n",
    "chapter,first_page,last_page,ceiling,ceiling \nOne,1,9,5,6\n",
    "chapter,first_page,last_page,cei ling\nOne,1,9,5\n",
    " ruling ,page,line, to page,to line \nmove,1,7,2,8\n",
  ).replace(",", between.mark)
  expect all_readings(pasted(file, seed)) == all_readings(file)
}

// What the file gives as marks, as chapters and as rulings, or why it's refused.
fn all_readings(text: Str) -> List<Text> {
  [
    "{places(text).keys()}" catch e { e.message },
    "{chapter_list(text, 30).contents.chapters}" catch e { e.message },
    "{read_rulings(text).filter_map(ruling => ruling)}" catch e { e.message },
  ]
}

test "bars that are lined up by tabs aren't taken for columns that may be the ceiling" {
  text = "chapter,first_page,last_page\nOne,1,9\n".replace(",", "\t{each(",", ";", "|")}\t")
  expect not chapter_list(text, 30).may_misspell_ceiling
}
