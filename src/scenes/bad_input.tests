// Files that can't be read or trusted, and books that can't be weighed.
import server/scenarios { CommandResult, run_command, write_file }
import ../main { in_empty_folder }
import ./answers { refusal }
import ./books { with_example_book, with_small_book }

test "a mistake in a file names the file" with scenarios {
  with_small_book(() => {
    write_file("cy", "page,line\n1,x\n")
    expect run_command("ann cy --ceiling 9")
      == refusal("cy: row 2: line has to be a whole number, not \"x\"")
    expect run_command("ann dee --ceiling 9") == refusal("dee: no such file or folder")
    expect run_command("ann --chapters contents")
      == refusal("contents: row 3: the chapter has no ceiling, and there's no --ceiling")
    expect run_command("ann --chapters dee") == refusal("dee: no such file or folder")
  })
}

test "if a file can't be read, there's no verdict from the others" with scenarios {
  name = each("ann", "bob", "plants", "contents")
  with_small_book(() => {
    scenarios.main_host().edit_disk(disk => { disk.denied = [name] })
    expect run_command("ann bob --planted plants --chapters contents --ceiling 1")
      == refusal("{name}: access is denied")
  })
}

test "a file whose separator is unclear is refused" with scenarios {
  with_small_book(() => {
    write_file("cy", "page;line;see also: book, page, line\n3;7;Psalms, 12, 4\n")
    expect run_command("ann cy --ceiling 9") == refusal(
      "cy: the separator is unclear, so rename the column whose heading lists other columns"
    )
  })
}

fn joined_rows(file: Str, line: Int) -> CommandResult {
  refusal("{file}: line {line} of the file: a quotation mark there may be joining rows")
}

test "ditto marks in a note get the file refused, so that no mark is lost" with scenarios {
  in_empty_folder(() => {
    write_file("ann", "page,line,note\n1,1,teh\n2,5,\"\n3,7,recieve\n4,2,\"\n5,9,comma\n")
    write_file("bob", "page,line\n1,1\n2,5\n5,9\n")
    expect run_command("ann bob --ceiling 10 --allow 1 --confidence 80%") == joined_rows("ann", 3)
  })
}

test "ditto marks get a file of planted errors or of chapters refused" with scenarios {
  with_small_book(() => {
    write_file("noted", "note;page;line\nswapped letters;1;1\n\";2;5\n\";3;7\n")
    expect run_command("ann bob --planted noted --ceiling 10") == joined_rows("noted", 3)

    write_file(
      "chapters",
      "chapter,first_page,last_page,setter\nThe Harbor,1,9,\"\nThe Storm,10,19,\"\n",
    )
    expect run_command("ann bob --chapters chapters --ceiling 10") == joined_rows("chapters", 2)
  })
}

test "a note may run over several lines, unless two of them could be whole rows" with scenarios {
  long_note = "\"wrong word, I think:\nsee page 3, line 7\n\nask the author\""
  expected = """
    == Whole book ==
    Marks: ann 5, bob 3
    Found: 5 errors of at most 10, 3 by more than one reader

    Remaining  Chance  Or fewer
            0  46.15%    46.15%  ##################
            1  23.07%    69.23%  #########
            2  13.18%    82.41%  #####
            3   8.24%    90.65%  ###
            4   5.49%    96.15%  ##
            5   3.84%   100.00%  #

    Standard: a chance of at least 80% that at most 1 error remains.

    Chapter     Found  Expected left  Chance  Verdict
    Whole book      5            1.2  69.23%  read again

    Read again: Whole book

    """
  in_empty_folder(() => {
    write_file(
      "ann",
      "page,line,note\n1,1,teh\n2,5,{long_note}\n3,7,recieve\n"
        + "4,2,\"should be \"\"the\"\"\"\n5,9,comma\n",
    )
    write_file("bob", "page,line\n1,1\n2,5\n5,9\n")
    expect run_command("ann bob --ceiling 10 --allow 1 --confidence 80%")
      == CommandResult { exit_code: 1, stdout: expected }

    write_file("ann", "page,line,note\n1,1,\"should read:\nred, white, and blue\"\n2,5,teh\n")
    expect run_command("ann bob --ceiling 10") == joined_rows("ann", 2)
  })
}

test "a sheet of rulings can't stand for a reader, or for the planted errors" with scenarios {
  with_small_book(() => {
    write_file("sheet", "page,line,ruling,to_page,to_line,marked_by\n3,3,,,,ann\n")
    expect run_command("ann bob {each("sheet", "--planted sheet")} --ceiling 9")
      == refusal("sheet: it has a column called ruling, so it can only be given to --rulings")
  })
}

test "a sheet with a pasted heading isn't taken for a reader" with scenarios {
  with_example_book(() => {
    write_file(
      "sheet.csv",
      "page,line,ruling\u{a0},to_page,to_line,marked_by\n4,25,,,,ann.csv\n21,28,,,,bob.csv\n",
    )
    expect run_command("ann.csv bob.csv sheet.csv --ceiling 50")
      == refusal("sheet.csv: it has a column called ruling, so it can only be given to --rulings")
  })
}

test "chapters that share a page are refused" with scenarios {
  with_small_book(() => {
    write_file("chapters", "chapter,first_page,last_page\nOne,1,9\nTwo,9,12\n")
    expect run_command("ann bob --chapters chapters --ceiling 9")
      == refusal("chapters: row 3: page 9 is already in the chapter \"One\"")
  })
}

test "a mark or a planted error outside every chapter is refused" with scenarios {
  with_small_book(() => {
    write_file("cy", "page,line\n5,1\n")
    expect run_command("ann cy --chapters contents --ceiling 9")
      == refusal("cy: page 5 line 1 isn't in any chapter")
    expect run_command("ann --planted cy --chapters contents --ceiling 9")
      == refusal("the planted error at page 5 line 1 isn't in any chapter")
  })
}

test "a ceiling below the number found is refused" with scenarios {
  with_small_book(() => {
    expect run_command("ann bob --ceiling 2")
      == refusal("Whole book: the ceiling is 2, but the readers have already found 3")
  })
}
