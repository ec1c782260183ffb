// These tests run the real main on a simulated machine.
import server/scenarios { CommandResult, run_command, start_command, write_file }
import ./scenes/answers { refusal }
import ./scenes/books { with_example_book, with_small_book, write_rulings }

pub fn in_empty_folder(scene: fn()) { scenarios.run(main, autostart: false, scene) }

test "the report gives the chance of each number remaining" with scenarios {
  // The likelihoods of 2, 3 and 4 errors are 1 / (4 * 6), 3 / (10 * 10) and 6 / (20 * 15), which
  // are as 25 to 18 to 12.
  expected = """
    == Whole book ==
    Marks: ann 3, bob 2
    Found: 2 errors of at most 4, 2 by more than one reader
    Planted: 2, 1 caught (missed: page 4 line 9)

    Remaining  Chance  Or fewer
            0  45.45%    45.45%  ##################
            1  32.72%    78.18%  #############
            2  21.81%   100.00%  ########

    Standard: a chance of at least 95% that no errors remain.

    Chapter     Found  Expected left  Chance  Verdict
    Whole book      2            0.8  45.45%  read again

    Read again: Whole book

    """
  with_small_book(() => {
    expect run_command("ann bob --planted plants --ceiling 4")
      == CommandResult { exit_code: 1, stdout: expected }
  })
}

test "each chapter is weighed by itself, and only those that fail are read again" with scenarios {
  // In Storm, Ann's one catch is the planted error with a chance of 1 / 2 or 1 / 3.
  expected = """
    == Harbor (pages 1-2) ==
    Marks: ann 2, bob 2
    Found: 2 errors of at most 4, 2 by more than one reader

    Remaining  Chance  Or fewer
            0  66.66%    66.66%  ##########################
            1  22.22%    88.88%  ########
            2  11.11%   100.00%  ####

    == Storm (pages 3-4) ==
    Marks: ann 1, bob 0
    Found: 0 errors of at most 1, 0 by more than one reader
    Planted: 2, 1 caught (missed: page 4 line 9)

    Remaining  Chance  Or fewer
            0  60.00%    60.00%  ########################
            1  40.00%   100.00%  ################

    Standard: a chance of at least 61% that no errors remain.

    Chapter       Found  Expected left  Chance  Verdict
    Harbor            2            0.4  66.66%  passes
    Storm             0            0.4  60.00%  read again
    All chapters      2            0.8

    Read again: Storm (pages 3-4)

    """
  with_small_book(() => {
    arguments = "ann bob --planted plants --chapters contents --ceiling 1 --confidence"
    expect run_command("{arguments} 61%") == CommandResult { exit_code: 1, stdout: expected }
    expect run_command("{arguments} 67%").stdout
      .ends_with("Read again: Harbor (pages 1-2); Storm (pages 3-4)\n")
    passed = run_command("{arguments} 60%")
    expect passed.exit_code == 0 and passed.stdout.ends_with("No further pass is needed.\n")
  })
}

test "unlikely numbers share a row, unless all are asked for" with scenarios {
  in_empty_folder(() => {
    marks = "page,line\n" + List.filled_by(20, line => "1,{line}\n").join("")
    write_file("cy", marks)
    write_file("dee", marks)

    // The chance of 4 or more is 0.011%, and that of 5 or more is 0.002%.
    expect run_command("cy dee --ceiling 30").stdout.contains("     5-10  <0.01%   100.00%\n")
    expect run_command("cy dee --ceiling 30 --all").stdout
      .contains("        9  <0.01%    99.99%\n       10  <0.01%   100.00%\n")
  })
}

test "the chances can be shown as exact fractions" with scenarios {
  table_text = """
    Remaining  Chance  Or fewer
            0    5/11      5/11  ##################
            1   18/55     43/55  #############
            2   12/55         1  ########

    """
  with_small_book(() => {
    printed = run_command("ann bob --planted plants --ceiling 4 --allow 1 --fractions").stdout
    expect printed.contains(table_text) and printed.contains("43/55  read again")
  })
}

test "a mark or a planted error outside every chapter is refused" with scenarios {
  with_small_book(() => {
    write_file("cy", "page,line\n5,1\n")
    expect run_command("ann cy --chapters contents --ceiling 9")
      == refusal("cy: page 5 line 1 isn't in any chapter")
    expect run_command("ann --planted cy --chapters contents --ceiling 9")
      == refusal("the planted error at page 5 line 1 isn't in any chapter")
  })
}

test "an undivided book has every page that a file can name" with scenarios {
  in_empty_folder(() => {
    write_file("cy", "page,line\n0,0\n{1 << 56},1\n")
    expect run_command("cy --ceiling 9").stdout.contains("Found: 2 errors")
  })
}

test "a title can't send codes to the terminal" with scenarios {
  with_small_book(() => {
    write_file("odd", "chapter,first_page,last_page\n\u{1b}[2J,1,9\n")
    result = run_command("ann bob --chapters odd --ceiling 9")
    expect result.exit_code == 1 and not result.stdout.contains("\u{1b}")
  })
}

test "nor can a file's name, or a cell that's quoted in a refusal" with scenarios {
  with_small_book(() => {
    write_file("\u{1b}[2J", "page,line\n")
    named = run_command("ann \u{1b}[2J --ceiling 9")
    expect named.exit_code == 1 and not named.stdout.contains("\u{1b}")

    write_file("odd", "page,line\n\u{1b}[2J,1\n")
    refused = run_command("odd --ceiling 9")
    expect refused.exit_code == 2 and not refused.stderr.contains("\u{1b}")
  })
}

test "the exit code says whether the standard is met" with scenarios {
  with_small_book(() => {
    arguments = "ann bob --planted plants --ceiling 4 --allow 1 --confidence"
    expect run_command("{arguments} 78.1818%").exit_code == 0
    expect run_command("{arguments} 78.1819%").exit_code == 1
  })
}

test "a ceiling below the number found is refused" with scenarios {
  with_small_book(() => {
    expect run_command("ann bob --ceiling 2")
      == refusal("Whole book: the ceiling is 2, but the readers have already found 3")
  })
}

test "a mistake in a file names the file" with scenarios {
  with_small_book(() => {
    write_file("cy", "page,line\n1,x\n")
    expect run_command("ann cy --ceiling 9")
      == refusal("cy: row 2: line has to be a whole number, not \"x\"")
    expect run_command("ann dee --ceiling 9") == refusal("dee: no such file or folder")
    expect run_command("ann --chapters contents")
      == refusal("contents: row 3: the chapter has no ceiling, and there's no --ceiling")
    expect run_command("ann --chapters dee") == refusal("dee: no such file or folder")
  })
}

test "a report that can't be written isn't taken for a success" with scenarios {
  with_small_book(() => {
    process = start_command("ann bob --ceiling 9{each("", " --brief")}")
    process.close_output()
    expect process.wait_for_exit(1m) == 3
  })
}

test "if a file can't be read, there's no verdict from the others" with scenarios {
  name = each("ann", "bob", "plants", "contents")
  with_small_book(() => {
    scenarios.main_host().edit_disk(disk => { disk.denied = [name] })
    expect run_command("ann bob --planted plants --chapters contents --ceiling 1")
      == refusal("{name}: access is denied")
  })
}

fn joined_rows(file: Str, line: Int) -> CommandResult {
  refusal("{file}: line {line} of the file: a quotation mark there may be joining rows")
}

test "ditto marks in a note get the file refused, so that no mark is lost" with scenarios {
  in_empty_folder(() => {
    write_file("ann", "page,line,note\n1,1,teh\n2,5,\"\n3,7,recieve\n4,2,\"\n5,9,comma\n")
    write_file("bob", "page,line\n1,1\n2,5\n5,9\n")
    expect run_command("ann bob --ceiling 10 --allow 1 --confidence 80%") == joined_rows("ann", 3)
  })
}

test "nor is a planted error or a chapter lost between ditto marks" with scenarios {
  with_small_book(() => {
    write_file("noted", "note;page;line\nswapped letters;1;1\n\";2;5\n\";3;7\n")
    expect run_command("ann bob --planted noted --ceiling 10") == joined_rows("noted", 3)

    write_file(
      "chapters",
      "chapter,first_page,last_page,setter\nThe Harbor,1,9,\"\nThe Storm,10,19,\"\n",
    )
    expect run_command("ann bob --chapters chapters --ceiling 10") == joined_rows("chapters", 2)
  })
}

test "a note may run over several lines, unless two of them could be whole rows" with scenarios {
  long_note = "\"wrong word, I think:\nsee page 3, line 7\n\nask the author\""
  expected = """
    == Whole book ==
    Marks: ann 5, bob 3
    Found: 5 errors of at most 10, 3 by more than one reader

    Remaining  Chance  Or fewer
            0  46.15%    46.15%  ##################
            1  23.07%    69.23%  #########
            2  13.18%    82.41%  #####
            3   8.24%    90.65%  ###
            4   5.49%    96.15%  ##
            5   3.84%   100.00%  #

    Standard: a chance of at least 80% that at most 1 error remains.

    Chapter     Found  Expected left  Chance  Verdict
    Whole book      5            1.2  69.23%  read again

    Read again: Whole book

    """
  in_empty_folder(() => {
    write_file(
      "ann",
      "page,line,note\n1,1,teh\n2,5,{long_note}\n3,7,recieve\n"
        + "4,2,\"should be \"\"the\"\"\"\n5,9,comma\n",
    )
    write_file("bob", "page,line\n1,1\n2,5\n5,9\n")
    expect run_command("ann bob --ceiling 10 --allow 1 --confidence 80%")
      == CommandResult { exit_code: 1, stdout: expected }

    write_file("ann", "page,line,note\n1,1,\"should read:\nred, white, and blue\"\n2,5,teh\n")
    expect run_command("ann bob --ceiling 10") == joined_rows("ann", 2)
  })
}

test "a sheet of rulings can't stand for a reader, or for the planted errors" with scenarios {
  with_small_book(() => {
    write_file("sheet", "page,line,ruling,to_page,to_line,marked_by\n3,3,,,,ann\n")
    expect run_command("ann bob {each("sheet", "--planted sheet")} --ceiling 9")
      == refusal("sheet: it has a column called ruling, so it can only be given to --rulings")
  })
}

test "a moved mark belongs to the chapter where it lands, and catches a plant" with scenarios {
  with_small_book(() => {
    write_rulings("2,8,move,4,9\n")
    printed =
      run_command("ann bob --planted plants --chapters contents --ceiling 9 --rulings sheet")
    expect printed.stdout.contains("Marks: ann 1, bob 1\nFound: 1 error of at most 4")
    expect printed.stdout.contains("Marks: ann 2, bob 1\nFound: 0 errors of at most 9")
    expect printed.stdout.contains("Planted: 2, 2 caught\n")
  })
}

test "a ruling can cure a stray mark or an exceeded ceiling, or cause one" with scenarios {
  with_small_book(() => {
    write_file("cy", "page,line\n5,1\n")
    arguments = "ann cy --chapters contents --ceiling 0 --rulings sheet"
    write_rulings("5,1,stet,,\n3,3,move,2,8\n")
    expect run_command(arguments).exit_code == 1
    write_rulings("5,1,move,3,3\n")
    expect run_command(arguments)
      == refusal("Storm: the ceiling is 0, but the readers have already found 1")
    write_rulings("3,3,move,30,3\n")
    expect run_command(arguments)
      == refusal("ann: page 30 line 3 isn't in any chapter, and a ruling moves a mark there")
  })
}

test "a mistake in the rulings names their file" with scenarios {
  with_small_book(() => {
    arguments = "ann bob --ceiling 9 --rulings sheet"
    expect run_command(arguments) == refusal("sheet: no such file or folder")
    write_rulings("1,5,move,2,8\n2,8,move,1,5\n")
    expect run_command(arguments) == refusal(
      "sheet: row 2: marks can't be moved to page 2 line 8, which is itself ruled stet or move"
    )
    expect run_command("{arguments} --rulings sheet")
      == refusal("--rulings was given twice (see --help)")
  })
}

test "a sheet that can't be written isn't taken for a success" with scenarios {
  with_small_book(() => {
    process = start_command("ann bob --queries")
    process.close_output()
    expect process.wait_for_exit(1m) == 3
    expect process.stderr().starts_with("typos: the sheet is incomplete")
  })
}

test "the rulings are counted once, after the last chapter" with scenarios {
  expected = """
    == One (pages 1-5) ==
    Marks: ann.csv 2, bob.csv 2
    Found: 2 errors of at most 2, 2 by more than one reader

    Remaining  Chance  Or fewer
            0       1         1  ########################################

    == Two (pages 6-10) ==
    Marks: ann.csv 2, bob.csv 3
    Found: 3 errors of at most 6, 2 by more than one reader

    Remaining  Chance  Or fewer
            0     1/2       1/2  ####################
            1     1/4       3/4  ##########
            2    3/20      9/10  ######
            3    1/10         1  ####

    Rulings: 2 stet, 3 move, 0 keep, 0 undecided

    Standard: a chance of at least 95% that no errors remain.

    Chapter       Found  Expected left  Chance  Verdict
    One               2            0.0       1  passes
    Two               3            0.9     1/2  read again
    All chapters      5            0.9

    Read again: Two (pages 6-10)

    """
  in_empty_folder(() => {
    write_file("ann.csv", "page,line\n0,3\n1,2\n2,5\n2,6\n5,38\n7,7\n")
    write_file("bob.csv", "page,line\n1,2\n2,5\n3,9\n6,1\n7,7\n80,4\n")
    write_file("contents", "chapter,first_page,last_page,ceiling\nOne,1,5,2\nTwo,6,10,6\n")
    write_rulings("0,3,stet,,\n2,6,move,2,5\n3,9,stet,,\n5,38,move,6,1\n80,4,move,8,4\n")
    expect run_command("ann.csv bob.csv --chapters contents --rulings sheet --fractions")
      == CommandResult { exit_code: 1, stdout: expected }
  })
}

test "a sheet with a pasted heading isn't taken for a reader" with scenarios {
  with_example_book(() => {
    write_file(
      "sheet.csv",
      "page,line,ruling\u{a0},to_page,to_line,marked_by\n4,25,,,,ann.csv\n21,28,,,,bob.csv\n",
    )
    expect run_command("ann.csv bob.csv sheet.csv --ceiling 50")
      == refusal("sheet.csv: it has a column called ruling, so it can only be given to --rulings")
  })
}
