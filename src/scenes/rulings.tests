// What --rulings does to the report.
import server/scenarios { CommandResult, run_command, write_file }
import ../main { in_empty_folder }
import ./answers { refusal }
import ./books { with_small_book, write_rulings }

test "a moved mark belongs to the chapter where it lands, and catches a plant" with scenarios {
  with_small_book(() => {
    write_rulings("2,8,move,4,9\n")
    printed =
      run_command("ann bob --planted plants --chapters contents --ceiling 9 --rulings sheet")
    expect printed.stdout.contains("Marks: ann 1, bob 1\nFound: 1 error of at most 4")
    expect printed.stdout.contains("Marks: ann 2, bob 1\nFound: 0 errors of at most 9")
    expect printed.stdout.contains("Planted: 2, 2 caught\n")
  })
}

test "a ruling can cure a stray mark or an exceeded ceiling, or cause one" with scenarios {
  with_small_book(() => {
    write_file("cy", "page,line\n5,1\n")
    arguments = "ann cy --chapters contents --ceiling 0 --rulings sheet"
    write_rulings("5,1,stet,,\n3,3,move,2,8\n")
    expect run_command(arguments).exit_code == 1
    write_rulings("5,1,move,3,3\n")
    expect run_command(arguments)
      == refusal("Storm: the ceiling is 0, but the readers have already found 1")
    write_rulings("3,3,move,30,3\n")
    expect run_command(arguments)
      == refusal("ann: page 30 line 3 isn't in any chapter, and a ruling moves a mark there")
  })
}

test "a mark that's moved out of every chapter is refused at its new place" with scenarios {
  with_small_book(() => {
    write_file("chapters", "chapter,first_page,last_page\nOne,1,9\n")
    write_rulings("3,3,move,30,3\n")
    expect run_command("ann bob --chapters chapters --rulings sheet --ceiling 9")
      == refusal("ann: page 30 line 3 isn't in any chapter, and a ruling moves a mark there")
  })
}

test "the rulings are counted once, after the last chapter" with scenarios {
  expected = """
    == One (pages 1-5) ==
    Marks: ann.csv 2, bob.csv 2
    Found: 2 errors of at most 2, 2 by more than one reader

    Remaining  Chance  Or fewer
            0       1         1  ########################################

    == Two (pages 6-10) ==
    Marks: ann.csv 2, bob.csv 3
    Found: 3 errors of at most 6, 2 by more than one reader

    Remaining  Chance  Or fewer
            0     1/2       1/2  ####################
            1     1/4       3/4  ##########
            2    3/20      9/10  ######
            3    1/10         1  ####

    Rulings: 2 stet, 3 move, 0 keep, 0 undecided

    Standard: a chance of at least 95% that no errors remain.

    Chapter       Found  Expected left  Chance  Verdict
    One               2            0.0       1  passes
    Two               3            0.9     1/2  read again
    All chapters      5            0.9

    Read again: Two (pages 6-10)

    """
  in_empty_folder(() => {
    write_file("ann.csv", "page,line\n0,3\n1,2\n2,5\n2,6\n5,38\n7,7\n")
    write_file("bob.csv", "page,line\n1,2\n2,5\n3,9\n6,1\n7,7\n80,4\n")
    write_file("contents", "chapter,first_page,last_page,ceiling\nOne,1,5,2\nTwo,6,10,6\n")
    write_rulings("0,3,stet,,\n2,6,move,2,5\n3,9,stet,,\n5,38,move,6,1\n80,4,move,8,4\n")
    expect run_command("ann.csv bob.csv --chapters contents --rulings sheet --fractions")
      == CommandResult { exit_code: 1, stdout: expected }
  })
}

test "a mistake in the rulings names their file" with scenarios {
  with_small_book(() => {
    arguments = "ann bob --ceiling 9 --rulings sheet"
    expect run_command(arguments) == refusal("sheet: no such file or folder")
    write_rulings("1,5,move,2,8\n2,8,move,1,5\n")
    expect run_command(arguments) == refusal(
      "sheet: row 2: marks can't be moved to page 2 line 8, which is itself ruled stet or move"
    )
    expect run_command("{arguments} --rulings sheet")
      == refusal("--rulings was given twice (see --help)")
  })
}
