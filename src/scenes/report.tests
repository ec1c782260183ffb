// The full report.
import server/scenarios { CommandResult, run_command, write_file }
import ../main { in_empty_folder }
import ./books { with_small_book }

test "the report gives the chance of each number remaining" with scenarios {
  // The likelihoods of 2, 3 and 4 errors are 1 / (4 * 6), 3 / (10 * 10) and 6 / (20 * 15), which
  // are as 25 to 18 to 12.
  expected = """
    == Whole book ==
    Marks: ann 3, bob 2
    Found: 2 errors of at most 4, 2 by more than one reader
    Planted: 2, 1 caught (missed: page 4 line 9)

    Remaining  Chance  Or fewer
            0  45.45%    45.45%  ##################
            1  32.72%    78.18%  #############
            2  21.81%   100.00%  ########

    Standard: a chance of at least 95% that no errors remain.

    Chapter     Found  Expected left  Chance  Verdict
    Whole book      2            0.8  45.45%  read again

    Read again: Whole book

    """
  with_small_book(() => {
    expect run_command("ann bob --planted plants --ceiling 4")
      == CommandResult { exit_code: 1, stdout: expected }
  })
}

test "each chapter is weighed by itself, and only those that fail are read again" with scenarios {
  // In Storm, Ann's one catch is the planted error with a chance of 1 / 2 or 1 / 3.
  expected = """
    == Harbor (pages 1-2) ==
    Marks: ann 2, bob 2
    Found: 2 errors of at most 4, 2 by more than one reader

    Remaining  Chance  Or fewer
            0  66.66%    66.66%  ##########################
            1  22.22%    88.88%  ########
            2  11.11%   100.00%  ####

    == Storm (pages 3-4) ==
    Marks: ann 1, bob 0
    Found: 0 errors of at most 1, 0 by more than one reader
    Planted: 2, 1 caught (missed: page 4 line 9)

    Remaining  Chance  Or fewer
            0  60.00%    60.00%  ########################
            1  40.00%   100.00%  ################

    Standard: a chance of at least 61% that no errors remain.

    Chapter       Found  Expected left  Chance  Verdict
    Harbor            2            0.4  66.66%  passes
    Storm             0            0.4  60.00%  read again
    All chapters      2            0.8

    Read again: Storm (pages 3-4)

    """
  with_small_book(() => {
    arguments = "ann bob --planted plants --chapters contents --ceiling 1 --confidence"
    expect run_command("{arguments} 61%") == CommandResult { exit_code: 1, stdout: expected }
    expect run_command("{arguments} 67%").stdout
      .ends_with("Read again: Harbor (pages 1-2); Storm (pages 3-4)\n")
    passed = run_command("{arguments} 60%")
    expect passed.exit_code == 0 and passed.stdout.ends_with("No further pass is needed.\n")
  })
}

test "unlikely numbers share a row, unless all are asked for" with scenarios {
  in_empty_folder(() => {
    marks = "page,line\n" + List.filled_by(20, line => "1,{line}\n").join("")
    write_file("cy", marks)
    write_file("dee", marks)

    // The chance of 4 or more is 0.011%, and that of 5 or more is 0.002%.
    expect run_command("cy dee --ceiling 30").stdout.contains("     5-10  <0.01%   100.00%\n")
    expect run_command("cy dee --ceiling 30 --all").stdout
      .contains("        9  <0.01%    99.99%\n       10  <0.01%   100.00%\n")
  })
}

test "the chances can be shown as exact fractions" with scenarios {
  table_text = """
    Remaining  Chance  Or fewer
            0    5/11      5/11  ##################
            1   18/55     43/55  #############
            2   12/55         1  ########

    """
  with_small_book(() => {
    printed = run_command("ann bob --planted plants --ceiling 4 --allow 1 --fractions").stdout
    expect printed.contains(table_text) and printed.contains("43/55  read again")
  })
}

test "an undivided book has every page that a file can name" with scenarios {
  in_empty_folder(() => {
    write_file("cy", "page,line\n0,0\n{1 << 56},1\n")
    expect run_command("cy --ceiling 9").stdout.contains("Found: 2 errors")
  })
}

test "a title can't send codes to the terminal" with scenarios {
  with_small_book(() => {
    write_file("odd", "chapter,first_page,last_page\n\u{1b}[2J,1,9\n")
    result = run_command("ann bob --chapters odd --ceiling 9")
    expect result.exit_code == 1 and not result.stdout.contains("\u{1b}")
  })
}

test "a file's name, or a cell that a refusal quotes, can't send codes to the terminal"
    with scenarios {
  with_small_book(() => {
    write_file("\u{1b}[2J", "page,line\n")
    named = run_command("ann \u{1b}[2J --ceiling 9")
    expect named.exit_code == 1 and not named.stdout.contains("\u{1b}")

    write_file("odd", "page,line\n\u{1b}[2J,1\n")
    refused = run_command("odd --ceiling 9")
    expect refused.exit_code == 2 and not refused.stderr.contains("\u{1b}")
  })
}
