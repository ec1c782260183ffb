// The full report.
import server/scenarios { CommandResult, run_command, write_file }
import ../main { in_empty_folder }
import ./books { with_small_book }

test "the report gives the chance of each number remaining" with scenarios {
  // The likelihoods of 2, 3 and 4 errors are 1 / (4 * 6), 3 / (10 * 10) and 6 / (20 * 15), which
  // are as 25 to 18 to 12.
  expected = """
    == Whole book ==
    Marks: ann 3, bob 2
    Found: 2 errors of at most 4, 2 by more than one reader
    Planted: 2, 1 caught (missed: page 4 line 9)

    Remaining  Chance  Or fewer
            0  45.45%    45.45%  ##################
            1  32.72%    78.18%  #############
            2  21.81%   100.00%  ########

    Standard: a chance of at least 95% that no errors remain.

    Chapter     Found  Expected left  Chance  Verdict
    Whole book      2            0.8  45.45%  read again

    Read again: Whole book

    """
  with_small_book(() => {
    expect run_command("ann bob --planted plants --ceiling 4")
      == CommandResult { exit_code: 1, stdout: expected }
  })
}

test "each chapter is weighed by itself, and only those that fail are read again" with scenarios {
  // In Storm, Ann's one catch is the planted error with a chance of 1 / 2 or 1 / 3.
  expected = """
    == Harbor (pages 1-2) ==
    Marks: ann 2, bob 2
    Found: 2 errors of at most 4, 2 by more than one reader

    Remaining  Chance  Or fewer
            0  66.66%    66.66%  ##########################
            1  22.22%    88.88%  ########
            2  11.11%   100.00%  ####

    == Storm (pages 3-4) ==
    Marks: ann 1, bob 0
    Found: 0 errors of at most 1, 0 by more than one reader
    Planted: 2, 1 caught (missed: page 4 line 9)

    Remaining  Chance  Or fewer
            0  60.00%    60.00%  ########################
            1  40.00%   100.00%  ################

    Standard: a chance of at least 61% that no errors remain.

    Chapter       Found  Expected left  Chance  Verdict
    Harbor            2            0.4  66.66%  passes
    Storm             0            0.4  60.00%  read again
    All chapters      2            0.8

    Read again: Storm (pages 3-4)

    """
  with_small_book(() => {
    arguments = "ann bob --planted plants --chapters contents --ceiling 1 --confidence"
    expect run_command("{arguments} 61%") == CommandResult { exit_code: 1, stdout: expected }
    expect run_command("{arguments} 67%").stdout
      .ends_with("Read again: Harbor (pages 1-2); Storm (pages 3-4)\n")
    passed = run_command("{arguments} 60%")
    expect passed.exit_code == 0 and passed.stdout.ends_with("No further pass is needed.\n")
  })
}

test "unlikely numbers share a row, unless all are asked for" with scenarios {
  in_empty_folder(() => {
    marks = "page,line\n" + List.filled_by(20, line => "1,{line}\n").join("")
    write_file("cy", marks)
    write_file("dee", marks)

    // The chance of 4 or more is 0.011%, and that of 5 or more is 0.002%.
    expect run_command("cy dee --ceiling 30").stdout.contains("     5-10  <0.01%   100.00%\n")
    expect run_command("cy dee --ceiling 30 --all").stdout
      .contains("        9  <0.01%    99.99%\n       10  <0.01%   100.00%\n")
  })
}

// Rows that mark the first `lines` lines of a page.
fn top_of_page(page: Int, lines: Size) -> Text {
  List.filled_by(lines, at => "{page},{at + 1}\n").join("")
}

test "with no overlap the odds lean on the ceiling, and the lowest numbers share a row"
    with scenarios {
  expected = """
    == Calm (pages 1-9) ==
    Marks: ann.csv 20, bob.csv 20
    Found: 19 errors of at most 30, 19 by more than one reader
    Planted: 4, 1 caught (missed: page 2 line 9, page 2 line 10, page 9 line 4)

    Remaining  Chance  Or fewer
            0  51.58%    51.58%  ####################
            1  28.65%    80.24%  ###########
            2  12.03%    92.28%  ####
            3   4.70%    96.98%  #
            4   1.81%    98.79%
            5   0.71%    99.50%
            6   0.28%    99.79%
            7   0.11%    99.91%
            8   0.05%    99.96%
            9   0.02%    99.98%
           10  <0.01%    99.99%
           11  <0.01%   100.00%

    == Gale (pages 10-19) ==
    Marks: ann.csv 20, bob.csv 20
    Found: 40 errors of at most 54, 0 by more than one reader

    Remaining  Chance  Or fewer
          0-2  <0.01%    <0.01%
            3   0.01%     0.02%
            4   0.05%     0.07%
            5   0.14%     0.22%
            6   0.36%     0.58%
            7   0.79%     1.38%
            8   1.63%     3.01%
            9   3.11%     6.12%  #
           10   5.60%    11.72%  ##
           11   9.59%    21.31%  ###
           12  15.74%    37.06%  ######
           13  24.88%    61.94%  #########
           14  38.05%   100.00%  ###############

    Standard: a chance of at least 95% that at most 2 errors remain.

    Chapter       Found  Expected left  Chance  Verdict
    Calm             19            0.8  92.28%  read again
    Gale             40           12.6  <0.01%  read again
    All chapters     59           13.4

    Read again: Calm (pages 1-9); Gale (pages 10-19)

    """
  in_empty_folder(() => {
    write_file("ann.csv", "page,line\n" + top_of_page(1, 20) + top_of_page(11, 20))
    write_file("bob.csv", "page,line\n" + top_of_page(1, 20) + top_of_page(12, 20))
    write_file("planted.csv", "page,line\n1,20\n2,9\n2,10\n9,4\n")
    write_file("chapters.csv", "chapter,first_page,last_page,ceiling\nCalm,1,9,30\nGale,10,19,\n")
    book = "ann.csv bob.csv --planted planted.csv --chapters chapters.csv"
    expect run_command("{book} --ceiling 54 --allow 2")
      == CommandResult { exit_code: 1, stdout: expected }
  })
}

test "each file of a book may have its own separator and layout" with scenarios {
  expected = """
    == One, at sea (pages 1-9) ==
    Marks: ann.tsv 8, bob.txt 7, cy.csv 7
    Found: 8 errors of at most 14, 8 by more than one reader

    Remaining  Chance  Or fewer
            0  94.82%    94.82%  #####################################
            1   4.68%    99.51%  #
            2   0.42%    99.93%
            3   0.05%    99.98%
            4  <0.01%    99.99%
            5  <0.01%    99.99%
            6  <0.01%   100.00%

    Standard: a chance of at least 95% that no errors remain.

    Chapter      Found  Expected left  Chance  Verdict
    One, at sea      8            0.1  94.82%  read again

    Read again: One, at sea (pages 1-9)

    """
  in_empty_folder(() => {
    anns_rows = List.filled_by(8, at => "{at + 1}\ta, b\t003\r\n").join("")
    write_file("ann.tsv", "\u{feff}Line\tNote\tPAGE\r\n{anns_rows}\t\t\r\n1\tagain\t3\r\n")
    write_file("bob.txt", "page,line\n{top_of_page(3, 7)}".replace(",", " | "))
    write_file("cy.csv", "page,line\n3,2\n3,3\n3,4\n3,5\n3,6\n3,7\n3,8\n")
    write_file("chapters.txt", "chapter\t|\tfirst page\t|\tlast page\nOne, at sea\t|\t1\t|\t9\n")
    expect run_command("ann.tsv bob.txt cy.csv --chapters chapters.txt --ceiling 14 --all")
      == CommandResult { exit_code: 1, stdout: expected }
  })
}

test "the chances can be shown as exact fractions" with scenarios {
  table_text = """
    Remaining  Chance  Or fewer
            0    5/11      5/11  ##################
            1   18/55     43/55  #############
            2   12/55         1  ########

    """
  with_small_book(() => {
    printed = run_command("ann bob --planted plants --ceiling 4 --allow 1 --fractions").stdout
    expect printed.contains(table_text) and printed.contains("43/55  read again")
  })
}

test "an undivided book has every page that a file can name" with scenarios {
  in_empty_folder(() => {
    write_file("cy", "page,line\n0,0\n{1 << 56},1\n")
    expect run_command("cy --ceiling 9").stdout.contains("Found: 2 errors")
  })
}

test "a title can't send codes to the terminal" with scenarios {
  with_small_book(() => {
    write_file("odd", "chapter,first_page,last_page\n\u{1b}[2J,1,9\n")
    result = run_command("ann bob --chapters odd --ceiling 9")
    expect result.exit_code == 1 and not result.stdout.contains("\u{1b}")
  })
}

test "a file's name, or a cell that a refusal quotes, can't send codes to the terminal"
    with scenarios {
  with_small_book(() => {
    write_file("\u{1b}[2J", "page,line\n")
    named = run_command("ann \u{1b}[2J --ceiling 9")
    expect named.exit_code == 1 and not named.stdout.contains("\u{1b}")

    write_file("odd", "page,line\n\u{1b}[2J,1\n")
    refused = run_command("odd --ceiling 9")
    expect refused.exit_code == 2 and not refused.stderr.contains("\u{1b}")
  })
}
