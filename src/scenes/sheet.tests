// The sheet that --queries prints, and giving it back.
import server/scenarios { CommandResult, run_command, write_file }
import ../main { in_empty_folder }
import ./answers { sheet_heading, sheet_of }
import ./books { with_small_book, write_rulings }

// Ann and Bob each have marks that aren't errors, and Bob counts some lines differently.
fn write_doubtful_marks() {
  write_file("ann.csv", "page,line\n1,4\n2,9\n3,12\n4,10\n5,1\n6,20\n7,15\n8,7\n9,2\n10,3\n")
  write_file("bob.csv", "page,line\n1,4\n2,9\n2,30\n3,12\n4,11\n5,1\n6,20\n8,7\n9,4\n10,3\n11,6\n")
  write_file("planted.csv", "page,line\n6,20\n9,2\n")
}

const doubtful_files = "ann.csv bob.csv --planted planted.csv"
const doubtful_report = "{doubtful_files} --ceiling 20 --allow 1 --confidence 90%"

const doubtful_rows = """
  2,30,,,,bob.csv
  4,10,,4,11,ann.csv
  4,11,,4,10,bob.csv
  7,15,,,,ann.csv
  9,4,,9,2,bob.csv
  11,6,,,,bob.csv

  """

test "the sheet lists the doubtful marks, with their likely places" with scenarios {
  in_empty_folder(() => {
    write_doubtful_marks()
    expect run_command("{doubtful_files} --queries") == sheet_of(doubtful_rows)
  })
}

test "a sheet that's given back unedited adds only its own line to the report" with scenarios {
  expected = """
    == Whole book ==
    Marks: ann.csv 10, bob.csv 11
    Found: 12 errors of at most 20, 6 by more than one reader
    Planted: 2, 2 caught

    Remaining  Chance  Or fewer
            0  19.77%    19.77%  #######
            1  22.84%    42.62%  #########
            2  18.74%    61.36%  #######
            3  13.61%    74.98%  #####
            4   9.41%    84.39%  ###
            5   6.38%    90.78%  ##
            6   4.30%    95.09%  #
            7   2.91%    98.01%  #
            8   1.98%   100.00%

    Rulings: 0 stet, 0 move, 0 keep, 6 undecided

    Standard: a chance of at least 90% that at most 1 error remains.

    Chapter     Found  Expected left  Chance  Verdict
    Whole book     12            2.3  42.62%  read again

    Read again: Whole book

    """
  in_empty_folder(() => {
    write_doubtful_marks()
    write_file("sheet.csv", sheet_heading + doubtful_rows)
    expect run_command("{doubtful_report} --rulings sheet.csv")
      == CommandResult { exit_code: 1, stdout: expected }
    expect run_command(doubtful_report).stdout
      == expected.replace("Rulings: 0 stet, 0 move, 0 keep, 6 undecided\n\n", "")
  })
}

test "a sound book passes once its doubtful marks are ruled on" with scenarios {
  filled_in = """
    2,30,stet,,,bob.csv
    4,10,,4,11,ann.csv
    4,11,Move,4,10,bob.csv
    7,15,STET,,,ann.csv
    9,4,move,9,2,bob.csv
    11,6,keep,,,bob.csv

    """
  expected = """
    == Whole book ==
    Marks: ann.csv 9, bob.csv 10
    Found: 8 errors of at most 20, 7 by more than one reader
    Planted: 2, 2 caught

    Remaining  Chance  Or fewer
            0  83.91%    83.91%  #################################
            1  12.48%    96.39%  ####
            2   2.60%    98.99%  #
            3   0.67%    99.67%
            4   0.20%    99.87%
            5   0.07%    99.95%
            6   0.02%    99.97%
            7   0.01%    99.99%
         8-12  <0.01%   100.00%

    Rulings: 2 stet, 2 move, 1 keep, 0 undecided

    Standard: a chance of at least 90% that at most 1 error remains.

    Chapter     Found  Expected left  Chance  Verdict
    Whole book      8            0.2  96.39%  passes

    No further pass is needed.

    """
  in_empty_folder(() => {
    write_doubtful_marks()
    write_file("sheet.csv", sheet_heading + filled_in)
    expect run_command("{doubtful_report} --rulings sheet.csv")
      == CommandResult { exit_code: 0, stdout: expected }
  })
}

test "rulings carry over to the next sheet when a reader joins" with scenarios {
  expected = """
    1,5,stet,,,ann.csv + bob.csv
    2,9,move,2,8,bob.csv
    2,10,,2,8,"Day, Cy.csv"
    3,4,,,,ann.csv
    7,1,keep,,,ann.csv
    7,4,,,,"Day, Cy.csv"
    8,1,,,,"Day, Cy.csv"
    70,2,move,9,2,bob.csv
    1200,6,,1200,4,"Day, Cy.csv"

    """
  in_empty_folder(() => {
    write_file("ann.csv", "page,line\n1,5\n2,8\n3,3\n3,4\n1200,4\n1200,8\n7,1\n")
    write_file("bob.csv", "page,line\n1,5\n2,9\n1200,4\n1200,8\n70,2\n")
    write_file("Day, Cy.csv", "page,line\n2,10\n3,3\n1200,6\n7,4\n8,1\n")
    write_file(
      "old.csv",
      "ruling;page;line;to page;to line\nmove;70;2;9;2\nSTET;1;5;1;6\nmove;2;9;2;8\n"
        + "keep;7;1;;\n;99;99;;\n",
    )
    expect run_command("ann.csv bob.csv 'Day, Cy.csv' --queries --rulings old.csv --ceiling 1")
      == sheet_of(expected)
  })
}

test "a sheet can be read back, whatever its readers are called" with scenarios {
  (name, cell) = each(
    ("a;b|c", "ann + a;b|c"),
    ("a,b", "\"ann + a,b\""),
    ("\"cy\"", "\"ann + \"\"cy\"\"\""),
    ("a\n1\t\u{1b}", "ann + a\u{fffd}1\u{fffd}\u{fffd}"),
  )
  with_small_book(() => {
    write_file(name, "page,line\n1,5\n2,8\n3,3\n")
    write_rulings("3,3,keep,,\n")
    arguments = "ann '{name}' --queries --rulings sheet"
    printed = run_command(arguments)
    expect printed == sheet_of("3,3,keep,,,{cell}\n")
    write_file("sheet", printed.stdout)
    expect run_command(arguments) == printed
  })
}

test "a sheet needs no ceiling, reads no chapters and gives no warnings" with scenarios {
  others =
    each("", " --chapters missing", " --ceiling 0 --allow 3 --confidence 1% --all --fractions")
  with_small_book(() => {
    write_file("cy", "page,line\n1,5\n2,8\n")
    expect run_command("bob cy --queries{others}") == sheet_of("")
  })
}

test "a sheet is refused for the same mistakes as a report" with scenarios {
  mistake =
    each("--ceiling 100001", "--confidence 0.95", "./ann", "dee", "sheet", "--rulings sheet")
  with_small_book(() => {
    write_rulings("3,3,stet,,\n")
    arguments = "ann bob --planted plants --chapters whole {mistake}"
    write_file("whole", "chapter,first_page,last_page,ceiling\nAll,1,9,9\n")
    refused = run_command(arguments)
    expect refused.exit_code == 2 and refused.stdout == ""
    expect run_command("{arguments} --queries") == refused
  })
}
