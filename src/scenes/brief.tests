// The report with --brief.
import server/scenarios { CommandResult, run_command, write_file }
import ../main { in_empty_folder }
import ./answers { sheet_of }
import ./books { with_example_book, with_small_book, write_rulings }

test "with no planted error missed, a brief report is the end of the full one" with scenarios {
  expected = """
    Standard: a chance of at least 95% that no errors remain.

    Chapter     Found  Expected left  Chance  Verdict
    Whole book      3            1.0   10/29  read again

    Read again: Whole book

    """
  in_empty_folder(() => {
    write_file("ann", "page,line\n1,1\n2,2\n")
    write_file("bob", "page,line\n1,1\n3,3\n")
    expect run_command("ann bob --ceiling 5 --brief --fractions")
      == CommandResult { exit_code: 1, stdout: expected }
    expect run_command("ann bob --ceiling 5 --fractions").stdout.ends_with("\n\n{expected}")
  })
}

test "a brief report gives its chances in whole percents" with scenarios {
  expected = """
    Planted and missed: page 23 line 28

    Standard: a chance of at least 90% that at most 1 error remains.

    Chapter       Found  Expected left  Chance  Verdict
    The Harbor       10            0.2     97%  passes
    The Storm        10            4.0     21%  read again
    All chapters     20            4.2

    Read again: The Storm (pages 15-30)

    """
  with_example_book(() => {
    book = "ann.csv bob.csv --planted planted.csv --chapters chapters.csv"
    expect run_command("{book} --allow 1 --confidence 90% --brief")
      == CommandResult { exit_code: 1, stdout: expected }
  })
}

test "a brief report rounds neither the standard nor the chance that decides" with scenarios {
  expected = """
    Standard: a chance of at least 97.25% that at most 1 error remains.

    Chapter     Found  Expected left  Chance  Verdict
    Whole book     10            0.2     97%  passes

    No further pass is needed.

    """
  in_empty_folder(() => {
    agreed = "page,line\n1,11\n2,3\n2,15\n2,21\n3,16\n5,28\n7,11\n7,14\n8,22\n9,26\n12,18\n"
    write_file("ann", "{agreed}4,25\n")
    write_file("bob", agreed)
    write_file("plants", "page,line\n2,15\n7,11\n")
    book = "ann bob --planted plants --ceiling 30"
    expect run_command("{book} --allow 1 --confidence 97.25% --brief{each("", " --all")}")
      == CommandResult { exit_code: 0, stdout: expected }
  })
}

test "a brief report doesn't show a chapter that just misses the standard as meeting it"
    with scenarios {
  // With no marks, each total is as likely as the next, so the chances are 249 / 250 and 35 / 37.
  (options, row_end) = each(
    ("--ceiling 249 --allow 248 --confidence 100%", " 99%  read again\n"),
    ("--ceiling 36 --allow 34 --confidence 95%", " 94%  read again\n"),
  )
  in_empty_folder(() => {
    write_file("idle", "page,line\n")
    result = run_command("idle {options} --brief")
    expect result.exit_code == 1 and result.stdout.contains(row_end)
  })
}

test "two chapters that both read 99% each get the verdict of their exact chance" with scenarios {
  expected = """
    Standard: a chance of at least 99.6% that at most 248 errors remain.

    Chapter       Found  Expected left  Chance  Verdict
    One               0          124.0    100%  passes
    Two               0          124.5     99%  passes
    Three             0          125.0     99%  read again
    All chapters      0          373.5

    Read again: Three (pages 20-29)

    """
  in_empty_folder(() => {
    write_file("idle.csv", "page,line\n")
    write_file(
      "chapters.csv",
      "chapter,first_page,last_page,ceiling\nOne,1,9,248\nTwo,10,19,249\nThree,20,29,250\n",
    )
    expect run_command("idle.csv --chapters chapters.csv --allow 248 --confidence 99.6% --brief")
      == CommandResult { exit_code: 1, stdout: expected }
  })
}

test "a brief report has every chapter in order, however low its chance" with scenarios {
  expected = """
    Standard: a chance of at least 95% that no errors remain.

    Chapter       Found  Expected left  Chance  Verdict
    Three             1            1.5     25%  read again
    One               1            0.0    100%  passes
    Two               2           30.0     <1%  read again
    Four              0           49.5      1%  read again
    All chapters      4           81.0

    Read again: Three (pages 9-12); Two (pages 5-8); Four (pages 13-14)

    """
  in_empty_folder(() => {
    write_file("ann", "page,line\n1,1\n5,1\n9,1\n")
    write_file("bob", "page,line\n1,1\n5,2\n")
    write_file(
      "contents",
      "chapter,first_page,last_page,ceiling\nThree,9,12,4\nOne,1,4,1\nTwo,5,8,60\nFour,13,14,99\n",
    )
    expect run_command("ann bob --chapters contents --brief")
      == CommandResult { exit_code: 1, stdout: expected }
  })
}

test "a brief report with rulings begins by counting them" with scenarios {
  expected = """
    Rulings: 1 stet, 1 move, 0 keep, 1 undecided

    Standard: a chance of at least 75% that at most 1 error remains.

    Chapter     Found  Expected left  Chance  Verdict
    Whole book      5            0.6     84%  passes

    No further pass is needed.

    """
  in_empty_folder(() => {
    write_file("ann", "page,line\n1,1\n2,2\n3,3\n4,10\n6,6\n")
    write_file("bob", "page,line\n1,1\n2,2\n2,30\n3,3\n4,11\n")
    write_rulings("4,11,move,4,10\n2,30,stet,,\n")
    expect run_command("ann bob --ceiling 9 --rulings sheet --allow 1 --confidence 75% --brief")
      == CommandResult { exit_code: 0, stdout: expected }
  })
}

test "a brief report lists a planted error that's still in the book" with scenarios {
  expected = """
    Planted and missed: page 23 line 28

    Standard: a chance of at least 90% that at most 4 errors remain.

    Chapter     Found  Expected left  Chance  Verdict
    Whole book     20            1.7     92%  passes

    No further pass is needed.

    """
  with_example_book(() => {
    book = "ann.csv bob.csv --planted planted.csv --ceiling 50"
    expect run_command("{book} --allow 4 --confidence 90% --brief")
      == CommandResult { exit_code: 0, stdout: expected }
  })
}

test "a brief report lists missed plants after the rulings, in the book's order" with scenarios {
  expected = """
    Rulings: 1 stet, 1 move, 0 keep, 5 undecided

    Planted and missed: page 9 line 30, page 10 line 3, page 10 line 12, page 29 line 2

    Standard: a chance of at least 90% that at most 1 error remains.

    Chapter       Found  Expected left  Chance  Verdict
    The Storm         8            3.1     34%  read again
    The Harbor       10            1.6     60%  read again
    All chapters     18            4.6

    Read again: The Storm (pages 15-30); The Harbor (pages 1-14)

    """
  with_example_book(() => {
    write_file("plants", "page,line\n2,15\n7,11\n20,17\n23,28\n29,2\n10,12\n10,3\n9,30\n")
    write_file(
      "contents",
      "chapter,first\u{a0}page,last_page,ceiling\nThe Storm,15,30,20\nThe Harbor,1,14,30\n",
    )
    write_rulings("23,23,move,23,28\n16,29,stet,,\n")
    book = "ann.csv bob.csv --planted plants --chapters contents --rulings sheet"
    expect run_command("{book} --allow 1 --confidence 90% --brief")
      == CommandResult { exit_code: 1, stdout: expected }
  })
}

test "a brief report is refused for the same mistakes as a full one" with scenarios {
  mistake = each(
    "--ceiling 2",
    "--ceiling 100001",
    "--chapters contents",
    "--ceiling 9 dee",
    "--ceiling 9 --rulings sheet",
  )
  with_small_book(() => {
    write_rulings("4,4,stet,,\n")
    refused = run_command("ann bob {mistake}")
    expect refused.exit_code == 2 and refused.stdout == ""
    expect run_command("ann bob {mistake} --brief") == refused
  })
}

test "--brief has no effect on a sheet" with scenarios {
  in_empty_folder(() => {
    write_file("ann.csv", "page,line\n1,1\n2,2\n3,3\n4,10\n")
    write_file("bob.csv", "page,line\n1,1\n2,2\n3,3\n4,11\n")
    expect run_command("ann.csv bob.csv --brief --queries")
      == sheet_of("4,10,,4,11,ann.csv\n4,11,,4,10,bob.csv\n")
  })
}
