// The warnings about a copy of a reader's file, and about a ceiling column that may be misspelled.
import random
import server/scenarios { CommandResult, run_command, start_command, write_file }
import ../main { in_empty_folder }
import ./answers { refusal, same_marks, sheet_of }
import ./books { with_example_book, with_small_book, write_rulings }

test "a reader with another's marks is weighed as usual, with a warning" with scenarios {
  expected = """
    == Whole book ==
    Marks: bob 3, ann 5, copy 3
    Found: 5 errors of at most 10, 3 by more than one reader

    Remaining  Chance  Or fewer
            0  72.22%    72.22%  ############################
            1  18.05%    90.27%  #######
            2   5.89%    96.17%  ##
            3   2.30%    98.47%
            4   1.02%    99.49%
            5   0.50%   100.00%

    Standard: a chance of at least 80% that at most 1 error remains.

    Chapter     Found  Expected left  Chance  Verdict
    Whole book      5            0.4  90.27%  passes

    No further pass is needed.

    """
  in_empty_folder(() => {
    write_file("bob", "page,line\n1,1\n2,5\n5,9\n")
    write_file("ann", "page,line\n1,1\n2,5\n3,7\n4,2\n5,9\n")
    write_file("copy", "line;page;note\n9;5;comma\n1;1;teh\n5;2;\n1;1;again\n")
    expect run_command("bob ann copy --ceiling 10 --allow 1 --confidence 80%")
      == CommandResult { exit_code: 0, stdout: expected, stderr: same_marks("copy", "bob") }
  })
}

test "each copy gets one warning, which names the first reader with those marks" with scenarios {
  with_small_book(() => {
    for name in ["cy", "\u{1b}[1m"] { write_file(name, "page,line\n1,5\n2,8\n") }
    for name in ["idle", "absent"] { write_file(name, "page,line\n") }

    // Ann agrees with the others in Harbor, but not in the whole book.
    result = run_command("idle ann bob cy absent \u{1b}[1m --chapters contents --ceiling 9")
    expect result.exit_code == 1
    expect result.stderr == same_marks("cy", "bob") + same_marks("\u{fffd}[1m", "bob")
  })
}

test "a copy gets no warning after a refusal, but does if the report is cut short" with scenarios {
  with_small_book(() => {
    write_file("cy", "page,line\n1,5\n2,8\n")
    expect run_command("bob cy --ceiling 1")
      == refusal("Whole book: the ceiling is 1, but the readers have already found 2")

    process = start_command("bob cy --ceiling 9")
    process.close_output()
    expect process.wait_for_exit(1m) == 3
    expect process.stderr().ends_with(same_marks("cy", "bob"))
  })
}

test "the warning about copies goes by the files as given" with scenarios {
  with_small_book(() => {
    write_file("cy", "page,line\n1,5\n2,8\n")
    write_rulings("1,5,stet,,\n2,8,stet,,\n")
    expect run_command("bob cy --ceiling 9 --rulings sheet").stderr == same_marks("cy", "bob")
    write_rulings("3,3,stet,,\n")
    expect run_command("ann bob --ceiling 9 --rulings sheet").stderr == ""
  })
}

test "a brief report still warns of a copy" with scenarios {
  expected = """
    Standard: a chance of at least 75% that no errors remain.

    Chapter     Found  Expected left  Chance  Verdict
    Whole book      3            0.2     80%  passes

    No further pass is needed.

    """
  in_empty_folder(() => {
    for name in ["ann", "bob"] { write_file(name, "page,line\n1,1\n2,2\n3,3\n") }
    expect run_command("ann bob --ceiling 4 --confidence 75% --brief")
      == CommandResult { exit_code: 0, stdout: expected, stderr: same_marks("bob", "ann") }
  })
}

fn no_ceiling_column(file: Str) -> Text {
  "typos: warning: {file} has no ceiling column, so --ceiling is used for every chapter\n"
}

const misspelled_ceiling = "chapter,first_page,last_page,celing\nA,1,30,90\n"

const one_chapter = "ann.csv bob.csv --chapters one.csv --ceiling 24 --confidence 50%"

test "a misspelled ceiling gets a warning" with scenarios {
  expected = """
    Standard: a chance of at least 50% that no errors remain.

    Chapter  Found  Expected left  Chance  Verdict
    A           23            0.5     54%  passes

    No further pass is needed.

    """
  with_example_book(() => {
    write_file("one.csv", misspelled_ceiling)
    expect run_command("{one_chapter} --brief")
      == CommandResult { exit_code: 0, stdout: expected, stderr: no_ceiling_column("one.csv") }
  })
}

test "a ceiling under a pasted heading is used, with no warning" with scenarios {
  heading = each("ceiling\u{a0}", "ceiling\u{200b}", "\u{200b}ceiling\u{a0}")
  expected = """
    Standard: a chance of at least 50% that no errors remain.

    Chapter  Found  Expected left  Chance  Verdict
    A           23            1.4     34%  read again

    Read again: A (pages 1-30)

    """
  with_example_book(() => {
    write_file("one.csv", "chapter,first_page,last_page,{heading}\nA,1,30,90\n")
    expect run_command("{one_chapter} --brief") == CommandResult { exit_code: 1, stdout: expected }
  })
}

test "the warning of no ceiling column comes whenever a copy's would, and after it" with scenarios {
  with_small_book(() => {
    write_file("cy", "page,line\n1,5\n2,8\n")
    write_file("\u{1b}[1m", misspelled_ceiling)
    book = "bob cy --chapters ./\u{1b}[1m"
    both = same_marks("cy", "bob") + no_ceiling_column("./\u{fffd}[1m")
    expect run_command("{book} --ceiling 9").stderr == both
    expect run_command("{book} --ceiling 9 --queries") == sheet_of("")
    expect run_command("{book} --ceiling 1")
      == refusal("A: the ceiling is 1, but the readers have already found 2")

    process = start_command("{book} --ceiling 9")
    process.close_output()
    expect process.wait_for_exit(1m) == 3
    expect process.stderr().ends_with(both)
  })
}

// A column that a list of chapters may have, beside the three that it needs.
table Extra     | heading: Str       | value: Str | is_unread: Bool {
  ceiling       | " Ceiling\u{a0}"   | "4"        | false
  empty_ceiling | "ceiling"          | ""         | false
  misspelled    | "celing"           | "4"        | true
  note          | "\"set by, when\"" | ""         | true
  unnamed       | ""                 | ""         | false
  blank         | "\u{a0} \u{200b}"  | "4"        | false
}

type Extras = List<Extra> where it.size <= 3

test "no named column is passed over in silence for lack of a ceiling column" (
  extras: Extras,
  seed: u64,
  is_brief: Bool,
) with scenarios {
  var columns: List<(Str, Str)> = [("Chapter", "A"), ("first page", "1"), ("last_page", "9")]
  for extra in extras { columns.push((extra.heading, extra.value)) }
  var rng = random.new(seed)
  rng.shuffle(edit columns)
  between = [",", ";", "\t", "|"][rng.below(4)]
  rows = [columns.map(column => column.0), columns.map(column => column.1)]
  ceilings = extras.count(extra => extra is :ceiling | :empty_ceiling)
  arguments = "ann bob --chapters chapters --ceiling 9 --confidence 50%"
    + if is_brief { " --brief" } else { "" }
  with_small_book(() => {
    write_file("chapters", rows.map(row => row.join(between)).join("\n"))
    result = run_command(arguments)
    if ceilings > 1 {
      expect result == refusal("chapters: line 1 of the file: two columns have the same name")
      return
    }

    // Apart from the warning, it's the same as if the file had just the columns that are read.
    own = if extras.has(:ceiling) { "4" } else { "" }
    write_file("chapters", "chapter,first_page,last_page,ceiling\nA,1,9,{own}\n")
    is_doubtful = ceilings == 0 and extras.any(extra => extra.is_unread)
    stderr = if is_doubtful { no_ceiling_column("chapters") } else { "" }
    expect result.exit_code <= 1 and result == CommandResult { ..run_command(arguments), stderr }
  })
}
