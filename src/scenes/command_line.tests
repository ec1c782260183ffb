// The options, and the names of files on the command line.
import random
import server/scenarios { CommandResult, run_command, write_file }
import ./answers { refusal }
import ./books { with_example_book, with_small_book }

test "the marks and the ceiling are needed" with scenarios {
  arguments = each("--ceiling 9", "ann bob", "ann bob --ceiling=-1")
  with_small_book(() => {
    result = run_command(arguments)
    expect result.exit_code == 2 and result.stdout == ""
  })
}

test "a confidence needs its percent sign, so that 0.95 isn't taken for 0.95%" with scenarios {
  with_small_book(() => {
    result = run_command("ann bob --ceiling 9 --confidence 0.95")
    expect result.exit_code == 2 and result.stderr.contains("such as 95%")
  })
}

test "a ceiling above 100,000 is refused with the limit, even if it isn't needed" with scenarios {
  ceiling = each("100001", "6000000", "9000000000000000000", "99999999999999999999999")
  with_small_book(() => {
    harbor = "chapter,first_page,last_page,ceiling\nThe Harbor,1,9,10\n"
    write_file("chapters", harbor)
    expect run_command("ann bob --chapters chapters --ceiling 100000").exit_code == 1

    too_high = refusal("--ceiling must be 0 to 100000 (see --help)")
    expect run_command("ann bob --ceiling {ceiling}") == too_high
    expect run_command("ann bob --chapters chapters --ceiling {ceiling}") == too_high

    write_file("chapters", "{harbor}The Storm,10,19,{ceiling}\n")
    expect run_command("ann bob --chapters chapters")
      == refusal("chapters: row 3: ceiling must be 0 to 100000")
  })
}

test "an option that's given twice is refused, so that neither value is dropped" with scenarios {
  (option, first, second) = each(
    ("--planted", "plants", "more"),
    ("--chapters", "contents", "whole"),
    ("--ceiling", "9", "4"),
    ("--allow", "0", "5"),
    ("--confidence", "99%", "1%"),
  )
  ceiling = if option == "--ceiling" { "" } else { " --ceiling 9" }
  with_small_book(() => {
    write_file("more", "page,line\n4,1\n")
    write_file("whole", "chapter,first_page,last_page\nAll,1,9\n")
    expect run_command("ann bob{ceiling} {option} {first} {option} {second}")
      == refusal("{option} was given twice (see --help)")
  })
}

test "one file can't stand for two readers, or for a reader and the planted errors" with scenarios {
  with_small_book(() => {
    expect run_command("ann bob ./ann --ceiling 9") == refusal("ann and ./ann are the same file")
    expect run_command("ann bob --planted bob --ceiling 9")
      == refusal("bob and bob are the same file")
    expect run_command("ann bob --planted ./ann --ceiling 9")
      == refusal("ann and ./ann are the same file")
  })
}

// Splits the example book's planted errors between two files.
fn write_split_plants() {
  write_file("plant1.csv", "page,line\n2,15\n7,11\n")
  write_file("plant2.csv", "page,line\n20,17\n23,28\n")
}

fn after_planted(file: Str) -> CommandResult {
  refusal(
    "{file} comes straight after the planted file, but planted errors have to be in one file. "
      + "If it's a reader's, name all the readers side by side"
  )
}

test "a second file of planted errors isn't taken for a reader" with scenarios {
  arguments = each(
    "ann.csv bob.csv --planted plant1.csv plant2.csv --ceiling 23 --allow 1",
    "--planted plant1.csv plant2.csv --queries ann.csv bob.csv",
    "--ceiling 9 --planted=plant1.csv plant2.csv -- ann.csv bob.csv",
  )
  with_example_book(() => {
    write_split_plants()
    expect run_command(arguments) == after_planted("plant2.csv")
  })
}

test "all the readers may come straight after the planted file" with scenarios {
  expected = """
    == Whole book ==
    Marks: ann.csv 20, bob.csv 19
    Found: 20 errors of at most 23, 13 by more than one reader
    Planted: 4, 3 caught (missed: page 23 line 28)

    Remaining  Chance  Or fewer
            0  32.23%    32.23%  ############
            1  32.48%    64.71%  ############
            2  22.20%    86.92%  ########
            3  13.07%   100.00%  #####

    Standard: a chance of at least 95% that at most 1 error remains.

    Chapter     Found  Expected left  Chance  Verdict
    Whole book     20            1.2  64.71%  read again

    Read again: Whole book

    """
  with_example_book(() => {
    expect run_command("--planted planted.csv ann.csv bob.csv --ceiling 23 --allow 1")
      == CommandResult { exit_code: 1, stdout: expected }
  })
}

test "a name after the planted file's is a reader's only if all the readers stand there" (
  seed: u64,
  is_joined: Bool,
  is_split: Bool,
  is_sheet: Bool,
  ends_with_dashes: Bool,
) with scenarios {
  planted = "--planted{if is_joined { "=" } else { " " }}plant1.csv"
  mode = if is_sheet { "--queries" } else { "--all" }
  var pieces: List<Text> = ["ann.csv", "bob.csv", planted, "--ceiling 30", mode]
  var rng = random.new(seed)
  rng.shuffle(edit pieces)
  next = 1 + (pieces.find(planted) else panic("it was only shuffled"))
  if is_split { pieces.insert(next, "plant2.csv") }
  if ends_with_dashes { pieces.extend(["--", "dee.csv"]) }
  names = pieces.filter(piece => not piece.starts_with("--"))
  with_example_book(() => {
    write_split_plants()
    write_file("dee.csv", "page,line\n2,8\n1,5\n")
    result = run_command(pieces.join(" "))
    if pieces.get(next) is some(name)
        and names.has(name)
        and pieces[next..].first_items(names.size) != names {
      expect result == after_planted(name)
    } else {
      expect result.exit_code <= 1
      expect result == run_command("{names.join(" ")} --planted plant1.csv --ceiling 30 {mode}")
    }
  })
}

test "after --, a reader's file may be called --planted" with scenarios {
  with_small_book(() => {
    write_file("--planted", "page,line\n1,5\n")
    expect run_command("--ceiling 9 -- --planted ann bob").stdout
      .contains("Marks: --planted 1, ann 3, bob 2\n")
  })
}
