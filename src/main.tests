// These tests run the real main on a simulated machine.
import server/scenarios { CommandResult, run_command, start_command, write_file }

// Ann and Bob agree on two errors. Only Ann caught one of the planted ones.
fn with_files(scene: fn()) {
  scenarios.run(
    main,
    autostart: false,
    files: [
      ("ann", "page,line\n1,5\n2,8\n3,3\n"),
      ("bob", "page,line\n2,8\n1,5\n"),
      ("plants", "page,line\n3,3\n4,9\n"),
    ],
    scene,
  )
}

fn refusal(message: Str) -> CommandResult {
  CommandResult { exit_code: 2, stderr: "typos: {message}\n" }
}

test "the report gives the chance of each number remaining" with scenarios {
  // The likelihoods of 2, 3 and 4 errors are 1 / (4 * 6), 3 / (10 * 10) and 6 / (20 * 15), which
  // are as 25 to 18 to 12.
  expected = """
    Standard: a chance of at least 95% that no errors remain

    Marks: ann 3, bob 2
    Found: 2 errors of at most 4, 2 by more than one reader
    Planted: 2, 1 caught (missed: page 4 line 9)

    Remaining  Chance  Or fewer
            0  45.45%    45.45%  ##################
            1  32.72%    78.18%  #############
            2  21.81%   100.00%  ########

    The chance that no errors remain is 45.45%: read again.

    """
  with_files(() => {
    expect run_command("ann bob --planted plants --ceiling 4")
      == CommandResult { exit_code: 1, stdout: expected }
  })
}

test "the exit code says whether the standard is met" with scenarios {
  with_files(() => {
    arguments = "ann bob --planted plants --ceiling 4 --allow 1 --confidence"
    expect run_command("{arguments} 78.1818%").exit_code == 0
    expect run_command("{arguments} 78.1819%").exit_code == 1
  })
}

test "a confidence needs its percent sign, so that 0.95 isn't taken for 0.95%" with scenarios {
  with_files(() => {
    result = run_command("ann bob --ceiling 9 --confidence 0.95")
    expect result.exit_code == 2 and result.stderr.contains("such as 95%")
  })
}

test "a ceiling below the number found is refused" with scenarios {
  with_files(() => {
    expect run_command("ann bob --ceiling 2")
      == refusal("the ceiling is 2, but the readers have already found 3")
  })
}

test "one file can't stand for two readers, or for a reader and the planted errors" with scenarios {
  with_files(() => {
    expect run_command("ann bob ./ann --ceiling 9") == refusal("ann and ./ann are the same file")
    expect run_command("ann bob --planted bob --ceiling 9")
      == refusal("bob and bob are the same file")
  })
}

test "a mistake in a file names the file" with scenarios {
  with_files(() => {
    write_file("cy", "page,line\n1,x\n")
    expect run_command("ann cy --ceiling 9")
      == refusal("cy: row 2: line has to be a whole number, not \"x\"")
    expect run_command("ann dee --ceiling 9") == refusal("dee: no such file or folder")
  })
}

test "the marks and the ceiling are needed" with scenarios {
  arguments = each("--ceiling 9", "ann bob", "ann bob --ceiling=-1")
  with_files(() => {
    result = run_command(arguments)
    expect result.exit_code == 2 and result.stdout == ""
  })
}

test "a report that can't be written isn't taken for a success" with scenarios {
  with_files(() => {
    process = start_command("ann bob --ceiling 9")
    process.close_output()
    expect process.wait_for_exit(1m) == 3
  })
}
