// These tests run the real main on a simulated machine, for its exit code. The rest of what the
// command does is tested in the same way in scenes/, which has a file for each topic.
import server/scenarios { run_command, start_command }
import ./scenes/books { with_small_book }

pub fn in_empty_folder(scene: fn()) { scenarios.run(main, autostart: false, scene) }

test "the exit code says whether the standard is met" with scenarios {
  with_small_book(() => {
    arguments = "ann bob --planted plants --ceiling 4 --allow 1 --confidence"
    expect run_command("{arguments} 78.1818%").exit_code == 0
    expect run_command("{arguments} 78.1819%").exit_code == 1
  })
}

test "a report that can't be written isn't taken for a success" with scenarios {
  with_small_book(() => {
    process = start_command("ann bob --ceiling 9{each("", " --brief")}")
    process.close_output()
    expect process.wait_for_exit(1m) == 3
  })
}

test "a sheet that can't be written isn't taken for a success" with scenarios {
  with_small_book(() => {
    process = start_command("ann bob --queries")
    process.close_output()
    expect process.wait_for_exit(1m) == 3
    expect process.stderr().starts_with("typos: the sheet is incomplete")
  })
}
