// Reads the editor's files and options, and prints the report.
import cli
import io
import system
import ./input
import ./marks { Marks, Place }
import ./odds
import ./report
import ./standard { Confidence, Standard }

// Gives the odds for how many errors the proofreaders have left in a book.
data Options {
  readers: Readers,  // each reader's marks, as CSV with the columns page and line
  planted: cli.File?,  // the errors that were planted on purpose, in the same form
  ceiling: Size,  // the most errors there could be, counting found ones but not planted ones
  allow: Size = 0,  // how many errors may remain
  confidence: Confidence = standard.usual_confidence,  // how sure that has to be
}

type Readers = List<cli.File> where it.size > 0

Options is cli.Cli {
  readers as "MARKS",
  planted as "--planted FILE",
  ceiling as "--ceiling N",
  allow as "--allow N",
  confidence as "--confidence PERCENT"
}

const read_again: u8 = 1
const bad_input: u8 = 2
const lost_output: u8 = 3

fn read_text(file: cli.File) -> Text {
  io.read_text(file.path()) catch e { fail input.Mistake { message: e.unquoted() } }
}

fn read_places(file: cli.File) -> Set<Place> {
  text = read_text(file)
  input.places(text) catch e { fail input.Mistake { message: "{file.text()}: {e.message}" } }
}

// A file that's given twice would look like two readers in perfect agreement, or like a reader who
// caught every planted error.
fn refuse_repeats(files: [cli.File]) {
  for at, file in files {
    for earlier in files[..at] {
      is_repeat = io.is_same_file(earlier.path(), file.path()) catch e {
        fail input.Mistake { message: e.unquoted() }
      }

      if is_repeat {
        fail input.Mistake { message: "{earlier.text()} and {file.text()} are the same file" }
      }
    }
  }
}

fn read_marks(options: Options) -> Marks {
  var files: List<cli.File> = copy options.readers
  if options.planted is some(file) { files.push(file) }
  refuse_repeats(files)
  Marks {
    readers: options.readers.map(file => read_places(file)),
    planted: if options.planted is some(file) { read_places(file) } else { Set() },
  }
}

// Returns the report, and whether the book passes.
fn run(options: Options) -> (Text, Bool) {
  marks = read_marks(options)
  weighed = odds.weigh(marks.tally(), options.ceiling) catch e {
    fail input.Mistake {
      message: "the ceiling is {e.ceiling}, but the readers have already found {e.found}",
    }
  }

  required = Standard { allowed: options.allow, confidence: options.confidence }
  verdict = required.judge(weighed)
  names = options.readers.map(file => Text(file.text()))
  (report.write(names, marks, weighed, required, verdict), verdict.passes)
}

fn main() -> u8 {
  options = cli.read<Options>("typos") catch e { return cli.report(e) }
  (text, passes) = run(options) catch e {
    return io.report(bad_input, "typos: {system.unquoted_line(e.message)}")
  }

  io.write_stdout(text) catch e {
    return io.report(lost_output, "typos: the report is incomplete: {e}")
  }

  if passes { 0 } else { read_again }
}
