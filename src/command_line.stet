// The options, and the checks on them that need no file. The comments in Options are its --help.
import cli
import ./chapters { Ceiling }
import ./mistakes { Mistake }
import ./standard { Confidence }

// Gives the odds for how many errors the proofreaders have left in a book.
pub data Options {
  readers: Readers,     // each reader's marks, as CSV with the columns page and line
  planted: cli.File?,   // the errors that were planted on purpose, in the same form
  chapters: cli.File?,  // CSV with the columns chapter, first_page, last_page and perhaps ceiling
  // CSV with the columns page, line, ruling (stet, move or keep) and perhaps to_page and to_line
  rulings: cli.File?,
  // the most errors that a chapter could have, found or not, apart from planted ones
  ceiling: Ceiling?,
  allow: Size = 0,  // how many errors may remain in a chapter
  confidence: Confidence = standard.usual_confidence,  // how sure that has to be
  all: Bool,  // give every number remaining its own row, however unlikely it is
  fractions: Bool,  // show chances as exact fractions, not as percentages rounded down
  // print only the end of the report, with the verdicts and whole percents, rounded down
  brief: Bool,
  queries: Bool,  // print no report, but a sheet of the doubtful marks to fill in for --rulings
}

pub type Readers = List<cli.File> where it.size > 0

pub Options is cli.Cli {
  readers as "MARKS",
  planted as "--planted FILE",
  chapters as "--chapters FILE",
  rulings as "--rulings FILE",
  ceiling as "--ceiling N",
  allow as "--allow N",
  confidence as "--confidence PERCENT"
}

pub fn Options.reader_names(self) -> List<Text> { @readers.map(file => Text(file.text())) }

pub fn read() -> Options {
  cli.read<Options>("typos", reject_repeats: true) catch e { fail with_ceiling_limit(e) }
}

// For a number that's too long for an Int, the library's message leaves out the limit.
fn with_ceiling_limit(e: cli.Error) -> cli.Error {
  if e.reason is not :invalid or "{e.name}" != "--ceiling" { return e }
  cli.invalid("typos", "--ceiling must be 0 to {chapters.highest_ceiling}")
}

// The shell turns `--planted plant?.csv` into several names, and all but the first would be
// readers. Options doesn't keep where each name stood, so this goes by the words as typed.
pub fn refuse_second_planted_file(options: Options) {
  names = names_after_planted_file(Env.args().map(word => "{word}"))
  if 0 < names.size < options.readers.size {
    fail Mistake {
      message: "{names[0]} comes straight after the planted file, but planted errors have to be in "
        + "one file. If it's a reader's, name all the readers side by side",
    }
  }
}

// The names that follow the planted file's, up to the next option or `--`.
fn names_after_planted_file(words: [Text]) -> [Text] {
  for at, word in words {
    if word == "--" { break }
    if word.starts_with("--planted=") or (at > 0 and words[at - 1] == "--planted") {
      rest = words[at + 1..]
      return rest[..rest.find_where(next => next.starts_with("-")) else rest.size]
    }
  }

  []
}
