// Runs the command, which prints the report or a sheet of queries.
import cli
import io
import system
import ./book_files { contents_of, read_chapters, read_marks, read_rulings }
import ./chapters { Contents }
import ./command_line { Options }
import ./marks { Marks }
import ./mistakes
import ./queries
import ./report
import ./review
import ./rulings { Rulings }
import ./sheet
import ./standard { Standard }
import ./warnings

const read_again: u8 = 1
const bad_input: u8 = 2
const lost_output: u8 = 3

data Outcome { text: Text, warnings: List<Text> = [], needs_another_pass: Bool = false }

fn list_queries(options: Options) -> Outcome {
  given = read_marks(options)
  listed = queries.list(given, read_rulings(options, given))
  Outcome { text: sheet.write(options.reader_names(), given, listed) }
}

fn judge_book(options: Options) -> Outcome {
  chapters_file = read_chapters(options)
  contents = contents_of(chapters_file, options.ceiling)
  given = read_marks(options)
  decided = read_rulings(options, given)
  names = options.reader_names()
  cautions = warnings.list(names, given, chapters_file)
  listed = if options.rulings is none { none } else { queries.list(given, decided) }
  marks = decided.apply(given)
  required = Standard { allowed: options.allow, confidence: options.confidence }
  reviews = review.review_book(marks, contents, required) catch problem {
    fail mistakes.of_book(problem, names, decided)
  }

  style = report.Style {
    lists_all: options.all,
    shows_fractions: options.fractions,
    is_brief: options.brief,
  }

  Outcome {
    text: report.write(names, reviews, listed, required, style),
    warnings: cautions,
    needs_another_pass: not review.to_read_again(reviews).is_empty(),
  }
}

// The report was printed in full, and `all_pass` says whether every chapter in it passes.
spec fn was_reported(all_pass: Bool) -> Bool {
  any review.review_book(_, _, _) returned reviews {
    reviews.all(reviewed => reviewed.verdict.passes) == all_pass
  } and io.write_stdout returned _
}

// These are the marks and the rulings in the files that the command line names.
spec fn were_read(options: Options, marks: Marks, decided: Rulings) -> Bool {
  any read_marks(given) returned read { given == options and identical(read, marks) }
    and any read_rulings(given, checked) returned read {
      given == options and identical(checked, marks) and identical(read, decided)
    }
}

// These are the chapters in the file that the command line names, or else the whole book.
spec fn is_divided_as_asked(options: Options, contents: Contents) -> Bool {
  any read_chapters(given) returned read {
    given == options and any contents_of(file, ceiling) returned divided {
      file == read and ceiling == options.ceiling and divided == contents
    }
  }
}

// The command line was accepted, and `is_sheet` says whether it has --queries.
spec fn was_asked_for(is_sheet: Bool) -> Bool {
  any cli.read<Options>(_, _, _, _, _) returned options { options.queries == is_sheet }
}

fn main() -> u8 {
  // The book is judged once, on the files as ruled and by the standard that the command line gives.
  claim review.review_book.calls.size <= 1
  claim before review.review_book(marks, contents, required) {
    any cli.read<Options>(_, _, _, _, _) returned options {
      required.allowed == options.allow
        and required.confidence == options.confidence
        and any Rulings.apply(decided, read) returned ruled {
          were_read(options, read, decided) and identical(ruled, marks)
        }
        and is_divided_as_asked(options, contents)
    }
  }

  // The report is of those reviews and that standard.
  claim before report.write(_, reviews, _, stated, _) {
    any review.review_book(_, _, required) returned judged {
      identical(judged, reviews) and required == stated
    }
  }

  // It's brief, or has fractions, just if that was asked for.
  claim before report.write(_, _, _, _, style) {
    any cli.read<Options>(_, _, _, _, _) returned options {
      style.is_brief == options.brief and style.shows_fractions == options.fractions
    }
  }

  // The queries are about those files too, and copies are looked for before any ruling.
  claim before queries.list(marks, decided) {
    any cli.read<Options>(_, _, _, _, _) returned options { were_read(options, marks, decided) }
  }

  claim before sheet.write(_, _, listed) {
    any queries.list(_, _) returned all { all == listed }
  }

  claim before warnings.list(_, marks, _) {
    any read_marks(_) returned read { identical(read, marks) }
  }

  // Just one of the report and the sheet is printed, whichever was asked for.
  claim before io.write_stdout(printed) {
    if was_asked_for(is_sheet: true) {
      any sheet.write(_, _, _) returned text { printed == text }
    } else {
      any report.write(_, _, _, _, _) returned text { printed == text }
    }
  }

  claim io.write_stdout.calls.size <= 1
  claim never uses Stdout except [io.write_stdout, cli.read, cli.report]

  // If a report is asked for, 0 means that every chapter passes, and 1 that some don't.
  claim if not cli.read<Options> failed _ and not was_asked_for(is_sheet: true) {
    (result == 0) == was_reported(all_pass: true) and (result == 1) == was_reported(all_pass: false)
  }

  // A sheet needs no chapters or ceiling, and 0 means that all of it was printed.
  claim if was_asked_for(is_sheet: true) {
    read_chapters never called
      and contents_of never called
      and result != 1
      and (result == 0) == (io.write_stdout returned _)
  }

  // Any other exit has a cause, so a sound book always gets its report.
  claim result <= 1
    or cli.read<Options> failed _
    or command_line.refuse_second_planted_file failed _
    or read_chapters failed _
    or contents_of failed _
    or read_marks failed _
    or read_rulings failed _
    or review.review_book failed _
    or io.write_stdout failed _

  options = command_line.read() catch e { return cli.report(e) }
  outcome = {
    command_line.refuse_second_planted_file(options)
    if options.queries { list_queries(options) } else { judge_book(options) }
  } catch e {
    return io.report(bad_input, "typos: {system.unquoted_line(e.message)}")
  }

  var code = if outcome.needs_another_pass { read_again } else { 0 }
  io.write_stdout(outcome.text) catch e {
    code = if options.queries {
      io.report(lost_output, "typos: the sheet is incomplete: {e}")
    } else {
      io.report(lost_output, "typos: the report is incomplete: {e}")
    }
  }

  // These come last, so that a long report doesn't scroll them out of sight.
  for warning in outcome.warnings { io.print_error("typos: warning: {warning}") }
  code
}
