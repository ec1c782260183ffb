// Reads the files that the command line names.
import cli
import io
import ./chapters { Ceiling, Contents }
import ./command_line { Options }
import ./input { ChapterList }
import ./marks { Marks, Place }
import ./mistakes { Mistake }
import ./rulings { Rulings }

fn read_text(file: cli.File) -> Text {
  io.read_text(file.path()) catch e { fail Mistake { message: e.unquoted() } }
}

// A mistake in the file's text gains the file's name.
fn parse_file<T: Owned>(file: cli.File, parse: fn(Str) -> T fails Mistake) -> T {
  text = read_text(file)
  parse(text) catch e { fail e.in_file(file.text()) }
}

fn read_places(file: cli.File) -> Set<Place> { parse_file(file, text => input.places(text)) }

// A file that's given twice would look like two readers in perfect agreement, or like a reader who
// caught every planted error.
fn refuse_repeats(files: [cli.File]) {
  for at, file in files {
    for earlier in files[..at] {
      is_repeat = io.is_same_file(earlier.path(), file.path()) catch e {
        fail Mistake { message: e.unquoted() }
      }

      if is_repeat {
        fail Mistake { message: "{earlier.text()} and {file.text()} are the same file" }
      }
    }
  }
}

spec fn was_read_from(file: cli.File, places: Set<Place>) -> Bool {
  any read_places(given) returned read { identical(given, file) and identical(read, places) }
}

pub fn read_marks(options: Options) -> Marks {
  // No file is left out or put in another's place, so planted errors stay planted.
  claim if succeeds {
    result.readers.size == options.readers.size and every at in 0..options.readers.size {
      was_read_from(options.readers[at], result.readers[at])
    }
  }

  claim if succeeds {
    if options.planted is some(file) {
      was_read_from(file, result.planted)
    } else {
      result.planted.is_empty()
    }
  }

  var files: List<cli.File> = copy options.readers
  if options.planted is some(file) { files.push(file) }
  refuse_repeats(files)
  Marks {
    readers: options.readers.map(file => read_places(file)),
    planted: if options.planted is some(file) { read_places(file) } else { Set() },
  }
}

pub fn read_rulings(options: Options, marks: Marks) -> Rulings {
  claim if options.rulings is none {
    succeeds and every place: Place { result.on(place) is none }
  }

  claim if options.rulings is some(file) and succeeds {
    any read_text(given) returned text {
      identical(given, file) and any input.rulings_on(parsed, checked) returned read {
        parsed == text and identical(checked, marks) and identical(read, result)
      }
    }
  }

  file = options.rulings else return Rulings.empty()
  parse_file(file, text => input.rulings_on(text, marks))
}

pub data ChaptersFile { name: Text, list: ChapterList }

// Returns none if the book has no list of chapters.
pub fn read_chapters(options: Options) -> ChaptersFile? {
  claim (options.chapters is none) == (succeeds and result is none)
  claim if succeeds and result is some(file) {
    any input.chapter_list(_, usual_ceiling) returned read {
      usual_ceiling == options.ceiling and read == file.list
    }
  }

  file = try options.chapters
  list = parse_file(file, text => input.chapter_list(text, options.ceiling))
  ChaptersFile { name: file.text(), list }
}

// A book with no list of chapters is weighed as one, under the usual ceiling.
pub fn contents_of(chapters_file: ChaptersFile?, usual_ceiling: Ceiling?) -> Contents {
  claim if chapters_file is some(file) {
    succeeds and result == file.list.contents
  } else if usual_ceiling is some(ceiling) {
    succeeds and result.is_undivided(ceiling)
  } else {
    fails
  }

  if chapters_file is some(file) { return file.list.contents }
  ceiling = usual_ceiling
    else fail Mistake { message: "--ceiling is needed, or --chapters with a ceiling for each" }
  Contents.undivided(ceiling)
}
