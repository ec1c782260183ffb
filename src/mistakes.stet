// The mistakes that get a run refused, in words for the editor.
import ./review { Problem }
import ./rulings { Refusal, Rulings }

// What's wrong with the command line, with one file, or with the book that the files describe.
pub data Mistake { message: Text }

pub fn Mistake.in_row(self, row_number: Size) -> Mistake {
  Mistake { message: "row {row_number}: {@message}" }
}

pub fn Mistake.in_file(self, name: Str) -> Mistake { Mistake { message: "{name}: {@message}" } }

pub fn of_ruling(refusal: Refusal) -> Mistake {
  ruled = refusal.entry.place
  message = match refusal.fault {
    :ruled_twice => "{ruled} already has a ruling"
    :unmarked => "no reader marked {ruled}"
    :planted => "{ruled} is a planted error, so it can't be ruled stet or move"
    :destination_ruled(to) => "marks can't be moved to {to}, which is itself ruled stet or move"
  }

  Mistake { message }.in_row(refusal.entry.row)
}

// `names` has the name of each reader's file.
pub fn of_book(problem: Problem, names: [Text], decided: Rulings) -> Mistake {
  match problem {
    :stray_mark(reader, place) => {
      cause = if decided.moves_marks_to(place) { ", and a ruling moves a mark there" } else { "" }
      Mistake { message: "{place} isn't in any chapter{cause}" }.in_file(names[reader])
    }
    :stray_plant(place) => Mistake { message: "the planted error at {place} isn't in any chapter" }
    :ceiling_too_low(chapter, found) => Mistake {
      message: "{chapter.title}: the ceiling is {chapter.ceiling}, but the readers have already "
        + "found {found}",
    }
  }
}
