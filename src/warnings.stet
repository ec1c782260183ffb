// Points out what may be a slip in the editor's files, but could also be meant.
import printf
import ./book_files { ChaptersFile }
import ./marks { Marks }

// All the warnings, in the order that they're printed. `given` has the marks as they are in the
// readers' files, since rulings can make honest readers alike.
pub fn list(names: [Text], given: Marks, chapters_file: ChaptersFile?) -> List<Text> {
  var all = List<Text>()

  // A copy of one reader's file looks like a second reader who agrees on everything.
  for reader, name in names {
    twin = given.first_twin(reader) else continue
    all.push("{name} has the same marks as {names[twin]}")
  }

  if chapters_file is some(file) and file.list.may_misspell_ceiling {
    all.push("{file.name} has no ceiling column, so --ceiling is used for every chapter")
  }

  all.map(warning => printf.replace_control_chars(warning))
}
