// The tests in this folder run the whole command, and each file has one topic. A test starts from
// one of these two books, or from an empty folder if it has files of its own.
import server/scenarios { write_file }
import ../main { in_empty_folder }

// Ann and Bob agree on two errors. Only Ann caught one of the planted ones.
pub fn with_small_book(scene: fn()) {
  in_empty_folder(() => {
    write_file("ann", "page,line\n1,5\n2,8\n3,3\n")
    write_file("bob", "page,line\n2,8\n1,5\n")
    write_file("plants", "page,line\n3,3\n4,9\n")
    write_file("contents", "chapter,first_page,last_page,ceiling\nHarbor,1,2,4\nStorm,3,4,\n")
    scene()
  })
}

const example_files = embed "../../example/"

// The book that README.md uses, with the files in example/ under their own names.
pub fn with_example_book(scene: fn()) {
  in_empty_folder(() => {
    for (name, bytes) in example_files { write_file(name, bytes) }
    scene()
  })
}

// Writes these rows under their heading, in a file called sheet.
pub fn write_rulings(rows: Str) {
  write_file("sheet", "page,line,ruling,to_page,to_line\n{rows}")
}
