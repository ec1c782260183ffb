// Writes the queries as CSV, for the editor to fill in.
import printf
import ./marks { Marks, Place }
import ./queries { Query }

// `given` has the marks as they are in the files.
pub fn write(names: [Text], given: Marks, queries: [Query]) -> Text {
  shown = names.map(name => printf.replace_control_chars(name))
  var text = "page,line,ruling,to_page,to_line,marked_by\n"
  for query in queries {
    place = query.place
    text.add("{place.page},{place.line},{ruling_cells(query)},{marked_by(shown, given, place)}\n")
  }

  text
}

// The columns ruling, to_page and to_line.
fn ruling_cells(query: Query) -> Text {
  match query.status {
    :ruled(:stet) => "stet,,"
    :ruled(:move(to)) => "move,{to.page},{to.line}"
    :ruled(:keep) => "keep,,"
    :undecided(some(to)) => ",{to.page},{to.line}"
    :undecided(none) => ",,"
  }
}

fn marked_by(names: [Text], given: Marks, place: Place) -> Text {
  var finders = List<Str>()
  for at, reader in given.readers {
    if reader.has(place) { finders.push(names[at]) }
  }

  cell = finders.join(" + ")
  if cell.has(',') or cell.has('"') { "\"{cell.replace("\"", "\"\"")}\"" } else { cell }
}
