// Lists the doubtful marks for the editor to rule on, along with the rulings so far.
import ./marks { Marks, Place }
import ./rulings { Ruling, Rulings }

pub type Status = ruled(Ruling) | undecided(suggestion: Place?)
pub data Query { place: Place, status: Status }

// `given` has the marks as they are in the readers' files.
pub fn list(given: Marks, decided: Rulings) -> List<Query> {
  ruled = decided.apply(given)
  all = given.marked().filter_map(place => query_at(place, decided, ruled))
  all.sorted_by(query => (query.place.page, query.place.line))
}

fn query_at(place: Place, decided: Rulings, ruled: Marks) -> Query? {
  if decided.on(place) is some(ruling) { return Query { place, status: :ruled(ruling) } }
  if ruled.planted.has(place) or ruled.finders(place) != 1 { return none }
  own = ruled.readers.first_where(reader => reader.has(place)) else panic("it has one finder")
  Query { place, status: :undecided(suggest(place, own, ruled)) }
}

// Where a reader with the marks `own` may have meant, if they counted the lines differently.
fn suggest(place: Place, own: Set<Place>, ruled: Marks) -> Place? {
  for offset in [-1, 1, -2, 2] {
    line = Size.of(place.line + offset) else continue
    near = Place { page: place.page, line }
    if not own.has(near) and (ruled.planted.has(near) or ruled.finders(near) > 0) { return near }
  }

  none
}
