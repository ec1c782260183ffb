// Lists the doubtful marks for the editor to rule on, along with the rulings so far.
import ./marks { Marks, Place }
import ./rulings { Entry, Ruling, Rulings }

pub type Status = ruled(Ruling) | undecided(suggestion: Place?)
pub data Query { place: Place, status: Status }

spec fn is_undecided(place: Place, decided: Rulings, ruled: Marks) -> Bool {
  decided.on(place) is none
    and not ruled.planted.has(place)
    and ruled.readers.count(reader => reader.has(place)) == 1
}

spec fn could_be_meant(near: Place, place: Place, own: Set<Place>, ruled: Marks) -> Bool {
  near.page == place.page
    and place.line - 2 <= near.line <= place.line + 2
    and (ruled.planted.has(near) or ruled.readers.any(reader => reader.has(near)))
    and not own.has(near)
}

// It's the nearest place that could be meant, or the lower of two, and none only if there's none.
spec fn is_best(suggestion: Place?, place: Place, own: Set<Place>, ruled: Marks) -> Bool {
  best = suggestion else return every near: Place { not could_be_meant(near, place, own, ruled) }
  could_be_meant(best, place, own, ruled) and every near: Place {
    if could_be_meant(near, place, own, ruled) {
      ((best.line - place.line).abs(), best.line) <= ((near.line - place.line).abs(), near.line)
    }
  }
}

spec fn Query.is_right(self, decided: Rulings, ruled: Marks) -> Bool {
  match @status {
    :ruled(ruling) => decided.on(@place) == ruling
    :undecided(suggestion) => is_undecided(@place, decided, ruled)
      and any own in ruled.readers { own.has(@place) and is_best(suggestion, @place, own, ruled) }
  }
}

// `given` has the marks as they are in the readers' files.
pub fn list(given: Marks, decided: Rulings) -> List<Query> {
  spec after = decided.apply(given)

  // Each ruling is repeated, and none is made up.
  claim every place in given.marked() {
    if decided.on(place) is some(ruling) { result.has(Query { place, status: :ruled(ruling) }) }
  }

  claim every place in given.marked() {
    if is_undecided(place, decided, after) { result.any(query => query.place == place) }
  }

  claim every query in result {
    given.marked().has(query.place) and query.is_right(decided, after)
  }

  claim result.all_distinct(query => query.place)
  claim every at in 1..result.size {
    (result[at - 1].place.page, result[at - 1].place.line)
      <= (result[at].place.page, result[at].place.line)
  }

  ruled = decided.apply(given)
  all = given.marked().filter_map(place => query_at(place, decided, ruled))
  all.sorted_by(query => query.place)
}

fn query_at(place: Place, decided: Rulings, ruled: Marks) -> Query? {
  claim (result is not none)
    == (decided.on(place) is not none or is_undecided(place, decided, ruled))
  claim if result is some(query) { query.place == place and query.is_right(decided, ruled) }

  if decided.on(place) is some(ruling) { return Query { place, status: :ruled(ruling) } }
  if ruled.planted.has(place) or ruled.finders(place) != 1 { return none }
  own = ruled.readers.first_where(reader => reader.has(place)) else panic("it has one finder")
  Query { place, status: :undecided(suggest(place, own, ruled)) }
}

// Where a reader with the marks `own` may have meant, if they counted the lines differently.
fn suggest(place: Place, own: Set<Place>, ruled: Marks) -> Place? {
  claim if own.has(place) { is_best(result, place, own, ruled) }

  for offset in [-1, 1, -2, 2] {
    line = Size.of(place.line + offset) else continue
    near = Place { page: place.page, line }
    if not own.has(near) and (ruled.planted.has(near) or ruled.finders(near) > 0) { return near }
  }

  none
}

// The entries are the sheet's rows that have a ruling, each once.
spec fn is_read_back(entries: [Entry], sheet: [Query]) -> Bool {
  entries.all_distinct(entry => entry.place)
    and every entry in entries {
      sheet.has(Query { place: entry.place, status: :ruled(entry.ruling) })
    }
    and every query in sheet {
      query.status is :undecided(_) or entries.any(entry => entry.place == query.place)
    }
}

// A sheet that's given back unedited is accepted, and leaves every mark where it was.
pub proof fn unedited_sheet_changes_nothing(
  given: Marks,
  entries: [Entry],
  decided: Rulings,
  returned: [Entry],
  again: Rulings,
) {
  require rulings.are_allowed(entries, given), decided.are_of(entries)
  claim if is_read_back(returned, list(given, decided)) {
    rulings.are_allowed(returned, given)
      and if again.are_of(returned) { again.apply(given) == decided.apply(given) }
  }

  if is_read_back(returned, list(given, decided)) {
    prove decided.are_of(returned)
    if again.are_of(returned) { rulings.same_rulings_give_same_marks(again, decided, given) }
  }
}
