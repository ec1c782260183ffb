// The editor's decisions on doubtful marks, which come before anything is counted.
import ./marks { Marks, Place }

pub type Ruling =
  | stet             // it's no error, so the marks are dropped
  | move(to: Place)  // the marks count there instead
  | keep             // it's a real error

// A ruling, with the number of its row in the editor's file.
pub data Entry { row: Size, place: Place, ruling: Ruling }

pub type Fault = ruled_twice | unmarked | planted | destination_ruled(Place)
pub data Refusal { entry: Entry, fault: Fault }

pub type Rulings { by_place: Map<Place, Ruling> }

pub fn Rulings.empty() -> Rulings {
  claim every place: Place { result.on(place) is none }

  Rulings { by_place: Map() }
}

pub spec fn are_allowed(entries: [Entry], marks: Marks) -> Bool {
  entries.all_distinct(entry => entry.place) and every entry in entries {
    marks.readers.any(reader => reader.has(entry.place))
      and (entry.ruling is :keep or not marks.planted.has(entry.place))
      and every other in entries { entry.ruling != :move(other.place) or other.ruling is :keep }
  }
}

// These are just the entries' rulings.
pub spec fn Rulings.are_of(self, entries: [Entry]) -> Bool {
  every entry in entries { @on(entry.place) == entry.ruling } and every place: Place {
    @on(place) is none or entries.any(entry => entry.place == place)
  }
}

// Checks the entries against each other, and against the marks as they were given.
pub fn Rulings.of(entries: [Entry], marks: Marks) -> Rulings {
  claim succeeds == are_allowed(entries, marks)
  claim if succeeds { result.are_of(entries) }

  var by_place = Map<Place, Ruling>()
  for done, entry in entries {
    invariant entries[..done].all_distinct(earlier => earlier.place)
    invariant every earlier in entries[..done] { by_place.get(earlier.place) == earlier.ruling }
    invariant every place, _ in by_place { entries[..done].any(earlier => earlier.place == place) }

    if by_place.has(entry.place) { fail Refusal { entry, fault: :ruled_twice } }
    by_place[entry.place] = entry.ruling
  }

  all = Rulings { by_place }
  for done, entry in entries {
    invariant every earlier in entries[..done] { all.find_fault(earlier, marks) is none }

    if all.find_fault(entry, marks) is some(fault) { fail Refusal { entry, fault } }
  }

  all
}

fn Rulings.find_fault(self, entry: Entry, marks: Marks) -> Fault? {
  if not marks.readers.any(reader => reader.has(entry.place)) { return :unmarked }
  if entry.ruling is not :keep and marks.planted.has(entry.place) { return :planted }

  // With no chains of moves, it can't matter which ruling is carried out first.
  if entry.ruling is :move(to) and @on(to) is some(:stet | :move(_)) {
    return :destination_ruled(to)
  }

  none
}

pub fn Rulings.on(self, place: Place) -> Ruling? { @by_place.get(place) }

// Where a mark counts, or none if it's dropped.
fn Rulings.landing(self, mark: Place) -> Place? {
  match @on(mark) {
    some(:stet) => none
    some(:move(to)) => to
    some(:keep) | none => mark
  }
}

pub fn Rulings.moves_marks_to(self, place: Place) -> Bool {
  @by_place.any((_, ruling) => ruling == :move(place))
}

pub fn Rulings.apply(self, take marks: Marks) -> Marks {
  spec given = old marks
  claim identical(result.planted, given.planted) and result.readers.size == given.readers.size
  claim if every place: Place { @on(place) is none } { identical(result, given) }

  // A reader has a place just if they marked it and it stands, or their mark was moved there.
  claim every at in 0..given.readers.size {
    every place: Place {
      result.readers[at].has(place)
        == (given.readers[at].has(place) and @on(place) is none | some(:keep)
          or any mark in given.readers[at] { @on(mark) == :move(place) })
    }
  }

  if @by_place.is_empty() { return marks }
  Marks {
    readers: marks.readers.map(reader => Set.of(reader.filter_map(mark => @landing(mark)))),
    planted: marks.planted,
  }
}

// No ruling that's accepted can take a planted error away from a reader who caught it.
pub proof fn catches_are_never_lost(entries: [Entry], decided: Rulings, marks: Marks) {
  require are_allowed(entries, marks), decided.are_of(entries)
  claim every at in 0..marks.readers.size {
    every plant in marks.planted {
      if marks.readers[at].has(plant) { decided.apply(marks).readers[at].has(plant) }
    }
  }
}

// The lists have the same rulings, in any order and on any rows.
pub spec fn are_alike(first: [Entry], second: [Entry]) -> Bool {
  is_permutation(
    first.map(entry => (entry.place, entry.ruling)),
    second.map(entry => (entry.place, entry.ruling)),
  )
}

pub proof fn order_never_changes_acceptance(first: [Entry], second: [Entry], marks: Marks) {
  require are_alike(first, second)
  claim are_allowed(first, marks) == are_allowed(second, marks)
}

pub proof fn order_never_changes_marks(
  first: [Entry],
  second: [Entry],
  a: Rulings,
  b: Rulings,
  marks: Marks,
) {
  require are_alike(first, second), a.are_of(first), b.are_of(second)
  claim a.apply(marks) == b.apply(marks)

  same_rulings_give_same_marks(a, b, marks)
}

pub proof fn same_rulings_give_same_marks(a: Rulings, b: Rulings, marks: Marks) {
  require every place: Place { a.on(place) == b.on(place) }
  claim a.apply(marks) == b.apply(marks)

  (first, second) = (a.apply(marks).readers, b.apply(marks).readers)
  prove every at in 0..marks.readers.size { first[at] == second[at] } by {
    prove every place: Place { first[at].has(place) == second[at].has(place) }
  }
}
