// The editor's decisions on doubtful marks, which come before anything is counted.
import ./marks { Marks, Place }

pub type Ruling =
  | stet             // it's no error, so the marks are dropped
  | move(to: Place)  // the marks count there instead
  | keep             // it's a real error

// A ruling, with the number of its row in the editor's file.
pub data Entry { row: Size, place: Place, ruling: Ruling }

pub type Fault = ruled_twice | unmarked | planted | destination_ruled(Place)
pub data Refusal { entry: Entry, fault: Fault }

pub type Rulings { by_place: Map<Place, Ruling> }

pub fn Rulings.empty() -> Rulings { Rulings { by_place: Map() } }

// Checks the entries against each other, and against the marks as they were given.
pub fn Rulings.of(entries: [Entry], marks: Marks) -> Rulings {
  var by_place = Map<Place, Ruling>()
  for entry in entries {
    if by_place.has(entry.place) { fail Refusal { entry, fault: :ruled_twice } }
    by_place[entry.place] = entry.ruling
  }

  all = Rulings { by_place }
  for entry in entries {
    if all.find_fault(entry, marks) is some(fault) { fail Refusal { entry, fault } }
  }

  all
}

fn Rulings.find_fault(self, entry: Entry, marks: Marks) -> Fault? {
  if not marks.readers.any(reader => reader.has(entry.place)) { return :unmarked }
  if entry.ruling is not :keep and marks.planted.has(entry.place) { return :planted }

  // With no chains of moves, it can't matter which ruling is carried out first.
  if entry.ruling is :move(to) and @on(to) is some(:stet | :move(_)) {
    return :destination_ruled(to)
  }

  none
}

pub fn Rulings.on(self, place: Place) -> Ruling? { @by_place.get(place) }

// Where a mark counts, or none if it's dropped.
fn Rulings.landing(self, mark: Place) -> Place? {
  match @on(mark) {
    some(:stet) => none
    some(:move(to)) => to
    some(:keep) | none => mark
  }
}

pub fn Rulings.moves_marks_to(self, place: Place) -> Bool {
  @by_place.any((_, ruling) => ruling == :move(place))
}

pub fn Rulings.apply(self, take marks: Marks) -> Marks {
  if @by_place.is_empty() { return marks }
  Marks {
    readers: marks.readers.map(reader => Set.of(reader.filter_map(mark => @landing(mark)))),
    planted: marks.planted,
  }
}
