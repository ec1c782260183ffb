// Matches the readers' marks with each other, and with the planted errors.
import ./odds { Tally }

// The highest page or line that a file can name. It's no rule of ours, but the most that a Size
// holds.
pub const highest_page_or_line = Size.largest()

// Marks at the same place are taken to be the same error.
pub data Place { page: Size, line: Size }

// This is the order of the book. It follows the fields, so it's by page and then by line.
pub Place is Ordered

pub Place is Shown {
  fn text(self) -> Text { "page {@page} line {@line}" }
}

// All that's known about where a book's errors are.
pub data Marks { readers: List<Set<Place>>, planted: Set<Place> }

// How many readers marked the place.
pub fn Marks.finders(self, place: Place) -> Size { @readers.count(reader => reader.has(place)) }

// The places that any reader marked.
pub fn Marks.marked(self) -> Set<Place> {
  claim every place: Place {
    result.has(place) == @readers.any(reader => reader.has(place))
  }

  var marked = Set<Place>()
  for done, reader in @readers {
    invariant every place: Place {
      marked.has(place) == @readers[..done].any(earlier => earlier.has(place))
    }

    marked.add_all(reader)
  }

  marked
}

// The book's own errors that were found. Since it's a set, each one counts once.
pub fn Marks.found(self) -> Set<Place> {
  claim every place: Place {
    result.has(place) == (@readers.any(reader => reader.has(place)) and not @planted.has(place))
  }

  @marked().difference(@planted)
}

// The planted errors that nobody marked, in the order of the book.
pub fn Marks.missed_plants(self) -> List<Place> {
  claim every place: Place {
    result.has(place) == (@planted.has(place) and not @readers.any(reader => reader.has(place)))
  }

  claim result.all_distinct(place => place)

  missed = @planted.keys().filter(place => @finders(place) == 0)
  prove every place: Place {
    (@finders(place) == 0) == not @readers.any(reader => reader.has(place))
  }

  missed.sorted()
}

// The first earlier reader with just the same marks as this one, whose file this may be a copy of.
pub fn Marks.first_twin(self, reader: Size) -> Size? {
  require reader < @readers.size
  spec own = @readers[reader]
  claim (result is none) == (own.is_empty() or not @readers[..reader].any(other => other == own))
  claim if result is some(twin) {
    twin < reader
      and every place: Place { @readers[twin].has(place) == own.has(place) }
      and not @readers[..twin].any(other => other == own)
  }

  if @readers[reader].is_empty() { return none }
  @readers[..reader].find_where(earlier => earlier == @readers[reader])
}

pub fn Marks.tally(self) -> Tally {
  claim never panics
  claim result.found == @found().size and result.planted == @planted.size
  claim result.catches == @readers.map(reader => reader.size)

  found = @found()

  // Every mark is either found or planted, so no reader caught more than the two together.
  prove every reader in @readers { reader.size <= found.size + @planted.size } by {
    pigeonhole(reader.keys(), place => place, found.keys() + @planted.keys())
  }

  Tally { found: found.size, planted: @planted.size, catches: @readers.map(reader => reader.size) }
}
