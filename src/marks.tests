import ./one_page { at, on_lines }

test "an error that several readers marked counts once" {
  readers: List<Set<Place>> = [on_lines([1, 2, 3]), on_lines([2, 3, 4]), on_lines([3])]
  expect Marks { readers, planted: Set() }.tally()
    == Tally { found: 4, planted: 0, catches: [3, 3, 1] }
}

test "marks match only if both the page and the line do" {
  ann = Set.of([Place { page: 1, line: 2 }])
  bob = Set.of([Place { page: 2, line: 1 }, Place { page: 2, line: 2 }, Place { page: 1, line: 3 }])
  expect Marks { readers: [ann, bob], planted: Set() }.tally().found == 4
}

test "planted errors count as catches, but not as the book's own" {
  marks = Marks { readers: [on_lines([1, 2]), on_lines([2, 3])], planted: on_lines([9, 2, 3, 8]) }
  expect marks.tally() == Tally { found: 1, planted: 4, catches: [2, 2] }
  expect marks.missed_plants() == [Place { page: 1, line: 8 }, Place { page: 1, line: 9 }]
}

test "a twin is the first earlier reader with the same marks, planted or not" {
  readers: List<List<Size>> = [[], [1, 2], [1, 2, 3], [2, 1], [], [1], [1, 2], [3, 2, 1]]
  marks = Marks { readers: readers.map(reader => on_lines(reader)), planted: on_lines([3]) }
  expect List.filled_by(readers.size, reader => marks.first_twin(reader))
    == [none, none, none, 1, none, none, 1, 2]
}

// There are few lines, so that generated marks often match.
type Line = Int where 0 <= it < 10

test "the tally matches a count made line by line" (
  readers: List<List<Line>>,
  planted: List<Line>,
) {
  var found = 0, plants = 0, catches = List<Size>.filled(readers.size, 0)
  for line in 0..10 {
    if planted.has(line) {
      plants += 1
    } else if readers.any(reader => reader.has(line)) {
      found += 1
    }

    for index, reader in readers {
      if reader.has(line) { catches[index] += 1 }
    }
  }

  marks = Marks {
    readers: readers.map(reader => Set.of(reader.map(line => at(line)))),
    planted: Set.of(planted.map(line => at(line))),
  }

  expect marks.tally() == Tally { found, planted: plants, catches }
}
