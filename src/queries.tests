import ./one_page { at, on_lines }
import ./rulings { Entry }

fn undecided(line: Size, suggestion: Size?) -> Query {
  Query { place: at(line), status: :undecided(suggestion.map(at)) }
}

test "a place is undecided if just one reader has it, and it isn't planted" {
  marks = Marks { readers: [on_lines([30, 1, 20]), on_lines([1, 9])], planted: on_lines([20, 40]) }
  expect list(marks, Rulings.empty()) == [undecided(9, none), undecided(30, none)]
}

// What's suggested to a reader with the marks `own`, for the first of them.
fn suggested(own: List<Size>, others: List<Size>, planted: List<Size>) -> Size? {
  marks = Marks { readers: [on_lines(others), on_lines(own)], planted: on_lines(planted) }
  query = list(marks, Rulings.empty()).first_where(query => query.place == at(own[0]))
  some(:undecided(suggestion)) = query?.status else panic("the mark is undecided")
  suggestion?.line
}

test suggested {
  [5], [2, 8], []        => none
  [5], [3, 6], []        => 6
  [5], [6], [4]          => 4
  [5], [7, 3], []        => 3
  [5], [], [7]           => 7
  [5, 4, 6], [4, 7], [6] => 7
  [0], [2], []           => 2
}

test "the last line that a file can name has neighbors on one side" {
  last = 1 << 56
  expect suggested([last], [last - 2], []) == last - 2
}

test "nothing is suggested on another page" {
  marks = Marks { readers: [on_lines([5]), Set.of([Place { page: 2, line: 5 }])], planted: Set() }
  expect list(marks, Rulings.empty()).all(query => query.status == :undecided(none))
}

test "rulings are repeated, and the other rows go by the marks as ruled" {
  marks = Marks { readers: [on_lines([1, 10, 20, 30]), on_lines([2, 11, 40])], planted: Set() }
  entries = [
    Entry { row: 2, place: at(2), ruling: :stet },
    Entry { row: 3, place: at(11), ruling: :move(at(10)) },
    Entry { row: 4, place: at(40), ruling: :move(at(22)) },
    Entry { row: 5, place: at(30), ruling: :keep },
  ]
  expect list(marks, Rulings.of(entries, marks)) == [
    undecided(1, none),
    Query { place: at(2), status: :ruled(:stet) },
    Query { place: at(11), status: :ruled(:move(at(10))) },
    undecided(20, 22),
    Query { place: at(30), status: :ruled(:keep) },
    Query { place: at(40), status: :ruled(:move(at(22))) },
  ]
}
