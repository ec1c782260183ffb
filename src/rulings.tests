import ./one_page { at, on_lines }

// Line 4 is a planted error that was caught, and line 8 is one that wasn't.
fn given() -> Marks {
  Marks { readers: [on_lines([1, 2, 3, 4]), on_lines([1, 5])], planted: on_lines([4, 8]) }
}

fn check(rows: [(Size, Ruling)]) -> Rulings {
  entries =
    List.filled_by(rows.size, row => { Entry { row, place: at(rows[row].0), ruling: rows[row].1 } })

  Rulings.of(entries, given())
}

fn expect_readers(rows: [(Size, Ruling)], ann: [Size], bob: [Size]) {
  expect check(rows).apply(given())
    == Marks { readers: [on_lines(ann), on_lines(bob)], planted: given().planted }
}

test "stet drops every reader's mark" { expect_readers([(1, :stet)], [2, 3, 4], [5]) }

test "keep changes nothing, even on a planted error" {
  expect_readers([(each(1, 2, 4), :keep)], [1, 2, 3, 4], [1, 5])
}

test "marks can be moved to any place, whether it's marked, planted or neither" {
  to = each(5, 8, 9)
  expect_readers([(1, :move(at(to)))], [to, 2, 3, 4], [to, 5])
}

test "marks that land on one place count once for their reader" {
  expect_readers([(1, :move(at(3))), (2, :move(at(3))), (3, :keep)], [3, 4], [3, 5])
}

fn expect_refusal(rows: [(Size, Ruling)], row: Size, fault: Fault) {
  entry = Entry { row, place: at(rows[row].0), ruling: rows[row].1 }
  expect check(rows) fails Refusal { entry, fault }
}

test "a place can't have two rulings, even alike" {
  expect_refusal([(1, :stet), (2, :keep), (1, each(Ruling.stet, :keep))], 2, :ruled_twice)
}

test "a ruling needs a place in a reader's file, not one that's only planted or moved to" {
  expect_refusal([(1, :move(at(9))), (each(7, 8, 9), :keep)], 1, :unmarked)
}

test "a planted error can't be dropped or moved" {
  expect_refusal([(4, each(Ruling.stet, :move(at(1))))], 0, :planted)
}

test "marks can't be moved to a place that's dropped or moved, in either order" {
  other = each(Ruling.stet, :move(at(3)))
  expect_refusal([(1, :move(at(2))), (2, other)], 0, :destination_ruled(at(2)))
  expect_refusal([(2, other), (1, :move(at(2)))], 1, :destination_ruled(at(2)))
  expect_refusal([(1, :move(at(1)))], 0, :destination_ruled(at(1)))
}
