fn pages(first_page: Size, last_page: Size) -> Chapter {
  Chapter { title: "from {first_page}", first_page, last_page, ceiling: 9 }
}

fn on_pages(numbers: [Size]) -> Set<Place> { Set.of(numbers.map(page => Place { page, line: 1 })) }

test "a chapter has its first page and its last" {
  marks = Marks { readers: [on_pages([2, 3, 6]), on_pages([5, 9])], planted: on_pages([1, 4]) }
  expect pages(3, 5).share(marks)
    == Marks { readers: [on_pages([3]), on_pages([5])], planted: on_pages([4]) }
}

test "chapters may come in any order, but can't share a page" {
  var contents = Contents.new()
  contents.add(pages(10, 19))
  contents.add(pages(1, 9))
  expect contents.add(pages(19, 25)) fails SharedPage { page: 19, earlier_title: "from 10" }
  expect contents.add(pages(0, 1)) fails SharedPage { page: 1, earlier_title: "from 1" }
  expect contents.add(pages(0, 99)) fails SharedPage { page: 10, earlier_title: "from 10" }
  expect contents.chapters.size == 2
}

test "a mark between two chapters is a stray" {
  var contents = Contents.new()
  contents.add(pages(1, 4))
  contents.add(pages(6, 9))
  expect contents.find_stray(on_pages([1, 4, 6, 9])) is none
  expect contents.find_stray(on_pages([4, 5])) == Place { page: 5, line: 1 }
}
