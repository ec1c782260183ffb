// Divides a book's marks among its chapters.
import ./marks { Marks, Place, highest_page_or_line }

// The time to weigh a chapter grows with the square of its ceiling.
pub const highest_ceiling = 100_000

pub type Ceiling = Int where 0 <= it <= highest_ceiling

pub data Chapter {
  title: Text,
  first_page: Size,
  last_page: Size,
  ceiling: Ceiling,  // the most errors of its own that it could have
} where first_page <= last_page

pub fn Chapter.has(self, page: Size) -> Bool {
  claim result == (@first_page <= page and page <= @last_page)

  @first_page <= page <= @last_page
}

pub fn Chapter.is_whole_book(self) -> Bool {
  @first_page == 0 and @last_page == highest_page_or_line
}

pub fn Chapter.share(self, marks: Marks) -> Marks {
  claim result.readers.size == marks.readers.size
  claim every at in 0..marks.readers.size {
    every place: Place {
      result.readers[at].has(place)
        == (marks.readers[at].has(place) and @first_page <= place.page <= @last_page)
    }
  }

  claim every place: Place {
    result.planted.has(place)
      == (marks.planted.has(place) and @first_page <= place.page <= @last_page)
  }

  Marks {
    readers: marks.readers.map(reader => reader.filter(place => @has(place.page))),
    planted: marks.planted.filter(place => @has(place.page)),
  }
}

pub type Contents { pub readonly chapters: List<Chapter> = [] }
  // No page is in two chapters, where its errors would count twice.
  claim every page: Size { @chapters.count(chapter => chapter.has(page)) <= 1 }

pub data SharedPage { page: Size, earlier_title: Text }

pub fn Contents.new() -> Contents { Contents {} }

// A book that isn't divided is weighed as one chapter, which has every page.
pub spec fn Contents.is_undivided(self, ceiling: Size) -> Bool {
  @chapters.size == 1
    and @chapters[0].ceiling == ceiling
    and every page: Size { @chapters[0].has(page) }
}

pub fn Contents.undivided(ceiling: Ceiling) -> Contents {
  claim result.is_undivided(ceiling)

  Contents {
    chapters: [
      Chapter { title: "Whole book", first_page: 0, last_page: highest_page_or_line, ceiling },
    ],
  }
}

pub fn Contents.add(edit self, take chapter: Chapter) {
  spec added = old chapter
  claim fails == (old @chapters).any(earlier => {
    earlier.first_page <= added.last_page and added.first_page <= earlier.last_page
  })

  claim @chapters == if succeeds { old @chapters + [added] } else { old @chapters }

  for earlier in @chapters {
    page = max(earlier.first_page, chapter.first_page)
    if earlier.has(page) and chapter.has(page) {
      fail SharedPage { page, earlier_title: earlier.title }
    }
  }

  @chapters.push(chapter)
}

// Finds a place that no chapter has.
pub fn Contents.find_stray(self, places: Set<Place>) -> Place? {
  claim (result is none)
    == every place in places { @chapters.any(chapter => chapter.has(place.page)) }
  claim if result is some(place) {
    places.has(place) and not @chapters.any(chapter => chapter.has(place.page))
  }

  for place in places {
    if not @chapters.any(chapter => chapter.has(place.page)) { return place }
  }

  none
}
