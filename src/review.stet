// Takes a book from its marks to a verdict on each chapter.
import ./chapters { Chapter, Contents }
import ./marks { Marks, Place }
import ./odds { Odds }
import ./standard { Standard, Verdict }

pub data Review { chapter: Chapter, marks: Marks, odds: Odds, verdict: Verdict }

pub type Problem =
  | stray_mark(reader: Size, place: Place)
  | stray_plant(Place)
  | ceiling_too_low(chapter: Chapter, found: Size)

pub fn review_book(marks: Marks, contents: Contents, standard: Standard) -> List<Review> {
  // A book is refused if a mark would go uncounted for lack of a chapter, or if more was found than
  // a ceiling allows. Every other book gets its verdicts.
  claim succeeds
    == (every reader in marks.readers { contents.find_stray(reader) is none }
      and contents.find_stray(marks.planted) is none
      and every chapter in contents.chapters {
        chapter.share(marks).found().size <= chapter.ceiling
      })

  // The reason that's given is true.
  claim if fails Problem.stray_mark(reader, place) {
    reader < marks.readers.size and contents.find_stray(marks.readers[reader]) == place
  }

  claim if fails Problem.stray_plant(place) { contents.find_stray(marks.planted) == place }
  claim if fails Problem.ceiling_too_low(chapter, found) {
    contents.chapters.has(chapter)
      and found == chapter.share(marks).found().size
      and found > chapter.ceiling
  }

  claim if succeeds {
    result.size == contents.chapters.size
      and every at in 0..result.size { result[at].is_of(marks, contents.chapters[at], standard) }
  }

  for at, reader in marks.readers {
    if contents.find_stray(reader) is some(place) { fail Problem.stray_mark(at, place) }
  }

  if contents.find_stray(marks.planted) is some(place) { fail Problem.stray_plant(place) }
  contents.chapters.map(chapter => review_chapter(marks, chapter, standard))
}

// The review is of this chapter and its share of the marks, up to its ceiling. The verdict has the
// exact chance, and goes by it.
pub spec fn Review.is_of(self, book_marks: Marks, chapter: Chapter, standard: Standard) -> Bool {
  required = standard.confidence.chance
  @chapter == chapter
    and identical(@marks, chapter.share(book_marks))
    and @odds.tally == @marks.tally()
    and @odds.tally.found + @odds.most_remaining == chapter.ceiling
    and @verdict.chance.numerator.value() == @odds.weight_of_at_most(standard.allowed)
    and @verdict.chance.denominator == @odds.total_weight
    and @verdict.passes
      == (@odds.weight_of_at_most(standard.allowed) * required.denominator.value()
        >= required.numerator.value() * @odds.total_weight.value())
}

fn review_chapter(book_marks: Marks, chapter: Chapter, standard: Standard) -> Review {
  claim fails == (chapter.ceiling < chapter.share(book_marks).found().size)
  claim if fails Problem(problem) {
    problem is :ceiling_too_low(low, found)
      and low == chapter
      and found == chapter.share(book_marks).found().size
  }

  claim if succeeds { result.is_of(book_marks, chapter, standard) }

  marks = chapter.share(book_marks)
  weighed = odds.weigh(marks.tally(), chapter.ceiling) catch e {
    fail Problem.ceiling_too_low(chapter, e.found)
  }

  Review { chapter, marks, verdict: standard.judge(weighed), odds: weighed }
}

pub fn to_read_again(reviews: [Review]) -> List<Chapter> {
  claim every review in reviews { review.verdict.passes or result.has(review.chapter) }
  claim every chapter in result {
    any review in reviews { review.chapter == chapter and not review.verdict.passes }
  }

  claim result.size == reviews.count(review => not review.verdict.passes)

  reviews.filter(review => not review.verdict.passes).map(review => review.chapter)
}

// The planted errors that nobody marked, in the order of the book, whatever the chapters' order.
pub fn missed_in_any_chapter(reviews: [Review]) -> List<Place> {
  claim every place: Place {
    result.has(place) == reviews.any(review => review.marks.missed_plants().has(place))
  }

  claim every at in 1..result.size {
    (result[at - 1].page, result[at - 1].line) <= (result[at].page, result[at].line)
  }

  missed = reviews.flat_map(review => review.marks.missed_plants())
  missed.sorted()
}

// Dividing a book into chapters hides no planted error that's still in it, and adds none.
pub proof fn no_missed_plant_is_hidden(
  marks: Marks,
  contents: Contents,
  standard: Standard,
  reviews: [Review],
) {
  require contents.find_stray(marks.planted) is none, reviews.size == contents.chapters.size
  require every at in 0..reviews.size { reviews[at].is_of(marks, contents.chapters[at], standard) }
  claim every place: Place {
    missed_in_any_chapter(reviews).has(place)
      == (marks.planted.has(place) and not marks.readers.any(reader => reader.has(place)))
  }
}
