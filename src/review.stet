// Takes a book from its marks to a verdict on each chapter.
import ./chapters { Chapter, Contents }
import ./marks { Marks, Place }
import ./odds { Odds }
import ./standard { Standard, Verdict }

pub data Review { chapter: Chapter, marks: Marks, odds: Odds, verdict: Verdict }

pub type Problem =
  | stray_mark(reader: Size, place: Place)
  | stray_plant(Place)
  | ceiling_too_low(chapter: Chapter, found: Size)

pub fn review_book(marks: Marks, contents: Contents, standard: Standard) -> List<Review> {
  // No mark goes uncounted for lack of a chapter.
  claim if succeeds {
    every reader in marks.readers { contents.find_stray(reader) is none }
      and contents.find_stray(marks.planted) is none
  }

  claim if succeeds {
    result.size == contents.chapters.size
      and every at in 0..result.size { result[at].is_of(contents.chapters[at], standard) }
  }

  claim if succeeds {
    every at in 0..result.size {
      result[at].odds.tally == contents.chapters[at].share(marks).tally()
    }
  }

  for at, reader in marks.readers {
    if contents.find_stray(reader) is some(place) { fail Problem.stray_mark(at, place) }
  }

  if contents.find_stray(marks.planted) is some(place) { fail Problem.stray_plant(place) }
  contents.chapters.map(chapter => review_chapter(marks, chapter, standard))
}

// The review is of this chapter, up to its ceiling, and the verdict goes by the exact chance.
pub spec fn Review.is_of(self, chapter: Chapter, standard: Standard) -> Bool {
  required = standard.confidence.chance
  @chapter == chapter
    and @odds.tally.found + @odds.most_remaining == chapter.ceiling
    and @verdict.passes
      == (@odds.weight_of_at_most(standard.allowed) * required.denominator.value()
        >= required.numerator.value() * @odds.total_weight.value())
}

fn review_chapter(book_marks: Marks, chapter: Chapter, standard: Standard) -> Review {
  claim fails == (chapter.ceiling < chapter.share(book_marks).found().size)
  claim if succeeds {
    result.is_of(chapter, standard) and result.odds.tally == chapter.share(book_marks).tally()
  }

  marks = chapter.share(book_marks)
  weighed = odds.weigh(marks.tally(), chapter.ceiling) catch e {
    fail Problem.ceiling_too_low(chapter, e.found)
  }

  Review { chapter, marks, verdict: standard.judge(weighed), odds: weighed }
}

pub fn to_read_again(reviews: [Review]) -> List<Chapter> {
  claim every review in reviews { review.verdict.passes or result.has(review.chapter) }
  claim result.size == reviews.count(review => not review.verdict.passes)

  reviews.filter(review => not review.verdict.passes).map(review => review.chapter)
}
