// Each book's chapters and features so far, and who is in line for a trial.
import ./input { Book, Feature, Week }
import ./lineup { Request }
import ./site { Site }

pub data Career {
  book: Frozen<Book>,
  features: List<Feature>,
  latest_chapter: Week?,

  // The week of its latest feature, or else of its first chapter.
  waiting_since: Week?,

  // Only an active book is chosen without a promise.
  is_active: Bool,
}

// Every book's career, with the longest wait first. Ties go by id, so the input's order is ignored.
pub fn by_longest_wait(site: Site) -> List<Career> {
  histories = site.input.features.group_by(feature => feature.book)
  var careers = site.input.books.map(book => career_of(site, book, histories.get(book.id) else []))
  careers.sort_by(career => (career.waiting_since else site.input.week, career.book.id[..]))
  careers
}

fn career_of(site: Site, book: Book, features: [Feature]) -> Career {
  week = site.input.week

  // A chapter that's scheduled for a later week doesn't count yet.
  published = book.chapter_weeks.filter(chapter_week => chapter_week <= week)
  latest_chapter = published.max()
  Career {
    book: site.book(book.id),
    features: copy features,
    latest_chapter,
    waiting_since: features.map(feature => feature.week).max() else published.min(),
    is_active: latest_chapter is some(latest) and week - latest <= site.input.policy.active_weeks,
  }
}

// The active books that have never been featured. Those by authors who have never been featured
// either go first, and otherwise they keep their order.
pub fn trial_requests(careers: [Career]) -> List<Request> {
  claim every request in result { request.ground == :trial and request.target == :trial_slot }

  featured_authors = Set.of(careers.filter_map(career => {
    if career.features.is_empty() { none } else { career.book.author }
  }))

  careers
    .filter(career => career.is_active and career.features.is_empty())
    .sorted_by(career => featured_authors.has(career.book.author))
    .map(career => Request { book: career.book, ground: :trial, target: :trial_slot })
}
