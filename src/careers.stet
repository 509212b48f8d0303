// Each book's chapters and features so far, and who is in line for a trial.
import ./calendar { is_held, is_picked }
import ./input { Book, Feature, Input, Week }
import ./lineup { Request }
import ./rests { is_resting }
import ./site { Site }

pub data Career {
  book: Frozen<Book>,
  features: List<Feature>,
  latest_chapter: Week?,

  // The week of its latest feature, or else of its first chapter.
  waiting_since: Week?,

  is_active: Bool,
  is_held: Bool,
  is_resting: Bool,
}

pub fn Career.is_available(self) -> Bool { @is_active and not @is_held and not @is_resting }

// Whether the book has a chapter that's out, and that's no older than the policy allows.
pub spec fn is_active(input: Input, book: Book) -> Bool {
  any week in book.chapter_weeks { input.week - input.policy.active_weeks <= week <= input.week }
}

// Only an available book is chosen without a promise that's due or pressing.
pub spec fn is_available(input: Input, book: Book) -> Bool {
  is_active(input, book)
    and not is_held(input, book.id, input.week)
    and not is_resting(input, book.id)
}

// Whether this is a newcomer's request for a trial.
pub spec fn is_due_a_trial(input: Input, request: Request) -> Bool {
  input.books.has(request.book)
    and request.ground == :trial
    and request.target == :trial_slot
    and is_available(input, request.book)
    and every feature in input.features { feature.book != request.book.id }
    and not is_picked(input, request.book.id)
}

// Whether these are the true careers of all the site's books.
pub spec fn are_true(careers: [Career], input: Input) -> Bool {
  (every book in input.books {
    any career in careers { career.book == book }
  })
    and every career in careers {
      input.books.has(career.book)
        and career.is_active == is_active(input, career.book)
        and career.is_held == is_held(input, career.book.id, input.week)
        and career.is_resting == is_resting(input, career.book.id)
        and career.features == input.features.filter(feature => feature.book == career.book.id)
    }
}

// Every book's career, with the longest wait first. Ties go by id, so the input's order is ignored.
pub fn by_longest_wait(site: Site) -> List<Career> {
  claim are_true(result, site.input)

  histories = site.input.features.group_by(feature => feature.book)
  var careers = site.input.books.map(book => career_of(site, book, histories.get(book.id) else []))
  careers.sort_by(career => (career.waiting_since else site.input.week, career.book.id[..]))
  careers
}

fn career_of(site: Site, book: Book, features: [Feature]) -> Career {
  claim if site.input.books.has(book) { result.book == book }
  claim result.features == features and result.is_active == is_active(site.input, book)
  claim result.is_held == is_held(site.input, book.id, site.input.week)
  claim result.is_resting == is_resting(site.input, book.id)

  week = site.input.week

  // A chapter that's scheduled for a later week doesn't count yet.
  published = book.chapter_weeks.filter(chapter_week => chapter_week <= week)
  latest_chapter = published.max()
  Career {
    book: site.book(book.id),
    features: copy features,
    latest_chapter,
    waiting_since: features.map(feature => feature.week).max() else published.min(),
    is_active: latest_chapter is some(latest) and week - latest <= site.input.policy.active_weeks,
    is_held: calendar.is_held_now(site, book.id),
    is_resting: site.resting.has(book.id),
  }
}

// The available books that have never been featured, and aren't picked for this week. Those by
// authors who have never been featured either go first, and otherwise they keep their order.
pub fn trial_requests(site: Site, careers: [Career]) -> List<Request> {
  proved require are_true(careers, site.input)

  claim every request in result { is_due_a_trial(site.input, request) }
  claim every request: Request {
    if is_due_a_trial(site.input, request) { result.has(request) }
  }

  featured_authors = Set.of(careers.filter_map(career => {
    if career.features.is_empty() { none } else { career.book.author }
  }))

  picked = Set.of(site.input.picks.filter(p => p.week == site.input.week).map(p => p.book))
  prove every career in careers {
    picked.has(career.book.id) == is_picked(site.input, career.book.id)
  }

  newcomers = careers.filter(career => {
    career.is_available() and career.features.is_empty() and not picked.has(career.book.id)
  })

  prove every career in careers {
    if is_available(site.input, career.book)
        and not is_picked(site.input, career.book.id)
        and every f in site.input.features { f.book != career.book.id } {
      newcomers.has(career)
    }
  }

  newcomers
    .sorted_by(career => featured_authors.has(career.book.author))
    .map(career => Request { book: career.book, ground: :trial, target: :trial_slot })
}
