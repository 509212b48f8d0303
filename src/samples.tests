// Short ways to write the inputs of tests.
import ./input { Book, Closure, Feature, Hold, Input, Name, Pick, Promise, Readers, Slot, Week }

// Week 20 of a site that has three levels, two genres and a cap of 1.
pub fn week_20(
  slots: List<Slot> = [],
  books: List<Book> = [],
  promises: List<Promise> = [],
  features: List<Feature> = [],
) -> Input {
  Input {
    week: 20,
    weekly_cap: 1,
    levels: ["low", "mid", "top"],
    genres: ["fantasy", "romance"],
    slots,
    books,
    promises,
    features,
  }
}

pub fn slot(id: Name, level: Name, genres: List<Name> = []) -> Slot { Slot { id, level, genres } }

pub fn trial_slot(id: Name, genres: List<Name> = []) -> Slot {
  Slot { id, level: "low", genres, is_trial: true }
}

// A book whose author is named by the first letter of its id, so "a1" and "a2" share one.
pub fn book(id: Name, genres: List<Name> = [], chapter_weeks: List<Week> = [1, 19]) -> Book {
  Book { id, author: id.first_bytes(1), genres, chapter_weeks }
}

pub fn promise(book: Name, level: Name, first_week: Week, last_week: Week) -> Promise {
  Promise { id: "{book}/{level}/{first_week}-{last_week}", book, level, first_week, last_week }
}

pub fn feature(book: Name, level: Name, week: Week, kept: Int = 0, reached: Int = 1000) -> Feature {
  Feature { book, level, week, readers: Readers { reached, kept } }
}

pub fn closure(slot: Name, first_week: Week, last_week: Week) -> Closure {
  Closure { slot, first_week, last_week }
}

pub fn hold(book: Name, first_week: Week, last_week: Week) -> Hold {
  Hold { book, first_week, last_week }
}

pub fn pick(book: Name, level: Name, week: Week = 20) -> Pick { Pick { book, level, week } }

// The owner's examples have their own levels, genres and authors, so they start from these.
pub fn empty_site() -> Input {
  Input { ..week_20(), levels: ["new", "shelf", "front"], genres: ["fantasy", "mystery"] }
}

pub fn debut(id: Name, genres: List<Name> = []) -> Slot {
  Slot { ..trial_slot(id, genres), level: "new" }
}

const authors: List<Name> = ["ann", "bo", "cy", "di", "ed", "flo"]

// A `book` of the owner's examples. Unless its author is given, it's the one who has its initial.
pub fn novel(
  id: Name,
  chapter_weeks: List<Week> = [19],
  genres: List<Name> = [],
  author: Name? = none,
) -> Book {
  Book {
    ..book(id, genres, chapter_weeks),
    author: author else authors.first_where(name => name[0] == id[0]) else panic("no such author"),
  }
}
