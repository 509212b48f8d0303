// What the editors supply for one week. These types are also the format of the JSON file.
import json { Json }

// Names are compared exactly, so they should be the ids that the site's own database uses.
pub type Name = Text where not it.is_empty(), "can't be empty"

// Weeks are numbered consecutively, from any start that the site likes.
pub type Week = Int where it >= 0
pub type Count = Int where it >= 0
pub type Positive = Int where it >= 1
pub type Percent = Int where 0 <= it <= 100

pub data Input {
  week: Week,            // the week to plan
  weekly_cap: Positive,  // the most slots that one author may have
  levels: List<Name>,    // the ladder, from its lowest rung to its highest
  genres: List<Name> = [],
  slots: List<Slot>,
  books: List<Book>,
  promises: List<Promise> = [],
  features: List<Feature> = [],
  closures: List<Closure> = [],
  holds: List<Hold> = [],
  picks: List<Pick> = [],
  policy: Policy = Policy {},
}

pub Input is Json

// A slot that lists no genres takes any book.
pub data Slot { id: Name, level: Name, genres: List<Name> = [], is_trial: Bool = false }

pub fn Slot.takes(self, book: Book) -> Bool {
  @genres.is_empty() or book.genres.any(genre => @genres.has(genre))
}

pub data Book { id: Name, author: Name, genres: List<Name> = [], chapter_weeks: List<Week> = [] }

// A contract's promise of one feature at this level, in any week from the first to the last.
pub data Promise { id: Name, book: Name, level: Name, first_week: Week, last_week: Week }
  where first_week <= last_week, "first_week is after last_week"

pub fn Promise.is_open(self, week: Week) -> Bool { @first_week <= week <= @last_week }

// A feature in an earlier week. It has no `readers` until they've been counted.
pub data Feature { book: Name, level: Name, week: Week, readers: Readers? = none }

// How many readers a feature brought to a book, and how many of those stayed.
pub data Readers { reached: Count, kept: Count } where kept <= reached, "kept is more than reached"

// The weeks in which a slot takes no book.
pub data Closure { slot: Name, first_week: Week, last_week: Week }
  where first_week <= last_week, "first_week is after last_week"

// The weeks in which a book is held back from every slot.
pub data Hold { book: Name, first_week: Week, last_week: Week }
  where first_week <= last_week, "first_week is after last_week"

// The editors' own choice of a book for a level, in one week.
pub data Pick { book: Name, level: Name, week: Week }

pub data Policy {
  active_weeks: Count = 4,       // how old a book's latest chapter may be
  lookback_weeks: Count = 12,    // how long a feature counts on the ladder
  min_readers: Positive = 100,   // a feature that reached fewer isn't compared
  strong_percent: Percent = 50,  // how many of the others at its level a strong book beats or ties
  rest_weeks: Count = 0,         // how long a book sits out after a feature
}

// Whether a feature still counts on the ladder in this week.
pub fn Policy.is_recent(self, feature: Feature, week: Week) -> Bool {
  week - feature.week <= @lookback_weeks
}
