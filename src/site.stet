// The editors' input, once it's known that every name in it means exactly one thing.
import ./calendar { is_closed, is_held }
import ./input { Book, Input, Name, Week }
import ./rests { is_resting }
import ./timetable { Booking, Span, Timetable }

pub type Site {
  pub readonly input: Input,
  pub readonly closures: Timetable,       // by slot
  pub readonly holds: Timetable,          // by book
  pub readonly resting: Map<Text, Week>,  // the week of each resting book's latest feature
  books: Map<Text, Frozen<Book>>,
}
  claim every id, book in @books { book.id == id and @input.books.any(listed => listed == book) }
  claim @input.levels.all_distinct(level => level)
  claim @input.slots.all_distinct(slot => slot.id)
  claim @input.books.all_distinct(book => book.id)
  claim @input.promises.all_distinct(promise => promise.id)
  claim @input.features.all_distinct(feature => (feature.book, feature.week))
  claim every feature in @input.features { feature.week < @input.week }
  claim every slot: Text {
    every week: Int {
      @closures.covers(slot, week) == is_closed(@input, slot, week)
    }
  }
  claim every book: Text {
    every week: Int { @holds.covers(book, week) == is_held(@input, book, week) }
  }
  claim every book: Text { @resting.has(book) == is_resting(@input, book) }
  claim every _, featured in @resting { @input.week - featured <= @input.policy.rest_weeks }

// Something wrong in the input. `place` is a path into it, such as "slots[2].level".
pub data Mistake { place: Text, problem: Problem }

pub type Problem = repeated(Text) | unknown(Text) | not_in_the_past | featured_twice | picked_twice

pub Mistake is Shown {
  fn text(self) -> Text {
    match @problem {
      :repeated(name) => "{@place}: \"{name}\" is listed twice"
      :unknown(name) => "{@place}: \"{name}\" isn't listed"
      :not_in_the_past => "{@place}: must be before the week that's being planned"
      :featured_twice => "{@place}: this book already has a feature in that week"
      :picked_twice => "{@place}: this book already has a pick in that week"
    }
  }
}

// Fails with the first Mistake that it finds.
pub fn Site.new(take input: Input) -> Site {
  claim if succeeds { identical(result.input, old input) }

  check_names(input)
  check_history(input)
  check_picks(input)
  books = Map.of(input.books, book => (Text(book.id), Frozen.of(book)))
  closures = Timetable(input.closures.map(c => booking(c.slot, c.first_week, c.last_week)))
  holds = Timetable(input.holds.map(h => booking(h.book, h.first_week, h.last_week)))
  resting = rests.by_book(input)
  Site { input, closures, holds, resting, books }
}

fn booking(name: Text, first: Week, last: Week) -> Booking {
  Booking { name, span: Span { first, last } }
}

// The id has to come from this site's input.
pub fn Site.book(self, id: Str) -> Frozen<Book> {
  claim result.id == id and @input.books.any(listed => listed == result)

  @books.get(id) else panic("Site.new checked every book that the input names")
}

// The position of a level on the ladder, or -1 if it isn't listed.
pub spec fn rung_of(input: Input, level: Text) -> Int {
  claim -1 <= result < input.levels.size
  claim if result >= 0 { input.levels[result] == level }

  input.levels.find_where(name => name == level) else -1
}

// A level's position on the ladder, where 0 is the lowest. The level has to come from this input.
pub fn Site.rung(self, level: Str) -> Size {
  claim result == rung_of(@input, level)

  @input.levels.find_where(name => name == level)
    else panic("Site.new checked every level that the input names")
}

fn check_names(input: Input) {
  claim if succeeds {
    input.levels.all_distinct(level => level)
      and input.slots.all_distinct(slot => slot.id)
      and input.books.all_distinct(book => book.id)
      and input.promises.all_distinct(promise => promise.id)
  }

  levels = distinct_names("levels", input.levels)
  genres = distinct_names("genres", input.genres)
  books = distinct_names("books", input.books.map(book => book.id))
  slots = distinct_names("slots", input.slots.map(slot => slot.id))
  _ = distinct_names("promises", input.promises.map(promise => promise.id))

  for at, slot in input.slots {
    check_listed("slots[{at}].level", slot.level, levels)
    for genre in slot.genres { check_listed("slots[{at}].genres", genre, genres) }
  }

  for at, book in input.books {
    for genre in book.genres { check_listed("books[{at}].genres", genre, genres) }
  }

  for at, promise in input.promises {
    check_listed("promises[{at}].book", promise.book, books)
    check_listed("promises[{at}].level", promise.level, levels)
  }

  for at, feature in input.features {
    check_listed("features[{at}].book", feature.book, books)
    check_listed("features[{at}].level", feature.level, levels)
  }

  for at, closure in input.closures { check_listed("closures[{at}].slot", closure.slot, slots) }
  for at, hold in input.holds { check_listed("holds[{at}].book", hold.book, books) }
  for at, pick in input.picks {
    check_listed("picks[{at}].book", pick.book, books)
    check_listed("picks[{at}].level", pick.level, levels)
  }
}

// A feature that's recorded twice would keep two promises, and one in the week that's being planned
// wouldn't count toward its author's cap.
fn check_history(input: Input) {
  claim if succeeds {
    input.features.all_distinct(feature => (feature.book, feature.week))
      and every feature in input.features { feature.week < input.week }
  }

  var seen = Set<(Text, Int)>()
  for at, feature in input.features {
    if feature.week >= input.week {
      fail Mistake { place: "features[{at}].week", problem: :not_in_the_past }
    }

    if not seen.add((feature.book, feature.week)) {
      fail Mistake { place: "features[{at}]", problem: :featured_twice }
    }
  }
}

fn check_picks(input: Input) {
  var seen = Set<(Text, Int)>()
  for at, pick in input.picks {
    if not seen.add((pick.book, pick.week)) {
      fail Mistake { place: "picks[{at}]", problem: :picked_twice }
    }
  }
}

fn distinct_names(list: Str, names: [Name]) -> Set<Text> {
  claim if succeeds { names.all_distinct(name => name) }

  var seen = Set<Text>()
  for at, name in names {
    if not seen.add(name) {
      fail Mistake { place: "{list}[{at}]", problem: :repeated(name) }
    }
  }

  seen
}

fn check_listed(place: Str, name: Str, listed: Set<Text>) {
  if not listed.has(name) { fail Mistake { place, problem: :unknown(name) } }
}
