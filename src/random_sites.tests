// Small, crowded sites for the tests to plan. Every setting varies, so that code which ignores one
// can't pass, and chapters and features fall on both sides of each of the policy's limits.
import random
import ./input {
  Book, Closure, Feature, Hold, Input, Name, Pick, Policy, Promise, Readers, Slot, Week,
}
import ./samples { week_20 }

// These aren't in alphabetical order, forward or backward.
const ladder: List<Name> = ["low", "mid", "high", "top", "peak"]
const genre_sets: List<List<Name>> = [[], ["fantasy"], ["romance"], ["fantasy", "romance"]]

// Several sites for one run of a test, since one site seldom meets the case that a test is about.
pub fn random_sites(seed: u32, count: Int = 20) -> List<Input> {
  List.filled_by(count, offset => random_site(u32.wrap(Int(seed) * count + offset)))
}

pub fn random_site(seed: u32) -> Input {
  var rng = random.new(seed), input = week_20()
  input.week = one_of(edit rng, [3, 20, 20, 500, Int.max_value() - 10])
  input.weekly_cap = one_of(edit rng, [1, 1, 2, 2, 3])
  input.levels = copy ladder[..one_of(edit rng, [1, 2, 3, 3, 3, 4, 5])]
  input.policy = Policy {
    active_weeks: one_of(edit rng, [0, 2, 4, 4, 9]),
    lookback_weeks: one_of(edit rng, [0, 2, 12, 12, 30]),
    min_readers: one_of(edit rng, [1, 100, 100, 200]),
    strong_percent: one_of(edit rng, [0, 34, 50, 50, 100]),
    rest_weeks: one_of(edit rng, [0, 0, 0, 0, 0, 1, 1, 2, 3, Int.max_value()]),
  }

  for number in 0..rng.below(9) {
    level = one_of(edit rng, input.levels)
    genres = one_of(edit rng, genre_sets[..3])
    input.slots.push(Slot { id: "s{number}", level, genres, is_trial: rng.below(3) == 0 })
  }

  for number in 0..rng.below(14) {
    book = random_book(edit rng, input, "book{number.zero_pad(2)}")
    input.features.append(random_history(edit rng, input, book))
    while rng.below(3) == 0 { input.promises.push(random_promise(edit rng, input, book)) }
    input.books.push(book)
  }

  input
}

// Sites whose few slots are nearly all under contract for the next three weeks.
pub fn booked_sites(seed: u32) -> List<Input> {
  var rng = random.new(seed)
  List.filled_by(20, _ => booked_site(edit rng))
}

fn booked_site(edit rng: random.Rng) -> Input {
  var input = week_20()
  input.weekly_cap = 1 + rng.below(3)
  levels = ladder[..1 + rng.below(2)]
  for number in 0..1 + rng.below(4) {
    level = one_of(edit rng, levels)
    genres = if rng.below(3) == 0 { one_of(edit rng, genre_sets) } else { [] }
    input.slots.push(Slot { id: "s{number}", level, genres, is_trial: rng.below(4) == 0 })
  }

  for number in 0..6 {
    book = random_book(edit rng, input, "book{number.zero_pad(2)}")
    input.books.push(Book { ..book, author: "author{rng.below(3)}" })
  }

  for number in 0..rng.below(8) {
    last_week = input.week + one_of(edit rng, [0, 1, 1, 1, 2, 2, 3])
    input.promises.push(Promise {
      id: "p{number}",
      book: one_of(edit rng, input.books).id,
      level: one_of(edit rng, levels),
      first_week: last_week - rng.below(5),
      last_week,
    })
  }

  input
}

// Booked sites where half of the books had a feature lately, at a level that keeps no promise, so
// that their rests end before, among or after the promises' weeks.
pub fn resting_sites(seed: u32) -> List<Input> {
  var rng = random.new(seed)
  List.filled_by(20, _ => with_rests(edit rng, booked_site(edit rng)))
}

// These sites with a rest set, which half of their books have begun.
pub fn rested(sites: [Input], seed: u32) -> List<Input> {
  var rng = random.new(seed)
  sites.map(input => with_rests(edit rng, input))
}

fn with_rests(edit rng: random.Rng, take input: Input) -> Input {
  input.policy.rest_weeks = 1 + rng.below(4)
  for book in input.books {
    if rng.below(2) == 0 { continue }
    input.features.push(Feature {
      book: book.id,
      level: "top",
      week: input.week - 1 - rng.below(3),
    })
  }

  input
}

// Sites with just three promises, which compete for books, caps and slots of both kinds. Their
// books have stalled, so that only the look-ahead keeps a promise early.
pub fn three_promise_sites(seed: u32) -> List<Input> {
  var rng = random.new(seed)
  List.filled_by(100, _ => three_promise_site(edit rng))
}

fn three_promise_site(edit rng: random.Rng) -> Input {
  var input = week_20()
  input.weekly_cap = one_of(edit rng, [1, 1, 2])
  for number in 0..2 + rng.below(4) {
    level = one_of(edit rng, ladder[..2])
    genres = if rng.below(3) == 0 { one_of(edit rng, genre_sets) } else { [] }
    input.slots.push(Slot { id: "s{number}", level, genres, is_trial: number % 3 == 1 })
  }

  for number in 0..4 {
    genres = one_of(edit rng, genre_sets[1..])
    input.books.push(Book { id: "book{number}", author: "author{rng.below(3)}", genres })
  }

  for number in 0..3 {
    last_week = input.week + one_of(edit rng, [0, 1, 1, 1, 2, 2, 3])
    input.promises.push(Promise {
      id: "p{number}",
      book: one_of(edit rng, input.books).id,
      level: one_of(edit rng, ladder[..2]),
      first_week: last_week - rng.below(4),
      last_week,
    })
  }

  input
}

// Sites whose books nearly all have results, many of them equal, and compete for spare slots.
pub fn veteran_sites(seed: u32) -> List<Input> {
  var rng = random.new(seed)
  List.filled_by(10, _ => veteran_site(edit rng))
}

fn veteran_site(edit rng: random.Rng) -> Input {
  var input = week_20()
  input.weekly_cap = 1 + rng.below(2)
  input.policy.strong_percent = one_of(edit rng, [0, 50, 50, 100])
  for number in 0..2 + rng.below(6) {
    genres = if rng.below(2) == 0 { one_of(edit rng, genre_sets) } else { [] }
    input.slots.push(Slot { id: "s{number}", level: one_of(edit rng, input.levels), genres })
  }

  for number in 0..3 + rng.below(6) {
    book = random_book(edit rng, input, "book{number.zero_pad(2)}")
    for week in Set.of([10 + rng.below(10), 10 + rng.below(10)]) {
      level = one_of(edit rng, input.levels)
      readers = Readers { reached: 100 * (1 + rng.below(2)), kept: 10 * rng.below(3) }
      input.features.push(Feature { book: book.id, level, week, readers })
    }

    input.books.push(book)
  }

  input
}

// Sites where many books have earned a low level, and were also featured higher up before that. A
// few have open promises.
pub fn climber_sites(seed: u32) -> List<Input> {
  var rng = random.new(seed)
  List.filled_by(10, _ => climber_site(edit rng))
}

fn climber_site(edit rng: random.Rng) -> Input {
  var input = week_20()
  input.weekly_cap = 1 + rng.below(2)
  input.levels = copy ladder[..3 + rng.below(2)]
  input.policy.strong_percent = one_of(edit rng, [0, 0, 50])
  for number in 0..3 + rng.below(5) {
    level = input.levels[max(rng.below(input.levels.size), rng.below(2))]
    genres = one_of(edit rng, genre_sets)
    input.slots.push(Slot { id: "s{number}", level, genres, is_trial: rng.below(8) == 0 })
  }

  for number in 0..4 + rng.below(6) {
    book = Book { ..random_book(edit rng, input, "book{number.zero_pad(2)}"), chapter_weeks: [19] }
    for rung, level in input.levels {
      if rng.below(3) < min(rung, 2) { continue }
      readers = Readers { reached: 100, kept: 10 * rng.below(5) }
      week = 19 - 2 * rung - rng.below(2)
      input.features.push(Feature { book: book.id, level, week, readers })
    }

    if rng.below(4) == 0 {
      promise = random_promise(edit rng, input, book)
      input.promises.push(Promise { ..promise, last_week: promise.last_week + 4 })
    }

    input.books.push(book)
  }

  input
}

// Sites where three authors have many newcomers, and a few promises, for slots that are mostly
// trial slots.
pub fn newcomer_sites(seed: u32) -> List<Input> {
  var rng = random.new(seed)
  List.filled_by(10, _ => newcomer_site(edit rng))
}

fn newcomer_site(edit rng: random.Rng) -> Input {
  var input = week_20()
  input.weekly_cap = 2 + rng.below(3)
  for number in 0..2 + rng.below(6) {
    level = one_of(edit rng, ladder[..2])
    genres = one_of(edit rng, genre_sets[..3])
    input.slots.push(Slot { id: "s{number}", level, genres, is_trial: rng.below(5) > 0 })
  }

  for number in 0..3 + rng.below(8) {
    book = random_book(edit rng, input, "book{number.zero_pad(2)}")
    if rng.below(6) == 0 { input.features.append(random_history(edit rng, input, book)) }
    if rng.below(6) == 0 { input.promises.push(random_promise(edit rng, input, book)) }
    input.books.push(Book { ..book, author: "author{rng.below(3)}" })
  }

  input
}

// These sites, and then each of them again with a calendar.
pub fn with_calendars(sites: [Input], seed: u32) -> List<Input> {
  var rng = random.new(seed)
  sites + sites.map(input => with_calendar(edit rng, input))
}

fn with_calendar(edit rng: random.Rng, take input: Input) -> Input {
  for slot in input.slots {
    while rng.below(3) == 0 {
      (first_week, last_week) = random_span(edit rng, input.week)
      input.closures.push(Closure { slot: slot.id, first_week, last_week })
    }
  }

  for book in input.books {
    while rng.below(4) == 0 {
      (first_week, last_week) = random_span(edit rng, input.week)
      input.holds.push(Hold { book: book.id, first_week, last_week })
    }

    for week in input.week - 1..=input.week + 1 {
      if rng.below(4) > 0 { continue }
      input.picks.push(Pick { book: book.id, level: one_of(edit rng, input.levels), week })
    }
  }

  rng.shuffle(edit input.picks)
  input
}

// A span that begins near this week. Most are short, and some never end.
fn random_span(edit rng: random.Rng, week: Week) -> (Week, Week) {
  first = week + one_of(edit rng, [-2, -1, 0, 0, 1, 1, 1, 2, 2, 3])
  (
    first,
    if rng.below(6) == 0 { Int.max_value() } else { first + one_of(edit rng, [0, 0, 0, 1, 2]) },
  )
}

fn one_of<T: Copy>(edit rng: random.Rng, choices: [T]) -> T { choices[rng.below(choices.size)] }

fn random_book(edit rng: random.Rng, input: Input, id: Name) -> Book {
  limit = input.policy.active_weeks
  ages = [1 + rng.below(20), one_of(edit rng, [-1, 0, 0, rng.below(limit + 1), limit, limit + 1])]
  Book {
    id,
    author: "author{rng.below(7)}",
    genres: one_of(edit rng, genre_sets),
    chapter_weeks: ages.filter_map(age => Week.of(input.week - age)),
  }
}

fn random_history(edit rng: random.Rng, input: Input, book: Book) -> List<Feature> {
  limit = input.policy.lookback_weeks
  least = input.policy.min_readers
  var features = List<Feature>()
  for age in Set.of([limit + 1, limit, 3, 2, 1]) {
    if not (1 <= age <= input.week) or rng.below(4) > 0 { continue }
    reached = one_of(edit rng, [least - 1, least, 2 * least, 2 * least])
    readers = Readers { reached, kept: min(10 * rng.below(5), reached) }
    features.push(Feature {
      book: book.id,
      level: one_of(edit rng, input.levels),
      week: input.week - age,
      readers: if rng.below(10) == 0 { none } else { readers },
    })
  }

  features
}

fn random_promise(edit rng: random.Rng, input: Input, book: Book) -> Promise {
  last_week = input.week + one_of(edit rng, [-1, 0, 0, 0, 1, 1, 1, 2, 3])
  Promise {
    id: "p{input.promises.size}",
    book: book.id,
    level: one_of(edit rng, input.levels),
    first_week: max(last_week - rng.below(5), 0),
    last_week,
  }
}
