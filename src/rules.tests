// Checks the rules in NOTES.md on small, crowded sites. The models here are slow and plain, and
// share no code with the planner.
import random
import ./input { Book, Feature, Input, Promise, Slot }
import ./lineup { Ground }
import ./planner
import ./random_sites { random_site, random_sites }
import ./report { Holder, Report, letter }
import ./site { Site }

fn report_for(input: Input) -> Report {
  site = Site(input)
  Report(site, planner.plan(site))
}

fn Input.book(self, id: Str) -> Book {
  @books.first_where(book => book.id == id) else panic("no book")
}

fn Input.history(self, id: Str) -> List<Feature> { @features.filter(feature => feature.book == id) }
fn Report.holders(self) -> List<Holder> { @lineup.filter_map(entry => entry.holder) }

fn Input.rung(self, level: Str) -> Int {
  @levels.find_where(l => l == level) else panic("no level")
}

fn Input.is_active(self, book: Book) -> Bool {
  book.chapter_weeks.any(week => @week - @policy.active_weeks <= week <= @week)
}

fn Input.is_recent(self, feature: Feature) -> Bool {
  feature.week >= @week - @policy.lookback_weeks
}

fn suits(slot: Slot, book: Book) -> Bool {
  slot.genres.is_empty() or slot.genres.any(genre => book.genres.has(genre))
}

// Whether the book has no slot, and its author could have had another.
fn is_passed_over(book: Book, input: Input, report: Report) -> Bool {
  not report.holders().any(holder => holder.book == book.id)
    and report.holders().count(holder => holder.author == book.author) < input.weekly_cap
}

test "slots take their own genres, no book has two, and no author exceeds the cap" (seed: u32) {
  input = random_site(seed)
  report = report_for(input)
  expect report.lineup.map(entry => entry.slot) == input.slots.map(slot => Text(slot.id))
  for at, entry in report.lineup {
    book = input.book(entry.holder?.book else continue)
    expect suits(input.slots[at], book)
    expect report.holders().count(holder => holder.book == book.id) == 1
    expect report.holders().count(holder => input.book(holder.book).author == book.author)
      <= input.weekly_cap
  }
}

// Replays the past, a week at a time.
fn due_promises(input: Input) -> List<Promise> {
  var owed = copy input.promises
  for week in Set.of(input.features.map(feature => feature.week)).keys().sorted() {
    for feature in input.features.filter(feature => feature.week == week) {
      kept = owed
          .filter(p => p.book == feature.book and p.level == feature.level)
          .filter(p => p.first_week <= week <= p.last_week)
          .min_by(p => p.last_week)?.id
        else continue
      owed.retain(promise => promise.id != kept)
    }
  }

  owed.filter(promise => promise.last_week == input.week)
}

// Tries every way to place the promises in the free slots.
fn most_keepable(input: Input, promises: [Promise], free: [Slot], placed: [Book]) -> Int {
  promise = promises.first() else return 0
  book = input.book(promise.book)
  var most = most_keepable(input, promises[1..], free, placed)
  is_capped = placed.count(other => other.author == book.author) == input.weekly_cap
  if placed.has(book) or is_capped { return most }

  for at, slot in free {
    if slot.level == promise.level and suits(slot, book) {
      rest = free[..at] + free[at + 1..]
      most = max(most, 1 + most_keepable(input, promises[1..], rest, placed + [book]))
    }
  }

  most
}

test "as many due promises are kept as any lineup could, and the rest are reported" (seed: u32) {
  input = random_site(seed)
  report = report_for(input)
  due = due_promises(input)
  kept = report.lineup.count(
    entry => due.any(p => entry.holder?.book == p.book and entry.level == p.level)
  )
  expect kept == most_keepable(input, due, input.slots, [])
  expect report.missed_promises.size == due.size - kept
}

test "only newcomers have trials, and only a promise takes a trial slot from one" (seed: u32) {
  input = random_site(seed)
  report = report_for(input)
  newcomers =
    input.books.filter(book => input.is_active(book) and input.history(book.id).is_empty())
  for at, slot in input.slots {
    holder = report.lineup[at].holder
    if holder is some(h) and h.ground == :trial {
      expect slot.is_trial and newcomers.has(input.book(h.book))
    } else if slot.is_trial and holder?.ground is not some(:due_promise | :pressing_promise) {
      expect not newcomers.any(book => suits(slot, book) and is_passed_over(book, input, report))
    }
  }
}

// The book's latest feature at this level that can be compared.
fn counted(input: Input, id: Str, level: Int) -> Feature? {
  input.history(id)
    .filter(f => input.rung(f.level) == level and input.is_recent(f))
    .filter(f => f.readers is some(readers) and readers.reached >= input.policy.min_readers)
    .max_by(feature => feature.week)
}

fn rate(feature: Feature) -> F64 {
  readers = feature.readers else panic("not counted")
  F64(readers.kept) / F64(readers.reached)
}

// The share that earned this book this level, if one did.
fn earning_rate(input: Input, book: Book, level: Int) -> F64? {
  own = try counted(input, book.id, level - 1)
  others = input.books.filter(b => b != book).filter_map(b => counted(input, b.id, level - 1))
  beaten = others.count(other => rate(other) < rate(own))
  is_rewarded = input.history(book.id).any(f => f.week > own.week and input.rung(f.level) >= level)
  is_strong = beaten > 0 and 100 * beaten >= input.policy.strong_percent * others.size
  if input.is_active(book) and is_strong and not is_rewarded { rate(own) } else { none }
}

// Whether the rotation may give this book a slot at this level.
fn may_rotate(input: Input, book: Book, level: Int) -> Bool {
  has_been_there =
    input.history(book.id).any(f => input.is_recent(f) and input.rung(f.level) >= level)
  input.is_active(book) and (level == 0 or has_been_there)
}

test "nobody skips a rung" (seed: u32) {
  for input in random_sites(seed) { check_grounds(input) }
}

fn check_grounds(input: Input) {
  for entry in report_for(input).lineup {
    holder = entry.holder else continue
    book = input.book(holder.book)
    level = input.rung(entry.level)
    expect match holder.ground {
      :due_promise | :pressing_promise | :open_promise => input.promises.any(p => {
        p.book == book.id and p.level == entry.level and p.first_week <= input.week <= p.last_week
      })
      :trial => input.history(book.id).is_empty()
      :promotion => earning_rate(input, book, level) is not none
      :rotation => may_rotate(input, book, level)
    }
  }
}

test "no slot stays empty while the rotation has a book for it" (seed: u32) {
  for input in random_sites(seed) {
    report = report_for(input)
    for at, slot in input.slots {
      if report.lineup[at].holder is not none { continue }
      for book in input.books.filter(book => may_rotate(input, book, input.rung(slot.level))) {
        expect not (suits(slot, book) and is_passed_over(book, input, report))
      }
    }
  }
}

test "a book that earned a level isn't passed over for a weaker one" (seed: u32) {
  // Few sites have more climbers than slots, so each run tries many.
  for input in random_sites(seed, 50) { check_climbers(input) }
}

fn check_climbers(input: Input) {
  report = report_for(input)
  for book in input.books.filter(book => is_passed_over(book, input, report)) {
    for at, slot in input.slots {
      if not suits(slot, book) { continue }
      own = earning_rate(input, book, input.rung(slot.level)) else continue
      holder = report.lineup[at].holder else panic("the slot was left empty")
      expect holder.ground is not :open_promise | :rotation
      if holder.ground == :promotion {
        expect earning_rate(input, input.book(holder.book), input.rung(slot.level)) is some(r)
          and r >= own
      }
    }
  }
}

test "every book is explained to its own author, truly, and to nobody else" (seed: u32) {
  input = random_site(seed)
  report = report_for(input)
  expect report.explanations.sum(explanation => explanation.books.size) == input.books.size
  for book in input.books {
    [explanation] = report.explanations.filter(e => e.author == book.author) else panic("no letter")
    [told] = explanation.books.filter(each_book => each_book.book == book.id) else panic("no entry")
    expect told.slot == report.lineup.first_where(entry => entry.holder?.book == book.id)?.slot
    expect not told.reasons.is_empty()

    for other in report.explanations.filter(e => e.author != book.author) {
      expect not letter(input.week, other).contains(book.id)
    }

    for reason in told.reasons.filter(reason => reason.starts_with("It didn't get")) {
      wanted = input.slots.filter(slot => {
        suits(slot, book)
          and if reason.contains("a trial:") {
            slot.is_trial
          } else {
            reason.contains("level {slot.level}:")
          }
      })

      expect reason.contains("no such slot") == wanted.is_empty()
      if reason.contains("your cap") {
        expect report.holders().count(h => h.author == book.author and h.book != book.id)
          == input.weekly_cap
      } else {
        for entry in report.lineup.filter(entry => wanted.any(slot => slot.id == entry.slot)) {
          expect entry.holder is some(h) and h.book != book.id
          if reason.contains("other promises") { expect entry.holder?.ground == :due_promise }
        }
      }
    }
  }
}

test "the order in which books, promises and features are listed changes nothing" (seed: u32) {
  input = random_site(seed)
  var shuffled = copy input, rng = random.new(seed)
  rng.shuffle(edit shuffled.books)
  rng.shuffle(edit shuffled.promises)
  rng.shuffle(edit shuffled.features)
  expect report_for(shuffled) == report_for(input)
}

// So that the tests above can't pass for want of cases.
test "the random sites reach every ground, and miss some promises" {
  reports = List.filled_by(300, seed => report_for(random_site(u32(seed))))
  for ground in Ground.all {
    expect reports.count(report => report.holders().any(holder => holder.ground == ground)) >= 10
  }

  expect reports.count(report => not report.missed_promises.is_empty()) >= 10
}
