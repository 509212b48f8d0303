// Checks the rules in NOTES.md on small, crowded sites. The models here and in model.tests are slow
// and plain, and share no code with the planner.
import random
import ./input { Book, Input, Promise, Readers, Slot }
import ./lineup { Ground }
import ./model {
  Ask, Queue, book_named, due_promises, earning_rate, goes_last, history, is_available, is_closed,
  is_held, is_resting, keeps_a_promise, may_rotate, nearest_twin, owed, rung, suits, this_week,
  waiting_since, wants_a_trial, whole_week,
}
import ./planner
import ./random_sites {
  booked_sites, climber_sites, newcomer_sites, random_site, random_sites, resting_sites,
  three_promise_sites, veteran_sites, with_calendars,
}
import ./report { Holder, Report, letter }
import ./runs { report_for }
import ./site { Site }

// A random site, without a calendar and with one.
fn each_site(seed: u32) -> Input { with_calendars([random_site(seed)], seed)[each(0, 1)] }

// Whether the slot is open this week, and takes the book's genres.
fn could_take(input: Input, slot: Slot, book: Book) -> Bool {
  suits(slot, book) and not is_closed(input, slot, input.week)
}

fn Report.holders(self) -> List<Holder> { @lineup.filter_map(entry => entry.holder) }

// Whether the book has no slot, and its author could have had another.
fn is_passed_over(book: Book, input: Input, report: Report) -> Bool {
  not report.holders().any(holder => holder.book == book.id)
    and report.holders().count(holder => holder.author == book.author) < input.weekly_cap
}

test "slots take their own genres, no book has two, and no author exceeds the cap" (seed: u32) {
  input = each_site(seed)
  report = report_for(input)
  expect report.lineup.map(entry => entry.slot) == input.slots.map(slot => Text(slot.id))
  for at, entry in report.lineup {
    book = book_named(input, entry.holder?.book else continue)
    expect suits(input.slots[at], book)
    expect report.holders().count(holder => holder.book == book.id) == 1
    expect report.holders().count(holder => book_named(input, holder.book).author == book.author)
      <= input.weekly_cap
  }
}

test "a closed slot is never filled, and no other is said to be closed" (seed: u32) {
  for input in with_calendars(random_sites(seed), seed) {
    for at, entry in report_for(input).lineup {
      if is_closed(input, input.slots[at], input.week) {
        expect entry.holder is none and entry.closed == true
      } else {
        expect entry.closed is none
      }
    }
  }
}

test "a held book is never featured" (seed: u32) {
  for input in with_calendars(random_sites(seed) + booked_sites(seed), seed) {
    expect not report_for(input).holders().any(holder => is_held(input, holder.book, input.week))
  }
}

// The grounds on which resting books have slots.
fn interruptions(input: Input) -> List<Ground> {
  report_for(input).holders().filter(h => is_resting(input, h.book, input.week)).map(h => h.ground)
}

test "a resting book is only featured for a due or pressing promise" (seed: u32) {
  for input in with_calendars(random_sites(seed) + resting_sites(seed), seed) {
    expect interruptions(input).all(ground => ground is :due_promise | :pressing_promise)
  }
}

test "the resting sites often have a due promise that interrupts a rest" {
  sites = List.filled_by(10, seed => resting_sites(u32(seed))).flat_map(some_sites => some_sites)
  expect sites.flat_map(interruptions).count(ground => ground == :due_promise) >= 10
}

test "a rest makes no difference to the promises that are missed or blocked that week" (seed: u32) {
  for input in with_calendars(random_sites(seed) + resting_sites(seed), seed) {
    var restless = copy input
    restless.policy.rest_weeks = 0
    expect report_for(input).missed_promises == report_for(restless).missed_promises
    expect report_for(input).blocked_promises == report_for(restless).blocked_promises
  }
}

// Tries every way to place the promises in the free slots.
fn most_keepable(input: Input, promises: [Promise], free: [Slot], placed: [Book]) -> Int {
  promise = promises.first() else return 0
  book = book_named(input, promise.book)
  var most = most_keepable(input, promises[1..], free, placed)
  is_capped = placed.count(other => other.author == book.author) == input.weekly_cap
  if placed.has(book) or is_capped { return most }

  for at, slot in free {
    if slot.level == promise.level and suits(slot, book) {
      rest = free[..at] + free[at + 1..]
      most = max(most, 1 + most_keepable(input, promises[1..], rest, placed + [book]))
    }
  }

  most
}

// The promises that the planner itself says are still owed after this week.
fn unkept_in_plan(input: Input) -> List<Promise> {
  planner.plan(Site(input)).promises
    .filter(each_one => each_one.status != :kept)
    .map(each_one => each_one.promise)
}

test "as many due promises are kept as any lineup could, and the rest are reported" (seed: u32) {
  input = each_site(seed)
  report = report_for(input)
  due = due_promises(input)
  kept = report.lineup.count(
    entry => due.any(p => entry.holder?.book == p.book and entry.level == p.level)
  )
  expect kept == most_keepable(input, due, this_week(input).slots, [])
  expect (report.missed_promises + report.blocked_promises).count(promise => due.has(promise))
    == due.size - kept
}

test "a missed promise couldn't have had the place of one that opened later" (seed: u32) {
  for input in with_calendars(random_sites(seed) + booked_sites(seed), seed) {
    unkept = unkept_in_plan(input)
    due = due_promises(input)
    kept = due.filter(promise => not unkept.has(promise))
    for missed in due.filter(promise => unkept.has(promise)) {
      // Its book's feature would keep a promise with a nearer deadline, and not this one.
      if nearest_twin(missed, due).last_week < missed.last_week { continue }
      for later in kept.filter(promise => promise.first_week > missed.first_week) {
        swapped = kept.filter(promise => promise != later) + [missed]
        expect most_keepable(input, swapped, this_week(input).slots, []) < swapped.size
      }
    }
  }
}

// The books that have slots on any of these grounds, and their levels.
fn placements(grounds: [Ground], input: Input) -> List<(Text, Text)> {
  report_for(input).lineup
    .filter_map(entry => {
      holder = try entry.holder
      if grounds.has(holder.ground) { (holder.book, entry.level) } else { none }
    })
    .sorted()
}

test "picks make no difference to the promises that are due or pressing" (seed: u32) {
  urgent: List<Ground> = [:due_promise, :pressing_promise]
  for input in with_calendars(random_sites(seed) + booked_sites(seed), seed) {
    expect placements(urgent, input) == placements(urgent, Input { ..input, picks: [] })
  }
}

test "only newcomers have trials, and only a promise takes a trial slot from one" (seed: u32) {
  input = each_site(seed)
  report = report_for(input)
  newcomers = input.books.filter(book => wants_a_trial(input, book))
  for at, slot in input.slots {
    holder = report.lineup[at].holder
    if holder is some(h) and h.ground == :trial {
      expect slot.is_trial and newcomers.has(book_named(input, h.book))
    } else if slot.is_trial and holder?.ground is not some(:due_promise | :pressing_promise) {
      expect not newcomers.any(
        book => could_take(input, slot, book) and is_passed_over(book, input, report)
      )
    }
  }
}

// Takes away every author's second and later trials, which mustn't make room for anyone's first.
// Returns how many newcomers that was tried for.
fn check_first_trials(input: Input) -> Int {
  var queue = this_week(input), trials = List<Ask>()
  for entry in report_for(input).lineup {
    holder = entry.holder else continue
    ask = Ask { book: book_named(input, holder.book), ground: holder.ground, level: entry.level }
    if holder.ground == :trial { trials.push(Ask { ..ask, level: none }) }
    if holder.ground is :due_promise | :pressing_promise { queue.serve([ask]) }
  }

  by_author = trials
    .sorted_by(ask => (waiting_since(input, ask.book), ask.book.id[..]))
    .group_by(ask => ask.book.author)
  if by_author.size == trials.size { return 0 }
  for _, asks in by_author { queue.serve(asks[..1]) }

  left_out = input.books.filter(book => {
    wants_a_trial(input, book) and not by_author.has(book.author)
  })

  for book in left_out {
    expect queue.refusal(Ask { book, ground: :trial, level: none }) is not none
  }

  left_out.size
}

test "no author's second trial has a slot that another author's first could have had" (seed: u32) {
  for input in with_calendars(random_sites(seed) + newcomer_sites(seed), seed) {
    _ = check_first_trials(input)
  }
}

test "the newcomer sites often give one author two trials and another none" {
  expect List.filled_by(30, seed => newcomer_sites(u32(seed)).sum(check_first_trials)).sum() >= 20
}

test "no later round changes the level of a trial" (seed: u32) {
  for input in with_calendars(random_sites(seed) + newcomer_sites(seed), seed) {
    trials = placements([:trial], input)

    // Once every other book has stalled, the later rounds have nobody to place.
    var alone = copy input
    for edit book in alone.books {
      if not trials.any(((id, _)) => id == book.id) { book.chapter_weeks = [] }
    }

    expect placements([:trial], alone) == trials
  }
}

test "nobody skips a rung" (seed: u32) {
  for input in with_calendars(random_sites(seed) + climber_sites(seed), seed) {
    check_grounds(input)
  }
}

fn check_grounds(input: Input) {
  for entry in report_for(input).lineup {
    holder = entry.holder else continue
    book = book_named(input, holder.book)
    level = rung(input, entry.level)
    expect match holder.ground {
      :due_promise | :pressing_promise | :open_promise => input.promises.any(p => {
        p.book == book.id and p.level == entry.level and p.first_week <= input.week <= p.last_week
      })
      :trial => history(input, book.id).is_empty()
      :pick =>
        input.picks.any(p => p.book == book.id and p.level == entry.level and p.week == input.week)
      :promotion => earning_rate(input, book, level) is not none
      :rotation => may_rotate(input, book, level)
    }
  }
}

test "no slot stays empty while the rotation has a book for it" (seed: u32) {
  for input in with_calendars(random_sites(seed) + climber_sites(seed), seed) {
    report = report_for(input)
    for at, slot in input.slots {
      if report.lineup[at].holder is not none { continue }
      for book in input.books.filter(book => may_rotate(input, book, rung(input, slot.level))) {
        expect not (could_take(input, slot, book) and is_passed_over(book, input, report))
      }
    }
  }
}

test "a book that earned a level isn't passed over for a weaker one" (seed: u32) {
  // Few sites have more climbers than slots, so each run tries many.
  for input in with_calendars(random_sites(seed, 50) + climber_sites(seed), seed) {
    check_climbers(input)
  }
}

fn check_climbers(input: Input) {
  report = report_for(input)
  for book in input.books.filter(book => is_passed_over(book, input, report)) {
    for at, slot in input.slots {
      if not could_take(input, slot, book) { continue }
      own = earning_rate(input, book, rung(input, slot.level)) else continue
      holder = report.lineup[at].holder else panic("the slot was left empty")
      expect holder.ground is not :open_promise | :rotation
      if holder.ground == :promotion {
        expect earning_rate(input, book_named(input, holder.book), rung(input, slot.level))
            is some(r)
          and r >= own
      }
    }
  }
}

// The promotions that were given at any point in the week, as books and rungs.
fn promotions_given(input: Input) -> List<(Text, Int)> {
  planner.plan(Site(input)).attempts.filter_map(attempt => {
    :level(level) = attempt.request.target else return none
    if attempt.request.ground != :promotion or attempt.refusal is not none { return none }
    (Text(attempt.request.book.id), rung(input, level))
  })
}

// Whether this book has a promotion below this rung, which keeps no promise.
fn is_free_to_rise(input: Input, report: Report, book: Book, level: Int) -> Bool {
  report.lineup.any(entry => {
    entry.holder == Holder { book: book.id, author: book.author, ground: :promotion }
      and rung(input, entry.level) < level
      and not keeps_a_promise(input, book.id, entry.level)
  })
}

fn place_in_rotation(input: Input, book: Book, level: Int) -> (Bool, Int, Text) {
  (goes_last(input, book, level), waiting_since(input, book), book.id)
}

test "a promotion never costs a book a higher spare slot" (seed: u32) {
  for input in with_calendars(veteran_sites(seed) + climber_sites(seed), seed) {
    report = report_for(input)
    for at, slot in input.slots {
      level = rung(input, slot.level)
      for book in input.books.filter(book => is_free_to_rise(input, report, book, level)) {
        if not may_rotate(input, book, level) or not could_take(input, slot, book) { continue }
        expect report.lineup[at].holder is some(h)
          and (h.ground != :rotation
            or place_in_rotation(input, book_named(input, h.book), level)
              < place_in_rotation(input, book, level))
      }
    }
  }
}

// Returns how many books gave up a promotion.
fn check_promotions(input: Input) -> Int {
  report = report_for(input)
  var given_up = 0
  for (book, level) in promotions_given(input) {
    entry = report.lineup.first_where(each_entry => each_entry.holder?.book == book)
      else panic("a promoted book was dropped")
    if entry.holder?.ground == :promotion {
      expect rung(input, entry.level) == level
    } else {
      expect entry.holder?.ground == :rotation and rung(input, entry.level) > level
      expect not keeps_a_promise(input, book, input.levels[level])
      given_up += 1
    }
  }

  given_up
}

test "a book only gives up its promotion for a higher slot, and never a promise" (seed: u32) {
  for input in with_calendars(veteran_sites(seed) + climber_sites(seed), seed) {
    _ = check_promotions(input)
  }
}

test "the climber sites often have a book that gives up its promotion" {
  expect List.filled_by(30, seed => climber_sites(u32(seed)).sum(check_promotions)).sum() >= 40
}

// Returns how many times a weak book has a spare slot that suits a book which isn't weak there.
fn check_weak_books(input: Input) -> Int {
  report = report_for(input)
  var contests = 0
  for at, slot in input.slots {
    level = rung(input, slot.level)
    holder = report.lineup[at].holder else continue
    if holder.ground != :rotation or not goes_last(input, book_named(input, holder.book), level) {
      continue
    }

    // Neither a lower spare slot nor another weak book's is a reason to pass a book over. But a
    // book that moved up was counted toward its author's cap before it did.
    promoted = promotions_given(input).map(((id, _)) => id)
    earlier = report.lineup.filter_map(entry => {
      h = try entry.holder
      height = rung(input, entry.level)
      is_weak = goes_last(input, book_named(input, h.book), level)
      if h.ground != :rotation or height > level or (height == level and not is_weak) {
        h
      } else {
        none
      }
    })

    for book in input.books.filter(book => may_rotate(input, book, level) and suits(slot, book)) {
      if goes_last(input, book, level) { continue }
      contests += 1
      expect not is_free_to_rise(input, report, book, level)
      counted = report.holders().filter(h => earlier.has(h) or promoted.has(h.book))
      expect earlier.any(h => h.book == book.id)
        or counted.count(h => h.author == book.author and h.book != book.id) == input.weekly_cap
    }
  }

  contests
}

test "a weak book never has a spare slot that another book could have had" (seed: u32) {
  for input in with_calendars(
    random_sites(seed) + veteran_sites(seed) + climber_sites(seed),
    seed,
  ) {
    _ = check_weak_books(input)
  }
}

test "the veteran sites often give a weak book a spare slot that suits another" {
  expect List.filled_by(30, seed => veteran_sites(u32(seed)).sum(check_weak_books)).sum() >= 100
}

// The same site, with new readers for every feature that isn't at one of these rungs.
fn with_other_readers(input: Input, unchanged: [Int], seed: u32) -> Input {
  var changed = copy input, rng = random.new(seed)
  for edit feature in changed.features {
    if not unchanged.has(rung(input, feature.level)) {
      feature.readers = Readers { reached: 1000, kept: rng.below(1001) }
    }
  }

  changed
}

fn holders_before_rotation(input: Input) -> List<Holder> {
  report_for(input).holders().filter(h => h.ground != :rotation).sorted_by(h => h.book[..])
}

test "readers at other levels don't change who has a level's slots" (seed: u32) {
  for site in with_calendars(random_sites(seed), seed) {
    for below in 0..site.levels.size - 1 {
      // Slots at other levels would compete for the same books, and for their authors' caps.
      slots = site.slots.filter(s => rung(site, s.level) == below + 1)
      closures = site.closures.filter(c => slots.any(slot => slot.id == c.slot))
      input = Input { ..site, slots, closures }
      expect report_for(with_other_readers(input, [below, below + 1], seed)).lineup
        == report_for(input).lineup

      // The level's own readers only decide its spare slots.
      expect holders_before_rotation(with_other_readers(input, [below], seed))
        == holders_before_rotation(input)
    }
  }
}

test "every round goes as it does in the plain model" (seed: u32) {
  for input in with_calendars(
    random_sites(seed)
      + booked_sites(seed)
      + three_promise_sites(seed)
      + veteran_sites(seed)
      + climber_sites(seed)
      + newcomer_sites(seed)
      + resting_sites(seed),
    seed,
  ) {
    report = report_for(input)
    expected = whole_week(input, report.lineup).placed
    expect report.holders().size == expected.size
    for ask in expected {
      holder = Holder { book: ask.book.id, author: ask.book.author, ground: ask.ground }
      at = report.lineup.find_where(entry => entry.holder == holder)
      expect at is some(position) and ask.fits(input.slots[position])
    }
  }
}

test "an open promise doesn't wait while a later deadline has a slot that suits it" (seed: u32) {
  for input in with_calendars(random_sites(seed, 50) + climber_sites(seed), seed) {
    report = report_for(input)
    open = owed(input).filter(promise => promise.first_week <= input.week < promise.last_week)
    for promise in open {
      book = book_named(input, promise.book)
      if not is_available(input, book) or not is_passed_over(book, input, report) { continue }
      for at, slot in input.slots {
        if slot.level != promise.level or not could_take(input, slot, book) { continue }
        holder = report.lineup[at].holder else panic("the slot was left empty")
        expect holder.ground != :rotation
        if holder.ground == :open_promise {
          expect open.any(
            p => p.book == holder.book
              and p.level == slot.level
              and p.last_week <= promise.last_week
          )
        }
      }
    }
  }
}

test "every book is explained to its own author, truly, and to nobody else" (seed: u32) {
  input = with_calendars([random_site(seed), climber_sites(seed)[0]], seed)[each(0..4)]
  report = report_for(input)
  left_rungs = promotions_given(input)
    .filter(((id, _)) => report.holders().any(h => h.book == id and h.ground == :rotation))
    .map(((_, level)) => level)
  expect report.explanations.sum(explanation => explanation.books.size) == input.books.size
  for book in input.books {
    [explanation] = report.explanations.filter(e => e.author == book.author) else panic("no letter")
    [told] = explanation.books.filter(each_book => each_book.book == book.id) else panic("no entry")
    expect told.slot == report.lineup.first_where(entry => entry.holder?.book == book.id)?.slot
    expect not told.reasons.is_empty()

    for other in report.explanations.filter(e => e.author != book.author) {
      expect not letter(input.week, other).contains(book.id)
    }

    for reason in told.reasons.filter(reason => reason.starts_with("It didn't get")) {
      wanted = input.slots.filter(slot => {
        could_take(input, slot, book)
          and if reason.contains("a trial:") {
            slot.is_trial
          } else {
            reason.contains("level {slot.level}:")
          }
      })

      if reason.contains("one slot a week") {
        expect report.holders().any(h => h.book == book.id and h.ground == :due_promise)
        expect unkept_in_plan(input)
          .any(p => p.book == book.id and reason.contains("level {p.level}:"))
        continue
      }

      expect reason.contains("no such slot") == wanted.is_empty()
      if reason.contains("your cap") {
        expect report.holders().count(h => h.author == book.author and h.book != book.id)
          == input.weekly_cap
      } else {
        for entry in report.lineup.filter(entry => wanted.any(slot => slot.id == entry.slot)) {
          // A slot that was taken may have been left since, by a book that moved up.
          is_left = entry.holder is none
            and left_rungs.has(rung(input, entry.level))
            and (reason.contains("its promotion") or reason.contains("its promised slot"))
          expect is_left or (entry.holder is some(h) and h.book != book.id)
          if reason.contains("other promises") { expect entry.holder?.ground == :due_promise }
        }
      }
    }
  }
}

test "the order in which books, promises and features are listed changes nothing" (seed: u32) {
  input = each_site(seed)
  var shuffled = copy input, rng = random.new(seed)
  rng.shuffle(edit shuffled.books)
  rng.shuffle(edit shuffled.promises)
  rng.shuffle(edit shuffled.features)
  rng.shuffle(edit shuffled.closures)
  rng.shuffle(edit shuffled.holds)
  expect report_for(shuffled) == report_for(input)
}

// So that the tests above can't pass for want of cases.
test "the random sites reach every ground but picks, and miss some promises" {
  reports = List.filled_by(300, seed => report_for(random_site(u32(seed))))
  for ground in Ground.all.filter(ground => ground != :pick) {
    expect reports.count(report => report.holders().any(holder => holder.ground == ground)) >= 10
  }

  expect reports.count(report => not report.missed_promises.is_empty()) >= 10
}

test "the random calendars give and refuse picks, block promises and make others due early" {
  reports = with_calendars(random_sites(0, 300), 0).map(report_for)
  expect reports.count(report => report.holders().any(holder => holder.ground == :pick)) >= 10
  expect reports.count(report => not report.unmet_picks.is_empty()) >= 10
  expect reports.count(report => not report.blocked_promises.is_empty()) >= 10
  expect reports.count(report => report.text().contains("last eligible week")) >= 10
}
