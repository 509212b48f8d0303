// A slow, plain version of the rules in README.md and NOTES.md. It calls none of the planner's
// code.
import ./input { Book, Feature, Input, Name, Promise, Slot, Week }
import ./lineup { Ground, Refusal }
import ./report { Entry }

pub fn book_named(input: Input, id: Str) -> Book {
  input.books.first_where(book => book.id == id) else panic("no book")
}

pub fn history(input: Input, id: Str) -> List<Feature> { input.features.filter(f => f.book == id) }

pub fn rung(input: Input, level: Str) -> Int {
  input.levels.find_where(name => name == level) else panic("no level")
}

pub fn is_active(input: Input, book: Book) -> Bool {
  book.chapter_weeks.any(week => input.week - input.policy.active_weeks <= week <= input.week)
}

pub fn is_recent(input: Input, feature: Feature) -> Bool {
  feature.week >= input.week - input.policy.lookback_weeks
}

pub fn suits(slot: Slot, book: Book) -> Bool {
  slot.genres.is_empty() or slot.genres.any(genre => book.genres.has(genre))
}

pub fn is_closed(input: Input, slot: Slot, week: Week) -> Bool {
  input.closures.any(c => c.slot == slot.id and c.first_week <= week <= c.last_week)
}

pub fn is_held(input: Input, id: Str, week: Week) -> Bool {
  input.holds.any(hold => hold.book == id and hold.first_week <= week <= hold.last_week)
}

pub fn is_resting(input: Input, id: Str, week: Week) -> Bool {
  latest = history(input, id).max_by(feature => feature.week) else return false
  week - latest.week <= input.policy.rest_weeks
}

pub fn is_available(input: Input, book: Book) -> Bool {
  is_active(input, book)
    and not is_held(input, book.id, input.week)
    and not is_resting(input, book.id, input.week)
}

pub fn wants_a_trial(input: Input, book: Book) -> Bool {
  is_available(input, book)
    and history(input, book.id).is_empty()
    and not input.picks.any(pick => pick.book == book.id and pick.week == input.week)
}

fn is_blocked(input: Input, slots: [Slot], promise: Promise, week: Week) -> Bool {
  book = book_named(input, promise.book)
  suitable = slots.filter(slot => slot.level == promise.level and suits(slot, book))
  is_held(input, book.id, week)
    or (not suitable.is_empty() and suitable.all(slot => is_closed(input, slot, week)))
}

// The promise's first week after this one that isn't blocked.
fn next_chance(input: Input, slots: [Slot], promise: Promise) -> Week? {
  for week in input.week + 1..=promise.last_week {
    if promise.first_week <= week and not is_blocked(input, slots, promise, week) { return week }
  }

  none
}

pub fn can_wait(input: Input, promise: Promise) -> Bool {
  next_chance(input, input.slots, promise) is not none
}

fn waits_for_rest(input: Input, promise: Promise, week: Week) -> Bool {
  is_resting(input, promise.book, week) and can_wait(Input { ..input, week }, promise)
}

// Whether the promise's book is held in this week, or is still resting and the promise isn't due.
pub fn sits_out(input: Input, promise: Promise, week: Week) -> Bool {
  is_held(input, promise.book, week) or waits_for_rest(input, promise, week)
}

// The promises that ask for a slot in the first round, with the nearest deadline first.
pub fn due_promises(input: Input) -> List<Promise> {
  owed(input).filter(p => {
    p.first_week <= input.week <= p.last_week
      and not can_wait(input, p)
      and not is_held(input, p.book, input.week)
  })
}

// The one of these that a feature of this promise's book and level would keep.
pub fn nearest_twin(promise: Promise, due: [Promise]) -> Promise {
  due.first_where(p => p.book == promise.book and p.level == promise.level) else panic("not due")
}

// Those of these slots that are open in this week, with nobody in them yet.
pub fn empty_week(input: Input, slots: [Slot], week: Week) -> Queue {
  Queue { slots: slots.filter(slot => not is_closed(input, slot, week)), cap: input.weekly_cap }
}

pub fn this_week(input: Input) -> Queue { empty_week(input, input.slots, input.week) }

// Replays the past, a feature at a time. The nearest deadline comes first.
pub fn owed(input: Input) -> List<Promise> {
  var left = input.promises.sorted_by(p => (p.last_week, p.first_week, p.id[..]))
  for feature in input.features.sorted_by(feature => feature.week) {
    keep_one(edit left, feature.book, feature.level, feature.week)
  }

  left
}

pub fn keep_one(edit promises: List<Promise>, book: Str, level: Str, week: Week) {
  at = promises.find_where(
    p => p.book == book and p.level == level and p.first_week <= week <= p.last_week
  )
  if at is some(position) { _ = promises.remove(position) }
}

// The book's latest feature at this level that can be compared.
pub fn counted(input: Input, id: Str, level: Int) -> Feature? {
  history(input, id)
    .filter(f => rung(input, f.level) == level and is_recent(input, f))
    .filter(f => f.readers is some(readers) and readers.reached >= input.policy.min_readers)
    .max_by(feature => feature.week)
}

fn rate(feature: Feature) -> F64 {
  readers = feature.readers else panic("not counted")
  F64(readers.kept) / F64(readers.reached)
}

// How a feature compares with the other books' at its level.
pub data Comparison {
  beaten: Int,
  tied: Int,
  others: Int,
  is_strong: Bool,
  is_weak: Bool,
  is_rewarded: Bool,
}

pub fn compared(input: Input, own: Feature) -> Comparison {
  level = rung(input, own.level)
  others = input.books.filter(b => b.id != own.book).filter_map(b => counted(input, b.id, level))
  beaten = others.count(other => rate(other) < rate(own))
  tied = others.count(other => rate(other) == rate(own))
  is_strong = beaten > 0 and 100 * (beaten + tied) >= input.policy.strong_percent * others.size
  Comparison {
    beaten,
    tied,
    others: others.size,
    is_strong,
    is_weak: not is_strong and others.any(other => rate(other) > rate(own)),
    is_rewarded: history(input, own.book)
      .any(f => f.week > own.week and rung(input, f.level) > level),
  }
}

// The share that earned this book this level, if one did.
pub fn earning_rate(input: Input, book: Book, level: Int) -> F64? {
  own = try counted(input, book.id, level - 1)
  result = compared(input, own)
  if is_available(input, book) and result.is_strong and not result.is_rewarded {
    rate(own)
  } else {
    none
  }
}

// Whether the rotation may give this book a slot at this level.
pub fn may_rotate(input: Input, book: Book, level: Int) -> Bool {
  has_been_there =
    history(input, book.id).any(f => is_recent(input, f) and rung(input, f.level) >= level)
  is_available(input, book) and (level == 0 or has_been_there)
}

// Whether the rotation at this level puts the book after the others.
pub fn goes_last(input: Input, book: Book, level: Int) -> Bool {
  level > 0 and counted(input, book.id, level) is some(own) and compared(input, own).is_weak
}

// A book's request for a level. A trial's is for a trial slot, and has no level at first.
pub data Ask { book: Book, ground: Ground, level: Text? }

pub fn Ask.fits(self, slot: Slot) -> Bool {
  suits(slot, @book)
    and (@ground != :trial or slot.is_trial)
    and (@level is none or @level == slot.level)
}

// Everyone can have a slot unless some set of slots is all that more books than that could use.
fn can_all_fit(asks: [Ask], slots: [Slot]) -> Bool {
  choices = asks.map(ask => {
    List.filled_by(slots.size, at => if ask.fits(slots[at]) { 1 << at } else { 0 }).sum()
  })

  for set in 0..(1 << slots.size) {
    if choices.count(each_one => (each_one | set) == set) > u64(set).count_ones() { return false }
  }

  true
}

pub data Turn { ask: Ask, refusal: Refusal? }

// One week's requests, and their answers. It doesn't say which book is in which slot.
pub data Queue { slots: List<Slot>, cap: Int, turns: List<Turn> = [], placed: List<Ask> = [] }

pub fn Queue.refusal(self, ask: Ask) -> Refusal? {
  if @placed.any(other => other.book == ask.book) { return :already_placed }
  if not @slots.any(slot => ask.fits(slot)) { return :no_such_slot }
  if @placed.count(other => other.book.author == ask.book.author) >= @cap { return :at_cap }
  if can_all_fit(@placed + [ask], @slots) { none } else { :slots_taken }
}

pub fn Queue.serve(edit self, asks: [Ask]) {
  for ask in asks {
    refusal = @refusal(ask)
    @turns.push(Turn { ask, refusal })
    if refusal is none { @placed.push(ask) }
  }
}

// Each turn goes to the first book whose author has been given the fewest trials.
fn Queue.serve_trials(edit self, take line: List<Ask>) {
  while not line.is_empty() {
    given = @placed.filter(ask => ask.ground == :trial).map(ask => ask.book.author)
    counts = line.map(ask => given.count(author => author == ask.book.author))
    next = counts.find_where(count => count == counts.min()) else panic("the line isn't empty")
    @serve([line.remove(next)])
  }
}

pub fn ask_for(input: Input, promise: Promise, ground: Ground) -> Ask {
  Ask { book: book_named(input, promise.book), ground, level: Text(promise.level) }
}

// The whole week. Which of the due promises win, and which level each trial has, are taken from the
// planner's `lineup`, since rules.tests checks those in other ways.
pub fn whole_week(input: Input, lineup: [Entry]) -> Queue {
  var queue = this_week(input)
  due = due_promises(input)
  queue.serve(
    due
      .sorted_by(p => max(opening(p), opening(nearest_twin(p, due))))
      .sorted_by(p => not wins(p, due, lineup))
      .map(p => ask_for(input, p, :due_promise))
  )
  loop {
    asks = pressing(input, queue)
    if asks.is_empty() { break }
    queue.serve(asks)
  }

  waiting = input.books
    .filter(book => is_available(input, book))
    .sorted_by(book => (waiting_since(input, book), book.id[..]))
  queue.serve_trials(trials(input, waiting))
  for edit ask in queue.placed {
    if ask.ground == :trial {
      ask.level = lineup.first_where(entry => entry.holder?.book == ask.book.id)?.level
    }
  }

  queue.serve(picks(input))
  for level in reverse 0..input.levels.size { queue.serve(promotions(input, waiting, level)) }
  queue.serve(open_promises(input))
  for level in reverse 0..input.levels.size {
    for ask in rotation(input, waiting, level) { queue.rotate(input, waiting, ask) }
  }

  queue
}

// One turn in the rotation, for which a promoted book is taken out of its lower slot.
fn Queue.rotate(edit self, input: Input, waiting: [Book], ask: Ask) {
  at = @placed.find_where(held => held.book == ask.book and may_rise(input, held, ask))
    else return @serve([ask])
  var without = copy self
  left = without.placed.remove(at).level else panic("a promotion has a level")
  if without.refusal(ask) is not none { return }
  self = without
  @serve([ask])

  waitlist = promotions(input, waiting, rung(input, left)) + open_promises(input)
  heir = waitlist.first_where(other => other.level == left and @refusal(other) is none) else return
  @serve([heir])
}

fn may_rise(input: Input, held: Ask, ask: Ask) -> Bool {
  held.ground == :promotion
    and held.level is some(own)
    and ask.level is some(wanted)
    and rung(input, own) < rung(input, wanted)
    and not keeps_a_promise(input, held.book.id, own)
}

pub fn keeps_a_promise(input: Input, book: Str, level: Str) -> Bool {
  owed(input)
    .any(p => p.book == book and p.level == level and p.first_week <= input.week <= p.last_week)
}

fn opening(promise: Promise) -> (Int, Text) { (promise.first_week, promise.id) }

// Of a book's promises at one level, only the first can win.
fn wins(promise: Promise, due: [Promise], lineup: [Entry]) -> Bool {
  nearest_twin(promise, due) == promise and lineup.any(entry => {
    entry.level == promise.level
      and entry.holder is some(h)
      and h.book == promise.book
      and h.ground == :due_promise
  })
}

// The promises that could wait, and that aren't kept by the promises in this queue.
pub fn still_to_keep(input: Input, queue: Queue) -> List<Promise> {
  var left = owed(input)
  for ask in queue.placed {
    if ask.level is some(level) { keep_one(edit left, ask.book.id, level, input.week) }
  }

  left.filter(promise => can_wait(input, promise))
}

pub fn can_run_now(input: Input, queue: Queue, promise: Promise) -> Bool {
  promise.first_week <= input.week
    and not is_held(input, promise.book, input.week)
    and not is_resting(input, promise.book, input.week)
    and queue.refusal(ask_for(input, promise, :pressing_promise)) is none
}

pub fn ordinary_slots(input: Input) -> List<Slot> { input.slots.filter(slot => not slot.is_trial) }

// Whether it can run now without leaving the newcomers fewer trial slots.
pub fn can_run_in_ordinary_slot(input: Input, queue: Queue, promise: Promise) -> Bool {
  var ordinary = empty_week(input, ordinary_slots(input), input.week)
  ordinary.serve(queue.placed)
  can_run_now(input, queue, promise) and can_run_now(input, ordinary, promise)
}

pub fn without_rests(take input: Input) -> Input {
  input.policy.rest_weeks = 0
  input
}

// The promises that the later weeks have no ordinary slot for, and this week has. Unless that's all
// of them, those that the later weeks have no slot for at all go first. If some have no slot, and
// none of those can run now, it looks again with the rests aside.
fn pressing(input: Input, queue: Queue) -> List<Ask> {
  crowded_out = left_over(input, queue, ordinary_slots(input))
  var now = copy queue, rescued = List<Ask>()
  for promise in crowded_out {
    if can_run_in_ordinary_slot(input, now, promise) {
      ask = ask_for(input, promise, :pressing_promise)
      now.serve([ask])
      rescued.push(ask)
    }
  }

  left = left_over(input, queue, input.slots)
  if rescued.size == crowded_out.size or left.is_empty() { return rescued }

  resting = input.books.map(book => book.id).filter(id => is_resting(input, id, input.week))
  rests_aside = left_over(without_rests(input), queue, input.slots, resting)
  for choice in [
    left.filter(promise => can_run_now(input, queue, promise)),
    rests_aside.filter(promise => can_run_now(input, queue, promise)),
    rests_aside.filter(promise => can_run_now(without_rests(input), queue, promise)),
  ] {
    if not choice.is_empty() { return choice.map(p => ask_for(input, p, :pressing_promise)) }
  }

  rescued
}

// The promise without its past weeks, or those that it has to spend waiting for a rest to end.
fn after_rest(input: Input, promise: Promise) -> Promise {
  var week = max(promise.first_week, input.week)
  while waits_for_rest(input, promise, week) { week += 1 }
  Promise { ..promise, first_week: week }
}

// Fills these slots in the later weeks, from the last week back. In each, the promises that can't
// run now go first, then those of the `spared` books, then those that would need a trial slot now,
// then those whose next chance is latest, then those that open latest, and then those that end
// latest.
fn left_over(input: Input, queue: Queue, slots: [Slot], spared: List<Name> = []) -> List<Promise> {
  var left = still_to_keep(input, queue)
  last_week = left.map(promise => promise.last_week).max() else return []
  for week in reverse input.week + 1..=last_week {
    var later = empty_week(input, slots, week)
    line = left
      .filter(p => p.first_week <= week <= p.last_week and not sits_out(input, p, week))
      .reversed()
      .sorted_by(p => -after_rest(input, p).first_week)
      .sorted_by(p => -(next_chance(input, slots, after_rest(input, p)) else 0))
      .sorted_by(p => can_run_in_ordinary_slot(input, queue, p))
      .sorted_by(p => if not can_run_now(input, queue, p) {
        0
      } else if spared.has(p.book) {
        1
      } else {
        2
      })

    later.serve(line.map(promise => ask_for(input, promise, :pressing_promise)))
    for at, turn in later.turns {
      if turn.refusal is none { left.retain(promise => promise != line[at]) }
    }
  }

  left
}

pub fn waiting_since(input: Input, book: Book) -> Week {
  latest_feature = history(input, book.id).max_by(feature => feature.week)
  latest_feature?.week else book.chapter_weeks.min() else panic("an active book has a chapter")
}

fn trials(input: Input, waiting: [Book]) -> List<Ask> {
  known = input.features.map(feature => book_named(input, feature.book).author)
  newcomers = waiting.filter(book => wants_a_trial(input, book))
  (newcomers.filter(b => not known.has(b.author)) + newcomers.filter(b => known.has(b.author))).map(
    book => Ask { book, ground: :trial, level: none }
  )
}

fn picks(input: Input) -> List<Ask> {
  input.picks
    .filter(pick => pick.week == input.week)
    .map(pick => Ask { book: book_named(input, pick.book), ground: :pick, level: Text(pick.level) })
    .filter(ask => is_available(input, ask.book))
}

fn promotions(input: Input, waiting: [Book], level: Int) -> List<Ask> {
  waiting
    .filter_map(book => earning_rate(input, book, level).map(share => (book, share)))
    .sorted_by(((_, share)) => -share)
    .map(((book, _)) => Ask { book, ground: :promotion, level: Text(input.levels[level]) })
}

fn open_promises(input: Input) -> List<Ask> {
  owed(input)
    .filter(
      p => p.first_week <= input.week
        and can_wait(input, p)
        and is_available(input, book_named(input, p.book))
    )
    .map(promise => ask_for(input, promise, :open_promise))
}

fn rotation(input: Input, waiting: [Book], level: Int) -> List<Ask> {
  waiting
    .filter(book => may_rotate(input, book, level))
    .sorted_by(book => goes_last(input, book, level))
    .map(book => Ask { book, ground: :rotation, level: Text(input.levels[level]) })
}
