// The look-ahead can do two kinds of harm: let a promise wait that later has no room, or take a
// slot from a newcomer or a climber for a promise that could have waited. These tests judge it by
// trying every schedule, and know nothing of how it makes its own.
import ./input { Book, Input, Name, Slot, Week }
import ./lineup { Ground }
import ./model {
  Ask, Queue, ask_for, can_run_in_ordinary_slot, can_run_now, empty_week, ordinary_slots,
  still_to_keep, this_week, without_rests,
}
import ./planner { Plan }
import ./random_sites { booked_sites, rested, resting_sites, three_promise_sites, with_calendars }
import ./runs { season }
import ./samples { book, closure, feature, hold, promise, slot, trial_slot, week_20 }

// The books that the planner placed on this ground.
fn placed_as(ground: Ground, input: Input) -> List<Ask> {
  planner.plan(Site(input)).lineup.holders.filter_map(holder => {
    request = try holder
    :level(level) = request.target else return none
    if request.ground == ground { Ask { book: request.book, ground, level } } else { none }
  })
}

fn queue_of(input: Input, asks: [Ask]) -> Queue {
  var queue = this_week(input)
  queue.serve(asks)
  queue
}

// Whether some schedule keeps all of these promises in these slots, in the next three weeks.
fn can_all_wait(input: Input, slots: [Slot], promises: [Promise]) -> Bool {
  start = input.week + 1
  can_add(input, promises, start, List.filled_by(3, at => empty_week(input, slots, start + at)))
}

// Whether some schedule keeps all the site's promises in these slots, this week and the next three.
fn can_all_be_kept(input: Input, slots: [Slot]) -> Bool {
  start = input.week
  can_add(
    input,
    input.promises,
    start,
    List.filled_by(4, at => empty_week(input, slots, start + at)),
  )
}

fn can_add(input: Input, promises: [Promise], start: Week, weeks: [Queue]) -> Bool {
  first = promises.first() else return true
  ask = ask_for(input, first, :open_promise)
  for at, queue in weeks {
    if model.sits_out(input, first, start + at) { continue }
    if first.first_week <= start + at <= first.last_week and queue.refusal(ask) is none {
      var fuller = copy weeks
      fuller[at].serve([ask])
      if can_add(input, promises[1..], start, fuller) { return true }
    }
  }

  false
}

test "the promises left to wait have room later, in slots as good as this week's" (seed: u32) {
  for input in with_calendars(booked_sites(seed) + resting_sites(seed), seed) {
    queue = queue_of(input, placed_as(:due_promise, input) + placed_as(:pressing_promise, input))
    waiting = still_to_keep(input, queue).filter(p => can_run_now(input, queue, p))
    expect can_all_wait(input, input.slots, waiting)

    needing_no_trial = waiting.filter(p => can_run_in_ordinary_slot(input, queue, p))
    expect can_all_wait(input, ordinary_slots(input), needing_no_trial)
  }
}

// The same site with no genres, holds or picks, one promise to a book, and no author with more
// books than the cap. Only the slots are then scarce, and there the look-ahead has to be exact.
fn with_only_slots_scarce(take input: Input) -> Input {
  for edit each_slot in input.slots { each_slot.genres = [] }
  input.books.clear()
  input.holds.clear()
  input.picks.clear()
  for at, edit each_promise in input.promises {
    each_promise.book = "book{at}"
    input.books.push(Book { id: each_promise.book, author: "author{at / input.weekly_cap}" })
  }

  input
}

test "where only slots are scarce, no promise is pressing if all could wait" (seed: u32) {
  for input in with_calendars(booked_sites(seed), seed).map(with_only_slots_scarce) {
    queue = queue_of(input, placed_as(:due_promise, input))
    if can_all_wait(input, ordinary_slots(input), still_to_keep(input, queue)) {
      expect placed_as(:pressing_promise, input).is_empty()
    }
  }
}

fn pressing_books(input: Input) -> Text {
  placed_as(:pressing_promise, input).map(ask => ask.book.id).join(" ")
}

test "the later weeks have the same cap as this one" {
  ids: List<Name> = ["a1", "a2", "a3"]
  slots = ids.map(id => slot(id, "low"))
  input = week_20(slots, ids.map(id => book(id)), ids.map(id => promise(id, "low", 1, 21)))
  expect pressing_books(Input { ..input, weekly_cap: 2 }) == "a1"
  expect pressing_books(Input { ..input, weekly_cap: 3 }) == ""
}

test "the look-ahead doesn't count on the later weeks' trial slots" {
  promises = [promise("a", "low", 1, 21), promise("b", "low", 1, 21)]
  input = week_20([slot("s", "low"), trial_slot("t")], [book("a"), book("b")], promises)
  expect pressing_books(input) == "a"
}

test "a promise that only a trial slot suits waits while there's room later" {
  input = week_20([trial_slot("t")], [book("a"), book("b")], [promise("b", "low", 20, 200)])
  expect pressing_books(input) == ""
  expect pressing_books(Input { ..input, week: 19 }) == ""

  promises = [promise("a", "low", 21, 21), promise("b", "low", 20, 21)]
  expect pressing_books(Input { ..input, promises }) == "b"
}

test "a promise isn't brought forward into a trial slot when its rival could have an ordinary one" {
  input = week_20(
    [slot("s1", "low"), trial_slot("t"), slot("s2", "mid")],
    ["a1", "a2", "b", "newcomer"].map(id => book(id)),
    [promise("a1", "low", 20, 21), promise("a2", "mid", 20, 21), promise("b", "low", 20, 20)],
    ["a1", "a2", "b"].map(id => feature(id, "low", 1)),
  )

  expect planner.plan(Site(input)).lineup.holders[1]?.book.id == "newcomer"
  expect pressing_books(input) == "a2"
}

test "the look-ahead steps over a billion closed or held weeks" {
  promises = ["a", "b"].map(id => promise(id, "low", 1, 2_000_000_000))
  input = week_20([slot("s", "low")], [book("a"), book("b")], promises)
  (first, pressing) = each((22, "a"), (23, ""))
  expect pressing_books(Input { ..input, closures: [closure("s", first, 2_000_000_000)] })
    == pressing

  holds = ["a", "b"].map(id => hold(id, 21, 2_000_000_021 - first))
  expect pressing_books(Input { ..input, holds }) == pressing
}

test "a promise that's held next week isn't pressing if its rival could have that week" {
  promises = ["a", "b"].map(id => promise(id, "low", 1, 22))
  input = week_20([slot("s", "low")], [book("a"), book("b")], promises)
  expect pressing_books(Input { ..input, holds: [hold(each("a", "b"), 21, 21)] }) == ""
}

fn misses_a_promise(plan: Plan) -> Bool { plan.promises.any(outcome => outcome.status == :missed) }

test "a promise doesn't wait for a week in which its author's cap goes to a trial slot" {
  input = week_20(
    [trial_slot("t"), slot("s", "mid")],
    ["a1", "a2", "x", "y"].map(id => book(id)),
    [promise("a1", "low", 21, 21), promise("a2", "mid", 20, 21)],
    [feature("a2", "low", 1), feature("x", "low", 18, 1), feature("y", "low", 19, 2)],
  )

  expect not season(input).any(misses_a_promise)
}

// These sites, and then each again with a week in which every slot is closed or every book is held.
// With a calendar that treats them unevenly, the estimate can go wrong for three promises.
fn with_holidays(sites: [Input]) -> List<Input> {
  sites + List.filled_by(sites.size, at => {
    input = sites[at]
    week = input.week + at % 4
    if at % 8 < 4 {
      Input { ..input, closures: input.slots.map(each_slot => closure(each_slot.id, week, week)) }
    } else {
      Input { ..input, holds: input.books.map(each_book => hold(each_book.id, week, week)) }
    }
  })
}

test "three promises that some schedule could keep are all kept, week by week" (seed: u32) {
  for input in with_holidays(three_promise_sites(seed)) {
    expect season(input).any(misses_a_promise) == not can_all_be_kept(input, input.slots)
  }
}

// The same site with new chapters, so that trials and spare slots start rests too.
fn with_chapters(take input: Input) -> Input {
  for edit each_book in input.books { each_book.chapter_weeks = [input.week] }
  input
}

test "no rest costs one of three promises that some schedule could keep" (seed: u32) {
  sites = rested(three_promise_sites(seed), seed)
  for input in sites + sites.map(with_chapters) {
    expect season(input).any(misses_a_promise)
      == not can_all_be_kept(without_rests(input), input.slots)
  }
}

test "no rest costs one of two promises, whatever the calendar" (seed: u32) {
  for site in with_calendars(rested(three_promise_sites(seed), seed), seed) {
    input = with_chapters(Input { ..site, promises: copy site.promises[..2] })
    expect season(input).any(misses_a_promise)
      == not can_all_be_kept(without_rests(input), input.slots)
  }
}

// Whether the promises can all be kept, rests aside, if this week only adds some of the `choices`.
fn can_spare_rests(input: Input, queue: Queue, choices: [Promise]) -> Bool {
  first = choices.first()
    else return can_all_wait(without_rests(input), input.slots, still_to_keep(input, queue))
  var fuller = copy queue
  fuller.serve([ask_for(input, first, :pressing_promise)])
  can_spare_rests(input, queue, choices[1..]) or can_spare_rests(input, fuller, choices[1..])
}

// Returns whether a pressing promise interrupts a rest.
fn check_interruptions(input: Input) -> Bool {
  is_resting =
    placed_as(:pressing_promise, input).map(ask => model.is_resting(input, ask.book.id, input.week))
  if not is_resting.has(true) { return false }

  queue = queue_of(input, placed_as(:due_promise, input))
  choices = still_to_keep(input, queue)
    .filter(p => can_run_now(input, queue, p) and not model.is_resting(input, p.book, input.week))
  expect not can_spare_rests(input, queue, choices)
  true
}

fn sites_short_of_slots(seed: u32) -> List<Input> {
  rested(with_calendars(booked_sites(seed), seed).map(with_only_slots_scarce), seed)
}

test "where only slots are scarce, a rest only gives way when it has to" (seed: u32) {
  for input in sites_short_of_slots(seed) { _ = check_interruptions(input) }
}

test "those sites often have a pressing promise that interrupts a rest" {
  sites = List.filled_by(30, seed => sites_short_of_slots(u32(seed))).flat_map(batch => batch)
  expect sites.count(check_interruptions) >= 20
}

test "the look-ahead doesn't count on a book before its rest is over" {
  var input = week_20(
    [slot("s1", "low"), slot("s2", "mid")],
    ["a1", "a2", "b"].map(id => book(id, chapter_weeks: [])),
    [promise("a1", "low", 19, 21), promise("a2", "mid", 21, 22), promise("b", "mid", 19, 22)],
    [feature("b", "top", 19)],
  )

  input.policy.rest_weeks = each(2, 3, Int.max_value())
  expect pressing_books(input) == "a1" and not season(input).any(misses_a_promise)

  input.policy.rest_weeks = 1
  expect pressing_books(input) == "" and not season(input).any(misses_a_promise)
}

test "rests don't make two promises fall due together" {
  var input = week_20(
    [slot("s", "low")],
    [book("a"), book("b")],
    ["a", "b"].map(id => promise(id, "low", 20, 21)),
    ["a", "b"].map(id => feature(id, "top", 19)),
  )

  input.policy.rest_weeks = each(0, 1, Int.max_value())
  expect season(input).map(misses_a_promise) == [false, false]
}

test "a rest doesn't give way to save a later trial slot" {
  var input = week_20(
    [slot("s", "low"), trial_slot("t")],
    [book("a"), book("b")],
    [promise("a", "low", 20, 21), promise("b", "low", 21, 21)],
    [feature("a", "top", 19)],
  )

  expect pressing_books(input) == "a"

  input.policy.rest_weeks = 1
  expect pressing_books(input) == "" and not season(input).any(misses_a_promise)
}

test "saving a later trial slot doesn't use the cap that a resting book's promise needs" {
  var input = week_20(
    [slot("s1", "low"), trial_slot("t"), slot("s2", "mid")],
    ["a1", "a2", "b", "c"].map(id => book(id, chapter_weeks: [])),
    [
      promise("a1", "mid", 20, 21),
      promise("a2", "low", 20, 21),
      promise("b", "mid", 21, 21),
      promise("c", "low", 21, 21),
    ],
    [feature("a1", "top", 19)],
  )

  input.policy.rest_weeks = 1
  expect pressing_books(input) == "a1" and not season(input).any(misses_a_promise)
}

test "two promises that some schedule could keep are both kept, whatever the calendar" (seed: u32) {
  for site in with_calendars(three_promise_sites(seed), seed) {
    input = Input { ..site, promises: copy site.promises[..2] }
    expect season(input).any(misses_a_promise) == not can_all_be_kept(input, input.slots)
  }
}

// Whether a promise has one of the trial slots.
fn takes_a_trial_slot(plan: Plan) -> Bool {
  for at, holder in plan.lineup.holders {
    if plan.lineup.slots[at].is_trial and holder is some(r) and r.ground != :trial { return true }
  }

  false
}

// The same site with enough newcomers to fill five slots in each of four weeks.
fn with_newcomers(input: Input) -> Input {
  newcomers = List.filled_by(20, n => Book { ..book("new{n}", input.genres), author: "new{n}" })
  Input { ..input, books: input.books + newcomers }
}

test "three promises that the ordinary slots could keep cost no newcomer a trial" (seed: u32) {
  for input in with_holidays(three_promise_sites(seed)) {
    if can_all_be_kept(input, ordinary_slots(input)) {
      expect not season(with_newcomers(input)).any(takes_a_trial_slot)
    }
  }
}

test "when a closure hides the best schedule, a trial slot is spent and no promise is missed" {
  input = Input {
    ..week_20(
      [slot("s1", "low"), trial_slot("t"), slot("s2", "low", ["romance"])],
      [book("a1", ["romance"], []), book("a2", ["fantasy"], []), book("b", ["romance"], [])],
      [promise("a1", "low", 18, 21), promise("a2", "low", 19, 21), promise("b", "low", 19, 21)],
    ),
    closures: [closure("s1", 21, 21)],
  }

  plans = season(with_newcomers(input))
  expect can_all_be_kept(input, ordinary_slots(input))
  expect plans.map(takes_a_trial_slot) == [false, true] and not plans.any(misses_a_promise)
}

test "when a closure hides the only schedule, the promise that's missed is reported" {
  input = Input {
    ..week_20(
      [slot("s", "low"), trial_slot("t", ["fantasy"])],
      [book("a1", ["romance"], []), book("a2", ["fantasy"], []), book("b", ["romance"], [])],
      [promise("a1", "low", 18, 21), promise("a2", "low", 19, 21), promise("b", "low", 20, 21)],
    ),
    closures: [closure("t", 21, 21)],
  }

  expect can_all_be_kept(input, input.slots)
  expect season(input).map(misses_a_promise) == [false, true]
}

// So that the tests above can't pass for want of cases.
test "the booked sites often have a pressing promise, and often have none" {
  sites = List.filled_by(10, seed => booked_sites(u32(seed))).flat_map(some_sites => some_sites)
  expect 30 <= sites.count(input => pressing_books(input) != "") <= 150
}
