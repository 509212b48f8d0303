// Which contract promises are still owed. A feature keeps one promise of its book and level whose
// weeks include it, whatever ground the book was placed on.
part proofs/promises

import ./calendar { has_no_later_week, is_held }
import ./careers { Career, are_true, is_available }
import ./input { Feature, Input, Name, Promise, Week }
import ./lineup { Ground, Lineup, Request, is_ahead }
import ./site { Site }

// What became of a promise that was still owed when the week began.
pub type Status = kept | missed | lapsed | blocked | open | upcoming

pub data Outcome { promise: Promise, status: Status }

pub spec fn can_keep(feature: Feature, promise: Promise) -> Bool {
  feature.book == promise.book
    and feature.level == promise.level
    and promise.first_week <= feature.week <= promise.last_week
}

pub spec fn is_by_deadline(promises: [Promise]) -> Bool {
  every j in 0..promises.size {
    every i in 0..j { promises[i].last_week <= promises[j].last_week }
  }
}

// The promises that are left when each feature in turn keeps the first one that it can.
spec fn left_after(promises: [Promise], features: [Feature]) -> [Promise] {
  claim every promise in result { promises.has(promise) }
  claim every promise in promises {
    result.has(promise) or any feature in features { can_keep(feature, promise) }
  }

  claim if is_by_deadline(promises) { is_by_deadline(result) }
  claim if promises.all_distinct(p => p.id) { result.all_distinct(p => p.id) }

  last = features.last() else return promises
  left = left_after(promises, features[..features.size - 1])
  at = left.find_where(promise => can_keep(last, promise)) else return left
  left.without(at)
}

// The promises that no earlier feature kept, with the nearest deadline first.
pub fn owed(site: Site) -> List<Promise> {
  claim result == left_after(by_deadline(site.input.promises), by_week(site.input.features))
  claim every promise in result { site.input.promises.has(promise) }
  claim every promise in site.input.promises {
    result.has(promise) or any feature in site.input.features { can_keep(feature, promise) }
  }

  claim is_by_deadline(result)
  claim result.all_distinct(promise => promise.id)

  not_kept_by(by_deadline(site.input.promises), by_week(site.input.features))
}

fn by_deadline(promises: [Promise]) -> List<Promise> {
  claim is_permutation(result, promises) and is_by_deadline(result)

  promises.sorted_by(p => (p.last_week, p.first_week, p.id[..]))
}

fn by_week(features: [Feature]) -> List<Feature> {
  claim is_permutation(result, features)
  claim every i in 1..result.size { result[i - 1].week <= result[i].week }

  features.sorted_by(feature => feature.week)
}

// Those of the `owed` promises that this week's lineup doesn't keep either.
pub fn owed_after(owed: [Promise], lineup: Lineup, week: Week) -> List<Promise> {
  proved require owed.all_distinct(promise => promise.id)

  claim every promise in result { owed.has(promise) }
  claim result.all_distinct(promise => promise.id)
  claim every promise in owed {
    result.has(promise)
      or (lineup.has_at_level(promise.book, promise.level)
        and promise.first_week <= week <= promise.last_week)
  }

  not_kept_by(owed, lineup.features(week))
}

// Whether a slot for this request, in this week, keeps one of the `owed` promises.
pub spec fn keeps_one(owed: [Promise], request: Request, week: Week) -> Bool {
  any promise in owed {
    asks_for(request, promise) and promise.first_week <= week <= promise.last_week
  }
}

pub fn would_keep_one(owed: [Promise], request: Request, week: Week) -> Bool {
  claim result == keeps_one(owed, request, week)

  owed.any(p => p.book == request.book.id and request.target == :level(p.level) and p.is_open(week))
}

// Whether this asks for the promised level, for the promised book.
pub spec fn asks_for(request: Request, promise: Promise) -> Bool {
  request.book.id == promise.book and request.target == :level(promise.level)
}

// Whether the promise is open, and no later week could keep it.
pub spec fn is_due(input: Input, promise: Promise) -> Bool {
  promise.first_week <= input.week <= promise.last_week and has_no_later_week(input, promise)
}

pub spec fn is_for_a_due_promise(input: Input, owed: [Promise], request: Request) -> Bool {
  input.books.has(request.book)
    and request.ground == :due_promise
    and not is_held(input, request.book.id, input.week)
    and any promise in owed { asks_for(request, promise) and is_due(input, promise) }
}

// Whether this asks for a promise that's open, and isn't due yet.
pub spec fn asks_early(input: Input, request: Request, promise: Promise) -> Bool {
  input.books.has(request.book)
    and asks_for(request, promise)
    and promise.first_week <= input.week < promise.last_week
    and not is_due(input, promise)
}

pub spec fn is_for_an_open_promise(input: Input, owed: [Promise], request: Request) -> Bool {
  request.ground == :open_promise
    and is_available(input, request.book)
    and any promise in owed { asks_early(input, request, promise) }
}

// Whether the first has an open promise that ends no later than any of the second's.
pub spec fn ends_no_later(input: Input, owed: [Promise], first: Request, second: Request) -> Bool {
  every b in owed {
    if asks_early(input, second, b) {
      any a in owed { asks_early(input, first, a) and a.last_week <= b.last_week }
    }
  }
}

pub fn request_for(site: Site, promise: Promise, ground: Ground) -> Request {
  claim result.book.id == promise.book and result.target == :level(promise.level)
  claim result.ground == ground and site.input.books.has(result.book)

  Request { book: site.book(promise.book), ground, target: :level(promise.level) }
}

// The promises that are due, unless their books are held. A rest doesn't stop one, since it has no
// other week. Those that opened first go first.
pub fn due_requests(site: Site, owed: [Promise]) -> List<Request> {
  claim every request in result { is_for_a_due_promise(site.input, owed, request) }
  claim every request: Request {
    if is_for_a_due_promise(site.input, owed, request) { result.has(request) }
  }

  due = owed.filter(promise => {
    promise.is_open(site.input.week)
      and not calendar.can_wait(site, promise)
      and not calendar.is_held_now(site, promise.book)
  })

  // Of a book's promises at one level, a feature keeps the one with the nearest deadline. So none
  // of the others may win it a better place than that one has.
  twins = due.group_by(promise => (promise.book, promise.level))
  due
    .sorted_by(p => max(seniority(p), seniority(twins[(p.book, p.level)][0])))
    .map(promise => request_for(site, promise, :due_promise))
}

fn seniority(promise: Promise) -> (Week, Text) { (promise.first_week, promise.id) }

// The promises that could be kept now or later. A stalled book's is left for later, when the book
// may have a new chapter for its readers.
pub fn open_requests(site: Site, owed: [Promise], careers: [Career]) -> List<Request> {
  proved require are_true(careers, site.input) and is_by_deadline(owed)

  claim every request in result { is_for_an_open_promise(site.input, owed, request) }
  claim every request: Request {
    if is_for_an_open_promise(site.input, owed, request) { result.has(request) }
  }

  claim every first in result {
    every second in result {
      if is_ahead(result, first, second) { ends_no_later(site.input, owed, first, second) }
    }
  }

  week = site.input.week
  available = Set.of(careers.filter(career => career.is_available()).map(career => career.book.id))
  open = owed.filter(p => p.is_open(week) and available.has(p.book) and calendar.can_wait(site, p))
  prove is_by_deadline(open)
  requests = open.map(promise => request_for(site, promise, :open_promise))
  prove every at, request in requests { asks_early(site.input, request, open[at]) }
  prove every request in requests {
    every promise in owed {
      if asks_early(site.input, request, promise) {
        any at, p in open { p == promise and requests[at] == request }
      }
    }
  }

  proof nearer_deadlines_go_first(site.input, owed, open, requests)
  requests
}

// Whether each promise that ends later, but that neither this lineup nor a later week can keep, is
// called blocked, and none is that still has a week.
pub spec fn reports_blocked(
  input: Input,
  owed: [Promise],
  lineup: Lineup,
  outcomes: [Outcome],
) -> Bool {
  (every promise in owed {
    if promise.last_week > input.week
        and has_no_later_week(input, promise)
        and (promise.first_week > input.week
          or not lineup.has_at_level(promise.book, promise.level)) {
      outcomes.has(Outcome { promise, status: :blocked })
    }
  })
    and every outcome in outcomes {
      if outcome.status == :blocked {
        outcome.promise.last_week > input.week and has_no_later_week(input, outcome.promise)
      }
    }
}

pub fn outcomes(site: Site, owed: [Promise], lineup: Lineup) -> List<Outcome> {
  proved require owed.all_distinct(promise => promise.id)

  claim every promise in owed {
    if promise.last_week == site.input.week
        and not lineup.has_at_level(promise.book, promise.level) {
      result.has(Outcome { promise, status: :missed })
    }
  }

  claim reports_blocked(site.input, owed, lineup, result)

  claim every outcome in result {
    if outcome.status == :kept {
      lineup.has_at_level(outcome.promise.book, outcome.promise.level)
    }
  }

  left = Set.of(owed_after(owed, lineup, site.input.week).map(promise => promise.id))
  owed.map(promise => Outcome {
    promise,
    status: if left.has(promise.id) { status_if_not_kept(site, promise) } else { :kept },
  })
}

fn status_if_not_kept(site: Site, promise: Promise) -> Status {
  week = site.input.week
  if promise.last_week < week { return :lapsed }
  if promise.last_week == week { return :missed }
  if not calendar.can_wait(site, promise) { return :blocked }
  if promise.first_week <= week { :open } else { :upcoming }
}

// The promises are in order of deadline and the features in order of week. Each feature keeps the
// first promise that it can, which keeps as many as possible.
fn not_kept_by(promises: [Promise], features: [Feature]) -> List<Promise> {
  proved require promises.all_distinct(promise => promise.id)

  claim result == left_after(promises, features)

  var waiting = promises.group_by(promise => (promise.book, promise.level)), kept = Set<Text>()
  spec var left = promises[..]
  for done, feature in features {
    invariant left == left_after(promises, features[..done])
    invariant left == promises.filter(promise => not kept.has(promise.id))
    invariant every promise in promises { waiting.has((promise.book, promise.level)) }
    invariant every key, group in waiting { group == group_of(left, key) }

    proof first_of_group(left, feature)
    edit candidates = waiting.get((feature.book, feature.level)) else continue
    at = candidates.find_where(promise => promise.is_open(feature.week)) else continue

    proof keeping_one(left, feature, at)
    spec gone = candidates[at]
    spec was_kept = kept
    spec before = left
    spec left = left.filter(promise => promise.id != gone.id)
    _ = kept.add(candidates.remove(at).id)
    proof keeping_more(promises, was_kept, kept, gone.id)
    proof groups_without(before, gone)
  }

  prove features[..features.size] == features
  promises.filter(promise => not kept.has(promise.id))
}
