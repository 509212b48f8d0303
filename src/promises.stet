// Which contract promises are still owed. A feature keeps one promise of its book and level whose
// weeks include it, whatever ground the book was placed on.
import ./careers { Career }
import ./input { Feature, Promise, Week }
import ./lineup { Ground, Lineup, Request }
import ./site { Site }

// What became of a promise that was still owed when the week began.
pub type Status = kept | missed | lapsed | open | upcoming

pub data Outcome { promise: Promise, status: Status }

// The promises that no earlier feature kept, with the nearest deadline first.
pub fn owed(site: Site) -> List<Promise> {
  by_deadline = site.input.promises.sorted_by(p => (p.last_week, p.first_week, p.id[..]))
  not_kept_by(by_deadline, site.input.features.sorted_by(feature => feature.week))
}

// Those of the `owed` promises that this week's lineup doesn't keep either.
pub fn owed_after(owed: [Promise], lineup: Lineup, week: Week) -> List<Promise> {
  not_kept_by(owed, lineup.features(week))
}

pub fn request_for(site: Site, promise: Promise, ground: Ground) -> Request {
  claim result.book.id == promise.book and result.target == :level(promise.level)
  claim result.ground == ground

  Request { book: site.book(promise.book), ground, target: :level(promise.level) }
}

// The promises whose last week this is.
pub fn due_requests(site: Site, owed: [Promise]) -> List<Request> {
  owed
    .filter(promise => promise.last_week == site.input.week)
    .map(promise => request_for(site, promise, :due_promise))
}

// The promises that could be kept now or later. A stalled book's is left for later, when the book
// may have a new chapter for its readers.
pub fn open_requests(site: Site, owed: [Promise], careers: [Career]) -> List<Request> {
  claim every request in result { request.ground == :open_promise }

  week = site.input.week
  active = Set.of(careers.filter(career => career.is_active).map(career => career.book.id))
  owed
    .filter(p => p.first_week <= week < p.last_week and active.has(p.book))
    .map(promise => request_for(site, promise, :open_promise))
}

pub fn outcomes(owed: [Promise], lineup: Lineup, week: Week) -> List<Outcome> {
  left = Set.of(owed_after(owed, lineup, week).map(promise => promise.id))
  owed.map(promise => Outcome {
    promise,
    status: if left.has(promise.id) { status_if_not_kept(promise, week) } else { :kept },
  })
}

fn status_if_not_kept(promise: Promise, week: Week) -> Status {
  if promise.last_week < week { return :lapsed }
  if promise.last_week == week { return :missed }
  if promise.first_week <= week { :open } else { :upcoming }
}

// The promises are in order of deadline and the features in order of week. Each feature keeps the
// first promise that it can, which keeps as many as possible.
fn not_kept_by(promises: [Promise], features: [Feature]) -> List<Promise> {
  var waiting = promises.group_by(promise => (promise.book, promise.level)), kept = Set<Text>()
  for feature in features {
    edit candidates = waiting.get((feature.book, feature.level)) else continue
    at = candidates.find_where(promise => promise.is_open(feature.week)) else continue
    _ = kept.add(candidates.remove(at).id)
  }

  promises.filter(promise => not kept.has(promise.id))
}
