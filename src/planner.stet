// Plans a week. Books ask for slots in rounds, one round for each Ground, strongest first.
import ./careers
import ./contest
import ./input { Promise }
import ./ladder
import ./lineup { Ground, Lineup, Refusal, Request }
import ./outlook
import ./promises
import ./site { Site }

// A request that was made, and its answer. It has no refusal if the book was placed.
pub data Attempt { request: Request, refusal: Refusal? }

pub data Plan {
  lineup: Lineup,
  attempts: List<Attempt>,  // in the order that they were made
  promises: List<promises.Outcome>,
  careers: List<careers.Career>,
  assessments: Map<Text, List<ladder.Assessment>>,  // by book
}

type Draft { lineup: Lineup, attempts: List<Attempt> = [] }

pub fn plan(site: Site) -> Plan {
  claim result.lineup.slots == site.input.slots and result.lineup.cap == site.input.weekly_cap

  // A promise on its last week can only lose to other promises on their last week.
  claim every promise in promises.owed(site) {
    if promise.last_week == site.input.week {
      result.lineup.respects(promises.request_for(site, promise, :due_promise))
    }
  }

  // A newcomer can only lose a trial to a promise, or to another newcomer.
  claim every request: Request {
    if careers.is_due_a_trial(site.input, request) { result.lineup.respects(request) }
  }

  week = site.input.week
  waiting = careers.by_longest_wait(site)
  assessments = ladder.assess(site, waiting)
  owed = promises.owed(site)
  var draft = Draft { lineup: Lineup(site.input.slots, site.input.weekly_cap) }

  due = promises.due_requests(site, owed)
  draft.run_round(:due_promise, contest.winners_first(due, site.input.slots, site.input.weekly_cap))
  draft.run_pressing_rounds(site, owed)
  draft.run_round(:trial, careers.trial_requests(site, waiting))
  draft.run_round(:promotion, ladder.promotion_requests(site, waiting, assessments))
  draft.run_round(:open_promise, promises.open_requests(site, owed, waiting))
  draft.run_round(:rotation, ladder.rotation_requests(site, waiting))

  outcomes = promises.outcomes(owed, draft.lineup, week)
  Plan {
    lineup: take draft.lineup,
    attempts: take draft.attempts,
    promises: outcomes,
    careers: waiting,
    assessments,
  }
}

// Placing one pressing promise can shut out another, which then needs a place in a later week and
// may displace a third. So this looks ahead again until none is left. Every pass fills a slot.
fn Draft.run_pressing_rounds(edit self, site: Site, owed: [Promise]) {
  proved require @lineup.has_none_weaker(:pressing_promise)
  proved require owed.all_distinct(promise => promise.id)

  claim @lineup.slots == old @lineup.slots and @lineup.cap == old @lineup.cap
  claim @lineup.has_none_weaker(:pressing_promise)
  claim every other: Request {
    if (old @lineup).respects(other) { @lineup.respects(other) }
  }

  loop {
    pressing = outlook.pressing_requests(site, owed, @lineup)
    if pressing.is_empty() { return }
    @run_round(:pressing_promise, pressing)
  }
}

fn Draft.run_round(edit self, ground: Ground, requests: [Request]) {
  // Rounds can't be run out of order.
  proved require @lineup.has_none_weaker(ground)
  proved require every request in requests { request.ground == ground }

  claim @lineup.slots == old @lineup.slots and @lineup.cap == old @lineup.cap
  claim @lineup.has_none_weaker(ground)
  claim every request in requests { @lineup.respects(request) }
  claim every other: Request {
    if (old @lineup).respects(other) { @lineup.respects(other) }
  }

  for request in requests {
    refusal = @lineup.admit(request)
    @attempts.push(Attempt { request, refusal })
  }
}
