// Plans a week. Books ask for slots in rounds, one round for each Ground, strongest first.
part rotation, proofs/planner, proofs/rotation

import ./calendar
import ./careers
import ./contest
import ./input { Input, Promise }
import ./ladder
import ./lineup { Ground, Lineup, Refusal, Request, Target, is_ahead, weakest_ground }
import ./outlook
import ./picks
import ./promises
import ./rests
import ./site { Site }

// A request that was made, and its answer. It has no refusal if the book was placed.
pub data Attempt { request: Request, refusal: Refusal? }

pub data Plan {
  lineup: Lineup,  // of the slots that aren't closed

  // The lineup as it was before any promoted book could move up. Only the claims of `plan` read it,
  // to state the order in which promotions and open promises were served in their own rounds.
  before_rotation: Lineup,

  attempts: List<Attempt>,  // in the order that they were made
  promises: List<promises.Outcome>,
  careers: List<careers.Career>,
  assessments: Map<Text, List<ladder.Assessment>>,  // by book
}

type Draft { lineup: Lineup, attempts: List<Attempt> = [] }

// Whether the input bears out the ground on which a book asks for a slot.
pub spec fn is_founded(input: Input, owed: [Promise], request: Request) -> Bool {
  match request.ground {
    :due_promise => promises.is_for_a_due_promise(input, owed, request)
    :pressing_promise => outlook.is_for_a_pressing_promise(input, owed, request)
    :trial => careers.is_due_a_trial(input, request)
    :pick => picks.is_for_a_pick(input, request)
    :promotion => ladder.is_due_a_promotion(input, request)
    :open_promise => promises.is_for_an_open_promise(input, owed, request)
    :rotation => ladder.is_due_a_spare_slot(input, request)
  }
}

// The trials that were given, in order.
spec fn trials_in(attempts: [Attempt]) -> [Request] {
  attempts
    .filter(attempt => attempt.request.ground == :trial and attempt.refusal is none)
    .map(attempt => attempt.request)
}

spec fn is_first_trial(trials: [Request], request: Request) -> Bool {
  trials.filter(trial => trial.book.author == request.book.author).first() == request
}

pub fn plan(site: Site) -> Plan {
  claim result.lineup.slots == calendar.open_in(site.input, site.input.slots, site.input.week)
  claim result.lineup.cap == site.input.weekly_cap

  // A held book is never featured, and a closed slot is never filled.
  claim every at, holder in result.lineup.holders {
    if holder is some(request) {
      not calendar.is_held(site.input, request.book.id, site.input.week)
        and not calendar.is_closed(site.input, result.lineup.slots[at].id, site.input.week)
    }
  }

  // A resting book is only featured for a promise that's due or pressing.
  claim every holder in result.lineup.holders {
    if holder is some(request) and rests.is_resting(site.input, request.book.id) {
      request.ground is :due_promise | :pressing_promise
    }
  }

  // No book is made to rest, except in the weeks after one of its own features. So with no rest
  // set, none is.
  claim every career in result.careers {
    if career.is_resting {
      any feature in site.input.features {
        feature.book == career.book.id
          and 1 <= site.input.week - feature.week <= site.input.policy.rest_weeks
      }
    }
  }

  // A promise on its last eligible week can only lose to other promises that are due, even if its
  // book is resting.
  claim every promise in promises.owed(site) {
    every request: Request {
      if promises.is_due(site.input, promise)
          and not calendar.is_held(site.input, promise.book, site.input.week)
          and site.input.books.has(request.book)
          and request.ground == :due_promise
          and promises.asks_for(request, promise) {
        result.lineup.respects(request)
      }
    }
  }

  // If it isn't placed, it's recorded as missed. No promise is recorded as kept without its slot.
  claim every promise in promises.owed(site) {
    if promise.last_week == site.input.week
        and not result.lineup.has_at_level(promise.book, promise.level) {
      result.promises.has(promises.Outcome { promise, status: :missed })
    }
  }

  claim every outcome in result.promises {
    if outcome.status == :kept {
      result.lineup.has_at_level(outcome.promise.book, outcome.promise.level)
    }
  }

  claim promises.reports_blocked(site.input, promises.owed(site), result.lineup, result.promises)

  // Nobody has a slot on a ground that isn't true.
  claim every holder in result.lineup.holders {
    if holder is some(request) { is_founded(site.input, promises.owed(site), request) }
  }

  // Nobody loses a slot that they were given, except a promotion for a higher one.
  claim honors(site.input, promises.owed(site), result.lineup, result.attempts)

  // Nobody with a true ground loses to a weaker one. The look-ahead is only an estimate, so it
  // needn't bring forward every promise that it may. A slot that's left during the rotation isn't
  // spare while it suits a promotion or an open promise that's still waiting.
  claim every request: Request {
    if is_founded(site.input, promises.owed(site), request) {
      match request.ground {
        :pressing_promise => true
        :promotion | :open_promise =>
          result.before_rotation.respects(request) and result.lineup.puts_before_rotation(request)
        :due_promise | :trial | :pick | :rotation => result.lineup.respects(request)
      }
    }
  }

  // The lineup before the rotation is on record. Unless a book moves up, what's claimed of it still
  // holds afterward.
  claim every request: Request {
    if result.before_rotation.holders.has(request) { is_granted(result.attempts, request) }
  }

  claim result.lineup.keeps_priorities_of(result.before_rotation)
    or has_moved_up(result.lineup, result.attempts)

  // No author's second trial has a slot that another author's first could have had.
  claim every loser: Request {
    every winner: Request {
      if careers.is_due_a_trial(site.input, loser)
          and not result.lineup.has_trial(loser.book.author)
          and winner.ground == :trial
          and result.lineup.prefers(winner, loser) {
        is_first_trial(trials_in(result.attempts), winner)
      }
    }
  }

  // A pick only loses to another that's listed before it.
  claim every loser: Request {
    every winner: Request {
      if picks.is_for_a_pick(site.input, loser)
          and winner.ground == :pick
          and result.lineup.prefers(winner, loser) {
        picks.is_listed_before(site.input, winner, loser)
      }
    }
  }

  // A climber only loses to another whose result, one level down, was at least as good.
  claim every loser: Request {
    every winner: Request {
      if ladder.is_due_a_promotion(site.input, loser)
          and winner.ground == :promotion
          and result.before_rotation.prefers(winner, loser) {
        ladder.is_no_weaker(site.input, winner, loser)
      }
    }
  }

  // An open promise only loses to another whose deadline is at least as near.
  claim every loser: Request {
    every winner: Request {
      if promises.is_for_an_open_promise(site.input, promises.owed(site), loser)
          and winner.ground == :open_promise
          and result.before_rotation.prefers(winner, loser) {
        promises.ends_no_later(site.input, promises.owed(site), winner, loser)
      }
    }
  }

  // No spare slot is empty that a book could have had, even by giving up a lower promotion. Above
  // the lowest level, no weak book has one that a book which isn't could have had.
  claim every loser: Request {
    if ladder.is_due_a_spare_slot(site.input, loser) {
      has_had_its_turn(site.input, promises.owed(site), result.lineup, result.attempts, loser)
    }
  }

  week = site.input.week
  waiting = careers.by_longest_wait(site)
  assessments = ladder.assess(site, waiting)
  owed = promises.owed(site)
  slots = calendar.open_slots(site, site.input.slots, week)
  var draft = Draft { lineup: Lineup(slots, site.input.weekly_cap) }

  due = promises.due_requests(site, owed)
  draft.run_round(:due_promise, contest.winners_first(due, slots, site.input.weekly_cap))
  draft.run_pressing_rounds(site, owed)

  newcomers = careers.trial_requests(site, waiting)
  draft.run_trial_round(newcomers)
  spec after_trials = draft

  picked = picks.requests(site, waiting)
  draft.run_round(:pick, picked)
  prove draft.lineup.serves_in_order(picked)

  climbers = ladder.promotion_requests(site, waiting, assessments)
  draft.run_round(:promotion, climbers)

  open = promises.open_requests(site, owed, waiting)
  draft.run_round(:open_promise, open)

  // Later rounds don't disturb the order in which a line was served.
  proof first_trials_stay_first(after_trials, draft, newcomers)
  prove draft.lineup.serves_in_order(picked)
  proof later_picks_never_win(site.input, draft.lineup, picked)
  proof later_deadlines_never_win(site.input, owed, draft.lineup, open)
  proof weaker_climbers_never_win(site.input, draft.lineup, climbers)

  rotation = ladder.rotation_requests(site, waiting, assessments)
  waitlist = climbers + open
  before_rotation = copy draft.lineup
  prove draft.is_founded(site.input, owed)
  prove is_served_first(waitlist, draft.lineup) by {
    respected_waitlist_is_served(waitlist, draft.lineup)
  }

  spec earlier = draft
  draft.run_rotation(site, owed, rotation, waitlist)
  proof first_trials_stay_first(earlier, draft, newcomers)
  prove draft.is_founded(site.input, owed)
  prove every request in rotation { draft.lineup.respects(request) } by {
    a_turn_is_respected(site.input, owed, draft, request)
  }

  outcomes = promises.outcomes(site, owed, draft.lineup)
  Plan {
    lineup: take draft.lineup,
    before_rotation,
    attempts: take draft.attempts,
    promises: outcomes,
    careers: waiting,
    assessments,
  }
}

// Placing one pressing promise can shut out another, which then needs a place in a later week and
// may displace a third. So this looks ahead again until none is left. Every pass fills a slot.
fn Draft.run_pressing_rounds(edit self, site: Site, owed: [Promise]) {
  proved require @lineup.has_none_weaker(:pressing_promise)
  proved require owed.all_distinct(promise => promise.id)

  claim @lineup.slots == old @lineup.slots and @lineup.cap == old @lineup.cap
  claim @lineup.has_none_weaker(:pressing_promise)
  claim trials_in(@attempts) == trials_in(old @attempts)
  claim if (old self).is_recorded() { @is_recorded() }
  claim every other: Request {
    if @lineup.holders.has(other) {
      (old @lineup).holders.has(other) or outlook.is_for_a_pressing_promise(site.input, owed, other)
    }
  }

  claim every other: Request {
    if (old @lineup).respects(other) { @lineup.respects(other) }
  }

  loop {
    pressing = outlook.pressing_requests(site, owed, @lineup)
    if pressing.is_empty() { return }
    @run_round(:pressing_promise, pressing)
  }
}

// The next turn always goes to an author who has been given the fewest trials. So this goes round
// the line in laps, each of which gives an author at most one.
fn Draft.run_trial_round(edit self, newcomers: [Request]) {
  proved require @has_no_trials()
  proved require every request in newcomers { request.ground == :trial }

  claim @only_adds_to(old self, newcomers) and @lineup.has_none_weaker(:trial)
  claim every request in newcomers { @lineup.respects(request) }
  claim @puts_first_trials_first(newcomers)

  var line = @run_trial_lap(newcomers)
  while not line.is_empty() {
    invariant every request in line { newcomers.has(request) }
    invariant every request in newcomers { @lineup.respects(request) or line.has(request) }

    spec before = self
    line = @run_trial_lap(line)
    proof first_trials_stay_first(before, self, newcomers)
  }
}

// Returns the requests that wait for the next lap, because their authors got a trial in this one.
fn Draft.run_trial_lap(edit self, line: [Request]) -> List<Request> {
  proved require @lineup.has_none_weaker(:trial)
  proved require every request in line { request.ground == :trial }

  claim @only_adds_to(old self, line) and @lineup.has_none_weaker(:trial)
  claim every request in line { @lineup.respects(request) or result.has(request) }
  claim every request in result { line.has(request) and @lineup.has_trial(request.book.author) }
  claim if (old self).has_no_trials() { @has_only_first_trials() }

  var served = Set<Text>(), next_lap = List<Request>()
  for done, request in line {
    invariant @only_adds_to(old self, line) and @lineup.has_none_weaker(:trial)
    invariant every earlier in line[..done] { @lineup.respects(earlier) or next_lap.has(earlier) }
    invariant every author in served { @lineup.has_trial(author) }
    invariant every later in next_lap { line.has(later) and served.has(later.book.author) }
    invariant if (old self).has_no_trials() {
      @has_only_first_trials()
        and every trial in trials_in(@attempts) { served.has(trial.book.author) }
    }

    if served.has(request.book.author) {
      next_lap.push(request)
    } else if @take_turn(request) {
      served.add(request.book.author)
    }
  }

  next_lap
}

fn Draft.run_round(edit self, ground: Ground, requests: [Request]) {
  // Rounds can't be run out of order.
  proved require @lineup.has_none_weaker(ground)
  proved require every request in requests { request.ground == ground }

  claim @only_adds_to(old self, requests) and @lineup.has_none_weaker(ground)
  claim every request in requests { @lineup.respects(request) }
  claim if ground != :trial { trials_in(@attempts) == trials_in(old @attempts) }
  claim if every holder in old @lineup.holders { holder?.ground != ground } {
    @lineup.serves_in_order(requests)
  }

  claim if ground != :trial { @lineup.keeps_trials_of(old @lineup) }

  for done, request in requests {
    invariant @lineup.has_none_weaker(ground)
    invariant every other: Request {
      if @lineup.holders.has(other) {
        (old @lineup).holders.has(other) or requests[..done].has(other)
      }
    }

    invariant every turn, loser in requests[..done] {
      @lineup.respects(loser) and every winner: Request {
        if @lineup.prefers(winner, loser) {
          (old @lineup).holders.has(winner) or requests[..turn].has(winner)
        }
      }
    }

    _ = @take_turn(request)
  }
}

// Returns whether the book was placed.
fn Draft.take_turn(edit self, request: Request) -> Bool {
  claim @only_adds_to(old self, [request])
  claim if (old @lineup).has_none_weaker(request.ground) {
    @lineup.respects(request) and @lineup.has_none_weaker(request.ground)
  }

  claim @lineup.has_no_room_for(request)
  claim if request.ground != :trial { @lineup.keeps_trials_of(old @lineup) }
  claim @lineup.holders.has(request) == (result or (old @lineup).holders.has(request))
  claim trials_in(@attempts)
    == if result and request.ground == :trial {
      trials_in(old @attempts) + [request]
    } else {
      trials_in(old @attempts)
    }

  refusal = @lineup.admit(request)
  @attempts.push(Attempt { request, refusal })
  refusal is none
}
