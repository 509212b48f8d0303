// Finds the promises that can't safely wait, so that they don't pile up on one last week.
//
// It schedules the promises into the weeks to come, each as late as it can, supposing that those
// weeks have this week's cap, and the site's slots unless they're closed. It ignores picks, and
// rests that haven't begun, and sets the others aside if it has to. It's a quick schedule, and not
// always the best one.
part proofs/outlook

import ./calendar { has_no_later_week, is_blocked, is_held, open_in }
import ./input { Input, Promise, Slot, Week }
import ./lineup { Lineup, Request }
import ./promises { asks_early, asks_for }
import ./rests { is_resting }
import ./site { Site }

// What this week's lineup could still give a promise, from the best to the worst.
type Offer = ordinary_slot | trial_slot | no_slot

type Pending { promise: Promise, earliest: Week, request: Request, offer: Offer }

// Whether these promises, the request's own among them, are more than one week could keep: too many
// for its book, for its author's cap, or for those of these slots that suit it.
pub spec fn are_too_many(input: Input, slots: [Slot], rivals: [Promise], request: Request) -> Bool {
  rivals.count(p => p.book == request.book.id) > 1
    or rivals.count(p => is_by(input, p, request.book.author)) > input.weekly_cap
    or rivals.count(p => request.target == :level(p.level))
      > slots.count(slot => request.fits(slot))
}

spec fn is_by(input: Input, promise: Promise, author: Text) -> Bool {
  any book in input.books { book.id == promise.book and book.author == author }
}

// Only the slots that are open in that week count, and only the rivals whose books aren't held.
spec fn is_crowded(
  input: Input,
  slots: [Slot],
  owed: [Promise],
  request: Request,
  week: Int,
) -> Bool {
  are_too_many(input, open_in(input, slots, week), rivals_in(input, owed, week), request)
}

spec fn rivals_in(input: Input, owed: [Promise], week: Int) -> [Promise] {
  owed.filter(p => p.first_week <= week <= p.last_week and not is_held(input, p.book, week))
}

// A promise may only be called pressing if every week that it has left is blocked or crowded. The
// later trial slots count as room for it, unless an ordinary slot suits it and it isn't resting.
pub spec fn is_for_a_pressing_promise(input: Input, owed: [Promise], request: Request) -> Bool {
  ordinary = input.slots.filter(slot => not slot.is_trial)
  request.ground == :pressing_promise
    and not is_held(input, request.book.id, input.week)
    and (cannot_wait_for(input, input.slots, owed, request)
      or (not is_resting(input, request.book.id)
        and ordinary.any(slot => request.fits(slot))
        and cannot_wait_for(input, ordinary, owed, request)))
}

spec fn cannot_wait_for(input: Input, slots: [Slot], owed: [Promise], request: Request) -> Bool {
  any promise in owed {
    asks_early(input, request, promise) and every week: Week {
      if input.week < week <= promise.last_week {
        is_blocked(input, slots, promise, week) or is_crowded(input, slots, owed, request, week)
      }
    }
  }
}

// The promises that the later weeks have no room for, with the nearest deadline first. The lineup
// could admit any one of them. It prefers, in this order:
//
// 1. Promises that can run now in ordinary slots, if the ordinary slots then keep every promise.
// 2. Promises that would otherwise have no slot at all, since a contract matters more than a trial.
// 3. Those of the first kind after all, which still save some of the later trial slots.
pub fn pressing_requests(site: Site, owed: [Promise], lineup: Lineup) -> List<Request> {
  proved require owed.all_distinct(promise => promise.id)

  claim every request in result { is_for_a_pressing_promise(site.input, owed, request) }

  week = site.input.week
  ordinary_slots = site.input.slots.filter(slot => not slot.is_trial)
  room = Room(lineup, calendar.open_slots(site, ordinary_slots, week))
  pending = promises.owed_after(owed, lineup, week)
    .filter(promise => calendar.can_wait(site, promise))
    .map(promise => Pending(site, room, promise, earliest_week(site, promise)))

  without_ordinary_slot = left_over(site, ordinary_slots, owed, pending)
  saving_trials = (copy room).fit_in_ordinary_slots(without_ordinary_slot)
  if saving_trials.size == without_ordinary_slot.size { return saving_trials }

  saving_contracts = requests_to_save_contracts(site, owed, room, pending)
  if saving_contracts.is_empty() { saving_trials } else { saving_contracts }
}

// The promises that could run now, and that the later weeks have no slot of either kind for. One
// that will need a trial slot uses up its book and its author's cap like any other, so they're all
// scheduled again. The rests are only set aside if some have no slot, and none of those can run.
fn requests_to_save_contracts(
  site: Site,
  owed: [Promise],
  room: Room,
  pending: [Pending],
) -> List<Request> {
  proved require are_sound(pending, site.input, owed) and have_later_weeks(pending, site.input)
  proved require every each_one in pending { each_one.may_have_its_offer(site.input) }

  claim every request in result { is_for_a_pressing_promise(site.input, owed, request) }

  without_slot = left_over(site, site.input.slots, owed, pending)
  requests = requests_with_offers(without_slot)
  is_stuck = not without_slot.is_empty() and requests.is_empty()
  if is_stuck { requests_with_rests_aside(site, owed, room, pending) } else { requests }
}

// The promises that could run now, and would have no later slot, if no book were resting. A resting
// book is the last resort, so it only asks if no other does.
fn requests_with_rests_aside(
  site: Site,
  owed: [Promise],
  room: Room,
  pending: [Pending],
) -> List<Request> {
  proved require are_sound(pending, site.input, owed) and have_later_weeks(pending, site.input)

  claim every request in result { is_for_a_pressing_promise(site.input, owed, request) }

  // With no rest to set aside, the schedule would come out as it just did.
  if not pending.any(each_one => site.resting.has(each_one.promise.book)) { return [] }

  rests_aside =
    pending.map(each_one => Pending(site, room, each_one.promise, each_one.promise.first_week))
  requests = requests_with_offers(left_over(site, site.input.slots, owed, rests_aside))
  not_resting = requests.filter(request => not site.resting.has(request.book.id))
  if not_resting.is_empty() { requests } else { not_resting }
}

fn Pending.new(site: Site, room: Room, promise: Promise, earliest: Week) -> Pending {
  claim result.promise == promise and result.earliest == earliest
  claim if earliest >= promise.first_week { result.is_sound(site.input) }
  claim result.may_have_its_offer(site.input)

  request = promises.request_for(site, promise, :pressing_promise)
  may_ask = earliest <= site.input.week and not calendar.is_held_now(site, promise.book)
  offer = if may_ask { room.offer(request) } else { Offer.no_slot }
  Pending { promise, earliest, request, offer }
}

fn requests_with_offers(pending: [Pending]) -> List<Request> {
  claim every request in result {
    any each_one in pending { each_one.request == request and each_one.offer != :no_slot }
  }

  pending.filter(each_one => each_one.offer != :no_slot).map(each_one => each_one.request)
}

// The first week in which a promise that can wait could run without pressing. If its book is
// resting, that's when the rest is over, or when the promise is due.
fn earliest_week(site: Site, promise: Promise) -> Week {
  claim result >= promise.first_week
  claim if is_resting(site.input, promise.book) { result > site.input.week }

  featured = site.resting.get(promise.book) else return promise.first_week
  due = calendar.last_chance(site, site.input.slots, promise, promise.last_week)
    else panic("the promise can wait")
  rest = site.input.policy.rest_weeks
  if due - featured <= rest { due } else { max(featured + rest + 1, promise.first_week) }
}

// This week's lineup, and beside it the same books in the ordinary slots alone, as far as they go.
// A request that both admit doesn't push anyone into a trial slot, or need one itself.
type Room { whole: Lineup, ordinary: Lineup }

fn Room.new(lineup: Lineup, ordinary_slots: [Slot]) -> Room {
  claim result.ordinary.slots == ordinary_slots

  var ordinary = Lineup(ordinary_slots, lineup.cap)
  for holder in lineup.holders {
    if holder is some(request) { _ = ordinary.admit(request) }
  }

  Room { whole: lineup, ordinary }
}

fn Room.offer(self, request: Request) -> Offer {
  claim if result == :ordinary_slot { @ordinary.slots.any(slot => request.fits(slot)) }

  if not @whole.could_admit(request) { return :no_slot }
  if @ordinary.could_admit(request) { :ordinary_slot } else { :trial_slot }
}

// The requests of those that can run now, one after another, without any more trial slots.
fn Room.fit_in_ordinary_slots(take self, pending: [Pending]) -> List<Request> {
  claim every request in result {
    (old self).ordinary.slots.any(slot => request.fits(slot))
      and any each_one in pending { each_one.request == request and each_one.offer != :no_slot }
  }

  var requests = List<Request>()
  for each_one in pending {
    if each_one.offer == :no_slot or @offer(each_one.request) != :ordinary_slot { continue }
    _ = @whole.admit(each_one.request)
    _ = @ordinary.admit(each_one.request)
    requests.push(each_one.request)
  }

  requests
}

// How little a promise has to fall back on, if it loses a later week. These compare field by field,
// and the greatest is served first.
type Need {
  cannot_run_now: Bool,  // it has no slot this week, or only one that interrupts a rest
  offer_rank: Int,       // the position of this week's Offer, so a worse one is greater
  next_chance: Week,     // the later that is, the fewer weeks it has before the one that it loses
  waits_until: Week,     // when it could first run, whatever the calendar says
}

Need is Ordered

// One that has no later week is never served, whatever its need.
fn Pending.need(self, site: Site, slots: [Slot]) -> Need {
  Need {
    cannot_run_now: @offer == :no_slot or site.resting.has(@promise.book),
    offer_rank: Int(@offer),
    next_chance: calendar.next_chance(site, slots, @promise, @earliest) else @promise.last_week,
    waits_until: max(@earliest, site.input.week),
  }
}

// The latest week that it could have, up to this limit.
fn Pending.last_chance(self, site: Site, slots: [Slot], limit: Week) -> Week? {
  week = try calendar.last_chance(site, slots, @promise, limit)
  if week >= @earliest { week } else { none }
}

// Returns those that get none of these slots after this week, in the order that they were given.
// Only the claims use `owed`.
fn left_over(site: Site, slots: [Slot], owed: [Promise], pending: [Pending]) -> List<Pending> {
  proved require are_sound(pending, site.input, owed)

  claim every each_one in result {
    pending.has(each_one) and is_shut_out_after(site.input.week, site.input, slots, owed, each_one)
  }

  var is_scheduled = List.filled(pending.size, false)

  // The latest week that each could still have.
  var chances =
    pending.map(each_one => each_one.last_chance(site, slots, each_one.promise.last_week))

  // Going backward in time, the greatest need is served first, and of equal ones the latest
  // deadline. Leaving out those that fit no slot, and stepping over blocked weeks, means that every
  // pass shortens the queue.
  var queue = List.filled_by(pending.size, at => at)
  queue.retain(at => slots.any(slot => pending[at].request.fits(slot)))
  needs = pending.map(each_one => each_one.need(site, slots))
  queue.sort_by(at => needs[at])
  queue.reverse()

  prove every at, each_one in pending {
    queue.has(at) or is_shut_out_after(site.input.week, site.input, slots, owed, each_one)
  } by {
    if not queue.has(at) { fitting_no_slot(site.input, slots, owed, each_one) }
  }

  while queue.filter_map(at => chances[at]).max() is some(week) {
    invariant is_scheduled.size == pending.size and are_positions(queue, pending.size)
    invariant chances.size == pending.size and every at in queue {
      is_last_chance(chances[at], site.input, slots, owed, pending[at])
    }

    invariant every at, each_one in pending {
      is_scheduled[at]
        or queue.has(at)
        or is_shut_out_after(site.input.week, site.input, slots, owed, each_one)
    }

    line = queue.filter(at => chances[at] == week)
    fill_week(site, calendar.open_slots(site, slots, week), pending, line, edit is_scheduled)
    prove every at in line {
      is_scheduled[at] or is_shut_out_after(week - 1, site.input, slots, owed, pending[at])
    } by {
      if not is_scheduled[at] {
        crowded_week(site.input, slots, owed, pending, line, pending[at].request, week)
      }
    }

    for at in line {
      invariant chances.size == pending.size and every other in queue {
        is_scheduled[other]
          or is_last_chance(chances[other], site.input, slots, owed, pending[other])
      }

      chances[at] = pending[at].last_chance(site, slots, week - 1)
    }

    queue.retain(at => not is_scheduled[at] and chances[at] is not none)
  }

  prove every at, each_one in pending {
    is_scheduled[at] or is_shut_out_after(site.input.week, site.input, slots, owed, each_one)
  }

  var left = List<Pending>()
  for at, each_one in pending {
    if not is_scheduled[at] { left.push(each_one) }
  }

  left
}

// Offers one week's slots to the promises at the positions in `line`, and marks those that get one.
fn fill_week(
  site: Site,
  slots: [Slot],
  pending: [Pending],
  line: [Int],
  edit is_scheduled: List<Bool>,
) {
  spec input = site.input

  proved require is_scheduled.size == pending.size and are_positions(line, pending.size)
  proved require every each_one in pending { each_one.is_sound(input) }

  spec rivals = promises_at(pending, line)

  claim is_scheduled.size == pending.size
  claim every at in 0..pending.size {
    if (old is_scheduled)[at] { is_scheduled[at] }
  }

  claim every at in line {
    is_scheduled[at] or are_too_many(input, slots, rivals, pending[at].request)
  }

  var lineup = Lineup(slots, site.input.weekly_cap)
  for done, at in line {
    invariant lineup.has_none_weaker(:pressing_promise)

    // Whatever shuts a request out was put there by the promises ahead of it.
    invariant is_drawn_from(lineup, input, rivals[..done])

    spec before = lineup
    is_admitted = lineup.admit(pending[at].request) is none
    proof one_turn(input, slots, before, lineup, rivals, done, pending[at], is_admitted)
    if is_admitted { is_scheduled[at] = true }
  }
}
