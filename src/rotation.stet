// The last round, and the only one in which a book can give up the slot that it has.
part of planner

spec fn is_granted(attempts: [Attempt], request: Request) -> Bool {
  attempts.has(Attempt { request, refusal: none })
}

spec fn was_promoted(attempts: [Attempt], book: Text) -> Bool {
  any request: Request {
    is_granted(attempts, request) and request.ground == :promotion and request.book.id == book
  }
}

spec fn has_moved_up(lineup: Lineup, attempts: [Attempt]) -> Bool {
  any request: Request {
    lineup.holders.has(request)
      and request.ground == :rotation
      and was_promoted(attempts, request.book.id)
  }
}

// Whether the first is a promotion that keeps no promise, and the second is its book's turn for a
// spare slot higher up.
spec fn may_leave_for(input: Input, owed: [Promise], held: Request, turn: Request) -> Bool {
  held.ground == :promotion
    and turn.ground == :rotation
    and held.book == turn.book
    and ladder.is_below(input, held, turn)
    and not promises.keeps_one(owed, held, input.week)
}

// Whether the lineup has just the requests that were granted, apart from promotions that were given
// up for a higher slot.
spec fn honors(input: Input, owed: [Promise], lineup: Lineup, attempts: [Attempt]) -> Bool {
  every request: Request {
    if lineup.holders.has(request) {
      is_granted(attempts, request)
    } else {
      not is_granted(attempts, request) or any holder in lineup.holders {
        holder is some(higher) and may_leave_for(input, owed, request, higher)
      }
    }
  }
}

// Whether a turn in the rotation has lost only to those that may go before it. Its own book's slot
// is no reason if the book may leave that. One that was promoted has counted toward the cap since.
spec fn has_had_its_turn(
  input: Input,
  owed: [Promise],
  lineup: Lineup,
  attempts: [Attempt],
  turn: Request,
) -> Bool {
  (any holder in lineup.holders {
    holder is some(own)
      and own.book.id == turn.book.id
      and ladder.may_go_before(input, own, turn)
      and not may_leave_for(input, owed, own, turn)
  })
    or (lineup.is_at_cap(turn.book.author) and every other: Request {
      if lineup.holders.has(other) and other.book.author == turn.book.author {
        other.book.id != turn.book.id
          and (ladder.may_go_before(input, other, turn) or was_promoted(attempts, other.book.id))
      }
    })
    or lineup.is_filled_by(turn, winner => ladder.may_go_before(input, winner, turn))
}

// A promoted book keeps its turn at the higher levels. The slot that it leaves is offered to the
// `waitlist`, which is every request for a promotion and then for an open promise, in the order of
// their own rounds. Since the line has the top level first, the rotation can still have the slot if
// none of those takes it.
fn Draft.run_rotation(
  edit self,
  site: Site,
  owed: [Promise],
  line: [Request],
  waitlist: [Request],
) {
  spec input = site.input

  proved require @lineup.has_none_weaker(:open_promise) and @is_recorded()
  proved require ladder.is_weak_last(input, line)
    and every request in line { ladder.is_due_a_spare_slot(input, request) }
  proved require is_waitlist(waitlist) and is_served_first(waitlist, @lineup)

  claim @only_adds_or_moves_up(old self, line + waitlist)
    and honors(input, owed, @lineup, @attempts)
  claim is_served_first(waitlist, @lineup)
  claim every request in line { has_had_its_turn(input, owed, @lineup, @attempts, request) }

  for done, request in line {
    invariant @only_adds_or_moves_up(old self, line[..done] + waitlist)
      and honors(input, owed, @lineup, @attempts)
    invariant every turn in line[..done] { has_had_its_turn(input, owed, @lineup, @attempts, turn) }

    @take_rotation_turn(site, owed, request, waitlist)
  }
}

fn Draft.take_rotation_turn(
  edit self,
  site: Site,
  owed: [Promise],
  request: Request,
  waitlist: [Request],
) {
  spec input = site.input

  proved require ladder.is_due_a_spare_slot(input, request)
    and honors(input, owed, @lineup, @attempts)
  proved require is_waitlist(waitlist) and is_served_first(waitlist, @lineup)
  proved require every other: Request {
    if @lineup.holders.has(other) { ladder.may_go_before(input, other, request) }
  }

  claim @only_adds_or_moves_up(old self, [request] + waitlist)
    and honors(input, owed, @lineup, @attempts)
  claim is_served_first(waitlist, @lineup)
  claim has_had_its_turn(input, owed, @lineup, @attempts, request)
  claim @keeps_turns_from(request, input, owed, old self)

  spec start = self
  promotion = promotion_to_leave(site, owed, @lineup, request) else {
    _ = @take_turn(request)
    proof adding_keeps_turns(input, owed, start, self, request, waitlist)
    return
  }

  refusal = @lineup.move_up(promotion, request)
  @attempts.push(Attempt { request, refusal })
  if refusal is not none { return }

  spec moved = self
  proof moving_keeps_turns(input, owed, start, moved, promotion, request)
  @offer_again(waitlist.filter(other => other.target == promotion.target))
  proof adding_keeps_turns(input, owed, moved, self, request, waitlist)
  prove every other in waitlist { @lineup.puts_before_rotation(other) } by {
    left_slot_is_not_spare(input, start.lineup, moved.lineup, @lineup, promotion, request, other)
  }
}

// The promotion that this request's book holds, if it's at a lower level and keeps no promise.
fn promotion_to_leave(site: Site, owed: [Promise], lineup: Lineup, request: Request) -> Request? {
  proved require request.ground == :rotation

  claim if result is some(held) {
    lineup.holders.has(held) and may_leave_for(site.input, owed, held, request)
  }

  claim if result is none {
    every held: Request {
      if lineup.holders.has(held) { not may_leave_for(site.input, owed, held, request) }
    }
  }

  :level(wanted) = request.target else return none
  try lineup.holders.first_where(holder => {
    holder is some(held)
      and held.ground == :promotion
      and held.book == request.book
      and held.target is :level(own)
      and site.rung(own) < site.rung(wanted)
      and not promises.would_keep_one(owed, held, site.input.week)
  })
}

// Gives these an extra turn each. Hindsight says why only one that wins is recorded.
fn Draft.offer_again(edit self, line: [Request]) {
  proved require is_waitlist(line)

  claim @only_adds_to(old self, line)
  claim @lineup.keeps_trials_of(old @lineup)
  claim every request in line { @lineup.has_no_room_for(request) }

  for done, request in line {
    invariant @only_adds_to(old self, line)
    invariant every earlier in line[..done] { @lineup.has_no_room_for(earlier) }

    if @lineup.admit(request) is none { @attempts.push(Attempt { request, refusal: none }) }
  }
}

// What moving up means for the record of turns, once the week is over.
//
// It brings two kinds of extra turn: a promoted book's in the rotation, and the waitlist's for a
// slot that's left. An extra turn only counts if it wins a slot, so one that's lost takes no number
// in line, and nobody is told of it. `offer_again` doesn't even record the waitlist's. Those in the
// rotation are all recorded, and are sorted out here, since a book may only be promoted afterward.
pub type Hindsight { promoted: Set<Text>, given: Set<(Text, Target)> }

pub fn Hindsight.new(attempts: [Attempt]) -> Hindsight {
  granted = attempts.filter(attempt => attempt.refusal is none).map(attempt => attempt.request)
  Hindsight {
    promoted: Set.of(granted.filter(r => r.ground == :promotion).map(r => Text(r.book.id))),
    given: Set.of(granted.map(r => (Text(r.book.id), r.target))),
  }
}

pub fn Hindsight.counts(self, attempt: Attempt) -> Bool {
  attempt.refusal is none
    or attempt.request.ground != :rotation
    or not @promoted.has(attempt.request.book.id)
}

// Whether a book that lost a turn was given that level after all, in a slot that was left. That
// turn still counts, but the book isn't told that it was refused.
pub fn Hindsight.was_made_good(self, request: Request) -> Bool {
  @given.has((request.book.id, request.target))
}
