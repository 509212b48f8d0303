part of planner

// Two promotions that fit one slot ask for one level, so the line's order is one of strength.
proof fn weaker_climbers_never_win(input: Input, lineup: Lineup, line: [Request]) {
  require lineup.serves_in_order(line), ladder.is_strongest_first(input, line)
  require every request in line { ladder.is_due_a_promotion(input, request) }

  claim every loser in line {
    every winner: Request {
      if winner.ground == :promotion and lineup.prefers(winner, loser) {
        ladder.is_no_weaker(input, winner, loser)
      }
    }
  }

  prove every loser in line {
    every winner in line {
      if lineup.prefers(winner, loser) { winner.target == loser.target }
    }
  }
}

proof fn later_picks_never_win(input: Input, lineup: Lineup, line: [Request]) {
  require lineup.serves_in_order(line), picks.is_as_listed(input, line)
  require every request in line { request.ground == :pick }

  claim every loser in line {
    every winner: Request {
      if winner.ground == :pick and lineup.prefers(winner, loser) {
        picks.is_listed_before(input, winner, loser)
      }
    }
  }
}

proof fn later_deadlines_never_win(input: Input, owed: [Promise], lineup: Lineup, line: [Request]) {
  require lineup.serves_in_order(line), every request in line { request.ground == :open_promise }
  require every first in line {
    every second in line {
      if is_ahead(line, first, second) { promises.ends_no_later(input, owed, first, second) }
    }
  }

  claim every loser in line {
    every winner: Request {
      if winner.ground == :open_promise and lineup.prefers(winner, loser) {
        promises.ends_no_later(input, owed, winner, loser)
      }
    }
  }
}

// Whether each of these whose author has no trial has had its turn, and lost only to first trials.
spec fn Draft.puts_first_trials_first(self, newcomers: [Request]) -> Bool {
  every loser in newcomers {
    if not @lineup.has_trial(loser.book.author) {
      @lineup.respects(loser) and every winner: Request {
        if winner.ground == :trial and @lineup.prefers(winner, loser) {
          is_first_trial(trials_in(@attempts), winner)
        }
      }
    }
  }
}

// Whether this draft has undone nothing of an earlier one, on this ground or a stronger one.
spec fn Draft.keeps(self, earlier: Draft, ground: Ground) -> Bool {
  @lineup.builds_on(earlier.lineup, ground)
    and trials_in(earlier.attempts).is_prefix_of(trials_in(@attempts))
    and every other: Request {
      if Int(other.ground) <= Int(ground) and earlier.lineup.holders.has(other) {
        @lineup.holders.has(other)
      }
    }
}

spec fn Draft.is_recorded(self) -> Bool {
  every request: Request {
    @lineup.holders.has(request) == is_granted(@attempts, request)
  }
}

// Whether it has also added nobody from outside this line.
spec fn Draft.follows(self, earlier: Draft, line: [Request]) -> Bool {
  @lineup.slots == earlier.lineup.slots
    and @lineup.cap == earlier.lineup.cap
    and @keeps(earlier, :rotation)
    and (not earlier.is_recorded() or @is_recorded())
    and every other: Request {
      if @lineup.holders.has(other) { earlier.lineup.holders.has(other) or line.has(other) }
    }
}

spec fn Draft.is_founded(self, input: Input, owed: [Promise]) -> Bool {
  every request: Request {
    if @lineup.holders.has(request) { is_founded(input, owed, request) }
  }
}

spec fn Draft.has_no_trials(self) -> Bool {
  @lineup.has_none_weaker(:pressing_promise) and trials_in(@attempts).size == 0
}

spec fn Draft.has_only_first_trials(self) -> Bool {
  every other: Request {
    if @lineup.holders.has(other) and other.ground == :trial {
      is_first_trial(trials_in(@attempts), other)
    }
  }
}

proof fn first_trials_stay_first(earlier: Draft, later: Draft, newcomers: [Request]) {
  require earlier.puts_first_trials_first(newcomers), later.keeps(earlier, :trial)
  require every request in newcomers { request.ground == :trial }

  claim later.puts_first_trials_first(newcomers)

  prove every author: Text {
    if earlier.lineup.has_trial(author) { later.lineup.has_trial(author) }
  }

  spec first = trials_in(earlier.attempts)
  spec all = trials_in(later.attempts)
  prove all == first + all[first.size..]
}

// Whether this draft has only added to an earlier one, and recorded what it added.
spec fn Draft.grows_from(self, earlier: Draft) -> Bool {
  @lineup.extends(earlier.lineup) and every request: Request {
    is_granted(@attempts, request)
      == (is_granted(earlier.attempts, request)
        or (@lineup.holders.has(request) and not earlier.lineup.holders.has(request)))
  }
}

// Whether it has added nobody from outside this line, and undone nothing of the rounds up to the
// picks, or of any round unless a book has moved up.
spec fn Draft.rotates(self, earlier: Draft, line: [Request]) -> Bool {
  @lineup.slots == earlier.lineup.slots
    and @lineup.cap == earlier.lineup.cap
    and @keeps(earlier, :pick)
    and @lineup.keeps_trials_of(earlier.lineup)
    and (every other: Request {
      if @lineup.holders.has(other) { earlier.lineup.holders.has(other) or line.has(other) }
    })
    and (every other: Request {
      if other.ground == :rotation and earlier.lineup.holders.has(other) {
        @lineup.holders.has(other)
      }
    })
    and (every other: Request {
      if is_granted(earlier.attempts, other) { is_granted(@attempts, other) }
    })
    and (@lineup.builds_on(earlier.lineup, :rotation) or has_moved_up(@lineup, @attempts))
}

spec fn are_reserves(line: [Request]) -> Bool {
  every request in line {
    request.ground is :promotion | :open_promise and request.target is :level(_)
  }
}

spec fn are_served_first(reserves: [Request], lineup: Lineup) -> Bool {
  every request in reserves {
    lineup.yields_only_to(request, winner => winner.ground != :rotation)
  }
}

// Whether the turns that had been had, at this request's level or above, still have.
spec fn Draft.keeps_turns_from(
  self,
  request: Request,
  input: Input,
  owed: [Promise],
  earlier: Draft,
) -> Bool {
  every turn: Request {
    if ladder.is_due_a_spare_slot(input, turn)
        and ladder.may_go_before(input, turn, request)
        and has_had_its_turn(input, owed, earlier.lineup, earlier.attempts, turn) {
      has_had_its_turn(input, owed, @lineup, @attempts, turn)
    }
  }
}

proof fn growing_keeps_turns(
  input: Input,
  owed: [Promise],
  earlier: Draft,
  later: Draft,
  request: Request,
  reserves: [Request],
) {
  require later.grows_from(earlier), honors(input, owed, earlier.lineup, earlier.attempts)

  claim honors(input, owed, later.lineup, later.attempts)
  claim later.keeps_turns_from(request, input, owed, earlier)
  claim every other in reserves {
    if earlier.lineup.yields_only_to(other, winner => winner.ground != :rotation) {
      later.lineup.yields_only_to(other, winner => winner.ground != :rotation)
    }
  }
}

proof fn moving_keeps_turns(
  input: Input,
  owed: [Promise],
  earlier: Draft,
  later: Draft,
  promotion: Request,
  request: Request,
) {
  require input.books.all_distinct(book => book.id), input.books.has(request.book)
  require honors(input, owed, earlier.lineup, earlier.attempts)
  require earlier.lineup.holders.has(promotion), may_leave_for(input, owed, promotion, request)
  require later.lineup.replaces(promotion, request, earlier.lineup)
  require later.attempts == earlier.attempts + [Attempt { request, refusal: none }]

  claim honors(input, owed, later.lineup, later.attempts)
  claim later.keeps_turns_from(request, input, owed, earlier)
}

proof fn respected_are_served(reserves: [Request], lineup: Lineup) {
  require are_reserves(reserves), every request in reserves { lineup.respects(request) }

  claim are_served_first(reserves, lineup)
}

proof fn a_turn_is_respected(input: Input, owed: [Promise], draft: Draft, turn: Request) {
  require turn.ground == :rotation,
    has_had_its_turn(input, owed, draft.lineup, draft.attempts, turn)

  claim draft.lineup.respects(turn)
}

// The rotation hasn't reached the level that was left, so it has no slot there.
proof fn left_slot_is_not_spare(
  input: Input,
  start: Lineup,
  moved: Lineup,
  offered: Lineup,
  promotion: Request,
  request: Request,
  reserve: Request,
) {
  require start.holders.has(promotion),
    promotion.book == request.book,
    ladder.is_below(input, promotion, request)
  require moved.replaces(promotion, request, start), offered.extends(moved)
  require reserve.target is :level(_),
    start.yields_only_to(reserve, winner => winner.ground != :rotation)
  require if reserve.target == promotion.target { offered.yields_only_to(reserve, _ => true) }
  require every other: Request {
    if offered.holders.has(other) { ladder.may_go_before(input, other, request) }
  }

  claim offered.yields_only_to(reserve, winner => winner.ground != :rotation)
}
