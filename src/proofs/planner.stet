part of planner

// Two promotions that fit one slot ask for one level, so the line's order is one of strength.
proof fn weaker_climbers_never_win(input: Input, lineup: Lineup, line: [Request]) {
  require lineup.serves_in_order(line), ladder.is_strongest_first(input, line)
  require every request in line { ladder.is_due_a_promotion(input, request) }

  claim every loser in line {
    every winner: Request {
      if winner.ground == :promotion and lineup.prefers(winner, loser) {
        ladder.is_no_weaker(input, winner, loser)
      }
    }
  }

  prove every loser in line {
    every winner in line {
      if lineup.prefers(winner, loser) { winner.target == loser.target }
    }
  }
}

proof fn later_picks_never_win(input: Input, lineup: Lineup, line: [Request]) {
  require lineup.serves_in_order(line), picks.is_as_listed(input, line)
  require every request in line { request.ground == :pick }

  claim every loser in line {
    every winner: Request {
      if winner.ground == :pick and lineup.prefers(winner, loser) {
        picks.is_listed_before(input, winner, loser)
      }
    }
  }
}

proof fn later_deadlines_never_win(input: Input, owed: [Promise], lineup: Lineup, line: [Request]) {
  require lineup.serves_in_order(line), every request in line { request.ground == :open_promise }
  require every first in line {
    every second in line {
      if is_ahead(line, first, second) { promises.ends_no_later(input, owed, first, second) }
    }
  }

  claim every loser in line {
    every winner: Request {
      if winner.ground == :open_promise and lineup.prefers(winner, loser) {
        promises.ends_no_later(input, owed, winner, loser)
      }
    }
  }
}

// Whether each of these whose author has no trial has had its turn, and lost only to first trials.
spec fn Draft.puts_first_trials_first(self, newcomers: [Request]) -> Bool {
  every loser in newcomers {
    if not @lineup.has_trial(loser.book.author) {
      @lineup.respects(loser) and every winner: Request {
        if winner.ground == :trial and @lineup.prefers(winner, loser) {
          is_first_trial(trials_in(@attempts), winner)
        }
      }
    }
  }
}

// Whether the rounds down to this ground are as they were: their books still have slots, their
// priorities are kept, and the record still begins with the same trials.
spec fn Draft.keeps_rounds_down_to(self, ground: Ground, earlier: Draft) -> Bool {
  @lineup.keeps_priorities_down_to(ground, earlier.lineup)
    and trials_in(earlier.attempts).is_prefix_of(trials_in(@attempts))
    and every other: Request {
      if Int(other.ground) <= Int(ground) and earlier.lineup.holders.has(other) {
        @lineup.holders.has(other)
      }
    }
}

// Whether this draft has undone nothing of an earlier one, has added nobody from outside this line,
// and has recorded just what it added. That's so of every round but the rotation.
spec fn Draft.only_adds_to(self, earlier: Draft, line: [Request]) -> Bool {
  @lineup.only_adds_to(earlier.lineup)
    and @keeps_rounds_down_to(weakest_ground, earlier)
    and (every other: Request {
      if @lineup.holders.has(other) { earlier.lineup.holders.has(other) or line.has(other) }
    })
    and every request: Request {
      is_granted(@attempts, request)
        == (is_granted(earlier.attempts, request)
          or (@lineup.holders.has(request) and not earlier.lineup.holders.has(request)))
    }
}

// Whether the requests that have slots are just those that the record says were granted.
spec fn Draft.is_recorded(self) -> Bool {
  every request: Request {
    @lineup.holders.has(request) == is_granted(@attempts, request)
  }
}

spec fn Draft.is_founded(self, input: Input, owed: [Promise]) -> Bool {
  every request: Request {
    if @lineup.holders.has(request) { is_founded(input, owed, request) }
  }
}

spec fn Draft.has_no_trials(self) -> Bool {
  @lineup.has_none_weaker(:pressing_promise) and trials_in(@attempts).size == 0
}

spec fn Draft.has_only_first_trials(self) -> Bool {
  every other: Request {
    if @lineup.holders.has(other) and other.ground == :trial {
      is_first_trial(trials_in(@attempts), other)
    }
  }
}

proof fn first_trials_stay_first(earlier: Draft, later: Draft, newcomers: [Request]) {
  require earlier.puts_first_trials_first(newcomers), later.keeps_rounds_down_to(:trial, earlier)
  require every request in newcomers { request.ground == :trial }

  claim later.puts_first_trials_first(newcomers)

  prove every author: Text {
    if earlier.lineup.has_trial(author) { later.lineup.has_trial(author) }
  }

  spec first = trials_in(earlier.attempts)
  spec all = trials_in(later.attempts)
  prove all == first + all[first.size..]
}
