part of planner

// Two promotions that fit one slot ask for one level, so the line's order is one of strength.
proof fn weaker_climbers_never_win(input: Input, lineup: Lineup, line: [Request]) {
  require lineup.serves_in_order(line), ladder.is_strongest_first(input, line)
  require every request in line { ladder.is_due_a_promotion(input, request) }

  claim every loser in line {
    every winner: Request {
      if winner.ground == :promotion and lineup.prefers(winner, loser) {
        ladder.is_no_weaker(input, winner, loser)
      }
    }
  }

  prove every loser in line {
    every winner in line {
      if lineup.prefers(winner, loser) { winner.target == loser.target }
    }
  }
}

proof fn weak_books_never_win(input: Input, earlier: Lineup, lineup: Lineup, line: [Request]) {
  require earlier.has_none_weaker(:open_promise), ladder.is_weak_last(input, line)
  require every turn in 0..line.size { lineup.has_served(earlier, line, turn) }
  require every request in line { ladder.is_due_a_spare_slot(input, request) }

  claim every loser in line {
    lineup.yields_only_to(loser, winner => ladder.may_go_before(input, winner, loser))
  }
}

proof fn stays_served(
  start: Lineup,
  before: Lineup,
  after: Lineup,
  added: Request,
  line: [Request],
  turn: Int,
) {
  require before.has_served(start, line, turn), after.adds_at_most(added, before)

  claim after.has_served(start, line, turn)
}

proof fn is_served(start: Lineup, lineup: Lineup, line: [Request], turn: Int) {
  require 0 <= turn < line.size, lineup.respects(line[turn])
  require every other: Request {
    if lineup.holders.has(other) { start.holders.has(other) or line[..turn + 1].has(other) }
  }

  claim lineup.has_served(start, line, turn)
}
