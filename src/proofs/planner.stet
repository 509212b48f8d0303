part of planner

// Two promotions that fit one slot ask for one level, so the line's order is one of strength.
proof fn weaker_climbers_never_win(input: Input, lineup: Lineup, line: [Request]) {
  require lineup.serves_in_order(line), ladder.is_strongest_first(input, line)
  require every request in line { ladder.is_due_a_promotion(input, request) }

  claim every loser in line {
    every winner: Request {
      if winner.ground == :promotion and lineup.prefers(winner, loser) {
        ladder.is_no_weaker(input, winner, loser)
      }
    }
  }

  prove every loser in line {
    every winner in line {
      if lineup.prefers(winner, loser) { winner.target == loser.target }
    }
  }
}
