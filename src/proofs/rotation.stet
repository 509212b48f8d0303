part of planner

// What the rotation claims in place of `only_adds_to`. This draft has added nobody from outside the
// line, and has undone nothing of the rounds down to the picks, or of the rotation itself. Unless a
// book has moved up, it has kept every priority.
spec fn Draft.only_adds_or_moves_up(self, earlier: Draft, line: [Request]) -> Bool {
  @lineup.slots == earlier.lineup.slots
    and @lineup.cap == earlier.lineup.cap
    and @keeps_rounds_down_to(:pick, earlier)
    and @lineup.keeps_trials_of(earlier.lineup)
    and (every other: Request {
      if @lineup.holders.has(other) { earlier.lineup.holders.has(other) or line.has(other) }
    })
    and (every other: Request {
      if other.ground == :rotation and earlier.lineup.holders.has(other) {
        @lineup.holders.has(other)
      }
    })
    and (every other: Request {
      if is_granted(earlier.attempts, other) { is_granted(@attempts, other) }
    })
    and (@lineup.keeps_priorities_of(earlier.lineup) or has_moved_up(@lineup, @attempts))
}

// Whether these are all requests that a slot may be offered to when a book leaves it.
spec fn is_waitlist(line: [Request]) -> Bool {
  every request in line {
    request.ground is :promotion | :open_promise and request.target is :level(_)
  }
}

spec fn is_served_first(waitlist: [Request], lineup: Lineup) -> Bool {
  every request in waitlist { lineup.puts_before_rotation(request) }
}

// Whether the turns that had been had, at this request's level or above, still have.
spec fn Draft.keeps_turns_from(
  self,
  request: Request,
  input: Input,
  owed: [Promise],
  earlier: Draft,
) -> Bool {
  every turn: Request {
    if ladder.is_due_a_spare_slot(input, turn)
        and ladder.may_go_before(input, turn, request)
        and has_had_its_turn(input, owed, earlier.lineup, earlier.attempts, turn) {
      has_had_its_turn(input, owed, @lineup, @attempts, turn)
    }
  }
}

proof fn adding_keeps_turns(
  input: Input,
  owed: [Promise],
  earlier: Draft,
  later: Draft,
  request: Request,
  waitlist: [Request],
) {
  require later.only_adds_to(earlier, [request] + waitlist)
  require honors(input, owed, earlier.lineup, earlier.attempts)

  claim honors(input, owed, later.lineup, later.attempts)
  claim later.keeps_turns_from(request, input, owed, earlier)
  claim every other in waitlist {
    if earlier.lineup.puts_before_rotation(other) { later.lineup.puts_before_rotation(other) }
  }
}

proof fn moving_keeps_turns(
  input: Input,
  owed: [Promise],
  earlier: Draft,
  later: Draft,
  promotion: Request,
  request: Request,
) {
  require input.books.all_distinct(book => book.id), input.books.has(request.book)
  require honors(input, owed, earlier.lineup, earlier.attempts)
  require earlier.lineup.holders.has(promotion), may_leave_for(input, owed, promotion, request)
  require later.lineup.only_moves_up(earlier.lineup, promotion, request)
  require later.attempts == earlier.attempts + [Attempt { request, refusal: none }]

  claim honors(input, owed, later.lineup, later.attempts)
  claim later.keeps_turns_from(request, input, owed, earlier)
}

proof fn respected_waitlist_is_served(waitlist: [Request], lineup: Lineup) {
  require is_waitlist(waitlist), every request in waitlist { lineup.respects(request) }

  claim is_served_first(waitlist, lineup)
}

proof fn a_turn_is_respected(input: Input, owed: [Promise], draft: Draft, turn: Request) {
  require turn.ground == :rotation,
    has_had_its_turn(input, owed, draft.lineup, draft.attempts, turn)

  claim draft.lineup.respects(turn)
}

// The rotation hasn't reached the level that was left, so it has no slot there.
proof fn left_slot_is_not_spare(
  input: Input,
  start: Lineup,
  moved: Lineup,
  offered: Lineup,
  promotion: Request,
  request: Request,
  waiting: Request,
) {
  require start.holders.has(promotion),
    promotion.book == request.book,
    ladder.is_below(input, promotion, request)
  require moved.only_moves_up(start, promotion, request), offered.only_adds_to(moved)
  require waiting.target is :level(_), start.puts_before_rotation(waiting)
  require if waiting.target == promotion.target { offered.has_no_room_for(waiting) }
  require every other: Request {
    if offered.holders.has(other) { ladder.may_go_before(input, other, request) }
  }

  claim offered.puts_before_rotation(waiting)
}
