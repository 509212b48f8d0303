part of outlook

spec fn Pending.is_sound(self, input: Input) -> Bool {
  @request.ground == :pressing_promise
    and input.books.has(@request.book)
    and asks_for(@request, @promise)
    and @earliest >= @promise.first_week
}

spec fn are_sound(pending: [Pending], input: Input, owed: [Promise]) -> Bool {
  pending.all_distinct(each_one => each_one.promise.id)
    and every each_one in pending { each_one.is_sound(input) and owed.has(each_one.promise) }
}

spec fn have_later_weeks(pending: [Pending], input: Input) -> Bool {
  every each_one in pending { not has_no_later_week(input, each_one.promise) }
}

// Whether it has no offer of a slot this week unless it could run now, and its book isn't held.
spec fn Pending.may_have_its_offer(self, input: Input) -> Bool {
  @offer == :no_slot or (@earliest <= input.week and not is_held(input, @promise.book, input.week))
}

spec fn are_positions(positions: [Int], size: Int) -> Bool {
  positions.all_distinct(at => at) and every at in positions { 0 <= at < size }
}

spec fn promises_at(pending: [Pending], line: [Int]) -> [Promise] {
  require every at in line { 0 <= at < pending.size }

  line.map(at => pending[at].promise)
}

// Whether each week that it could run in, after this one, is blocked or crowded.
spec fn is_shut_out_after(
  start: Int,
  input: Input,
  slots: [Slot],
  owed: [Promise],
  pending: Pending,
) -> Bool {
  every week: Week {
    if start < week and pending.earliest <= week <= pending.promise.last_week {
      is_blocked(input, slots, pending.promise, week)
        or is_crowded(input, slots, owed, pending.request, week)
    }
  }
}

// Whether it could ask for a slot in this week, if there is one, and has no hope of any later.
spec fn is_last_chance(
  chance: Week?,
  input: Input,
  slots: [Slot],
  owed: [Promise],
  own: Pending,
) -> Bool {
  week = chance else return is_shut_out_after(input.week, input, slots, owed, own)
  own.promise.first_week <= week <= own.promise.last_week
    and not is_held(input, own.promise.book, week)
    and is_shut_out_after(week, input, slots, owed, own)
}

spec fn level_slots(holders: [Request?], level: Text) -> Int {
  holders.count(holder => holder is some(r) and r.target is :level(name) and name == level)
}

// Whether a lineup has no more of any book, author or level than these promises asked for.
spec fn is_drawn_from(lineup: Lineup, input: Input, asked: [Promise]) -> Bool {
  (every holder in lineup.holders { holder?.target != :trial_slot }) and every name: Text {
    lineup.book_slots(name, :pressing_promise) <= asked.count(p => p.book == name)
      and lineup.author_slots(name, :pressing_promise) <= asked.count(p => is_by(input, p, name))
      and level_slots(lineup.holders, name) <= asked.count(p => p.level == name)
  }
}

// A request is only refused if those before it have used up its book, its cap or its slots.
proof fn one_turn(
  input: Input,
  slots: [Slot],
  before: Lineup,
  after: Lineup,
  rivals: [Promise],
  turn: Int,
  own: Pending,
  is_admitted: Bool,
) {
  require 0 <= turn < rivals.size, rivals[turn] == own.promise, own.is_sound(input)
  require is_drawn_from(before, input, rivals[..turn]), after.respects(own.request)
  require after.slots == slots, after.cap == input.weekly_cap
  require if is_admitted {
    is_permutation(after.holders + [none], before.holders + [own.request])
  } else {
    is_permutation(after.holders, before.holders)
  }

  claim is_drawn_from(after, input, rivals[..turn + 1])
  claim is_admitted or are_too_many(input, slots, rivals, own.request)

  prove is_by(input, own.promise, own.request.book.author)
  prove rivals[..turn + 1] == rivals[..turn] + [own.promise]

  if is_admitted {
    prove every name: Text {
      level_slots(after.holders, name)
        == level_slots(before.holders, name) + level_slots([own.request], name)
    } by {
      prove level_slots(after.holders + [none], name)
        == level_slots(before.holders + [own.request], name)
    }
  } else {
    spec request = own.request
    spec level = own.promise.level
    prove is_drawn_from(after, input, rivals[..turn])
    prove rivals.count(p => p.book == request.book.id)
      > after.book_slots(request.book.id, :pressing_promise)
    prove rivals.count(p => is_by(input, p, request.book.author))
      > after.author_slots(request.book.author, :pressing_promise)
    prove rivals.count(p => request.target == :level(p.level))
      == rivals.count(p => p.level == level)
    prove rivals.count(p => p.level == level) > level_slots(after.holders, level)
    if every at, slot in after.slots {
      if request.fits(slot) { after.holders[at] is not none }
    } {
      all_taken(after.slots, after.holders, request, level)
    }
  }
}

proof fn all_taken(slots: [Slot], holders: [Request?], request: Request, level: Text) {
  require slots.size == holders.size
  require every at, slot in slots {
    if request.fits(slot) { holders[at] is some(r) and r.target == :level(level) }
  }

  claim slots.count(slot => request.fits(slot)) <= level_slots(holders, level)

  if slots.size > 0 {
    all_taken(slots[..slots.size - 1], holders[..slots.size - 1], request, level)
  }
}

proof fn fitting_no_slot(input: Input, slots: [Slot], owed: [Promise], own: Pending) {
  require own.is_sound(input), owed.has(own.promise)
  require every slot in slots { not own.request.fits(slot) }

  claim is_shut_out_after(input.week, input, slots, owed, own)

  prove every week: Week {
    if own.promise.first_week <= week <= own.promise.last_week
        and not is_held(input, own.promise.book, week) {
      is_crowded(input, slots, owed, own.request, week)
    }
  } by {
    prove open_in(input, slots, week).count(slot => own.request.fits(slot)) == 0
    if own.promise.first_week <= week <= own.promise.last_week
        and not is_held(input, own.promise.book, week) {
      prove rivals_in(input, owed, week).has(own.promise)
    }
  }
}

// Those in one week's line are different promises, and each is owed, open and not held in that
// week.
proof fn crowded_week(
  input: Input,
  slots: [Slot],
  owed: [Promise],
  pending: [Pending],
  line: [Int],
  request: Request,
  week: Int,
) {
  spec open = rivals_in(input, owed, week)

  require are_sound(pending, input, owed), are_positions(line, pending.size)
  require every at in line {
    pending[at].promise.first_week <= week <= pending[at].promise.last_week
      and not is_held(input, pending[at].promise.book, week)
  }

  require are_too_many(input, open_in(input, slots, week), promises_at(pending, line), request)

  claim is_crowded(input, slots, owed, request, week)

  spec rivals = promises_at(pending, line)
  subset_count(rivals, open, p => p.book == request.book.id)
  subset_count(rivals, open, p => is_by(input, p, request.book.author))
  subset_count(rivals, open, p => request.target == :level(p.level))
}

proof fn subset_count(few: [Promise], all: [Promise], test: fn(Promise) -> Bool) {
  require few.all_distinct(promise => promise.id), every promise in few { all.has(promise) }

  claim few.count(test) <= all.count(test)

  if few.last() is some(last) and all.find(last) is some(at) {
    subset_count(few[..few.size - 1], all.without(at), test)
  }
}
