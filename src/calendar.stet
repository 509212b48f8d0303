// What the editors' calendar says of a slot, a book or a promise in a given week.
import ./input { Input, Promise, Slot, Week }
import ./site { Site }
import ./timetable { Span }

pub spec fn is_closed(input: Input, slot: Text, week: Int) -> Bool {
  any closure in input.closures {
    closure.slot == slot and closure.first_week <= week <= closure.last_week
  }
}

pub spec fn is_held(input: Input, book: Text, week: Int) -> Bool {
  any hold in input.holds {
    hold.book == book and hold.first_week <= week <= hold.last_week
  }
}

pub spec fn is_picked(input: Input, book: Text) -> Bool {
  any pick in input.picks { pick.book == book and pick.week == input.week }
}

pub spec fn open_in(input: Input, slots: [Slot], week: Int) -> [Slot] {
  slots.filter(slot => not is_closed(input, slot.id, week))
}

spec fn suits(input: Input, slot: Slot, promise: Promise) -> Bool {
  slot.level == promise.level and any book in input.books {
    book.id == promise.book
      and (slot.genres.size == 0 or any genre in slot.genres { book.genres.has(genre) })
  }
}

// Whether the promise's book is held, or some of these slots suit it and all of those are closed.
pub spec fn is_blocked(input: Input, slots: [Slot], promise: Promise, week: Int) -> Bool {
  is_held(input, promise.book, week)
    or ((any slot in slots { suits(input, slot, promise) }) and every slot in slots {
      if suits(input, slot, promise) { is_closed(input, slot.id, week) }
    })
}

// Whether all of the promise's weeks after this one are blocked. That's so if it has none.
pub spec fn has_no_later_week(input: Input, promise: Promise) -> Bool {
  every week: Week {
    if input.week < week and promise.first_week <= week <= promise.last_week {
      is_blocked(input, input.slots, promise, week)
    }
  }
}

// Those of these slots that aren't closed in this week.
pub fn open_slots(site: Site, slots: [Slot], week: Week) -> List<Slot> {
  claim result == open_in(site.input, slots, week)

  slots.filter(slot => site.closures.around(slot.id, week) is none)
}

pub fn is_held_now(site: Site, book: Str) -> Bool {
  claim result == is_held(site.input, book, site.input.week)

  site.holds.around(book, site.input.week) is not none
}

pub fn can_wait(site: Site, promise: Promise) -> Bool {
  claim result == not has_no_later_week(site.input, promise)

  last_chance(site, site.input.slots, promise, promise.last_week) is not none
}

// The promise's latest week, after this one and no later than `limit`, that isn't blocked.
pub fn last_chance(site: Site, slots: [Slot], promise: Promise, limit: Week) -> Week? {
  claim if result is some(week) {
    site.input.week < week
      and promise.first_week <= week <= limit
      and not is_blocked(site.input, slots, promise, week)
  }

  claim every week: Week {
    if (result else site.input.week) < week and promise.first_week <= week <= limit {
      is_blocked(site.input, slots, promise, week)
    }
  }

  var week: Int = limit
  while week > site.input.week and week >= promise.first_week {
    blocked = blocked_around(site, slots, promise, week) else return week
    week = blocked.first - 1
  }

  none
}

// The promise's first week, after this one and no earlier than `start`, that isn't blocked.
pub fn next_chance(site: Site, slots: [Slot], promise: Promise, start: Week) -> Week? {
  var passed: Int = max(site.input.week, max(promise.first_week, start) - 1)
  while passed < promise.last_week {
    blocked = blocked_around(site, slots, promise, passed + 1) else return passed + 1
    passed = blocked.last
  }

  none
}

// If this week is blocked, a run of blocked weeks that includes it, for a search to step over.
fn blocked_around(site: Site, slots: [Slot], promise: Promise, week: Week) -> Span? {
  claim (result is not none) == is_blocked(site.input, slots, promise, week)
  claim if result is some(span) {
    span.first <= week <= span.last and every other: Int {
      if span.first <= other <= span.last { is_blocked(site.input, slots, promise, other) }
    }
  }

  if site.holds.around(promise.book, week) is some(held) { return held }

  book = site.book(promise.book)
  var all_closed: Span? = none
  prove every slot in slots {
    suits(site.input, slot, promise) == (slot.level == promise.level and slot.takes(book))
  }

  for done, slot in slots {
    invariant (all_closed is not none) == any s in slots[..done] { suits(site.input, s, promise) }
    invariant if all_closed is some(span) {
      span.first <= week <= span.last and every s in slots[..done] {
        every other: Int {
          if suits(site.input, s, promise) and span.first <= other <= span.last {
            is_closed(site.input, s.id, other)
          }
        }
      }
    }

    if slot.level != promise.level or not slot.takes(book) { continue }
    closed = try site.closures.around(slot.id, week)
    all_closed = closed.overlap(all_closed else closed)
  }

  all_closed
}
