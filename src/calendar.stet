// What the editors' calendar says of a slot or a book in a given week.
import ./input { Input, Slot, Week }
import ./site { Site }

pub spec fn is_closed(input: Input, slot: Text, week: Int) -> Bool {
  any closure in input.closures {
    closure.slot == slot and closure.first_week <= week <= closure.last_week
  }
}

pub spec fn is_held(input: Input, book: Text, week: Int) -> Bool {
  any hold in input.holds {
    hold.book == book and hold.first_week <= week <= hold.last_week
  }
}

pub spec fn open_in(input: Input, slots: [Slot], week: Int) -> [Slot] {
  slots.filter(slot => not is_closed(input, slot.id, week))
}

// Those of these slots that aren't closed in this week.
pub fn open_slots(site: Site, slots: [Slot], week: Week) -> List<Slot> {
  claim result == open_in(site.input, slots, week)

  slots.filter(slot => site.closures.around(slot.id, week) is none)
}

pub fn is_held_now(site: Site, book: Str) -> Bool {
  claim result == is_held(site.input, book, site.input.week)

  site.holds.around(book, site.input.week) is not none
}
