// What the editors' calendar says of a slot or a book in a given week.
import ./input { Input, Slot, Week }
import ./site { Site }

pub spec fn is_closed(input: Input, slot: Text, week: Int) -> Bool {
  any closure in input.closures {
    closure.slot == slot and closure.first_week <= week <= closure.last_week
  }
}

pub spec fn open_in(input: Input, slots: [Slot], week: Int) -> [Slot] {
  slots.filter(slot => not is_closed(input, slot.id, week))
}

// Those of these slots that aren't closed in this week.
pub fn open_slots(site: Site, slots: [Slot], week: Week) -> List<Slot> {
  claim result == open_in(site.input, slots, week)

  slots.filter(slot => site.closures.around(slot.id, week) is none)
}
