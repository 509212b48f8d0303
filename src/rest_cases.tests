// The owner's examples from the ticket on rests, each with all that the command prints for it.
import server/scenarios
import ./calendar_cases { expect_printed }
import ./fair_turns { empty_site }
import ./input { Book, Input, Name, Promise, Week }
import ./samples { closure, slot }

// A book whose author has the same name.
fn tree(id: Name, chapter_week: Week = 19) -> Book {
  Book { id, author: id, chapter_weeks: [chapter_week] }
}

test "a promise that loses to one that's due early is told so truly" with scenarios {
  input = Input {
    ..empty_site(),
    slots: [slot("banner", "front")],
    books: [tree("ash"), tree("elm")],
    promises: [
      Promise { id: "p1", book: "ash", level: "front", first_week: 18, last_week: 24 },
      Promise { id: "p2", book: "elm", level: "front", first_week: 19, last_week: 20 },
    ],
    closures: [closure("banner", 21, 30)],
  }

  expect_printed(input, "", 1, """
    Week 20

    SLOT    LEVEL  BOOK  AUTHOR  WHY
    banner  front  ash   ash     due promise

    MISSED: promise p2, of front for elm by week 20

    For ash, week 20
      ash: featured in banner
        It's at level front because a promise was on its last eligible week.
        Promise p1, of level front, is kept this week.

    For elm, week 20
      elm: not featured
        It didn't get its promised slot at level front: other promises on their last eligible week took every slot that suits it.
        It didn't get a trial: there's no such slot for its genres this week.
        It didn't get a spare slot at level new: there's no such slot for its genres this week.
        Promise p2, of level front, ends this week, and couldn't be kept. Please contact the editors.

    """)
}
