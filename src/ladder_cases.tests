// The owner's examples of books that keep or change their level within a week, each with all that
// the command prints for it.
import server/scenarios
import ./calendar_cases { expect_printed }
import ./fair_turns { debut, empty_site, novel }
import ./input { Feature, Input, Promise, Slot }

test "a spare slot doesn't push a trial down the ladder" with scenarios {
  input = Input {
    ..empty_site(),
    levels: ["new", "front"],
    slots: [Slot { ..debut("t1"), level: "front" }, debut("t2")],
    books: [novel("ash"), novel("elm")],
    promises: [Promise { id: "p1", book: "ash", level: "front", first_week: 20, last_week: 24 }],
    features: [Feature { book: "elm", level: "front", week: 15 }],
  }

  expect_printed(input, "", 0, """
    Week 20

    SLOT  LEVEL  BOOK  AUTHOR  WHY
    t1    front  ash   ann     trial
    t2    new    elm   ed      rotation

    For ann, week 20
      ash: featured in t1
        It has a newcomer's trial, at level front.
        Promise p1, of level front, is kept this week.

    For ed, week 20
      elm: featured in t2
        Its turn came for a spare slot at level new.
        Its feature in week 15 isn't compared, since its readers haven't been counted.
        It didn't get a spare slot at level front: every slot that suits it was taken before its turn, at number 1 in line.

    """)
}
