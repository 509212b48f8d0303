// The owner's examples of why a kept promise has to stay in the input, each with all that the
// command prints for it.
import server/scenarios
import ./input { Input, Promise }
import ./runs { expect_printed }
import ./samples { empty_site, feature, novel, pick, slot }

// Either promise could be kept by the feature in week 11.
fn overlapping_promises() -> Input {
  Input {
    ..empty_site(),
    slots: [slot("banner", "front")],
    books: [novel("ash"), novel("birch")],
    promises: [
      Promise { id: "p1", book: "ash", level: "front", first_week: 10, last_week: 12 },
      Promise { id: "p2", book: "ash", level: "front", first_week: 10, last_week: 20 },
    ],
    features: [feature("ash", "front", 11, 300)],
    picks: [pick("birch", "front")],
  }
}

test "a feature keeps the promise that ends first, and the other is still owed" with scenarios {
  expect_printed(overlapping_promises(), "", 0, """
    Week 20

    SLOT    LEVEL  BOOK  AUTHOR  WHY
    banner  front  ash   ann     due promise

    UNMET: pick of front for birch

    For ann, week 20
      ash: featured in banner
        It's at level front because a promise was on its last week.
        At level front in week 11, it kept 300 of 1,000 readers (30.0%). No other book there has a result to compare with.
        Promise p2, of level front, is kept this week.

    For bo, week 20
      birch: not featured
        It didn't get the editors' pick at level front: every slot that suits it was taken.
        It didn't get a spare slot at level new: there's no such slot for its genres this week.

    """)
}

test "once the kept promise is removed, its feature keeps the other one" with scenarios {
  var input = overlapping_promises()
  input.promises.retain(promise => promise.id != "p1")

  expect_printed(input, "", 0, """
    Week 20

    SLOT    LEVEL  BOOK   AUTHOR  WHY
    banner  front  birch  bo      pick

    For ann, week 20
      ash: not featured
        At level front in week 11, it kept 300 of 1,000 readers (30.0%). No other book there has a result to compare with.
        It didn't get a spare slot at level front: every slot that suits it was taken before its turn, at number 1 in line.
        It didn't get a spare slot at level shelf: there's no such slot for its genres this week.
        It didn't get a spare slot at level new: there's no such slot for its genres this week.

    For bo, week 20
      birch: featured in banner
        The editors picked it for level front.

    """)
}
