// The owner's examples of books that keep or change their level within a week, each with all that
// the command prints for it.
import server/scenarios
import ./input { Feature, Input, Promise, Slot }
import ./runs { expect_printed }
import ./samples { debut, empty_site, feature, novel, slot }

test "a spare slot doesn't push a trial down the ladder" with scenarios {
  input = Input {
    ..empty_site(),
    levels: ["new", "front"],
    slots: [Slot { ..debut("t1"), level: "front" }, debut("t2")],
    books: [novel("ash"), novel("elm")],
    promises: [Promise { id: "p1", book: "ash", level: "front", first_week: 20, last_week: 24 }],
    features: [Feature { book: "elm", level: "front", week: 15 }],
  }

  expect_printed(input, "", 0, """
    Week 20

    SLOT  LEVEL  BOOK  AUTHOR  WHY
    t1    front  ash   ann     trial
    t2    new    elm   ed      rotation

    For ann, week 20
      ash: featured in t1
        It has a newcomer's trial, at level front.
        Promise p1, of level front, is kept this week.

    For ed, week 20
      elm: featured in t2
        Its turn came for a spare slot at level new.
        Its feature in week 15 isn't compared, since its readers haven't been counted.
        It didn't get a spare slot at level front: every slot that suits it was taken before its turn, at number 1 in line.

    """)
}

// birch did better than ash at the front, and then again at the lowest level.
fn two_veterans() -> Input {
  Input {
    ..empty_site(),
    slots: [slot("banner", "front"), slot("row", "shelf")],
    books: [novel("ash"), novel("birch")],
    features: [
      feature("ash", "front", 15, 1),
      feature("birch", "front", 16, 500),
      feature("ash", "new", 17, 100),
      feature("birch", "new", 18, 500),
    ],
  }
}

test "a promoted book keeps its turn for a higher spare slot" with scenarios {
  expect_printed(two_veterans(), "", 0, """
    Week 20

    SLOT    LEVEL  BOOK   AUTHOR  WHY
    banner  front  birch  bo      rotation
    row     shelf  ash    ann     rotation

    For ann, week 20
      ash: featured in row
        Its turn came for a spare slot at level shelf.
        At level new in week 17, it kept 100 of 1,000 readers (10.0%), beating 0 of 1 other book there. That isn't a strong result.
        At level front in week 15, it kept 1 of 1,000 readers (0.1%), beating 0 of 1 other book there. That isn't a strong result.
        It didn't get a spare slot at level front: every slot that suits it was taken before its turn, at number 2 in line, where weak results go last.

    For bo, week 20
      birch: featured in banner
        Its turn came for a spare slot at level front.
        At level new in week 18, it kept 500 of 1,000 readers (50.0%), beating 1 of 1 other book there. That earns it a place in line for level shelf.
        At level front in week 16, it kept 500 of 1,000 readers (50.0%), beating 1 of 1 other book there. That's a strong result, and there's no higher level.

    """)
}

test "the slot that a promoted book leaves goes to the next promotion" with scenarios {
  input = Input {
    ..empty_site(),
    slots: [slot("banner", "front"), slot("row1", "shelf"), slot("row2", "shelf")],
    books: [novel("ash"), novel("birch"), novel("cedar"), novel("elm"), novel("fir")],
    features: [
      Feature { book: "ash", level: "front", week: 10 },
      Feature { book: "birch", level: "front", week: 11 },
      feature("birch", "new", 15, 400),
      feature("ash", "new", 16, 500),
      feature("cedar", "new", 17, 300),
      feature("elm", "new", 18, 200),
      feature("fir", "new", 19, 100),
    ],
  }

  expect_printed(input, "", 0, """
    Week 20

    SLOT    LEVEL  BOOK   AUTHOR  WHY
    banner  front  birch  bo      rotation
    row1    shelf  ash    ann     promotion
    row2    shelf  cedar  cy      promotion

    For ann, week 20
      ash: featured in row1
        It earned level shelf by the readers that it kept one level down.
        At level new in week 16, it kept 500 of 1,000 readers (50.0%), beating 4 of 4 other books there. That earns it a place in line for level shelf.

    For bo, week 20
      birch: featured in banner
        Its turn came for a spare slot at level front.
        At level new in week 15, it kept 400 of 1,000 readers (40.0%), beating 3 of 4 other books there. That earns it a place in line for level shelf.

    For cy, week 20
      cedar: featured in row2
        It earned level shelf by the readers that it kept one level down.
        At level new in week 17, it kept 300 of 1,000 readers (30.0%), beating 2 of 4 other books there. That earns it a place in line for level shelf.

    For ed, week 20
      elm: not featured
        At level new in week 18, it kept 200 of 1,000 readers (20.0%), beating 1 of 4 other books there. That isn't a strong result.
        It didn't get a spare slot at level new: there's no such slot for its genres this week.

    For flo, week 20
      fir: not featured
        At level new in week 19, it kept 100 of 1,000 readers (10.0%), beating 0 of 4 other books there. That isn't a strong result.
        It didn't get a spare slot at level new: there's no such slot for its genres this week.

    """)
}

test "a book whose promotion keeps a promise doesn't move up" with scenarios {
  input = Input {
    ..two_veterans(),
    promises: [Promise { id: "p1", book: "birch", level: "shelf", first_week: 20, last_week: 24 }],
  }

  expect_printed(input, "", 0, """
    Week 20

    SLOT    LEVEL  BOOK   AUTHOR  WHY
    banner  front  ash    ann     rotation
    row     shelf  birch  bo      promotion

    For ann, week 20
      ash: featured in banner
        Its turn came for a spare slot at level front.
        At level new in week 17, it kept 100 of 1,000 readers (10.0%), beating 0 of 1 other book there. That isn't a strong result.
        At level front in week 15, it kept 1 of 1,000 readers (0.1%), beating 0 of 1 other book there. That isn't a strong result.

    For bo, week 20
      birch: featured in row
        It earned level shelf by the readers that it kept one level down.
        At level new in week 18, it kept 500 of 1,000 readers (50.0%), beating 1 of 1 other book there. That earns it a place in line for level shelf.
        At level front in week 16, it kept 500 of 1,000 readers (50.0%), beating 1 of 1 other book there. That's a strong result, and there's no higher level.
        Promise p1, of level shelf, is kept this week.

    """)
}

test "the slot that a promoted book leaves goes to an open promise before the rotation"
    with scenarios {
  input = Input {
    ..empty_site(),
    slots: [slot("banner", "front"), slot("row", "shelf")],
    books: [novel("ash"), novel("birch"), novel("cedar")],
    promises: [Promise { id: "p1", book: "cedar", level: "shelf", first_week: 20, last_week: 30 }],
    features: [
      Feature { book: "ash", level: "front", week: 10 },
      Feature { book: "birch", level: "shelf", week: 11 },
      feature("ash", "new", 17, 400),
      feature("birch", "new", 18, 100),
    ],
  }

  expect_printed(input, "", 0, """
    Week 20

    SLOT    LEVEL  BOOK   AUTHOR  WHY
    banner  front  ash    ann     rotation
    row     shelf  cedar  cy      open promise

    For ann, week 20
      ash: featured in banner
        Its turn came for a spare slot at level front.
        At level new in week 17, it kept 400 of 1,000 readers (40.0%), beating 1 of 1 other book there. That earns it a place in line for level shelf.

    For bo, week 20
      birch: not featured
        At level new in week 18, it kept 100 of 1,000 readers (10.0%), beating 0 of 1 other book there. That isn't a strong result.
        It didn't get a spare slot at level shelf: every slot that suits it was taken before its turn, at number 1 in line.
        It didn't get a spare slot at level new: there's no such slot for its genres this week.

    For cy, week 20
      cedar: featured in row
        It's at level shelf because there was room to keep a promise early.
        It didn't get a trial: there's no such slot for its genres this week.
        Promise p1, of level shelf, is kept this week.

    """)
}

test "a book that's promoted into a slot that was left isn't told of a turn that it lost before"
    with scenarios {
  input = Input {
    ..empty_site(),
    genres: ["fantasy", "romance"],
    slots: [
      slot("banner", "front", ["fantasy"]),
      slot("spot", "front", ["romance"]),
      slot("row", "shelf"),
    ],
    books: [novel("ash", genres: ["romance"])]
      + ["birch", "cedar", "dill"].map(id => novel(id, genres: ["fantasy"])),
    features: [
      Feature { book: "ash", level: "front", week: 9 },
      Feature { book: "birch", level: "front", week: 10 },
      Feature { book: "cedar", level: "front", week: 11 },
      Feature { book: "dill", level: "front", week: 12 },
      feature("cedar", "new", 15, 100),
      feature("birch", "new", 16, 300),
      feature("ash", "new", 17, 400),
      feature("dill", "new", 18, 100),
    ],
  }

  expect_printed(input, "", 0, """
    Week 20

    SLOT    LEVEL  BOOK   AUTHOR  WHY
    banner  front  cedar  cy      rotation
    spot    front  ash    ann     rotation
    row     shelf  birch  bo      promotion

    For ann, week 20
      ash: featured in spot
        Its turn came for a spare slot at level front.
        At level new in week 17, it kept 400 of 1,000 readers (40.0%), beating 3 of 3 other books there. That earns it a place in line for level shelf.

    For bo, week 20
      birch: featured in row
        It earned level shelf by the readers that it kept one level down.
        At level new in week 16, it kept 300 of 1,000 readers (30.0%), beating 2 of 3 other books there. That earns it a place in line for level shelf.

    For cy, week 20
      cedar: featured in banner
        Its turn came for a spare slot at level front.
        At level new in week 15, it kept 100 of 1,000 readers (10.0%), beating 0 and tying with 1 of 3 other books there. That isn't a strong result.

    For di, week 20
      dill: not featured
        At level new in week 18, it kept 100 of 1,000 readers (10.0%), beating 0 and tying with 1 of 3 other books there. That isn't a strong result.
        It didn't get a spare slot at level front: every slot that suits it was taken before its turn, at number 3 in line.
        It didn't get a spare slot at level shelf: every slot that suits it was taken before its turn, at number 1 in line.
        It didn't get a spare slot at level new: there's no such slot for its genres this week.

    """)
}
