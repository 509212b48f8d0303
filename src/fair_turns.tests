// The owner's examples of fair turns, each with all that the command prints for it.
import server/scenarios
import ./input { Feature, Input, Policy, Promise }
import ./runs { expect_printed }
import ./samples { debut, empty_site, feature, novel, slot }

test "three books that tie for best are all in line for promotion" with scenarios {
  input = Input {
    ..empty_site(),
    slots: [slot("pick", "shelf")],
    books: [novel("ash"), novel("birch"), novel("cedar"), novel("dune")],
    features: [
      feature("ash", "new", 17, 300),
      feature("birch", "new", 15, 30, 100),
      feature("cedar", "new", 16, 60, 200),
      feature("dune", "new", 14, 10),
    ],
  }

  expect_printed(input, "", 0, """
    Week 20

    SLOT  LEVEL  BOOK   AUTHOR  WHY
    pick  shelf  birch  bo      promotion

    For ann, week 20
      ash: not featured
        At level new in week 17, it kept 300 of 1,000 readers (30.0%), beating 1 and tying with 2 of 3 other books there. That earns it a place in line for level shelf.
        It didn't get its promotion to level shelf: every slot that suits it was taken before its turn, at number 3 in line.
        It didn't get a spare slot at level new: there's no such slot for its genres this week.

    For bo, week 20
      birch: featured in pick
        It earned level shelf by the readers that it kept one level down.
        At level new in week 15, it kept 30 of 100 readers (30.0%), beating 1 and tying with 2 of 3 other books there. That earns it a place in line for level shelf.

    For cy, week 20
      cedar: not featured
        At level new in week 16, it kept 60 of 200 readers (30.0%), beating 1 and tying with 2 of 3 other books there. That earns it a place in line for level shelf.
        It didn't get its promotion to level shelf: every slot that suits it was taken before its turn, at number 2 in line.
        It didn't get a spare slot at level new: there's no such slot for its genres this week.

    For di, week 20
      dune: not featured
        At level new in week 14, it kept 10 of 1,000 readers (1.0%), beating 0 of 3 other books there. That isn't a strong result.
        It didn't get a spare slot at level new: there's no such slot for its genres this week.

    """)
}

test "ties count toward the whole percentage, but books that all tie aren't strong" with scenarios {
  input = Input {
    ..empty_site(),
    slots: [slot("banner", "front"), slot("pick", "shelf")],
    books: [novel("ash"), novel("birch"), novel("cedar"), novel("dune"), novel("elm")],
    features: [
      feature("ash", "shelf", 16, 300),
      feature("birch", "shelf", 17, 300),
      feature("cedar", "new", 14, 200),
      feature("dune", "new", 15, 200),
      feature("elm", "new", 13, 100),
    ],
    policy: Policy { strong_percent: 100 },
  }

  expect_printed(input, "", 0, """
    Week 20

    SLOT    LEVEL  BOOK     AUTHOR  WHY
    banner  front  (empty)
    pick    shelf  cedar    cy      promotion

    For ann, week 20
      ash: not featured
        At level shelf in week 16, it kept 300 of 1,000 readers (30.0%), beating 0 and tying with 1 of 1 other book there. That isn't a strong result.
        It didn't get a spare slot at level shelf: every slot that suits it was taken before its turn, at number 1 in line.
        It didn't get a spare slot at level new: there's no such slot for its genres this week.

    For bo, week 20
      birch: not featured
        At level shelf in week 17, it kept 300 of 1,000 readers (30.0%), beating 0 and tying with 1 of 1 other book there. That isn't a strong result.
        It didn't get a spare slot at level shelf: every slot that suits it was taken before its turn, at number 2 in line.
        It didn't get a spare slot at level new: there's no such slot for its genres this week.

    For cy, week 20
      cedar: featured in pick
        It earned level shelf by the readers that it kept one level down.
        At level new in week 14, it kept 200 of 1,000 readers (20.0%), beating 1 and tying with 1 of 2 other books there. That earns it a place in line for level shelf.

    For di, week 20
      dune: not featured
        At level new in week 15, it kept 200 of 1,000 readers (20.0%), beating 1 and tying with 1 of 2 other books there. That earns it a place in line for level shelf.
        It didn't get its promotion to level shelf: every slot that suits it was taken before its turn, at number 2 in line.
        It didn't get a spare slot at level new: there's no such slot for its genres this week.

    For ed, week 20
      elm: not featured
        At level new in week 13, it kept 100 of 1,000 readers (10.0%), beating 0 of 2 other books there. That isn't a strong result.
        It didn't get a spare slot at level new: there's no such slot for its genres this week.

    """)
}

test "a spare slot goes to a good book before a weak one that has waited longer" with scenarios {
  input = Input {
    ..empty_site(),
    slots: [slot("banner", "front"), slot("sidebar", "new")],
    books: [novel("ash"), novel("birch")],
    features: [feature("ash", "front", 17, 1), feature("birch", "front", 18, 500)],
  }

  expect_printed(input, "", 0, """
    Week 20

    SLOT     LEVEL  BOOK   AUTHOR  WHY
    banner   front  birch  bo      rotation
    sidebar  new    ash    ann     rotation

    For ann, week 20
      ash: featured in sidebar
        Its turn came for a spare slot at level new.
        At level front in week 17, it kept 1 of 1,000 readers (0.1%), beating 0 of 1 other book there. That isn't a strong result.
        It didn't get a spare slot at level front: every slot that suits it was taken before its turn, at number 2 in line, where weak results go last.
        It didn't get a spare slot at level shelf: there's no such slot for its genres this week.

    For bo, week 20
      birch: featured in banner
        Its turn came for a spare slot at level front.
        At level front in week 18, it kept 500 of 1,000 readers (50.0%), beating 1 of 1 other book there. That's a strong result, and there's no higher level.

    """)
}

test "a book with no compared result goes before the weak ones, which go by longest wait"
    with scenarios {
  input = Input {
    ..empty_site(),
    slots: [slot("banner", "front"), slot("carousel", "front")],
    books: [novel("ash"), novel("birch"), novel("cedar", [3]), novel("dune"), novel("elm", [3])],
    features: [
      feature("ash", "front", 14, 50),
      feature("birch", "front", 15, 100),
      feature("cedar", "front", 16, 400),
      feature("elm", "front", 17, 300),
      Feature { book: "dune", level: "front", week: 19 },
    ],
  }

  expect_printed(input, "", 0, """
    Week 20

    SLOT      LEVEL  BOOK  AUTHOR  WHY
    banner    front  dune  di      rotation
    carousel  front  ash   ann     rotation

    For ann, week 20
      ash: featured in carousel
        Its turn came for a spare slot at level front.
        At level front in week 14, it kept 50 of 1,000 readers (5.0%), beating 0 of 3 other books there. That isn't a strong result.

    For bo, week 20
      birch: not featured
        At level front in week 15, it kept 100 of 1,000 readers (10.0%), beating 1 of 3 other books there. That isn't a strong result.
        It didn't get a spare slot at level front: every slot that suits it was taken before its turn, at number 3 in line, where weak results go last.
        It didn't get a spare slot at level shelf: there's no such slot for its genres this week.
        It didn't get a spare slot at level new: there's no such slot for its genres this week.

    For cy, week 20
      cedar: not featured
        Its latest chapter, in week 3, is more than 4 weeks old, so only a promise can place it.
        At level front in week 16, it kept 400 of 1,000 readers (40.0%), beating 3 of 3 other books there. That's a strong result, and there's no higher level.

    For di, week 20
      dune: featured in banner
        Its turn came for a spare slot at level front.
        Its feature in week 19 isn't compared, since its readers haven't been counted.

    For ed, week 20
      elm: not featured
        Its latest chapter, in week 3, is more than 4 weeks old, so only a promise can place it.
        At level front in week 17, it kept 300 of 1,000 readers (30.0%), beating 2 of 3 other books there. That's a strong result, and there's no higher level.

    """)
}

test "a weak result doesn't count at another level, or at the lowest" with scenarios {
  input = Input {
    ..empty_site(),
    slots: [slot("pick", "shelf"), slot("sidebar", "new")],
    books: [novel("ash"), novel("birch"), novel("cedar"), novel("dune", [3])],
    features: [
      feature("cedar", "new", 12, 10),
      feature("dune", "new", 13, 400),
      feature("ash", "front", 15, 20),
      feature("birch", "front", 16, 300),
    ],
  }

  expect_printed(input, "", 0, """
    Week 20

    SLOT     LEVEL  BOOK   AUTHOR  WHY
    pick     shelf  ash    ann     rotation
    sidebar  new    cedar  cy      rotation

    For ann, week 20
      ash: featured in pick
        Its turn came for a spare slot at level shelf.
        At level front in week 15, it kept 20 of 1,000 readers (2.0%), beating 0 of 1 other book there. That isn't a strong result.
        It didn't get a spare slot at level front: there's no such slot for its genres this week.

    For bo, week 20
      birch: not featured
        At level front in week 16, it kept 300 of 1,000 readers (30.0%), beating 1 of 1 other book there. That's a strong result, and there's no higher level.
        It didn't get a spare slot at level front: there's no such slot for its genres this week.
        It didn't get a spare slot at level shelf: every slot that suits it was taken before its turn, at number 2 in line.
        It didn't get a spare slot at level new: every slot that suits it was taken before its turn, at number 2 in line.

    For cy, week 20
      cedar: featured in sidebar
        Its turn came for a spare slot at level new.
        At level new in week 12, it kept 10 of 1,000 readers (1.0%), beating 0 of 1 other book there. That isn't a strong result.

    For di, week 20
      dune: not featured
        Its latest chapter, in week 3, is more than 4 weeks old, so only a promise can place it.
        At level new in week 13, it kept 400 of 1,000 readers (40.0%), beating 1 of 1 other book there. That's a strong result, but it needs a new chapter to ask for level shelf.

    """)
}

test "a weak result doesn't cost a book its promise" with scenarios {
  input = Input {
    ..empty_site(),
    slots: [slot("banner", "front")],
    books: [novel("ash"), novel("birch")],
    promises: [
      Promise { id: "contract-1", book: "ash", level: "front", first_week: 19, last_week: 20 },
    ],
    features: [feature("ash", "front", 17, 1), feature("birch", "front", 18, 500)],
  }

  expect_printed(input, "", 0, """
    Week 20

    SLOT    LEVEL  BOOK  AUTHOR  WHY
    banner  front  ash   ann     due promise

    For ann, week 20
      ash: featured in banner
        It's at level front because a promise was on its last week.
        At level front in week 17, it kept 1 of 1,000 readers (0.1%), beating 0 of 1 other book there. That isn't a strong result.
        Promise contract-1, of level front, is kept this week.

    For bo, week 20
      birch: not featured
        At level front in week 18, it kept 500 of 1,000 readers (50.0%), beating 1 of 1 other book there. That's a strong result, and there's no higher level.
        It didn't get a spare slot at level front: every slot that suits it was taken before its turn, at number 1 in line.
        It didn't get a spare slot at level shelf: there's no such slot for its genres this week.
        It didn't get a spare slot at level new: there's no such slot for its genres this week.

    """)
}

test "two new authors have a trial each before either has two" with scenarios {
  input = Input {
    ..empty_site(),
    weekly_cap: 2,
    slots: [debut("debut-1"), debut("debut-2")],
    books: [novel("ash", [16]), novel("aspen", [17]), novel("birch", [18])],
  }

  expect_printed(input, "", 0, """
    Week 20

    SLOT     LEVEL  BOOK   AUTHOR  WHY
    debut-1  new    ash    ann     trial
    debut-2  new    birch  bo      trial

    For ann, week 20
      ash: featured in debut-1
        It has a newcomer's trial, at level new.
      aspen: not featured
        It didn't get a trial: every slot that suits it was taken before its turn, at number 3 in line.
        It didn't get a spare slot at level new: every slot that suits it was taken before its turn, at number 1 in line.

    For bo, week 20
      birch: featured in debut-2
        It has a newcomer's trial, at level new.

    """)
}

test "a refused turn isn't a trial, and numbers in line follow the turns" with scenarios {
  input = Input {
    ..empty_site(),
    weekly_cap: 3,
    slots: [
      debut("debut-1", ["fantasy"]),
      debut("debut-2", ["fantasy"]),
      debut("debut-3", ["fantasy"]),
      debut("debut-4", ["fantasy"]),
    ],
    books: [
      novel("alder", [10, 19], ["fantasy"]),
      novel("ash", [11, 19], ["fantasy"]),
      novel("aspen", [12, 19], ["fantasy"]),
      novel("bay", [13, 19], ["mystery"]),
      novel("beech", [14, 19], ["fantasy"]),
      novel("birch", [15, 19], ["fantasy"]),
      novel("cedar", [1], ["fantasy"]),
      novel("clove", [9, 19], ["fantasy"]),
    ],
    features: [Feature { book: "cedar", level: "new", week: 2 }],
  }

  expect_printed(input, "", 0, """
    Week 20

    SLOT     LEVEL  BOOK   AUTHOR  WHY
    debut-1  new    alder  ann     trial
    debut-2  new    beech  bo      trial
    debut-3  new    clove  cy      trial
    debut-4  new    ash    ann     trial

    For ann, week 20
      alder: featured in debut-1
        It has a newcomer's trial, at level new.
      ash: featured in debut-4
        It has a newcomer's trial, at level new.
      aspen: not featured
        It didn't get a trial: every slot that suits it was taken before its turn, at number 6 in line.
        It didn't get a spare slot at level new: every slot that suits it was taken before its turn, at number 1 in line.

    For bo, week 20
      bay: not featured
        It didn't get a trial: there's no such slot for its genres this week.
        It didn't get a spare slot at level new: there's no such slot for its genres this week.
      beech: featured in debut-2
        It has a newcomer's trial, at level new.
      birch: not featured
        It didn't get a trial: every slot that suits it was taken before its turn, at number 5 in line.
        It didn't get a spare slot at level new: every slot that suits it was taken before its turn, at number 2 in line.

    For cy, week 20
      cedar: not featured
        Its latest chapter, in week 1, is more than 4 weeks old, so only a promise can place it.
        Its feature in week 2 isn't compared, since it's more than 12 weeks old.
      clove: featured in debut-3
        It has a newcomer's trial, at level new.

    """)
}
