// The owner's examples of a calendar in use, each with all that the command prints for it.
import server/scenarios { CommandResult }
import ./input { Input, Promise }
import ./runs { command_result, expect_printed }
import ./samples { closure, debut, empty_site, feature, hold, novel, pick, slot }

test "a closed slot takes no book, and letters treat it as not existing" with scenarios {
  input = Input {
    ..empty_site(),
    slots: [slot("banner", "front"), slot("rack", "shelf"), slot("side", "new")],
    books: [novel("ash"), novel("birch"), novel("cedar")],
    features: [feature("ash", "shelf", 17, 400), feature("birch", "shelf", 18, 100)],
    closures: [
      closure("banner", 18, 20),
      closure("banner", 20, 20),
      closure("rack", 10, 19),
      closure("side", 21, 1_000_000_000),
    ],
  }

  expect_printed(input, "", 0, """
    Week 20

    SLOT    LEVEL  BOOK      AUTHOR  WHY
    banner  front  (closed)
    rack    shelf  ash       ann     rotation
    side    new    birch     bo      rotation

    For ann, week 20
      ash: featured in rack
        Its turn came for a spare slot at level shelf.
        At level shelf in week 17, it kept 400 of 1,000 readers (40.0%), beating 1 of 1 other book there. That earns it a place in line for level front.
        It didn't get its promotion to level front: there's no such slot for its genres this week.

    For bo, week 20
      birch: featured in side
        Its turn came for a spare slot at level new.
        At level shelf in week 18, it kept 100 of 1,000 readers (10.0%), beating 0 of 1 other book there. That isn't a strong result.
        It didn't get a spare slot at level shelf: every slot that suits it was taken before its turn, at number 2 in line, where weak results go last.

    For cy, week 20
      cedar: not featured
        It didn't get a trial: there's no such slot for its genres this week.
        It didn't get a spare slot at level new: every slot that suits it was taken before its turn, at number 2 in line.

    """)
}

test "a held book asks for nothing and takes no number, but is still compared" with scenarios {
  input = Input {
    ..empty_site(),
    slots: [slot("rack", "shelf"), debut("debut")],
    books: [
      novel("ash"),
      novel("birch"),
      novel("cedar"),
      novel("dill", [15, 19]),
      novel("elm", [16, 19]),
      novel("fir", [17, 19]),
    ],
    features: [
      feature("ash", "new", 16, 500),
      feature("birch", "new", 17, 300),
      feature("cedar", "new", 18, 100),
    ],
    holds: [
      hold("ash", 16, 1_000_000_000),
      hold("dill", 20, 20),
      hold("birch", 21, 22),
      hold("elm", 18, 19),
    ],
  }

  expect_printed(input, "", 0, """
    Week 20

    SLOT   LEVEL  BOOK   AUTHOR  WHY
    rack   shelf  birch  bo      promotion
    debut  new    elm    ed      trial

    For ann, week 20
      ash: not featured
        The editors are holding it back this week.
        At level new in week 16, it kept 500 of 1,000 readers (50.0%), beating 2 of 2 other books there. That's a strong result, but it's on hold.

    For bo, week 20
      birch: featured in rack
        It earned level shelf by the readers that it kept one level down.
        At level new in week 17, it kept 300 of 1,000 readers (30.0%), beating 1 of 2 other books there. That earns it a place in line for level shelf.

    For cy, week 20
      cedar: not featured
        At level new in week 18, it kept 100 of 1,000 readers (10.0%), beating 0 of 2 other books there. That isn't a strong result.
        It didn't get a spare slot at level new: every slot that suits it was taken before its turn, at number 2 in line.

    For di, week 20
      dill: not featured
        The editors are holding it back this week.

    For ed, week 20
      elm: featured in debut
        It has a newcomer's trial, at level new.

    For flo, week 20
      fir: not featured
        It didn't get a trial: every slot that suits it was taken before its turn, at number 2 in line.
        It didn't get a spare slot at level new: every slot that suits it was taken before its turn, at number 1 in line.

    """)
}

test "picks go after trials and before promotions, in the order listed" with scenarios {
  input = Input {
    ..empty_site(),
    slots: [slot("banner", "front"), slot("rack", "shelf"), debut("debut")],
    books: [
      novel("ash"),
      novel("birch"),
      novel("cedar", [12, 19]),
      novel("clove"),
      novel("dill", [15, 19]),
      novel("elm", [9]),
      novel("fir"),
    ],
    features: [feature("ash", "shelf", 17, 400), feature("birch", "shelf", 18, 100)],
    picks: [
      pick("elm", "front", 20),
      pick("cedar", "front", 20),
      pick("birch", "front", 20),
      pick("clove", "shelf", 20),
      pick("fir", "new", 20),
      pick("ash", "front", 19),
    ],
  }

  expect_printed(input, "", 0, """
    Week 20

    SLOT    LEVEL  BOOK   AUTHOR  WHY
    banner  front  cedar  cy      pick
    rack    shelf  ash    ann     rotation
    debut   new    dill   di      trial

    UNMET: pick of front for elm
    UNMET: pick of front for birch
    UNMET: pick of shelf for clove
    UNMET: pick of new for fir

    For ann, week 20
      ash: featured in rack
        Its turn came for a spare slot at level shelf.
        At level shelf in week 17, it kept 400 of 1,000 readers (40.0%), beating 1 of 1 other book there. That earns it a place in line for level front.
        It didn't get its promotion to level front: every slot that suits it was taken before its turn, at number 1 in line.

    For bo, week 20
      birch: not featured
        At level shelf in week 18, it kept 100 of 1,000 readers (10.0%), beating 0 of 1 other book there. That isn't a strong result.
        It didn't get the editors' pick at level front: every slot that suits it was taken.
        It didn't get a spare slot at level shelf: every slot that suits it was taken before its turn, at number 2 in line, where weak results go last.
        It didn't get a spare slot at level new: every slot that suits it was taken before its turn, at number 1 in line.

    For cy, week 20
      cedar: featured in banner
        The editors picked it for level front.
      clove: not featured
        It didn't get the editors' pick at level shelf: your other books had reached your cap of 1 slot a week.
        It didn't get a spare slot at level new: your other books had reached your cap of 1 slot a week.

    For di, week 20
      dill: featured in debut
        It has a newcomer's trial, at level new.

    For ed, week 20
      elm: not featured
        Its latest chapter, in week 9, is more than 4 weeks old, so only a promise can place it.

    For flo, week 20
      fir: not featured
        It didn't get the editors' pick at level new: every slot that suits it was taken.
        It didn't get a spare slot at level new: every slot that suits it was taken before its turn, at number 2 in line.

    """)
}

test "a promise on its last eligible week goes before a pick and a promotion" with scenarios {
  input = Input {
    ..empty_site(),
    slots: [slot("banner", "front")],
    books: [novel("ash", [5]), novel("birch"), novel("cedar")],
    promises: [Promise { id: "p1", book: "ash", level: "front", first_week: 18, last_week: 24 }],
    features: [feature("birch", "shelf", 17, 400), feature("cedar", "shelf", 18, 100)],
    closures: [closure("banner", 21, 22)],
    holds: [hold("ash", 23, 1_000_000_000)],
    picks: [pick("cedar", "front", 20)],
  }

  expect_printed(input, "", 0, """
    Week 20

    SLOT    LEVEL  BOOK  AUTHOR  WHY
    banner  front  ash   ann     due promise

    UNMET: pick of front for cedar

    For ann, week 20
      ash: featured in banner
        It's at level front because a promise was on its last eligible week.
        Its latest chapter, in week 5, is more than 4 weeks old, so only a promise can place it.
        Promise p1, of level front, is kept this week.

    For bo, week 20
      birch: not featured
        At level shelf in week 17, it kept 400 of 1,000 readers (40.0%), beating 1 of 1 other book there. That earns it a place in line for level front.
        It didn't get its promotion to level front: every slot that suits it was taken before its turn, at number 1 in line.
        It didn't get a spare slot at level shelf: there's no such slot for its genres this week.
        It didn't get a spare slot at level new: there's no such slot for its genres this week.

    For cy, week 20
      cedar: not featured
        At level shelf in week 18, it kept 100 of 1,000 readers (10.0%), beating 0 of 1 other book there. That isn't a strong result.
        It didn't get the editors' pick at level front: every slot that suits it was taken.
        It didn't get a spare slot at level shelf: there's no such slot for its genres this week.
        It didn't get a spare slot at level new: there's no such slot for its genres this week.

    """)
}

test "the look-ahead doesn't count on a closed slot, and a promise with a week left waits"
    with scenarios {
  input = Input {
    ..empty_site(),
    slots: [slot("banner", "front"), slot("spot", "front"), slot("rack", "shelf")],
    books: [novel("ash"), novel("birch"), novel("cedar"), novel("dill"), novel("elm")],
    promises: [
      Promise { id: "p1", book: "ash", level: "front", first_week: 21, last_week: 21 },
      Promise { id: "p2", book: "birch", level: "front", first_week: 20, last_week: 21 },
      Promise { id: "p3", book: "cedar", level: "shelf", first_week: 20, last_week: 24 },
    ],
    features: [feature("dill", "new", 17, 400), feature("elm", "new", 18, 100)],
    closures: [closure("spot", 21, 21)],
    holds: [hold("cedar", 21, 22), hold("cedar", 24, 24)],
    picks: [pick("elm", "front", 20), pick("dill", "shelf", 23)],
  }

  expect_printed(input, "", 0, """
    Week 20

    SLOT    LEVEL  BOOK   AUTHOR  WHY
    banner  front  birch  bo      pressing promise
    spot    front  elm    ed      pick
    rack    shelf  dill   di      promotion

    For ann, week 20
      ash: not featured
        It didn't get a trial: there's no such slot for its genres this week.
        It didn't get a spare slot at level new: there's no such slot for its genres this week.
        Promise p1, of level front, is for weeks 21 to 21.

    For bo, week 20
      birch: featured in banner
        It's at level front for a promise that later weeks may have no room for.
        Promise p2, of level front, is kept this week.

    For cy, week 20
      cedar: not featured
        It didn't get a trial: there's no such slot for its genres this week.
        It didn't get its promised slot at level shelf: every slot that suits it was taken.
        It didn't get a spare slot at level new: there's no such slot for its genres this week.
        Promise p3, of level shelf, is still owed, by week 24.

    For di, week 20
      dill: featured in rack
        It earned level shelf by the readers that it kept one level down.
        At level new in week 17, it kept 400 of 1,000 readers (40.0%), beating 1 of 1 other book there. That earns it a place in line for level shelf.

    For ed, week 20
      elm: featured in spot
        The editors picked it for level front.
        At level new in week 18, it kept 100 of 1,000 readers (10.0%), beating 0 of 1 other book there. That isn't a strong result.

    """)
}

test "warnings go missed, lapsed, blocked and then unmet" with scenarios {
  input = Input {
    ..empty_site(),
    slots: [slot("banner", "front"), slot("rack", "shelf")],
    books: [novel("ash"), novel("birch"), novel("cedar"), novel("dill")],
    promises: [
      Promise { id: "p1", book: "ash", level: "front", first_week: 22, last_week: 24 },
      Promise { id: "p2", book: "birch", level: "shelf", first_week: 18, last_week: 20 },
      Promise { id: "p3", book: "cedar", level: "shelf", first_week: 10, last_week: 12 },
      Promise { id: "p4", book: "dill", level: "shelf", first_week: 19, last_week: 23 },
    ],
    closures: [closure("banner", 22, 30)],
    holds: [hold("birch", 20, 20), hold("dill", 20, 23)],
    picks: [pick("birch", "front", 20)],
  }

  expect_printed(input, "", 1, """
    Week 20

    SLOT    LEVEL  BOOK     AUTHOR  WHY
    banner  front  (empty)
    rack    shelf  (empty)

    MISSED: promise p2, of shelf for birch by week 20
    LAPSED: promise p3, of shelf for cedar by week 12
    BLOCKED: promise p4, of shelf for dill by week 23
    BLOCKED: promise p1, of front for ash by week 24
    UNMET: pick of front for birch

    For ann, week 20
      ash: not featured
        It didn't get a trial: there's no such slot for its genres this week.
        It didn't get a spare slot at level new: there's no such slot for its genres this week.
        Promise p1, of level front, has no eligible week left. Please contact the editors.

    For bo, week 20
      birch: not featured
        The editors are holding it back this week.
        Promise p2, of level shelf, ends this week, and couldn't be kept. Please contact the editors.

    For cy, week 20
      cedar: not featured
        It didn't get a trial: there's no such slot for its genres this week.
        It didn't get a spare slot at level new: there's no such slot for its genres this week.
        Promise p3, of level shelf, ended in week 12 without being kept. Please contact the editors.

    For di, week 20
      dill: not featured
        The editors are holding it back this week.
        Promise p4, of level shelf, has no eligible week left. Please contact the editors.

    """)
}

test "the JSON marks a closed slot, and lists blocked promises and unmet picks" with scenarios {
  input = Input {
    ..empty_site(),
    slots: [slot("banner", "front"), slot("rack", "shelf"), slot("side", "new")],
    books: [novel("ash"), novel("birch", [9])],
    promises: [Promise { id: "p1", book: "ash", level: "front", first_week: 21, last_week: 24 }],
    closures: [closure("banner", 20, 1_000_000_000)],
    picks: [pick("ash", "shelf", 20), pick("birch", "new", 20)],
  }

  expect_printed(input, "--json", 1, """
    \{
      "week": 20,
      "lineup": [
        \{
          "slot": "banner",
          "level": "front",
          "closed": true
        },
        \{
          "slot": "rack",
          "level": "shelf",
          "holder": \{
            "book": "ash",
            "author": "ann",
            "ground": "pick"
          }
        },
        \{
          "slot": "side",
          "level": "new"
        }
      ],
      "missed_promises": [],
      "lapsed_promises": [],
      "blocked_promises": [
        \{
          "id": "p1",
          "book": "ash",
          "level": "front",
          "first_week": 21,
          "last_week": 24
        }
      ],
      "unmet_picks": [
        \{
          "book": "birch",
          "level": "new",
          "week": 20
        }
      ],
      "explanations": [
        \{
          "author": "ann",
          "books": [
            \{
              "book": "ash",
              "slot": "rack",
              "reasons": [
                "The editors picked it for level shelf.",
                "Promise p1, of level front, has no eligible week left. Please contact the editors."
              ]
            }
          ]
        },
        \{
          "author": "bo",
          "books": [
            \{
              "book": "birch",
              "reasons": [
                "Its latest chapter, in week 9, is more than 4 weeks old, so only a promise can place it."
              ]
            }
          ]
        }
      ]
    }

    """)
}

test "two picks of one book for one week are refused" with scenarios {
  input = Input {
    ..empty_site(),
    slots: [slot("banner", "front")],
    books: [novel("ash")],
    picks: [pick("ash", "front", 22), pick("ash", "shelf", 22)],
  }

  expect command_result(input) == CommandResult {
    exit_code: 2,
    stderr: "feature-slots: picks[1]: this book already has a pick in that week\n",
  }
}
