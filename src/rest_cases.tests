// The owner's examples of rests, each with all that the command prints for it.
import server/scenarios
import ./input { Feature, Input, Policy, Promise }
import ./runs { command_result, expect_printed }
import ./samples { closure, debut, empty_site, feature, hold, novel, pick, slot }

test "a resting book sits out, even if a slot stays empty" with scenarios {
  input = Input {
    ..empty_site(),
    slots: [slot("side1", "new"), slot("side2", "new")],
    books: [novel("ash", author: "ash"), novel("elm", author: "elm"), novel("oak", author: "oak")],
    features: [
      Feature { book: "ash", level: "new", week: 18 },
      Feature { book: "elm", level: "new", week: 17 },
      Feature { book: "oak", level: "new", week: 5 },
      Feature { book: "oak", level: "front", week: 19 },
    ],
    policy: Policy { rest_weeks: 2 },
  }

  expect_printed(input, "", 0, """
    Week 20

    SLOT   LEVEL  BOOK     AUTHOR  WHY
    side1  new    elm      elm     rotation
    side2  new    (empty)

    For ash, week 20
      ash: not featured
        It's resting through week 20, after its feature in week 18.
        Its feature in week 18 isn't compared, since its readers haven't been counted.

    For elm, week 20
      elm: featured in side1
        Its turn came for a spare slot at level new.
        Its feature in week 17 isn't compared, since its readers haven't been counted.

    For oak, week 20
      oak: not featured
        It's resting through week 21, after its feature in week 19.
        Its feature in week 19 isn't compared, since its readers haven't been counted.

    """)
}

fn five_results() -> Input {
  Input {
    ..empty_site(),
    slots: [slot("shelf1", "shelf")],
    books: [
      novel("ash", author: "ash"),
      novel("elm", author: "elm"),
      novel("fir", author: "fir"),
      novel("oak", author: "oak"),
      novel("yew", author: "yew"),
    ],
    features: [
      feature("ash", "new", 19, 400),
      feature("elm", "new", 18, 300),
      feature("fir", "new", 17, 300),
      feature("oak", "new", 16, 200),
      feature("yew", "new", 15, 100),
    ],
    policy: Policy { rest_weeks: 1 },
  }
}

test "a resting book takes no number in line, but is still compared" with scenarios {
  expect_printed(five_results(), "", 0, """
    Week 20

    SLOT    LEVEL  BOOK  AUTHOR  WHY
    shelf1  shelf  fir   fir     promotion

    For ash, week 20
      ash: not featured
        It's resting through week 20, after its feature in week 19.
        At level new in week 19, it kept 400 of 1,000 readers (40.0%), beating 4 of 4 other books there. That's a strong result, but it's resting.

    For elm, week 20
      elm: not featured
        At level new in week 18, it kept 300 of 1,000 readers (30.0%), beating 2 and tying with 1 of 4 other books there. That earns it a place in line for level shelf.
        It didn't get its promotion to level shelf: every slot that suits it was taken before its turn, at number 2 in line.
        It didn't get a spare slot at level new: there's no such slot for its genres this week.

    For fir, week 20
      fir: featured in shelf1
        It earned level shelf by the readers that it kept one level down.
        At level new in week 17, it kept 300 of 1,000 readers (30.0%), beating 2 and tying with 1 of 4 other books there. That earns it a place in line for level shelf.

    For oak, week 20
      oak: not featured
        At level new in week 16, it kept 200 of 1,000 readers (20.0%), beating 1 of 4 other books there. That isn't a strong result.
        It didn't get a spare slot at level new: there's no such slot for its genres this week.

    For yew, week 20
      yew: not featured
        At level new in week 15, it kept 100 of 1,000 readers (10.0%), beating 0 of 4 other books there. That isn't a strong result.
        It didn't get a spare slot at level new: there's no such slot for its genres this week.

    """)
}

test "a strong result earns its promotion once the rest is over" with scenarios {
  var input = Input { ..five_results(), week: 21 }
  input.features.push(Feature { book: "fir", level: "shelf", week: 20 })

  expect_printed(input, "", 0, """
    Week 21

    SLOT    LEVEL  BOOK  AUTHOR  WHY
    shelf1  shelf  ash   ash     promotion

    For ash, week 21
      ash: featured in shelf1
        It earned level shelf by the readers that it kept one level down.
        At level new in week 19, it kept 400 of 1,000 readers (40.0%), beating 4 of 4 other books there. That earns it a place in line for level shelf.

    For elm, week 21
      elm: not featured
        At level new in week 18, it kept 300 of 1,000 readers (30.0%), beating 2 and tying with 1 of 4 other books there. That earns it a place in line for level shelf.
        It didn't get its promotion to level shelf: every slot that suits it was taken before its turn, at number 2 in line.
        It didn't get a spare slot at level new: there's no such slot for its genres this week.

    For fir, week 21
      fir: not featured
        It's resting through week 21, after its feature in week 20.
        At level new in week 17, it kept 300 of 1,000 readers (30.0%), beating 2 and tying with 1 of 4 other books there. It has been featured higher up since.
        Its feature in week 20 isn't compared, since its readers haven't been counted.

    For oak, week 21
      oak: not featured
        At level new in week 16, it kept 200 of 1,000 readers (20.0%), beating 1 of 4 other books there. That isn't a strong result.
        It didn't get a spare slot at level new: there's no such slot for its genres this week.

    For yew, week 21
      yew: not featured
        At level new in week 15, it kept 100 of 1,000 readers (10.0%), beating 0 of 4 other books there. That isn't a strong result.
        It didn't get a spare slot at level new: there's no such slot for its genres this week.

    """)
}

test "a resting book may also be picked, held or stalled" with scenarios {
  input = Input {
    ..empty_site(),
    slots: [slot("banner", "front"), slot("shelf1", "shelf")],
    books: [
      novel("ash", author: "ash"),
      novel("elm", author: "elm"),
      novel("fir", [10], author: "fir"),
      novel("oak", author: "oak"),
      novel("yew", author: "yew"),
    ],
    features: [
      feature("ash", "new", 17, 300),
      feature("elm", "new", 18, 300),
      feature("fir", "new", 19, 300),
      feature("oak", "new", 16, 100),
    ],
    holds: [hold("elm", 20, 20)],
    picks: [pick("ash", "front"), pick("yew", "front")],
    policy: Policy { rest_weeks: 3 },
  }

  expect_printed(input, "", 0, """
    Week 20

    SLOT    LEVEL  BOOK     AUTHOR  WHY
    banner  front  yew      yew     pick
    shelf1  shelf  (empty)

    UNMET: pick of front for ash

    For ash, week 20
      ash: not featured
        It's resting through week 20, after its feature in week 17.
        At level new in week 17, it kept 300 of 1,000 readers (30.0%), beating 1 and tying with 2 of 3 other books there. That's a strong result, but it's resting.

    For elm, week 20
      elm: not featured
        The editors are holding it back this week.
        It's resting through week 21, after its feature in week 18.
        At level new in week 18, it kept 300 of 1,000 readers (30.0%), beating 1 and tying with 2 of 3 other books there. That's a strong result, but it's on hold.

    For fir, week 20
      fir: not featured
        It's resting through week 22, after its feature in week 19.
        Its latest chapter, in week 10, is more than 4 weeks old, so only a promise can place it.
        At level new in week 19, it kept 300 of 1,000 readers (30.0%), beating 1 and tying with 2 of 3 other books there. That's a strong result, but it needs a new chapter to ask for level shelf.

    For oak, week 20
      oak: not featured
        At level new in week 16, it kept 100 of 1,000 readers (10.0%), beating 0 of 3 other books there. That isn't a strong result.
        It didn't get a spare slot at level new: there's no such slot for its genres this week.

    For yew, week 20
      yew: featured in banner
        The editors picked it for level front.

    """)
}

test "a rest outlasts the look-back, delays an open promise and spares the author" with scenarios {
  input = Input {
    ..empty_site(),
    slots: [slot("banner", "front"), debut("debut")],
    books: [novel("ash"), novel("elm", author: "ann"), novel("oak", author: "bo")],
    promises: [Promise { id: "p1", book: "oak", level: "front", first_week: 18, last_week: 40 }],
    features: [feature("ash", "new", 15, 300), feature("oak", "new", 16, 20, 50)],
    policy: Policy { rest_weeks: 5, lookback_weeks: 2 },
  }

  expect_printed(input, "--json", 0, """
    \{
      "week": 20,
      "lineup": [
        \{
          "slot": "banner",
          "level": "front"
        },
        \{
          "slot": "debut",
          "level": "new",
          "holder": \{
            "book": "elm",
            "author": "ann",
            "ground": "trial"
          }
        }
      ],
      "missed_promises": [],
      "lapsed_promises": [],
      "blocked_promises": [],
      "unmet_picks": [],
      "explanations": [
        \{
          "author": "ann",
          "books": [
            \{
              "book": "ash",
              "reasons": [
                "It's resting through week 20, after its feature in week 15.",
                "Its feature in week 15 isn't compared, since it's more than 2 weeks old."
              ]
            },
            \{
              "book": "elm",
              "slot": "debut",
              "reasons": [
                "It has a newcomer's trial, at level new."
              ]
            }
          ]
        },
        \{
          "author": "bo",
          "books": [
            \{
              "book": "oak",
              "reasons": [
                "It's resting through week 21, after its feature in week 16.",
                "Its feature in week 16 isn't compared, since it's more than 2 weeks old.",
                "Promise p1, of level front, is still owed, by week 40."
              ]
            }
          ]
        }
      ]
    }

    """)
}

test "with a rest of 0, a book may be featured two weeks running" with scenarios {
  input = Input {
    ..empty_site(),
    slots: [slot("banner", "front")],
    books: [novel("ash", author: "ash")],
    features: [feature("ash", "front", 19, 300)],
    policy: Policy { rest_weeks: 0 },
  }

  expect_printed(input, "", 0, """
    Week 20

    SLOT    LEVEL  BOOK  AUTHOR  WHY
    banner  front  ash   ash     rotation

    For ash, week 20
      ash: featured in banner
        Its turn came for a spare slot at level front.
        At level front in week 19, it kept 300 of 1,000 readers (30.0%). No other book there has a result to compare with.

    """)
}

test "a promise that loses to one that's due early is told so truly" with scenarios {
  input = Input {
    ..empty_site(),
    slots: [slot("banner", "front")],
    books: [novel("ash", author: "ash"), novel("elm", author: "elm")],
    promises: [
      Promise { id: "p1", book: "ash", level: "front", first_week: 18, last_week: 24 },
      Promise { id: "p2", book: "elm", level: "front", first_week: 19, last_week: 20 },
    ],
    closures: [closure("banner", 21, 30)],
  }

  expect_printed(input, "", 1, """
    Week 20

    SLOT    LEVEL  BOOK  AUTHOR  WHY
    banner  front  ash   ash     due promise

    MISSED: promise p2, of front for elm by week 20

    For ash, week 20
      ash: featured in banner
        It's at level front because a promise was on its last eligible week.
        Promise p1, of level front, is kept this week.

    For elm, week 20
      elm: not featured
        It didn't get its promised slot at level front: other promises on their last eligible week took every slot that suits it.
        It didn't get a trial: there's no such slot for its genres this week.
        It didn't get a spare slot at level new: there's no such slot for its genres this week.
        Promise p2, of level front, ends this week, and couldn't be kept. Please contact the editors.

    """)
}

test "a book whose rest is interrupted is told so, and isn't said to be resting" with scenarios {
  input = Input {
    ..empty_site(),
    slots: [slot("banner", "front")],
    books: [novel("ash"), novel("birch")],
    promises: [Promise { id: "p1", book: "ash", level: "front", first_week: 20, last_week: 20 }],
    features: [feature("ash", "new", 19, 500), feature("birch", "new", 18, 100)],
    policy: Policy { rest_weeks: 3 },
  }

  expect_printed(input, "", 0, """
    Week 20

    SLOT    LEVEL  BOOK  AUTHOR  WHY
    banner  front  ash   ann     due promise

    For ann, week 20
      ash: featured in banner
        A promise interrupts its rest, which followed its feature in week 19.
        It's at level front because a promise was on its last week.
        At level new in week 19, it kept 500 of 1,000 readers (50.0%), beating 1 of 1 other book there. That earns it a place in line for level shelf.
        Promise p1, of level front, is kept this week.

    For bo, week 20
      birch: not featured
        It's resting through week 21, after its feature in week 18.
        At level new in week 18, it kept 100 of 1,000 readers (10.0%), beating 0 of 1 other book there. That isn't a strong result.

    """)
}

test "a pressing promise interrupts a rest" with scenarios {
  input = Input {
    ..empty_site(),
    week: 21,
    slots: [slot("banner", "front")],
    books: [novel("ash"), novel("birch")],
    promises: [
      Promise { id: "p1", book: "ash", level: "front", first_week: 20, last_week: 22 },
      Promise { id: "p2", book: "birch", level: "front", first_week: 22, last_week: 22 },
    ],
    features: [Feature { book: "ash", level: "new", week: 20 }],
    policy: Policy { rest_weeks: 2 },
  }

  expect_printed(input, "", 0, """
    Week 21

    SLOT    LEVEL  BOOK  AUTHOR  WHY
    banner  front  ash   ann     pressing promise

    For ann, week 21
      ash: featured in banner
        A promise interrupts its rest, which followed its feature in week 20.
        It's at level front for a promise that later weeks may have no room for.
        Its feature in week 20 isn't compared, since its readers haven't been counted.
        Promise p1, of level front, is kept this week.

    For bo, week 21
      birch: not featured
        It didn't get a trial: there's no such slot for its genres this week.
        It didn't get a spare slot at level new: there's no such slot for its genres this week.
        Promise p2, of level front, is for weeks 22 to 22.

    """)
}

test "a rest goes on while a later week has room, or a rival can go first" with scenarios {
  input = Input {
    ..empty_site(),
    slots: [slot("banner", "front"), slot("row", "shelf")],
    books: [novel("ash"), novel("birch"), novel("cedar"), novel("elm")],
    promises: [
      Promise { id: "p1", book: "ash", level: "front", first_week: 20, last_week: 22 },
      Promise { id: "p2", book: "birch", level: "front", first_week: 22, last_week: 22 },
      Promise { id: "p3", book: "cedar", level: "shelf", first_week: 20, last_week: 21 },
      Promise { id: "p4", book: "elm", level: "shelf", first_week: 20, last_week: 21 },
    ],
    features: [
      Feature { book: "ash", level: "new", week: 19 },
      Feature { book: "cedar", level: "new", week: 19 },
    ],
    policy: Policy { rest_weeks: 3 },
  }

  expect_printed(input, "", 0, """
    Week 20

    SLOT    LEVEL  BOOK     AUTHOR  WHY
    banner  front  (empty)
    row     shelf  elm      ed      pressing promise

    For ann, week 20
      ash: not featured
        It's resting through week 22, after its feature in week 19.
        Its feature in week 19 isn't compared, since its readers haven't been counted.
        Promise p1, of level front, is still owed, by week 22.

    For bo, week 20
      birch: not featured
        It didn't get a trial: there's no such slot for its genres this week.
        It didn't get a spare slot at level new: there's no such slot for its genres this week.
        Promise p2, of level front, is for weeks 22 to 22.

    For cy, week 20
      cedar: not featured
        It's resting through week 22, after its feature in week 19.
        Its feature in week 19 isn't compared, since its readers haven't been counted.
        Promise p3, of level shelf, is still owed, by week 21.

    For ed, week 20
      elm: featured in row
        It's at level shelf for a promise that later weeks may have no room for.
        Promise p4, of level shelf, is kept this week.

    """)
}

test "a rest goes on though its promise will then need a trial slot" with scenarios {
  input = Input {
    ..empty_site(),
    slots: [slot("side", "new"), debut("debut")],
    books: [novel("ash"), novel("birch", [5])],
    promises: [
      Promise { id: "p1", book: "ash", level: "new", first_week: 20, last_week: 21 },
      Promise { id: "p2", book: "birch", level: "new", first_week: 21, last_week: 21 },
    ],
    features: [Feature { book: "ash", level: "front", week: 19 }],
    policy: Policy { rest_weeks: 1 },
  }

  expect_printed(input, "", 0, """
    Week 20

    SLOT   LEVEL  BOOK     AUTHOR  WHY
    side   new    (empty)
    debut  new    (empty)

    For ann, week 20
      ash: not featured
        It's resting through week 20, after its feature in week 19.
        Its feature in week 19 isn't compared, since its readers haven't been counted.
        Promise p1, of level new, is still owed, by week 21.

    For bo, week 20
      birch: not featured
        Its latest chapter, in week 5, is more than 4 weeks old, so only a promise can place it.
        Promise p2, of level new, is for weeks 21 to 21.

    """)
}

// The rest is as long as the look-back.
fn stopped_ladder() -> Input {
  Input {
    ..empty_site(),
    slots: [slot("row", "shelf"), slot("side", "new")],
    books: [novel("ash"), novel("birch"), novel("cedar")],
    features: [
      feature("ash", "new", 8, 500),
      feature("birch", "new", 9, 100),
      feature("cedar", "new", 7, 600),
    ],
    policy: Policy { rest_weeks: 12 },
  }
}

test "a rest that stops the ladder doesn't change the plan" with scenarios {
  expect_printed(stopped_ladder(), "", 0, """
    Week 20

    SLOT  LEVEL  BOOK     AUTHOR  WHY
    row   shelf  (empty)
    side  new    cedar    cy      rotation

    For ann, week 20
      ash: not featured
        It's resting through week 20, after its feature in week 8.
        At level new in week 8, it kept 500 of 1,000 readers (50.0%), beating 1 of 1 other book there. That's a strong result, but it's resting.

    For bo, week 20
      birch: not featured
        It's resting through week 21, after its feature in week 9.
        At level new in week 9, it kept 100 of 1,000 readers (10.0%), beating 0 of 1 other book there. That isn't a strong result.

    For cy, week 20
      cedar: featured in side
        Its turn came for a spare slot at level new.
        Its feature in week 7 isn't compared, since it's more than 12 weeks old.

    """)
}

test "the editors are warned of a rest that stops the ladder" with scenarios {
  expect command_result(stopped_ladder()).stderr
    == "feature-slots: no book can be promoted, since rest_weeks isn't less than lookback_weeks\n"
}
