// The owner's examples of a calendar in use, each with all that the command prints for it.
import json
import server/scenarios { run_command }
import ./fair_turns { debut, empty_site, novel }
import ./input { Input, Promise }
import ./main
import ./samples { closure, feature, hold, pick, slot }

fn expect_printed(input: Input, options: Str, exit_code: Int, printed: Str) {
  scenarios.run(main.main, autostart: false, () => {
    run = run_command(options, input: json.encode(input))
    expect run.stdout == printed and run.exit_code == exit_code
  })
}

test "a closed slot takes no book, and letters treat it as not existing" with scenarios {
  input = Input {
    ..empty_site(),
    slots: [slot("banner", "front"), slot("rack", "shelf"), slot("side", "new")],
    books: [novel("ash"), novel("birch"), novel("cedar")],
    features: [feature("ash", "shelf", 17, 400), feature("birch", "shelf", 18, 100)],
    closures: [
      closure("banner", 18, 20),
      closure("banner", 20, 20),
      closure("rack", 10, 19),
      closure("side", 21, 1_000_000_000),
    ],
  }

  expect_printed(input, "", 0, """
    Week 20

    SLOT    LEVEL  BOOK      AUTHOR  WHY
    banner  front  (closed)
    rack    shelf  ash       ann     rotation
    side    new    birch     bo      rotation

    For ann, week 20
      ash: featured in rack
        Its turn came for a spare slot at level shelf.
        At level shelf in week 17, it kept 400 of 1,000 readers (40.0%), beating 1 of 1 other book there. That earns it a place in line for level front.
        It didn't get its promotion to level front: there's no such slot for its genres this week.

    For bo, week 20
      birch: featured in side
        Its turn came for a spare slot at level new.
        At level shelf in week 18, it kept 100 of 1,000 readers (10.0%), beating 0 of 1 other book there. That isn't a strong result.
        It didn't get a spare slot at level shelf: every slot that suits it was taken before its turn, at number 2 in line, where weak results go last.

    For cy, week 20
      cedar: not featured
        It didn't get a trial: there's no such slot for its genres this week.
        It didn't get a spare slot at level new: every slot that suits it was taken before its turn, at number 2 in line.

    """)
}

test "a held book asks for nothing and takes no number, but is still compared" with scenarios {
  input = Input {
    ..empty_site(),
    slots: [slot("rack", "shelf"), debut("debut")],
    books: [
      novel("ash"),
      novel("birch"),
      novel("cedar"),
      novel("dill", [15, 19]),
      novel("elm", [16, 19]),
      novel("fir", [17, 19]),
    ],
    features: [
      feature("ash", "new", 16, 500),
      feature("birch", "new", 17, 300),
      feature("cedar", "new", 18, 100),
    ],
    holds: [
      hold("ash", 16, 1_000_000_000),
      hold("dill", 20, 20),
      hold("birch", 21, 22),
      hold("elm", 18, 19),
    ],
  }

  expect_printed(input, "", 0, """
    Week 20

    SLOT   LEVEL  BOOK   AUTHOR  WHY
    rack   shelf  birch  bo      promotion
    debut  new    elm    ed      trial

    For ann, week 20
      ash: not featured
        The editors are holding it back this week.
        At level new in week 16, it kept 500 of 1,000 readers (50.0%), beating 2 of 2 other books there. That's a strong result, but it's on hold.

    For bo, week 20
      birch: featured in rack
        It earned level shelf by the readers that it kept one level down.
        At level new in week 17, it kept 300 of 1,000 readers (30.0%), beating 1 of 2 other books there. That earns it a place in line for level shelf.

    For cy, week 20
      cedar: not featured
        At level new in week 18, it kept 100 of 1,000 readers (10.0%), beating 0 of 2 other books there. That isn't a strong result.
        It didn't get a spare slot at level new: every slot that suits it was taken before its turn, at number 2 in line.

    For di, week 20
      dill: not featured
        The editors are holding it back this week.

    For ed, week 20
      elm: featured in debut
        It has a newcomer's trial, at level new.

    For flo, week 20
      fir: not featured
        It didn't get a trial: every slot that suits it was taken before its turn, at number 2 in line.
        It didn't get a spare slot at level new: every slot that suits it was taken before its turn, at number 1 in line.

    """)
}

test "picks go after trials and before promotions, in the order listed" with scenarios {
  input = Input {
    ..empty_site(),
    slots: [slot("banner", "front"), slot("rack", "shelf"), debut("debut")],
    books: [
      novel("ash"),
      novel("birch"),
      novel("cedar", [12, 19]),
      novel("clove"),
      novel("dill", [15, 19]),
      novel("elm", [9]),
      novel("fir"),
    ],
    features: [feature("ash", "shelf", 17, 400), feature("birch", "shelf", 18, 100)],
    picks: [
      pick("elm", "front", 20),
      pick("cedar", "front", 20),
      pick("birch", "front", 20),
      pick("clove", "shelf", 20),
      pick("fir", "new", 20),
      pick("ash", "front", 19),
    ],
  }

  expect_printed(input, "", 0, """
    Week 20

    SLOT    LEVEL  BOOK   AUTHOR  WHY
    banner  front  cedar  cy      pick
    rack    shelf  ash    ann     rotation
    debut   new    dill   di      trial

    UNMET: pick of front for elm
    UNMET: pick of front for birch
    UNMET: pick of shelf for clove
    UNMET: pick of new for fir

    For ann, week 20
      ash: featured in rack
        Its turn came for a spare slot at level shelf.
        At level shelf in week 17, it kept 400 of 1,000 readers (40.0%), beating 1 of 1 other book there. That earns it a place in line for level front.
        It didn't get its promotion to level front: every slot that suits it was taken before its turn, at number 1 in line.

    For bo, week 20
      birch: not featured
        At level shelf in week 18, it kept 100 of 1,000 readers (10.0%), beating 0 of 1 other book there. That isn't a strong result.
        It didn't get the editors' pick at level front: every slot that suits it was taken.
        It didn't get a spare slot at level shelf: every slot that suits it was taken before its turn, at number 2 in line, where weak results go last.
        It didn't get a spare slot at level new: every slot that suits it was taken before its turn, at number 1 in line.

    For cy, week 20
      cedar: featured in banner
        The editors picked it for level front.
      clove: not featured
        It didn't get the editors' pick at level shelf: your other books had reached your cap of 1 slot a week.
        It didn't get a spare slot at level new: your other books had reached your cap of 1 slot a week.

    For di, week 20
      dill: featured in debut
        It has a newcomer's trial, at level new.

    For ed, week 20
      elm: not featured
        Its latest chapter, in week 9, is more than 4 weeks old, so only a promise can place it.

    For flo, week 20
      fir: not featured
        It didn't get the editors' pick at level new: every slot that suits it was taken.
        It didn't get a spare slot at level new: every slot that suits it was taken before its turn, at number 2 in line.

    """)
}
