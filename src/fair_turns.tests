// The owner's examples of fair turns, each with all that's printed for it.
import ./input { Book, Input, Name, Policy, Week }
import ./planner
import ./report { Report }
import ./samples { feature, slot, week_20 }
import ./site { Site }

const authors: List<Name> = ["ann", "bo", "cy", "di", "ed"]

fn empty_site() -> Input {
  Input { ..week_20(), levels: ["new", "shelf", "front"], genres: ["fantasy", "mystery"] }
}

// A book by the author who has its initial.
fn novel(id: Name, chapter_weeks: List<Week> = [19], genres: List<Name> = []) -> Book {
  author = authors.first_where(name => name[0] == id[0]) else panic("no such author")
  Book { id, author, genres, chapter_weeks }
}

fn printed(input: Input) -> Text {
  site = Site(input)
  Report(site, planner.plan(site)).text()
}

test "three books that tie for best are all in line for promotion" {
  input = Input {
    ..empty_site(),
    slots: [slot("pick", "shelf")],
    books: [novel("ash"), novel("birch"), novel("cedar"), novel("dune")],
    features: [
      feature("ash", "new", 17, 300),
      feature("birch", "new", 15, 30, 100),
      feature("cedar", "new", 16, 60, 200),
      feature("dune", "new", 14, 10),
    ],
  }

  expect printed(input) == """
    Week 20

    SLOT  LEVEL  BOOK   AUTHOR  WHY
    pick  shelf  birch  bo      promotion

    For ann, week 20
      ash: not featured
        At level new in week 17, it kept 300 of 1,000 readers (30.0%), beating 1 and tying with 2 of 3 other books there. That earns it a place in line for level shelf.
        It didn't get its promotion to level shelf: every slot that suits it was taken before its turn, at number 3 in line.
        It didn't get a spare slot at level new: there's no such slot for its genres this week.

    For bo, week 20
      birch: featured in pick
        It earned level shelf by the readers that it kept one level down.
        At level new in week 15, it kept 30 of 100 readers (30.0%), beating 1 and tying with 2 of 3 other books there. That earns it a place in line for level shelf.

    For cy, week 20
      cedar: not featured
        At level new in week 16, it kept 60 of 200 readers (30.0%), beating 1 and tying with 2 of 3 other books there. That earns it a place in line for level shelf.
        It didn't get its promotion to level shelf: every slot that suits it was taken before its turn, at number 2 in line.
        It didn't get a spare slot at level new: there's no such slot for its genres this week.

    For di, week 20
      dune: not featured
        At level new in week 14, it kept 10 of 1,000 readers (1.0%), beating 0 of 3 other books there. That isn't a strong result.
        It didn't get a spare slot at level new: there's no such slot for its genres this week.

    """
}

test "ties count toward the whole percentage, but books that all tie aren't strong" {
  input = Input {
    ..empty_site(),
    slots: [slot("banner", "front"), slot("pick", "shelf")],
    books: [novel("ash"), novel("birch"), novel("cedar"), novel("dune"), novel("elm")],
    features: [
      feature("ash", "shelf", 16, 300),
      feature("birch", "shelf", 17, 300),
      feature("cedar", "new", 14, 200),
      feature("dune", "new", 15, 200),
      feature("elm", "new", 13, 100),
    ],
    policy: Policy { strong_percent: 100 },
  }

  expect printed(input) == """
    Week 20

    SLOT    LEVEL  BOOK     AUTHOR  WHY
    banner  front  (empty)
    pick    shelf  cedar    cy      promotion

    For ann, week 20
      ash: not featured
        At level shelf in week 16, it kept 300 of 1,000 readers (30.0%), beating 0 and tying with 1 of 1 other book there. That isn't a strong result.
        It didn't get a spare slot at level shelf: every slot that suits it was taken before its turn, at number 1 in line.
        It didn't get a spare slot at level new: there's no such slot for its genres this week.

    For bo, week 20
      birch: not featured
        At level shelf in week 17, it kept 300 of 1,000 readers (30.0%), beating 0 and tying with 1 of 1 other book there. That isn't a strong result.
        It didn't get a spare slot at level shelf: every slot that suits it was taken before its turn, at number 2 in line.
        It didn't get a spare slot at level new: there's no such slot for its genres this week.

    For cy, week 20
      cedar: featured in pick
        It earned level shelf by the readers that it kept one level down.
        At level new in week 14, it kept 200 of 1,000 readers (20.0%), beating 1 and tying with 1 of 2 other books there. That earns it a place in line for level shelf.

    For di, week 20
      dune: not featured
        At level new in week 15, it kept 200 of 1,000 readers (20.0%), beating 1 and tying with 1 of 2 other books there. That earns it a place in line for level shelf.
        It didn't get its promotion to level shelf: every slot that suits it was taken before its turn, at number 2 in line.
        It didn't get a spare slot at level new: there's no such slot for its genres this week.

    For ed, week 20
      elm: not featured
        At level new in week 13, it kept 100 of 1,000 readers (10.0%), beating 0 of 2 other books there. That isn't a strong result.
        It didn't get a spare slot at level new: there's no such slot for its genres this week.

    """
}
