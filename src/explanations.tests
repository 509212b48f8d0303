import ./samples { book, feature, promise, slot, trial_slot, week_20 }

fn reasons_for(id: Str, input: Input) -> List<Text> {
  site = Site(input)
  books = explain(site, planner.plan(site)).flat_map(explanation => explanation.books)
  (books.first_where(each_book => each_book.book == id) else panic("no explanation")).reasons
}

test "newcomers are told why they have a trial or not" {
  input = week_20(
    [trial_slot("t1", ["fantasy"]), trial_slot("t2", ["fantasy"])],
    ["a1", "a2", "b", "c"].map(id => book(id, ["fantasy"])) + [book("d", ["romance"])],
  )

  expect reasons_for("a1", input) == ["It has a newcomer's trial, at level low."]
  expect reasons_for("a2", input)[0]
    == "It didn't get a trial: your other books had reached your cap of 1 slot a week."
  expect reasons_for("c", input)[0]
    == "It didn't get a trial: every slot that suits it was taken before its turn, at number 3 in line."
  expect reasons_for("d", input)[0]
    == "It didn't get a trial: there's no such slot for its genres this week."
}

test "a book is told how it compared, and what that was worth" {
  input = week_20([slot("s", "mid")], [book("a"), book("b"), book("c")], features: [
    feature("a", "low", 18, 333),
    feature("b", "low", 19, 1),
    feature("c", "top", 19, 5),
  ])

  expect reasons_for("a", input) == [
    "It earned level mid by the readers that it kept one level down.",
    "At level low in week 18, it kept 333 of 1,000 readers (33.3%), beating 1 of 1 other book there. "
      + "That earns it a place in line for level mid.",
  ]

  expect reasons_for("b", input)[0]
    .ends_with("0 of 1 other book there. That isn't a strong result.")
  expect reasons_for("c", input)[0].ends_with("No other book there has a result to compare with.")
}

test "a book is told why its latest feature isn't compared" {
  (latest, cause) = each(
    (feature("a", "low", 7), "it's more than 12 weeks old."),
    (feature("a", "low", 19, 1, 99), "it reached fewer than 100 readers."),
    (Feature { book: "a", level: "low", week: 19 }, "its readers haven't been counted."),
  )

  expect reasons_for("a", week_20(books: [book("a")], features: [latest]))[0]
    == "Its feature in week {latest.week} isn't compared, since {cause}"
}

test "an inactive book is told so" {
  input = week_20(books: [book("a", chapter_weeks: [15]), book("b", chapter_weeks: [21])])
  expect reasons_for("a", input)
    == ["Its latest chapter, in week 15, is more than 4 weeks old, so only a promise can place it."]
  expect reasons_for("b", input) == ["It has no chapters yet, so only a promise can place it."]
}

test "a stalled book with a strong result isn't told that it's in line" {
  input = week_20([slot("s", "mid")], [book("a", chapter_weeks: [10]), book("b")], features: [
    feature("a", "low", 12, 500),
    feature("b", "low", 13, 1),
  ])

  expect reasons_for("a", input)[1]
    .ends_with("That's a strong result, but it needs a new chapter to ask for level mid.")
}

test "a missed promise has its reason" {
  input = week_20(
    [slot("s", "top")],
    [book("a"), book("b")],
    [promise("a", "top", 1, 20), promise("b", "top", 2, 20)],
  )

  expect reasons_for("a", input) == [
    "It's at level top because a promise was on its last week.",
    "Promise a/top/1-20, of level top, is kept this week.",
  ]

  reasons = reasons_for("b", input)
  expect reasons[0]
    == "It didn't get its promised slot at level top: "
      + "other promises on their last eligible week took every slot that suits it."
  expect reasons.last()
    == "Promise b/top/2-20, of level top, ends this week, and couldn't be kept. "
      + "Please contact the editors."
}

test "a promise that's missed for another of the same book's has its reason" {
  input = week_20(
    [slot("s1", "mid"), slot("s2", "top")],
    [book("a")],
    [promise("a", "mid", 1, 20), promise("a", "top", 2, 20)],
  )

  expect reasons_for("a", input)[1]
    == "It didn't get its promised slot at level top: "
      + "a book can only have one slot a week, and it has one for another promise."
}

test "a book's missed promises are explained in the order that they opened" {
  promises = [promise("a", "mid", 1, 20), promise("a", "top", 2, 20), promise("a", "mid", 3, 20)]
  reasons = reasons_for("a", week_20([slot("s", "mid")], [book("a")], promises))
  expect reasons[1].contains("slot at level top: ") and reasons[2].contains("slot at level mid: ")
}

test "a book that's promoted late, into a slot that was left, is told as if it had been at once" {
  input = week_20(
    [slot("s1", "top", ["fantasy"]), slot("s2", "top", ["romance"]), slot("s3", "mid")],
    [
      book("a", ["romance"]),
      book("b", ["fantasy"]),
      book("c", ["fantasy"]),
      book("d", ["fantasy"]),
    ],
    features: ["a", "b", "c", "d"].map(id => feature(id, "top", 10)) + [
      feature("c", "low", 15, 1),
      feature("b", "low", 16, 3),
      feature("a", "low", 17, 4),
      feature("d", "low", 18, 1),
    ],
  )

  expect reasons_for("b", input)[0].starts_with("It earned level mid")
  expect not reasons_for("b", input).any(reason => reason.starts_with("It didn't get"))

  // c and a have the top slots, and b's turn came between theirs.
  expect reasons_for("d", input).any(reason => reason.ends_with("at number 3 in line."))
}
