import ./samples { book, closure, feature, hold, pick, promise, slot, week_20 }

fn mistake_in(input: Input) -> Text {
  _ = Site(input) catch mistake { return mistake.text() }
  "none"
}

test "a sound input is accepted, and its books can be found" {
  site = Site(week_20([slot("s", "low")], [book("a1")], [promise("a1", "top", 1, 30)]))
  expect site.book("a1").author == "a"
}

test "a name can't be listed twice" {
  twice = promise("a", "low", 1, 2)
  expect mistake_in(Input { ..week_20(), levels: ["x", "x"] }) == `levels[1]: "x" is listed twice`
  expect mistake_in(Input { ..week_20(), genres: ["x", "x"] }) == `genres[1]: "x" is listed twice`
  expect mistake_in(week_20([slot("s", "low"), slot("s", "top")]))
    == `slots[1]: "s" is listed twice`
  expect mistake_in(week_20(books: [book("a"), book("a")])) == `books[1]: "a" is listed twice`
  expect mistake_in(week_20(books: [book("a")], promises: [twice, twice]))
    == `promises[1]: "a/low/1-2" is listed twice`
}

test "every level, genre and book that's named has to be listed" {
  expect mistake_in(week_20([slot("s", "x")])) == `slots[0].level: "x" isn't listed`
  expect mistake_in(week_20([slot("s", "low", ["x"])])) == `slots[0].genres: "x" isn't listed`
  expect mistake_in(week_20(books: [book("a", ["x"])])) == `books[0].genres: "x" isn't listed`
  expect mistake_in(week_20(promises: [promise("x", "low", 1, 2)]))
    == `promises[0].book: "x" isn't listed`
  expect mistake_in(week_20(books: [book("a")], promises: [promise("a", "x", 1, 2)]))
    == `promises[0].level: "x" isn't listed`
  expect mistake_in(week_20(features: [feature("x", "low", 1)]))
    == `features[0].book: "x" isn't listed`
  expect mistake_in(week_20(books: [book("a")], features: [feature("a", "x", 1)]))
    == `features[0].level: "x" isn't listed`
}

test "a feature is in the past, and a book has at most one in a week" {
  expect mistake_in(week_20(books: [book("a")], features: [feature("a", "low", 20)]))
    == "features[0].week: must be before the week that's being planned"

  features = [feature("a", "low", 19), feature("a", "top", 19)]
  expect mistake_in(week_20(books: [book("a")], features: copy features))
    == "features[1]: this book already has a feature in that week"
}

test "the calendar can only name what's listed, in any week" {
  input = week_20([slot("s", "low")], [book("a")])
  expect mistake_in(Input { ..input, closures: [closure("a", 1, 2)] })
    == `closures[0].slot: "a" isn't listed`
  expect mistake_in(Input { ..input, holds: [hold("s", 1, 2)] })
    == `holds[0].book: "s" isn't listed`
  expect mistake_in(Input { ..input, picks: [pick("x", "low", 1)] })
    == `picks[0].book: "x" isn't listed`
  expect mistake_in(Input { ..input, picks: [pick("a", "x", 30)] })
    == `picks[0].level: "x" isn't listed`
}

test "a book has at most one pick in a week" {
  week = each(19, 20, 21)
  input = week_20(books: [book("a"), book("b")])
  picks = [pick("a", "low", week), pick("b", "low", week), pick("a", "low", 30)]
  expect mistake_in(Input { ..input, picks }) == "none"
  expect mistake_in(Input { ..input, picks: picks + [pick("a", each("low", "top"), week)] })
    == "picks[3]: this book already has a pick in that week"
}
