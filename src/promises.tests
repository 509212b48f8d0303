import ./samples { book, feature, promise, week_20 }

fn owed_ids(promises: List<Promise>, features: List<Feature>) -> Text {
  site = Site(week_20(books: [book("a"), book("b")], promises: promises, features: features))
  owed(site).map(each_promise => each_promise.id).join(" ")
}

test "a feature of that book and level, within its weeks, keeps a promise" {
  expect owed_ids([promise("a", "mid", 5, 7)], [feature("a", "mid", each(5, 6, 7))]) == ""
}

test "no other feature keeps it" {
  other = each(
    feature("a", "mid", 4),
    feature("a", "mid", 8),
    feature("a", "top", 6),
    feature("b", "mid", 6),
  )

  expect owed_ids([promise("a", "mid", 5, 7)], [other]) == "a/mid/5-7"
}

test "one feature keeps one promise, the one that ends first" {
  expect owed_ids([promise("a", "mid", 1, 30), promise("a", "mid", 5, 7)], [feature("a", "mid", 6)])
    == "a/mid/1-30"
}

test "features are credited in order of week, however they're listed" {
  expect owed_ids(
    [promise("a", "mid", 1, 9), promise("a", "mid", 5, 12)],
    [feature("a", "mid", 8), feature("a", "mid", 2)],
  ) == ""
}
