import ./samples { feature, week_20 }

// Each book at the low level, with how many it beat, and a star if it's strong.
fn summary(features: List<Feature>, policy: Policy = Policy {}) -> Text {
  at_level(Input { ..week_20(features: features), policy }, "low")
    .map(s => "{s.score.book}{s.beaten}/{s.others}{if s.is_strong { "*" } else { "" }}")
    .sorted()
    .join(" ")
}

test "a book is strong if it beat half of the others, or as many as the policy asks" {
  features = [
    feature("a", "low", 19, 300),
    feature("b", "low", 19, 200),
    feature("c", "low", 19, 100),
  ]
  expect summary(features) == "a2/2* b1/2* c0/2"
  expect summary(features, Policy { strong_percent: 51 }) == "a2/2* b1/2 c0/2"
  expect summary(features, Policy { strong_percent: 0 }) == "a2/2* b1/2* c0/2"
}

test "it's the share that counts, and not the number" {
  expect summary([feature("a", "low", 19, 50, 100), feature("b", "low", 19, 4000, 10_000)])
    == "a1/1* b0/1"
}

test "the largest counts are compared exactly" {
  most = Int.max_value()
  expect summary([
    feature("a", "low", 19, most - 1, most),
    feature("b", "low", 19, most - 2, most - 1),
  ]) == "a1/1* b0/1"
}

test "a tie beats nobody, and nor does a book that's alone at its level" {
  expect summary([feature("a", "low", 19, 100, 300), feature("b", "low", 19, 200, 600)])
    == "a0/1 b0/1"
  expect summary([feature("a", "low", 19, 900), feature("b", "top", 19, 1)]) == "a0/0"
}

test "ties count toward the percentage, once a book has beaten another" {
  features = [
    feature("a", "low", 19, 300),
    feature("b", "low", 19, 30, 100),
    feature("c", "low", 19, 1),
    feature("d", "low", 19, 1),
    feature("e", "low", 19, 301),
  ]
  expect summary(features, Policy { strong_percent: each(0, 75) }) == "a2/4* b2/4* c0/4 d0/4 e4/4*"
  expect summary(features, Policy { strong_percent: 76 }) == "a2/4 b2/4 c0/4 d0/4 e4/4*"
}

test "only a book's latest counted feature is compared" {
  features = [
    Feature { book: "a", level: "low", week: 19 },
    feature("a", "low", 18, 100),
    feature("a", "low", 17, 900),
    feature("b", "low", 17, 500),
  ]

  expect summary(features) == "a0/1 b1/1*"
}

test "a feature that's too old or too small isn't compared" {
  expect summary([feature("a", "low", 8), feature("b", "low", 7)]) == "a0/0"
  expect summary([feature("a", "low", 19, 1, 100), feature("b", "low", 19, 99, 99)]) == "a0/0"
}
