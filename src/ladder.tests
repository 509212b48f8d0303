import ./input { Name }
import ./samples { book, feature, week_20 }

fn site_with(features: List<Feature>, stalled: Str = "") -> Site {
  books =
    ["a", "b", "c", "d"].map(id => book(id, chapter_weeks: [if id == stalled { 1 } else { 19 }]))
  Site(week_20(books: books, features: features))
}

fn summary(requests: [Request]) -> Text {
  requests
    .map(r => "{r.book.id}:{if r.target is :level(level) { level } else { "trial" }}")
    .join(" ")
}

fn promotions(site: Site) -> Text {
  waiting = careers.by_longest_wait(site)
  summary(promotion_requests(site, waiting, assess(site, waiting)))
}

fn rotation(site: Site) -> Text {
  waiting = careers.by_longest_wait(site)
  summary(rotation_requests(site, waiting, assess(site, waiting)))
}

fn three_at(level: Name) -> List<Feature> {
  [feature("a", level, 15, 200), feature("b", level, 16, 300), feature("c", level, 17, 100)]
}

test "strong books ask for the next level, the strongest first" {
  expect promotions(site_with(three_at("low"))) == "b:mid a:mid"
  expect promotions(site_with(three_at("mid"))) == "b:top a:top"
  expect promotions(site_with(three_at("top"))) == ""
}

test "of two that tie, the one that has waited longer goes first" {
  features = [
    feature("a", "low", 16, 200),
    feature("b", "low", 15, 200),
    feature("c", "low", 17, 1),
  ]
  expect promotions(site_with(features)) == "b:mid a:mid"
}

test "a stalled book isn't promoted, but is still compared" {
  expect promotions(site_with(three_at("low"), stalled: "b")) == "a:mid"
  expect promotions(site_with(three_at("low"), stalled: "c")) == "b:mid a:mid"
}

test "a result is rewarded once, by any later feature higher up" {
  expect promotions(site_with(three_at("low") + [feature("b", each("mid", "top"), 17)])) == "a:mid"
  expect promotions(site_with(three_at("low") + [feature("b", "mid", 15)])) == "b:mid a:mid"
}

test "the top level is filled first" {
  features = three_at("low") + [feature("d", "mid", 10, 2), feature("c", "mid", 10, 1)]
  expect promotions(site_with(features)) == "d:top b:mid a:mid"
}

test "the rotation offers a book the levels up to the highest that it was recently at" {
  site = site_with([feature("a", "mid", 8), feature("b", "top", 7)], stalled: "d")
  expect rotation(site) == "a:mid b:low a:low c:low"
}

test "weak results go last in the rotation at their own level, unless it's the lowest" {
  features = [feature("a", "mid", 15, 2), feature("b", "mid", 16, 1), feature("c", "mid", 17, 3)]
  expect rotation(site_with(features, stalled: "d")) == "a:mid c:mid b:mid a:low b:low c:low"

  lowest = features.map(each_one => Feature { ..each_one, level: "low" })
  expect rotation(site_with(lowest, stalled: "d")) == "a:low b:low c:low"
}

test "a weak result lasts until a later one is counted" {
  features = [feature("a", "mid", 14, 1), feature("b", "mid", 16, 2)]
  uncounted = Feature { book: "a", level: "mid", week: 15 }
  expect rotation(site_with(features + [uncounted])).starts_with("b:mid a:mid")
  expect rotation(site_with(features + [feature("a", "mid", 15, 2)])).starts_with("a:mid b:mid")
}
