import ./input { Input, Slot }
import ./samples { book, closure, feature, hold, pick, promise, slot, trial_slot, week_20 }

// Each slot's book and ground, or "-" if it's empty.
fn lineup_of(input: Input) -> Text {
  plan(Site(input)).lineup.holders
    .map(holder => if holder is some(r) { "{r.book.id}:{r.ground.name}" } else { "-" })
    .join(" ")
}

fn statuses_of(input: Input) -> Text {
  plan(Site(input)).promises
    .map(each_one => "{each_one.promise.book}:{each_one.status.name}")
    .join(" ")
}

test "a promise on its last week is placed, even if the book has stalled" {
  input = week_20(
    [slot("s1", "low"), slot("s2", "top")],
    [book("a", chapter_weeks: [1])],
    [promise("a", "top", 10, 20)],
  )

  expect lineup_of(input) == "- a:due_promise"
  expect statuses_of(input) == "a:kept"
}

test "a promise that was kept, has lapsed or hasn't begun isn't placed" {
  input = week_20(
    [slot("s", "top")],
    ["a", "b", "c"].map(id => book(id, chapter_weeks: [1])),
    [promise("a", "top", 10, 20), promise("b", "top", 10, 19), promise("c", "top", 21, 21)],
    [feature("a", "top", 10)],
  )

  expect lineup_of(input) == "-"
  expect statuses_of(input) == "b:lapsed c:upcoming"
}

test "of two promises for one slot, the one that opened first is kept" {
  input = week_20(
    [slot("s", "top")],
    [book("a"), book("b")],
    [promise("a", "top", 15, 20), promise("b", "top", 10, 20)],
  )

  expect statuses_of(input) == "b:kept a:missed"
}

test "the cap holds even against promises" {
  input = week_20(
    [slot("s1", "top"), slot("s2", "top")],
    [book("a1"), book("a2")],
    [promise("a1", "top", 20, 20), promise("a2", "top", 20, 20)],
  )

  expect statuses_of(input) == "a1:kept a2:missed"
  expect statuses_of(Input { ..input, weekly_cap: 2 }) == "a1:kept a2:kept"
}

test "an author with more promises than the cap doesn't cost another author theirs" {
  input = week_20(
    [slot("s1", "low"), slot("s2", "top")],
    [book("a1"), book("a2"), book("b")],
    [promise("a1", "top", 1, 20), promise("a2", "low", 2, 20), promise("b", "top", 3, 20)],
  )

  expect lineup_of(input) == "a2:due_promise b:due_promise"
}

test "nor does a book with promises at two levels" {
  input = week_20(
    [slot("s1", "low"), slot("s2", "top")],
    [book("a"), book("b")],
    [promise("a", "top", 1, 20), promise("a", "low", 2, 20), promise("b", "top", 3, 20)],
  )

  expect lineup_of(Input { ..input, weekly_cap: 2 }) == "a:due_promise b:due_promise"
}

test "a trial goes to the newcomer that has waited longest" {
  books = [book("a", chapter_weeks: [19, 9]), book("b", chapter_weeks: [19, 8]), book("c")]
  expect lineup_of(week_20([trial_slot("t")], books, features: [feature("c", "low", 2)]))
    == "b:trial"
}

test "an author's first chance comes before another author's second book" {
  books = [book("a1"), book("a2"), book("b", chapter_weeks: [19])]
  expect lineup_of(week_20([trial_slot("t")], books, features: [feature("a1", "low", 2)]))
    == "b:trial"
}

test "an author whose featured book is held has still had a first chance" {
  books = [book("a1"), book("a2"), book("b", chapter_weeks: [19])]
  input = week_20([trial_slot("t")], books, features: [feature("a1", "low", 2)])
  expect lineup_of(Input { ..input, holds: [hold("a1", 1, 30)] }) == "b:trial"
}

test "a slot that's given for a promise isn't one of its author's trials" {
  books = [book("a1"), book("a2"), book("b", chapter_weeks: [19])]
  input = week_20([trial_slot("t1"), trial_slot("t2")], books, [promise("a1", "low", 20, 20)])
  expect lineup_of(Input { ..input, weekly_cap: 2 }) == "a1:due_promise a2:trial"
}

test "trials go round the authors for as long as the slots and the cap allow" {
  slots = ["t1", "t2", "t3", "t4", "t5", "t6", "t7"].map(id => trial_slot(id))
  input = week_20(slots, ["a1", "a2", "a3", "a4", "b1", "b2", "c"].map(id => book(id)))
  expect lineup_of(Input { ..input, weekly_cap: 3 })
    == "a1:trial b1:trial c:trial a2:trial b2:trial a3:trial -"
}

test "an author's first trial can take the only slot that suits another's, and they have a second" {
  input = week_20(
    [trial_slot("t1", ["fantasy"]), trial_slot("t2", ["romance"])],
    [book("a1", ["fantasy"]), book("a2", ["romance"]), book("b", ["fantasy"])],
  )

  expect lineup_of(Input { ..input, weekly_cap: 2 }) == "a1:trial a2:trial"
}

test "a newcomer needs a chapter in the last four weeks, and a scheduled one doesn't count" {
  expect lineup_of(week_20([trial_slot("t")], [book("a", chapter_weeks: [each(16, 20)])]))
    == "a:trial"
  expect lineup_of(week_20([trial_slot("t")], [book("a", chapter_weeks: [15, 21])])) == "-"
  expect lineup_of(week_20([trial_slot("t")], [book("a", chapter_weeks: [])])) == "-"
}

test "a due promise takes a trial slot only if there's no other" {
  input = week_20([trial_slot("t")], [book("a"), book("b")], [promise("b", "low", 1, 20)])
  expect lineup_of(input) == "b:due_promise"
  expect lineup_of(Input { ..input, slots: [trial_slot("t"), slot("s", "low")] })
    == "a:trial b:due_promise"
}

test "a due promise goes before an earned promotion" {
  input = week_20([slot("s", "mid")], [book("a"), book("b")], features: [
    feature("a", "low", 19, 900),
    feature("b", "low", 19, 1),
  ])

  expect lineup_of(input) == "a:promotion"
  expect lineup_of(Input { ..input, promises: [promise("b", "mid", 1, 20)] }) == "b:due_promise"
}

test "a promise that can wait goes after a promotion and before the rotation" {
  input = week_20(
    [slot("s", "mid")],
    [book("a"), book("b"), book("c")],
    [promise("c", "mid", 20, 21)],
    [feature("a", "low", 19, 900), feature("b", "low", 19, 1), feature("b", "mid", 10)],
  )

  expect lineup_of(input) == "a:promotion"
  expect statuses_of(input) == "c:open"
  expect lineup_of(Input { ..input, slots: [slot("s1", "mid"), slot("s2", "mid")] })
    == "a:promotion c:open_promise"
}

test "of two promises that can wait, the one with the nearer deadline is kept first" {
  promises = [promise("a", "mid", 1, 30), promise("b", "mid", 20, 29)]
  expect lineup_of(week_20([slot("s", "mid")], [book("a"), book("b")], promises))
    == "b:open_promise"
}

test "a promotion to the promised level keeps the promise" {
  input = week_20(
    [slot("s", "mid")],
    [book("a"), book("b")],
    [promise("a", "mid", 20, 25)],
    [feature("a", "low", 19, 900), feature("b", "low", 19, 1)],
  )

  expect lineup_of(input) == "a:promotion" and statuses_of(input) == "a:kept"
}

test "a stalled book's promise waits while it can" {
  books = [book("a", chapter_weeks: [1])]
  expect lineup_of(week_20([slot("s", "mid")], books, [promise("a", "mid", 20, 21)])) == "-"
}

test "a trial slot that no newcomer can use is released, and an unearned level stays empty" {
  input = week_20(
    [trial_slot("t", ["romance"]), slot("s", "top")],
    [book("a", ["fantasy"]), book("b", ["romance"])],
    features: [feature("b", "low", 19)],
  )

  expect lineup_of(input) == "b:rotation -"
}

// A week in which y and z have both earned the middle level.
fn with_two_climbers(slots: List<Slot>, promises: List<Promise>) -> Input {
  week_20(slots, ["a1", "a2", "b", "c", "x", "y", "z"].map(id => book(id)), promises, [
    feature("x", "low", 19, 1),
    feature("y", "low", 19, 3),
    feature("z", "low", 19, 2),
  ])
}

test "a promise goes before a promotion if the later weeks have no room for it" {
  slots = [slot("s", "mid")]
  expect lineup_of(with_two_climbers(slots, [
    promise("b", "mid", 1, 22),
    promise("c", "mid", 1, 21),
  ])) == "y:promotion"
  expect lineup_of(with_two_climbers(slots, [
    promise("b", "mid", 1, 21),
    promise("c", "mid", 2, 21),
  ])) == "b:pressing_promise"
  expect lineup_of(with_two_climbers(slots, [
    promise("b", "mid", 21, 21),
    promise("c", "mid", 1, 21),
  ])) == "c:pressing_promise"
}

test "looking ahead respects the cap, this week and later" {
  promises = ["a1", "a2", "b", "c"].map(id => promise(id, "mid", 1, 21))
  expect lineup_of(with_two_climbers([slot("s1", "mid"), slot("s2", "mid")], promises))
    == "a1:pressing_promise b:pressing_promise"
}

test "a deadline in the far future presses nobody, even if its promise fits no slot" {
  never_ending = ["mid", "top"].map(level => promise("b", level, 0, Int.max_value()))
  expect lineup_of(with_two_climbers([slot("s", "mid")], never_ending)) == "y:promotion"
}

test "a promise is due when holds and closures between them block all of its later weeks" {
  input = Input {
    ..with_two_climbers([slot("s1", "mid")], [promise("b", "mid", 1, Int.max_value())]),
    closures: [closure("s1", 21, 1_000_000_000), closure("s1", 2_000_000_000, Int.max_value())],
  }

  expect lineup_of(Input { ..input, holds: [hold("b", 30, 1_999_999_999)] }) == "b:due_promise"
  expect lineup_of(Input { ..input, holds: [hold("b", 30, 1_999_999_998)] }) == "y:promotion"
}

test "a week is only blocked if every slot that suits the promise is closed" {
  input = Input {
    ..week_20(
      [slot("s1", "mid"), slot("s2", "mid"), slot("s3", "mid", ["romance"]), slot("s4", "top")],
      [book("a", chapter_weeks: [1])],
      [promise("a", "mid", 1, 23)],
    ),
    closures: [closure("s1", 21, 23), closure("s2", 21, 21), closure("s2", 23, 23)],
  }

  expect lineup_of(input) == "- - - -"
  expect lineup_of(Input { ..input, closures: input.closures + [closure("s2", 22, 22)] })
    == "a:due_promise - - -"
}

test "of two due promises, the one that opened first is kept, whichever ends first" {
  input = Input {
    ..week_20([slot("s", "top")], [book("a"), book("b")]),
    closures: [closure("s", 21, 30)],
  }

  (a_ends, b_ends) = each((20, 30), (30, 20))
  promises = [promise("a", "top", 15, a_ends), promise("b", "top", 10, b_ends)]
  expect lineup_of(Input { ..input, promises }) == "b:due_promise"
}

test "a book doesn't win on the strength of an old promise that its feature wouldn't keep" {
  promises = [promise("a", "top", 1, 30), promise("a", "top", 19, 20), promise("b", "top", 10, 20)]
  input = week_20([slot("s", "top")], [book("a"), book("b")], promises)
  expect lineup_of(Input { ..input, closures: [closure("s", 21, 30)] }) == "b:due_promise"
}

test "a promise that no slot suits is only blocked while its book is held" {
  input = Input {
    ..week_20([slot("s", "top", ["romance"])], [book("a")], [promise("a", "top", 1, 30)]),
    closures: [closure("s", 1, 30)],
  }

  expect statuses_of(input) == "a:open"
  expect statuses_of(Input { ..input, holds: [hold("a", 21, 30)] }) == "a:blocked"
}

// a and b have earned the middle level, in that order, and a was at the top before that.
fn with_a_veteran(slots: List<Slot>, promises: List<Promise> = []) -> Input {
  week_20(slots, ["a", "b", "c"].map(id => book(id)), promises, [
    feature("a", "top", 10),
    feature("a", "low", 17, 3),
    feature("b", "low", 18, 2),
    feature("c", "low", 19, 1),
  ])
}

test "a slot that's left goes to a promotion, then an open promise, and then the rotation" {
  var input = with_a_veteran([slot("s1", "top"), slot("s2", "mid")], [promise("c", "mid", 20, 30)])
  input.features.push(feature("c", "mid", 11))
  expect lineup_of(input) == "a:rotation b:promotion"

  input.holds = [hold("b", 20, 20)]
  expect lineup_of(input) == "a:rotation c:open_promise"
  expect lineup_of(Input { ..input, promises: [] }) == "a:rotation c:rotation"
}

test "a slot that's left isn't offered to a book that has one, even a lower one" {
  slots = [slot("s1", "top"), slot("s2", "mid"), slot("s3", "low")]
  expect lineup_of(with_a_veteran(slots, [promise("b", "low", 20, 30)]))
    == "a:rotation - b:open_promise"
}

test "a book that a pick or a promise placed doesn't move up" {
  input = with_a_veteran([slot("s1", "top"), slot("s2", "mid")])
  expect lineup_of(Input { ..input, picks: [pick("a", "mid")] }) == "- a:pick"
  expect lineup_of(Input { ..input, promises: [promise("a", "mid", 1, 20)] }) == "- a:due_promise"
  expect lineup_of(
    with_a_veteran([slot("s1", "top"), slot("s2", "low")], [promise("a", "low", 20, 30)])
  ) == "- a:open_promise"
}

test "a promise that isn't open, or was kept, doesn't stop a book from moving up" {
  var input = with_a_veteran([slot("s1", "top"), slot("s2", "mid")])
  input.promises = [
    each(promise("a", "mid", 21, 30), promise("a", "mid", 1, 19), promise("a", "mid", 11, 30)),
  ]
  if input.promises[0].first_week == 11 { input.features.push(feature("a", "mid", 11)) }
  expect lineup_of(input) == "a:rotation b:promotion"
}

test "a picked book moves over, so that a promotion can use the slot that was left" {
  var input = with_a_veteran([slot("s1", "top"), slot("s2", "mid"), slot("s3", "mid", ["romance"])])
  input.books = [book("a", ["romance"]), book("b"), book("c", ["romance"])]
  expect lineup_of(Input { ..input, picks: [pick("c", "mid")] }) == "a:rotation b:promotion c:pick"
}
