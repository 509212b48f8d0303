import ./input { Count, Policy, Promise }
import ./runs { report_for }
import ./samples { book, closure, feature, pick, promise, slot, week_20 }

// Book a was featured in week 18, and is the only one that could have the slot.
fn rested_site(rest_weeks: Count, promises: List<Promise> = []) -> Input {
  Input {
    ..week_20([slot("s", "low")], [book("a")], promises, [feature("a", "top", 18)]),
    policy: Policy { rest_weeks },
  }
}

fn ground_of(input: Input) -> Text {
  holder = report_for(input).lineup[0].holder else return "-"
  holder.ground.name
}

fn reasons_of(input: Input) -> List<Text> { report_for(input).explanations[0].books[0].reasons }

test "a book rests for just the weeks after its feature, even if the slot stays empty" {
  input = rested_site(2)
  expect [19, 20, 21].map(week => ground_of(Input { ..input, week })) == ["-", "-", "rotation"]
  expect ground_of(Input { ..rested_site(0), week: 19 }) == "rotation"
}

test "a rest runs from the latest feature, whatever order they're listed in" {
  features = [feature("a", "low", 17), feature("a", "top", 19), feature("a", "low", 18)]
  expect reasons_of(Input { ..rested_site(5), features })[0]
    == "It's resting through week 24, after its feature in week 19."
}

test "a rest may end after the last week that can be planned" {
  expect reasons_of(rested_site(Int.max_value()))[0]
    == "It's resting through week 9223372036854775825, after its feature in week 18."
}

test "a promise on its last week interrupts a rest, and the letter tells of both" {
  input = rested_site(2, [promise("a", "low", 19, 20)])
  expect ground_of(input) == "due_promise"
  expect reasons_of(input)[..2] == [
    "A promise interrupts its rest, which followed its feature in week 18.",
    "It's at level low because a promise was on its last week.",
  ]
}

test "a promise whose weeks all fall in a rest waits for the last eligible one" {
  input = rested_site(9, [promise("a", "low", 19, 22)])
  expect ground_of(input) == "-" and report_for(input).blocked_promises.is_empty()
  expect ground_of(Input { ..input, week: 22 }) == "due_promise"
  expect ground_of(Input { ..input, closures: [closure("s", 21, 22)] }) == "due_promise"
}

test "a resting book's promise is only pressing if its rival is resting too" {
  input = Input {
    ..rested_site(2, ["a", "b"].map(id => promise(id, "low", 19, 21))),
    books: [book("a"), book("b")],
  }

  expect report_for(input).lineup[0].holder?.book == "b" and ground_of(input) == "pressing_promise"

  features = ["a", "b"].map(id => feature(id, "top", 18))
  expect ground_of(Input { ..input, features }) == "pressing_promise"
}

test "a pick of a resting book is unmet, unless a due promise gives it that level" {
  picks = [pick("a", "low")]
  expect report_for(Input { ..rested_site(2), picks }).unmet_picks == picks
  expect report_for(Input { ..rested_site(2, [promise("a", "low", 19, 20)]), picks }).unmet_picks
    == []
}
