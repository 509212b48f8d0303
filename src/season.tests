// Runs a site for several weeks, with each lineup fed back as the next week's history.
import ./input { Feature, Input, Name, Readers, Week }
import ./planner
import ./samples { book, promise, slot, trial_slot, week_20 }
import ./site { Site }

const ids: List<Name> = ["a", "b", "c", "d", "e", "f", "g", "h"]

fn new_site() -> Input {
  slots = [trial_slot("t"), slot("s1", "low"), slot("s2", "mid"), slot("s3", "top")]
  week_20(copy slots, ids.map(id => book(id, chapter_weeks: List.filled_by(40, week => week))))
}

// Returns all the features up to this week. A book keeps more readers the later its id is.
fn run_until(last_week: Week, take input: Input) -> List<Feature> {
  while input.week <= last_week {
    plan = planner.plan(Site(input))
    expect not plan.promises.any(outcome => outcome.status is :missed | :lapsed)
    for feature in plan.lineup.features(input.week) {
      quality = ids.find(feature.book) else panic("no such book")
      readers = Readers { reached: 1000, kept: 100 + 50 * quality }
      input.features.push(Feature { ..feature, readers })
    }

    input.week += 1
  }

  input.features
}

test "every newcomer has a first chance before any has a second at the lowest level" {
  features = run_until(23, new_site()).filter(feature => feature.level == "low")
  expect features.map(feature => feature.book).sorted() == ids
}

test "the best book climbs every rung, and the worst never leaves the lowest" {
  features = run_until(35, new_site())
  var climb = List<Name>()
  for feature in features.filter(feature => feature.book == "h") {
    _ = climb.push_unique(feature.level)
  }

  expect climb == ["low", "mid", "top"]
  expect features.all(feature => feature.book != "a" or feature.level == "low")
}

test "five promises of one slot, all with the same deadline, are kept between promotions" {
  promises = ids[..5].map(id => promise(id, "mid", 24, 30))
  features = run_until(30, Input { ..new_site(), promises })
  holders = features.filter(f => f.level == "mid" and f.week >= 24).map(feature => feature.book)
  expect ids[..5].all(id => holders.has(id)) and holders.has("h")
}
