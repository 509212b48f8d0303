// Runs a site for several weeks, with each lineup fed back as the next week's history.
import ./input { Feature, Input, Name, Readers, Week }
import ./runs { season }
import ./samples { book, promise, slot, trial_slot, week_20 }

const ids: List<Name> = ["a", "b", "c", "d", "e", "f", "g", "h"]

fn new_site() -> Input {
  slots = [trial_slot("t"), slot("s1", "low"), slot("s2", "mid"), slot("s3", "top")]
  week_20(copy slots, ids.map(id => book(id, chapter_weeks: List.filled_by(40, week => week))))
}

// The features of a season in which no promise may be lost. A book keeps more readers the later its
// id is.
fn features_until(last_week: Week, input: Input) -> List<Feature> {
  var readers = Map<Text, Readers>(), features = List<Feature>()
  for quality, id in ids {
    readers[id] = Readers { reached: 1000, kept: 100 + 50 * quality }
  }

  for weeks_in, plan in season(input, last_week, readers) {
    expect not plan.promises.any(outcome => outcome.status is :missed | :lapsed)
    features.append(plan.lineup.features(input.week + weeks_in))
  }

  features
}

test "every newcomer has a first chance before any has a second at the lowest level" {
  features = features_until(23, new_site()).filter(feature => feature.level == "low")
  expect features.map(feature => feature.book).sorted() == ids
}

test "the best book climbs every rung, and the worst never leaves the lowest" {
  features = features_until(35, new_site())
  var climb = List<Name>()
  for feature in features.filter(feature => feature.book == "h") {
    _ = climb.push_unique(feature.level)
  }

  expect climb == ["low", "mid", "top"]
  expect features.all(feature => feature.book != "a" or feature.level == "low")
}

test "five promises of one slot, all with the same deadline, are kept between promotions" {
  promises = ids[..5].map(id => promise(id, "mid", 24, 30))
  features = features_until(30, Input { ..new_site(), promises })
  holders = features.filter(f => f.level == "mid" and f.week >= 24).map(feature => feature.book)
  expect ids[..5].all(id => holders.has(id)) and holders.has("h")
}
