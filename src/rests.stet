// A book rests after each feature. Only a promise that's due or pressing can interrupt that.
import ./input { Input, Week }

// Whether the week that's being planned is one of the `rest_weeks` after a feature of this book.
pub spec fn is_resting(input: Input, book: Text) -> Bool {
  any feature in input.features {
    feature.book == book and feature.week < input.week <= feature.week + input.policy.rest_weeks
  }
}

// The books that are resting, each with the week of its latest feature.
pub fn by_book(input: Input) -> Map<Text, Week> {
  proved require every feature in input.features { feature.week < input.week }

  claim every book: Text { result.has(book) == is_resting(input, book) }
  claim every _, featured in result { input.week - featured <= input.policy.rest_weeks }

  var latest = Map<Text, Week>()
  for feature in input.features {
    if input.week - feature.week <= input.policy.rest_weeks {
      latest[feature.book] = max(feature.week, latest.get(feature.book) else feature.week)
    }
  }

  latest
}
