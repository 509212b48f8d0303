// Compares the books that were featured at one level, by the share of readers that they kept.
import ./input { Feature, Input, Percent, Policy, Readers, Week }

// A book's latest feature at a level, among those that are recent and reached enough readers.
pub data Score { book: Text, level: Text, week: Week, readers: Readers }

// How a score compares with those of the `others` at its level. A tie isn't `beaten`.
pub data Standing { score: Score, beaten: Size, others: Size, is_strong: Bool }

pub fn at_level(input: Input, level: Str) -> List<Standing> {
  features = input.features.filter(feature => feature.level == level)
  compare(latest_scores(features, input.week, input.policy), input.policy.strong_percent)
}

// Whatever happened at other levels, the standings at this one are the same.
pub proof fn other_levels_are_ignored(a: Input, b: Input, level: Str) {
  require a.week == b.week and a.policy == b.policy
  require a.features.filter(f => f.level == level) == b.features.filter(f => f.level == level)

  claim at_level(a, level) == at_level(b, level)
}

fn latest_scores(features: [Feature], week: Week, policy: Policy) -> List<Score> {
  var latest = Map<Text, Score>()
  for feature in features.sorted_by(feature => feature.week) {
    readers = feature.readers else continue
    if policy.is_recent(feature, week) and readers.reached >= policy.min_readers {
      latest[feature.book] = Score {
        book: feature.book,
        level: feature.level,
        week: feature.week,
        readers,
      }
    }
  }

  latest.values()
}

fn compare(scores: [Score], strong_percent: Percent) -> List<Standing> {
  scores.map(score => {
    beaten = scores.count(other => kept_larger_share(score.readers, other.readers))
    others = scores.size - 1

    // A book that has beaten nobody isn't strong, even if it was alone.
    Standing {
      score,
      beaten,
      others,
      is_strong: beaten > 0 and beaten * 100 >= others * strong_percent,
    }
  })
}

// The fractions are cross-multiplied, so that no rounding makes or breaks a tie.
fn kept_larger_share(a: Readers, b: Readers) -> Bool {
  claim never panics
  claim result == (a.kept * b.reached > b.kept * a.reached)

  i128(a.kept) * b.reached > i128(b.kept) * a.reached
}
