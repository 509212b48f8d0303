// Compares the books that were featured at one level, by the share of readers that they kept.
part proofs/standings

import ./input { Feature, Input, Percent, Policy, Readers, Week }

// A book's latest feature at a level, among those that are recent and reached enough readers.
pub data Score { book: Text, level: Text, week: Week, readers: Readers }

// How a score compares with those of the `others` at its level.
pub data Standing {
  score: Score,
  beaten: Size,
  tied: Size,
  others: Size,
  is_strong: Bool,
  is_weak: Bool,  // it isn't strong, and another book kept a larger share
}

// The scores that are compared at a level. No other level's features come into it.
pub spec fn results_at(input: Input, level: Text) -> [Score] {
  results_of(input.features.filter(feature => feature.level == level), input.week, input.policy)
}

spec fn results_of(features: [Feature], week: Week, policy: Policy) -> [Score] {
  claim every score in result {
    any f in features { f.book == score.book and f.level == score.level }
  }

  claim every score in result { score.readers.reached >= 1 }

  features.filter(feature => is_result(feature, features, week, policy)).map(f => score_of(f))
}

// Whether this is its book's latest feature that counts.
spec fn is_result(feature: Feature, features: [Feature], week: Week, policy: Policy) -> Bool {
  counts(feature, week, policy) and every other in features {
    if other.book == feature.book and counts(other, week, policy) { other.week <= feature.week }
  }
}

spec fn counts(feature: Feature, week: Week, policy: Policy) -> Bool {
  feature.week >= week - policy.lookback_weeks
    and feature.readers is some(readers)
    and readers.reached >= policy.min_readers
}

spec fn score_of(feature: Feature) -> Score {
  readers = feature.readers else Readers { reached: 0, kept: 0 }
  Score { book: feature.book, level: feature.level, week: feature.week, readers }
}

// Whether the first kept a larger share of its readers.
spec fn beats(a: Score, b: Score) -> Bool {
  a.readers.kept * b.readers.reached > b.readers.kept * a.readers.reached
}

spec fn ties(a: Score, b: Score) -> Bool {
  a.readers.kept * b.readers.reached == b.readers.kept * a.readers.reached
}

pub spec fn beaten_among(rivals: [Score], score: Score) -> Int {
  rivals.count(other => beats(score, other))
}

// A score is one of its own `rivals`, and its tie with itself doesn't count.
spec fn tied_among(rivals: [Score], score: Score) -> Int {
  rivals.count(other => ties(score, other)) - 1
}

pub spec fn is_strong_among(rivals: [Score], score: Score, percent: Int) -> Bool {
  beaten = beaten_among(rivals, score)
  beaten >= 1 and 100 * (beaten + tied_among(rivals, score)) >= percent * (rivals.size - 1)
}

pub spec fn is_weak_among(rivals: [Score], score: Score, percent: Int) -> Bool {
  not is_strong_among(rivals, score, percent) and rivals.count(other => beats(other, score)) >= 1
}

// Whether this is the standing of one of these scores among the rest.
pub spec fn Standing.is_true(self, rivals: [Score], percent: Int) -> Bool {
  rivals.has(@score)
    and @beaten == beaten_among(rivals, @score)
    and @tied == tied_among(rivals, @score)
    and @others == rivals.size - 1
    and @is_strong == is_strong_among(rivals, @score, percent)
    and @is_weak == is_weak_among(rivals, @score, percent)
}

pub fn at_level(input: Input, level: Str) -> List<Standing> {
  claim if input.features.all_distinct(feature => (feature.book, feature.week)) {
    (every standing in result {
      standing.is_true(results_at(input, level), input.policy.strong_percent)
    })
      and every score in results_at(input, level) {
        any standing in result { standing.score == score }
      }
  }

  features = input.features.filter(feature => feature.level == level)
  compare(latest_scores(features, input.week, input.policy), input.policy.strong_percent)
}

// Whatever happened at other levels, the standings at this one are the same.
pub proof fn other_levels_are_ignored(a: Input, b: Input, level: Str) {
  require a.week == b.week and a.policy == b.policy
  require a.features.filter(f => f.level == level) == b.features.filter(f => f.level == level)

  claim at_level(a, level) == at_level(b, level)
}

// A book that nobody beat is strong if it beat anyone, however many it ties with.
pub proof fn the_best_are_strong(input: Input, level: Str) {
  require input.features.all_distinct(feature => (feature.book, feature.week))

  spec rivals = results_at(input, level)

  claim every standing in at_level(input, level) {
    if rivals.any(other => beats(standing.score, other))
        and not rivals.any(other => beats(other, standing.score)) {
      standing.is_strong
    }
  } by {
    // Without these steps, the proof needs a long search.
    prove standing.is_true(rivals, input.policy.strong_percent)
    the_best_beat_or_tie_all(rivals, standing.score, input.policy.strong_percent)
  }
}

// Two books that kept the same share at a level are judged alike.
pub proof fn equal_shares_are_judged_alike(input: Input, level: Str) {
  require input.features.all_distinct(feature => (feature.book, feature.week))

  claim every a in at_level(input, level) {
    every b in at_level(input, level) {
      if ties(a.score, b.score) { a.is_strong == b.is_strong and a.is_weak == b.is_weak }
    }
  }

  equal_shares_count_alike(results_at(input, level))
}

fn latest_scores(features: [Feature], week: Week, policy: Policy) -> List<Score> {
  spec is_sound = features.all_distinct(feature => (feature.book, feature.week))

  claim if is_sound { is_permutation(result, results_of(features, week, policy)) }
  claim every score in result { score.readers.reached >= 1 }

  var latest = Map<Text, Score>()
  in_order = features.sorted_by(feature => feature.week)
  for done, feature in in_order {
    invariant every book, score in latest {
      score.book == book
        and any f in in_order[..done] { counts(f, week, policy) and score == score_of(f) }
    }

    invariant every f in in_order[..done] {
      if counts(f, week, policy) { latest.get(f.book) is some(score) and f.week <= score.week }
    }

    readers = feature.readers else continue
    if policy.is_recent(feature, week) and readers.reached >= policy.min_readers {
      latest[feature.book] = Score {
        book: feature.book,
        level: feature.level,
        week: feature.week,
        readers,
      }
    }
  }

  prove every f in features {
    if counts(f, week, policy) { latest.get(f.book) is some(score) and f.week <= score.week }
  }

  prove every _, score in latest {
    any f in features {
      is_result(f, features, week, policy) and score == score_of(f)
    }
  }

  prove if is_sound {
    is_permutation(latest.values(), results_of(features, week, policy))
  } by {
    one_result_each(features, week, policy)
    prove every f in features {
      if is_result(f, features, week, policy) { latest.get(f.book) == score_of(f) }
    }

    same_scores(latest.values(), results_of(features, week, policy))
  }

  latest.values()
}

fn compare(scores: [Score], strong_percent: Percent) -> List<Standing> {
  proved require every score in scores { score.readers.reached >= 1 }

  claim result.size == scores.size
  claim every at, standing in result {
    standing.score == scores[at] and standing.is_true(scores, strong_percent)
  }

  wins = scores.map(score => scores.count(other => kept_larger_share(score.readers, other.readers)))

  // Books tie exactly when they beat the same number, so no pair has to be compared again.
  draws = count_repeats(wins)
  proof ties_beat_as_many(scores)
  prove wins == scores.map(score => beaten_among(scores, score))
  prove every at, score in scores { draws[at] == tied_among(scores, score) } by {
    count_same(
      scores,
      other => ties(score, other),
      other => beaten_among(scores, other) == wins[at],
    )
  }

  prove every score in scores {
    beaten_among(scores, score) + tied_among(scores, score)
      == scores.size - 1 - scores.count(other => beats(other, score))
  } by {
    the_rest_are_better(scores, score)
  }

  List.filled_by(scores.size, at => {
    beaten = wins[at]
    tied = draws[at]
    others = scores.size - 1

    // A book that has beaten nobody isn't strong, even if it was alone or all of them tie.
    is_strong = beaten > 0 and (beaten + tied) * 100 >= others * strong_percent
    is_weak = not is_strong and beaten + tied < others
    Standing { score: scores[at], beaten, tied, others, is_strong, is_weak }
  })
}

// For each number, how many of the others are the same.
fn count_repeats(numbers: [Int]) -> List<Int> {
  claim result.size == numbers.size
  claim every at, repeats in result { repeats == numbers.count(other => other == numbers[at]) - 1 }

  var counts = Map<Int, Int>()
  for done, number in numbers {
    invariant every n: Int {
      (counts.get(n) else 0) == numbers[..done].count(other => other == n)
    }

    counts.increment(number)
  }

  numbers.map(number => (counts.get(number) else panic("every number was counted")) - 1)
}

// The fractions are cross-multiplied, so that no rounding makes or breaks a tie.
fn kept_larger_share(a: Readers, b: Readers) -> Bool {
  claim never panics
  claim result == (a.kept * b.reached > b.kept * a.reached)

  i128(a.kept) * b.reached > i128(b.kept) * a.reached
}
