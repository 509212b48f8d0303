part of standings

proof fn same_scores(a: [Score], b: [Score]) {
  require a.all_distinct(score => score.book), b.all_distinct(score => score.book)
  require every score in a { b.has(score) }, every score in b { a.has(score) }

  claim is_permutation(a, b)
}

proof fn one_result_each(features: [Feature], week: Week, policy: Policy) {
  require features.all_distinct(feature => (feature.book, feature.week))

  claim results_of(features, week, policy).all_distinct(score => score.book)

  spec latest = features.filter(feature => is_result(feature, features, week, policy))
  prove latest.all_distinct(feature => (feature.book, feature.week))
}

proof fn the_rest_are_better(rivals: [Score], score: Score) {
  claim beaten_among(rivals, score) + tied_among(rivals, score)
    == rivals.size - 1 - rivals.count(other => beats(other, score))

  if rivals.size > 0 { the_rest_are_better(rivals[..rivals.size - 1], score) }
}

proof fn equal_shares_count_alike(rivals: [Score]) {
  require every score in rivals { score.readers.reached >= 1 }

  claim every a in rivals {
    every b in rivals {
      if ties(a, b) {
        beaten_among(rivals, a) == beaten_among(rivals, b)
          and tied_among(rivals, a) == tied_among(rivals, b)
      }
    }
  }

  prove every a in rivals {
    every b in rivals {
      every other in rivals {
        if ties(a, b) {
          beats(a, other) == beats(b, other) and ties(a, other) == ties(b, other)
        }
      }
    }
  }
}

proof fn ties_beat_as_many(rivals: [Score]) {
  require every score in rivals { score.readers.reached >= 1 }

  claim every a in rivals {
    every b in rivals {
      ties(a, b) == (beaten_among(rivals, a) == beaten_among(rivals, b))
    }
  }

  equal_shares_count_alike(rivals)
}

proof fn the_best_beat_or_tie_all(rivals: [Score], score: Score, percent: Percent) {
  claim if rivals.any(other => beats(score, other))
      and not rivals.any(other => beats(other, score)) {
    is_strong_among(rivals, score, percent)
  }

  the_rest_are_better(rivals, score)
}
