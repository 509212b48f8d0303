part of standings

proof fn same_scores(a: [Score], b: [Score]) {
  require a.all_distinct(score => score.book), b.all_distinct(score => score.book)
  require every score in a { b.has(score) }, every score in b { a.has(score) }

  claim is_permutation(a, b)
}

proof fn one_result_each(features: [Feature], week: Week, policy: Policy) {
  require features.all_distinct(feature => (feature.book, feature.week))

  claim results_of(features, week, policy).all_distinct(score => score.book)

  spec latest = features.filter(feature => is_result(feature, features, week, policy))
  prove latest.all_distinct(feature => (feature.book, feature.week))
}
