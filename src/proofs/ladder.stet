part of ladder

// Whether every level that these say was earned really was.
spec fn are_earned(assessments: Map<Text, List<Assessment>>, input: Input) -> Bool {
  every book, list in assessments {
    every each_one in list {
      if each_one.verdict is :earned(level) {
        each_one.standing.score.book == book
          and earns(input, each_one.standing.score, level)
          and each_one.standing.beaten
            == beaten_among(rivals_for(input, level), each_one.standing.score)
      }
    }
  }
}

spec fn records(assessments: Map<Text, List<Assessment>>, book: Text, level: Text) -> Bool {
  assessments.get(book) is some(list)
    and any each_one in list { each_one.verdict == :earned(level) }
}

// Whether these have every level that was earned, as far up as this rung.
spec fn are_complete_up_to(
  assessments: Map<Text, List<Assessment>>,
  input: Input,
  rung: Int,
) -> Bool {
  every level in input.levels {
    every score in rivals_for(input, level) {
      if rung_of(input, level) <= rung and earns(input, score, level) {
        records(assessments, score.book, level)
      }
    }
  }
}

spec fn records_weakness(
  assessments: Map<Text, List<Assessment>>,
  book: Text,
  level: Text,
) -> Bool {
  assessments.get(book) is some(list) and any each_one in list {
    each_one.standing.score.level == level and each_one.standing.is_weak
  }
}

// Whether every result that these call weak is, and they have all the weak ones below this rung.
spec fn show_weakness_below(
  assessments: Map<Text, List<Assessment>>,
  input: Input,
  rung: Int,
) -> Bool {
  (every book, list in assessments {
    every each_one in list {
      if each_one.standing.is_weak { is_weak_at(input, book, each_one.standing.score.level) }
    }
  })
    and every level in input.levels {
      every book: Text {
        if rung_of(input, level) < rung and is_weak_at(input, book, level) {
          records_weakness(assessments, book, level)
        }
      }
    }
}

spec fn Climber.is_true(self, input: Input) -> Bool {
  input.books.has(@book) and is_available(input, @book) and any score in rivals_for(input, @level) {
    score.book == @book.id
      and earns(input, score, @level)
      and @beaten == beaten_among(rivals_for(input, @level), score)
  }
}
