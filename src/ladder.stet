// Which levels a book may ask for without a promise or a trial.
part proofs/ladder

import ./careers { Career, are_true, is_available }
import ./input { Book, Feature, Input }
import ./lineup { Request }
import ./site { Site, rung_of }
import ./standings { Score, Standing, beaten_among, is_strong_among, is_weak_among, results_at }

// What a standing is worth on the ladder.
pub type Verdict =
  | not_strong
  | earned(Text)  // a feature at this level, the next one up
  | rewarded      // the book has been featured higher up since
  | at_the_top

pub data Assessment { standing: Standing, verdict: Verdict }

// The results that compete for a level, which are those of the level just below it.
pub spec fn rivals_for(input: Input, level: Text) -> [Score] {
  rung = rung_of(input, level)
  if rung >= 1 { results_at(input, input.levels[rung - 1]) } else { [] }
}

// Whether this is a strong result one level down, and its book hasn't been higher up since.
pub spec fn earns(input: Input, score: Score, level: Text) -> Bool {
  rivals_for(input, level).has(score)
    and is_strong_among(rivals_for(input, level), score, input.policy.strong_percent)
    and every f in input.features {
      if f.book == score.book and f.week > score.week {
        rung_of(input, f.level) < rung_of(input, level)
      }
    }
}

pub spec fn is_due_a_promotion(input: Input, request: Request) -> Bool {
  input.books.has(request.book)
    and request.ground == :promotion
    and is_available(input, request.book)
    and request.target is :level(level)
    and any score in rivals_for(input, level) {
      score.book == request.book.id and earns(input, score, level)
    }
}

// Whether both ask for one level, and the first has beaten at least as many of the same rivals.
pub spec fn is_no_weaker(input: Input, first: Request, second: Request) -> Bool {
  :level(level) = first.target else return false
  rivals = rivals_for(input, level)
  first.target == second.target and any a in rivals {
    a.book == first.book.id and any b in rivals {
      b.book == second.book.id and beaten_among(rivals, a) >= beaten_among(rivals, b)
    }
  }
}

pub spec fn is_strongest_first(input: Input, line: [Request]) -> Bool {
  every turn, later in line {
    every earlier in line[..turn] {
      if earlier.target == later.target { is_no_weaker(input, earlier, later) }
    }
  }
}

// The rotation may offer a book the lowest level, or any up to one that it was recently at.
pub spec fn is_due_a_spare_slot(input: Input, request: Request) -> Bool {
  input.books.has(request.book)
    and request.ground == :rotation
    and is_available(input, request.book)
    and request.target is :level(level)
    and rung_of(input, level) >= 0
    and (rung_of(input, level) == 0 or any f in input.features {
      f.book == request.book.id
        and f.week >= input.week - input.policy.lookback_weeks
        and rung_of(input, f.level) >= rung_of(input, level)
    })
}

pub spec fn is_weak_at(input: Input, book: Text, level: Text) -> Bool {
  rivals = results_at(input, level)
  any score in rivals {
    score.book == book and is_weak_among(rivals, score, input.policy.strong_percent)
  }
}

pub spec fn is_below(input: Input, first: Request, second: Request) -> Bool {
  first.target is :level(own)
    and second.target is :level(level)
    and rung_of(input, own) < rung_of(input, level)
}

// Whether a request may keep another from a spare slot. It has to have a stronger ground, or be for
// a higher level, or be for the same one. Above the lowest, it may then only be weak if both are.
pub spec fn may_go_before(input: Input, first: Request, second: Request) -> Bool {
  if first.ground != :rotation { return true }
  :level(own) = first.target else return false
  :level(level) = second.target else return false
  if own != level { return rung_of(input, own) > rung_of(input, level) }

  rung_of(input, level) == 0
    or not is_weak_at(input, first.book.id, level)
    or is_weak_at(input, second.book.id, level)
}

pub spec fn is_weak_last(input: Input, line: [Request]) -> Bool {
  every turn, later in line {
    every earlier in line[..turn] { may_go_before(input, earlier, later) }
  }
}

// Whether these have every level that was earned and every weak result, and no other.
pub spec fn are_right(assessments: Map<Text, List<Assessment>>, input: Input) -> Bool {
  are_earned(assessments, input)
    and are_complete_up_to(assessments, input, input.levels.size)
    and show_weakness_below(assessments, input, input.levels.size)
}

// Each book's standings, at most one for each level, from the lowest up.
pub fn assess(site: Site, careers: [Career]) -> Map<Text, List<Assessment>> {
  proved require are_true(careers, site.input)

  claim are_right(result, site.input)

  histories = Map.of(careers, career => (Text(career.book.id), career.features))
  var assessments = Map<Text, List<Assessment>>()
  for rung, level in site.input.levels {
    invariant are_earned(assessments, site.input)
    invariant are_complete_up_to(assessments, site.input, rung)
    invariant show_weakness_below(assessments, site.input, rung)

    prove rung_of(site.input, level) == rung
    here = standings.at_level(site.input, level)
    for done, standing in here {
      invariant are_earned(assessments, site.input)
      invariant are_complete_up_to(assessments, site.input, rung)
      invariant show_weakness_below(assessments, site.input, rung)
      invariant every earlier in here[..done] {
        if earlier.is_weak { records_weakness(assessments, earlier.score.book, level) }
      }

      invariant if site.input.levels.get(rung + 1) is some(next) {
        every earlier in here[..done] {
          if earns(site.input, earlier.score, next) {
            records(assessments, earlier.score.book, next)
          }
        }
      }

      book = standing.score.book
      prove standing.score.level == level
      verdict =
        verdict_on(site, standing, histories.get(book) else panic("every book has a career"))
      assessments.get_or_insert(book, []).push(Assessment { standing, verdict })
    }
  }

  assessments
}

fn verdict_on(site: Site, standing: Standing, history: [Feature]) -> Verdict {
  spec input = site.input
  spec score = standing.score

  proved require standing.is_true(results_at(input, score.level), input.policy.strong_percent)
  proved require history == input.features.filter(feature => feature.book == score.book)

  claim if result is :earned(level) {
    earns(input, score, level) and standing.beaten == beaten_among(rivals_for(input, level), score)
  }

  claim if input.levels.get(rung_of(input, score.level) + 1) is some(level)
      and earns(input, score, level) {
    result == :earned(level)
  }

  if not standing.is_strong { return :not_strong }
  rung = site.rung(standing.score.level)
  next = site.input.levels.get(rung + 1) else return :at_the_top
  is_rewarded = history.any(f => f.week > standing.score.week and site.rung(f.level) > rung)
  if is_rewarded { :rewarded } else { :earned(next) }
}

// The available books that have earned a level, from the top level down. Those that ask for one
// level all come from the level below it, and the strongest go first. Ties keep the order of
// `careers`.
pub fn promotion_requests(
  site: Site,
  careers: [Career],
  assessments: Map<Text, List<Assessment>>,
) -> List<Request> {
  proved require are_true(careers, site.input) and are_right(assessments, site.input)

  claim every request in result { is_due_a_promotion(site.input, request) }
  claim every request: Request {
    if is_due_a_promotion(site.input, request) { result.has(request) }
  }

  claim is_strongest_first(site.input, result)

  line = climbers(site, careers, assessments)
    .sorted_by(climber => (-site.rung(climber.level), -climber.beaten))
  prove every request: Request {
    if is_due_a_promotion(site.input, request) {
      any climber in line {
        climber.book == request.book and request.target == :level(climber.level)
      }
    }
  } by {
    if request.target is :level(level) { prove records(assessments, request.book.id, level) }
  }

  // Without these steps, the proof of the order needs a long search.
  prove every climber in line { climber.is_true(site.input) }
  prove every turn, later in line {
    every earlier in line[..turn] {
      if earlier.level == later.level { earlier.beaten >= later.beaten }
    }
  }

  line.map(climber => Request {
    book: climber.book,
    ground: :promotion,
    target: :level(climber.level),
  })
}

// Whether there's a level to climb to, but every result expires before its book's rest is over.
pub fn is_stopped_by_rests(site: Site) -> Bool {
  claim if result {
    every request: Request { not is_due_a_promotion(site.input, request) }
  }

  policy = site.input.policy
  site.input.levels.size >= 2
    and policy.rest_weeks > 0
    and policy.rest_weeks >= policy.lookback_weeks
}

type Climber { book: Frozen<Book>, level: Text, beaten: Size }

fn climbers(
  site: Site,
  careers: [Career],
  assessments: Map<Text, List<Assessment>>,
) -> List<Climber> {
  proved require are_true(careers, site.input) and are_earned(assessments, site.input)

  claim every climber in result { climber.is_true(site.input) }
  claim every career in careers {
    every level in site.input.levels {
      if career.is_available() and records(assessments, career.book.id, level) {
        any climber in result { climber.book == career.book and climber.level == level }
      }
    }
  }

  careers.flat_map(career => {
    if not career.is_available() { return [] }
    (assessments.get(career.book.id) else []).filter_map(assessment => {
      :earned(level) = assessment.verdict else return none
      Climber { book: career.book, level, beaten: assessment.standing.beaten }
    })
  })
}

// Spare slots go round the available books in the order of `careers`, except for those that go
// last. The top level is filled first.
pub fn rotation_requests(
  site: Site,
  careers: [Career],
  assessments: Map<Text, List<Assessment>>,
) -> List<Request> {
  proved require are_true(careers, site.input) and are_right(assessments, site.input)

  claim every request in result { is_due_a_spare_slot(site.input, request) }
  claim every request: Request {
    if is_due_a_spare_slot(site.input, request) { result.has(request) }
  }

  claim is_weak_last(site.input, result)

  var requests = List<Request>()
  for rung, level in reverse site.input.levels {
    invariant every request: Request {
      if is_due_a_spare_slot(site.input, request)
          and request.target is :level(wanted)
          and rung_of(site.input, wanted) >= rung {
        requests.has(request)
      }
    }

    invariant is_weak_last(site.input, requests)
    invariant every request in requests {
      request.target is :level(wanted) and rung_of(site.input, wanted) >= rung
    }

    prove rung_of(site.input, level) == rung
    line =
      rotation_at(site, careers, rung).sorted_by(request => goes_last(site, assessments, request))
    prove is_weak_last(site.input, line)
    requests.append(line)
  }

  requests
}

// Whether this asks for a spare slot at a level where its book's result is weak. The lowest level
// ignores results, so that everyone gets another chance.
pub fn goes_last(site: Site, assessments: Map<Text, List<Assessment>>, request: Request) -> Bool {
  claim if are_right(assessments, site.input) and request.target is :level(level) {
    result
      == (request.ground == :rotation
        and rung_of(site.input, level) >= 1
        and is_weak_at(site.input, request.book.id, level))
  }

  :level(level) = request.target else return false
  request.ground == :rotation
    and site.rung(level) > 0
    and (assessments.get(request.book.id) else []).any(
      assessment => assessment.standing.score.level == level and assessment.standing.is_weak
    )
}

fn rotation_at(site: Site, careers: [Career], rung: Size) -> List<Request> {
  proved require are_true(careers, site.input) and rung < site.input.levels.size

  claim every request in result { request.target == :level(site.input.levels[rung]) }
  claim every request in result { is_due_a_spare_slot(site.input, request) }
  claim every request: Request {
    if is_due_a_spare_slot(site.input, request)
        and request.target == :level(site.input.levels[rung]) {
      result.has(request)
    }
  }

  level = site.input.levels[rung]
  var requests = List<Request>()
  for done, career in careers {
    invariant every earlier in careers[..done] {
      spec request = Request { book: earlier.book, ground: :rotation, target: :level(level) }
      if is_due_a_spare_slot(site.input, request) { requests.has(request) }
    }

    if career.is_available() and highest_recent_rung(site, career) >= rung {
      requests.push(Request { book: career.book, ground: :rotation, target: :level(level) })
    }
  }

  requests
}

// Every book may have the lowest rung.
fn highest_recent_rung(site: Site, career: Career) -> Int {
  spec oldest = site.input.week - site.input.policy.lookback_weeks

  claim result >= 0 and every f in career.features {
    if f.week >= oldest { rung_of(site.input, f.level) <= result }
  }

  claim result == 0
    or any f in career.features { f.week >= oldest and rung_of(site.input, f.level) == result }

  var highest = 0
  for feature in career.features {
    if site.input.policy.is_recent(feature, site.input.week) {
      highest = max(highest, site.rung(feature.level))
    }
  }

  highest
}
