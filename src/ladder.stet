// Which levels a book may ask for without a promise or a trial.
import ./careers { Career }
import ./input { Book, Feature }
import ./lineup { Request }
import ./site { Site }
import ./standings { Standing }

// What a standing is worth on the ladder.
pub type Verdict =
  | not_strong
  | earned(Text)  // a feature at this level, the next one up
  | rewarded      // the book has been featured higher up since
  | at_the_top

pub data Assessment { standing: Standing, verdict: Verdict }

// Each book's standings, at most one for each level, from the lowest up.
pub fn assess(site: Site, careers: [Career]) -> Map<Text, List<Assessment>> {
  histories = Map.of(careers, career => (Text(career.book.id), career.features))
  var assessments = Map<Text, List<Assessment>>()
  for level in site.input.levels {
    for standing in standings.at_level(site.input, level) {
      book = standing.score.book
      verdict =
        verdict_on(site, standing, histories.get(book) else panic("every book has a career"))
      assessments.get_or_insert(book, []).push(Assessment { standing, verdict })
    }
  }

  assessments
}

fn verdict_on(site: Site, standing: Standing, history: [Feature]) -> Verdict {
  if not standing.is_strong { return :not_strong }
  rung = site.rung(standing.score.level)
  next = site.input.levels.get(rung + 1) else return :at_the_top
  is_rewarded = history.any(f => f.week > standing.score.week and site.rung(f.level) > rung)
  if is_rewarded { :rewarded } else { :earned(next) }
}

// The active books that have earned a level, from the top level down. Those that ask for one level
// all come from the level below it, and the strongest go first. Ties keep the order of `careers`.
pub fn promotion_requests(
  site: Site,
  careers: [Career],
  assessments: Map<Text, List<Assessment>>,
) -> List<Request> {
  claim every request in result { request.ground == :promotion }

  var climbers = List<Climber>()
  for career in careers {
    if not career.is_active { continue }
    for assessment in assessments.get(career.book.id) else [] {
      if assessment.verdict is :earned(level) {
        climbers.push(Climber { book: career.book, level, beaten: assessment.standing.beaten })
      }
    }
  }

  climbers
    .sorted_by(climber => (-site.rung(climber.level), -climber.beaten))
    .map(climber => Request {
      book: climber.book,
      ground: :promotion,
      target: :level(climber.level),
    })
}

type Climber { book: Frozen<Book>, level: Text, beaten: Size }

// Spare slots go round the active books in the order of `careers`, whatever their results. The top
// level is filled first.
pub fn rotation_requests(site: Site, careers: [Career]) -> List<Request> {
  claim every request in result { request.ground == :rotation }

  var requests = List<Request>()
  for rung, level in reverse site.input.levels {
    for career in careers {
      if career.is_active and highest_recent_rung(site, career) >= rung {
        requests.push(Request { book: career.book, ground: :rotation, target: :level(level) })
      }
    }
  }

  requests
}

// Every book may have the lowest rung.
fn highest_recent_rung(site: Site, career: Career) -> Int {
  var highest = 0
  for feature in career.features {
    if site.input.policy.is_recent(feature, site.input.week) {
      highest = max(highest, site.rung(feature.level))
    }
  }

  highest
}
