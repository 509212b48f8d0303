// Tells each author what happened to their books. An explanation is built from the record of the
// planner's own attempts, and names no other author's book, figures or contract.
import json { Json }
import ./careers { Career }
import ./input { Feature, Input, Policy, Readers, Week }
import ./ladder { Assessment }
import ./lineup { Ground, Request }
import ./planner { Plan }
import ./promises { Outcome }
import ./setbacks { Setback }
import ./site { Site }

pub data Explanation { author: Text, books: List<BookExplanation> }

pub Explanation is Json

// `slot` is none if the book isn't featured. The reasons are whole sentences.
pub data BookExplanation { book: Text, slot: Text?, reasons: List<Text> }

// One explanation for each author, with the authors and their books in order of id.
pub fn explain(site: Site, plan: Plan) -> List<Explanation> {
  setbacks_by_book = setbacks.by_book(plan)
  outcomes = plan.promises.group_by(outcome => outcome.promise.book)

  var by_author = Map<Text, List<BookExplanation>>()
  for career in plan.careers.sorted_by(career => (career.book.author[..], career.book.id[..])) {
    id = career.book.id
    position = plan.lineup.find_book(id)
    var slot: Text? = none, reasons = List<Text>()
    if career.is_held { reasons.push("The editors are holding it back this week.") }
    if site.resting.get(id) is some(week) {
      reasons.push(rest_news(week, site.input.policy, is_interrupted: position is not none))
    }

    if position is some(at) and plan.lineup.holders[at] is some(request) {
      slot = plan.lineup.slots[at].id
      is_early = (outcomes.get(id) else []).any(
        outcome => outcome.status == :kept and outcome.promise.last_week > site.input.week
      )
      reasons.push(why_featured(request.ground, plan.lineup.slots[at].level, is_early))
    }

    if not career.is_active { reasons.push(why_inactive(career, site.input.policy)) }
    for assessment in plan.assessments.get(id) else [] {
      reasons.push(comparison(assessment, career, is_featured: position is not none))
    }

    if why_not_compared(career, site.input) is some(reason) { reasons.push(reason) }

    // Two promises of one level can be refused in the same words.
    for setback in setbacks_by_book.get(id) else [] {
      _ = reasons.push_unique(setback_news(site, plan, setback))
    }

    for outcome in outcomes.get(id) else [] { reasons.push(promise_news(outcome)) }

    by_author.get_or_insert(career.book.author, [])
      .push(BookExplanation { book: id, slot, reasons })
  }

  by_author.map((author, books) => Explanation { author, books })
}

// `is_early` says whether the feature keeps a promise before its `last_week`.
fn why_featured(ground: Ground, level: Str, is_early: Bool) -> Text {
  match ground {
    :due_promise if is_early =>
      "It's at level {level} because a promise was on its last eligible week."
    :due_promise => "It's at level {level} because a promise was on its last week."
    :pressing_promise =>
      "It's at level {level} for a promise that later weeks may have no room for."
    :trial => "It has a newcomer's trial, at level {level}."
    :pick => "The editors picked it for level {level}."
    :promotion => "It earned level {level} by the readers that it kept one level down."
    :open_promise => "It's at level {level} because there was room to keep a promise early."
    :rotation => "Its turn came for a spare slot at level {level}."
  }
}

fn rest_news(featured: Week, policy: Policy, is_interrupted: Bool) -> Text {
  if is_interrupted {
    return "A promise interrupts its rest, which followed its feature in week {featured}."
  }

  last_week = i128(featured) + policy.rest_weeks  // The sum may not fit in an Int.
  "It's resting through week {last_week}, after its feature in week {featured}."
}

fn why_inactive(career: Career, policy: Policy) -> Text {
  latest =
    career.latest_chapter else return "It has no chapters yet, so only a promise can place it."
  limit = policy.active_weeks.with_noun("week")
  "Its latest chapter, in week {latest}, is more than {limit} old, so only a promise can place it."
}

fn comparison(assessment: Assessment, career: Career, is_featured: Bool) -> Text {
  standing = assessment.standing
  score = standing.score
  result = "At level {score.level} in week {score.week}, it kept {share(score.readers)}"
  if standing.others == 0 {
    return "{result}. No other book there has a result to compare with."
  }

  verdict = match assessment.verdict {
    :not_strong => "That isn't a strong result."
    :earned(level) if not career.is_active =>
      "That's a strong result, but it needs a new chapter to ask for level {level}."
    :earned(_) if career.is_held => "That's a strong result, but it's on hold."
    :earned(_) if career.is_resting and not is_featured =>
      "That's a strong result, but it's resting."
    :earned(level) => "That earns it a place in line for level {level}."
    :rewarded => "It has been featured higher up since."
    :at_the_top => "That's a strong result, and there's no higher level."
  }

  ties: Text = if standing.tied > 0 { " and tying with {standing.tied}" } else { "" }
  others = standing.others.with_noun("other book")
  "{result}, beating {standing.beaten}{ties} of {others} there. {verdict}"
}

fn share(readers: Readers) -> Text {
  percent = 100.0 * F64(readers.kept) / F64(readers.reached)
  "{readers.kept.with_commas()} of {readers.reached.with_noun("reader")} ({percent.to_fixed(1)}%)"
}

// Says why the book's latest feature has no standing, if it has none.
fn why_not_compared(career: Career, input: Input) -> Text? {
  feature = try career.features.max_by(feature => feature.week)
  policy = input.policy
  cause = if not policy.is_recent(feature, input.week) {
    "it's more than {policy.lookback_weeks.with_noun("week")} old"
  } else if feature.readers is some(readers) {
    if readers.reached >= policy.min_readers { return none }
    "it reached fewer than {policy.min_readers.with_noun("reader")}"
  } else {
    "its readers haven't been counted"
  }

  "Its feature in week {feature.week} isn't compared, since {cause}."
}

fn setback_news(site: Site, plan: Plan, setback: Setback) -> Text {
  request = setback.request
  cause = match setback.refusal {
    :already_placed => "a book can only have one slot a week, and it has one for another promise"
    :no_such_slot => "there's no such slot for its genres this week"
    :at_cap =>
      "your other books had reached your cap of {site.input.weekly_cap.with_noun("slot")} a week"
    :slots_taken if ladder.goes_last(site, plan.assessments, request) =>
      "{why_taken(request.ground, setback.place_in_line)}, where weak results go last"
    :slots_taken => why_taken(request.ground, setback.place_in_line)
  }

  "It didn't get {asked_for(request)}: {cause}."
}

// A place in a line of promises would give away how many contracts there are.
fn why_taken(ground: Ground, place_in_line: Int) -> Text {
  match ground {
    :due_promise => "other promises on their last eligible week took every slot that suits it"
    :pressing_promise | :pick | :open_promise => "every slot that suits it was taken"
    :trial | :promotion | :rotation =>
      "every slot that suits it was taken before its turn, at number {place_in_line} in line"
  }
}

fn asked_for(request: Request) -> Text {
  :level(level) = request.target else return "a trial"
  match request.ground {
    :due_promise | :pressing_promise | :open_promise => "its promised slot at level {level}"
    :pick => "the editors' pick at level {level}"
    :promotion => "its promotion to level {level}"
    :trial => "a trial at level {level}"
    :rotation => "a spare slot at level {level}"
  }
}

fn promise_news(outcome: Outcome) -> Text {
  promise = outcome.promise
  news = match outcome.status {
    :kept => "is kept this week"
    :missed => "ends this week, and couldn't be kept. Please contact the editors"
    :lapsed => "ended in week {promise.last_week} without being kept. Please contact the editors"
    :blocked => "has no eligible week left. Please contact the editors"
    :open => "is still owed, by week {promise.last_week}"
    :upcoming => "is for weeks {promise.first_week} to {promise.last_week}"
  }

  "Promise {promise.id}, of level {promise.level}, {news}."
}
