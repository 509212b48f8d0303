// Checks every sentence that an author is told against the plain model of the week.
import ./explanations { BookExplanation }
import ./input { Book, Input, Promise }
import ./model {
  Queue, Turn, book_named, compared, counted, history, is_active, is_held, is_recent, is_resting,
  keep_one,
}
import ./random_sites {
  booked_sites, climber_sites, newcomer_sites, random_sites, resting_sites, veteran_sites,
  with_calendars,
}
import ./report { Entry }
import ./runs { report_for }

// The phrases that one sentence has to contain.
type Sentence = List<Text>

test "each book is told all that happened to it, and nothing else" (seed: u32) {
  sites = random_sites(seed, 10)
    + booked_sites(seed)
    + veteran_sites(seed)
    + climber_sites(seed)
    + newcomer_sites(seed)
    + resting_sites(seed)
  for input in with_calendars(sites, seed) {
    report = report_for(input)
    queue = model.whole_week(input, report.lineup)
    unkept = unkept_in_model(input, report.lineup)
    expect report.missed_promises == unkept.filter(promise => promise.last_week == input.week)
    expect report.lapsed_promises == unkept.filter(promise => promise.last_week < input.week)
    expect report.blocked_promises == unkept.filter(
      promise => promise.last_week > input.week and not model.can_wait(input, promise)
    )
    expect report.unmet_picks == input.picks.filter(pick => {
      pick.week == input.week
        and not report.lineup.any(
          entry => entry.holder?.book == pick.book and entry.level == pick.level
        )
    })

    for told in report.explanations.flat_map(explanation => explanation.books) {
      book = book_named(input, told.book)
      is_featured = report.lineup.any(entry => entry.holder?.book == book.id)
      expected = holding(input, book)
        + resting(input, book, is_featured)
        + placing(input, report.lineup, unkept, book)
        + stalling(input, book)
        + results(input, book, is_featured)
        + uncounted(input, book)
        + setbacks(input, queue, book)
        + promise_news(input, unkept, book)
      expect told.reasons.size == expected.size
      for at, phrases in expected {
        for phrase in phrases { expect told.reasons[at].contains(phrase) }
      }
    }
  }
}

// The promises that the plain model says are still owed after this lineup.
fn unkept_in_model(input: Input, lineup: [Entry]) -> List<Promise> {
  var left = model.owed(input)
  for entry in lineup {
    if entry.holder is some(holder) { keep_one(edit left, holder.book, entry.level, input.week) }
  }

  left
}

fn holding(input: Input, book: Book) -> List<Sentence> {
  if is_held(input, book.id, input.week) { [["The editors are holding it back"]] } else { [] }
}

fn resting(input: Input, book: Book, is_featured: Bool) -> List<Sentence> {
  if not is_resting(input, book.id, input.week) { return [] }
  latest = history(input, book.id).map(feature => feature.week).max() else panic("no feature")
  if is_featured {
    return [["A promise interrupts its rest, which followed its feature in week {latest}."]]
  }

  end = i128(latest) + input.policy.rest_weeks
  [["It's resting through week {end}, after its feature in week {latest}."]]
}

fn placing(input: Input, lineup: [Entry], unkept: [Promise], book: Book) -> List<Sentence> {
  entry = lineup.first_where(each_entry => each_entry.holder?.book == book.id) else return []
  kept = model.owed(input).first_where(p => p.book == book.id and not unkept.has(p))
  why: Text = match entry.holder?.ground else panic("no holder") {
    :due_promise if kept?.last_week == input.week => "a promise was on its last week"
    :due_promise => "a promise was on its last eligible week"
    :pressing_promise => "later weeks may have no room"
    :trial => "a newcomer's trial"
    :pick => "The editors picked it"
    :promotion => "It earned"
    :open_promise => "keep a promise early"
    :rotation => "a spare slot"
  }

  [[why, "level {entry.level}"]]
}

fn stalling(input: Input, book: Book) -> List<Sentence> {
  if is_active(input, book) { return [] }
  latest = book.chapter_weeks.filter(week => week <= input.week).max() else return [["no chapters"]]
  [["chapter, in week {latest}, is more than {input.policy.active_weeks} week"]]
}

fn results(input: Input, book: Book, is_featured: Bool) -> List<Sentence> {
  var sentences = List<Sentence>()
  for rung, level in input.levels {
    own = counted(input, book.id, rung) else continue
    readers = own.readers else panic("not counted")
    result = compared(input, own)
    var phrases: Sentence = [
      "At level {level} in week {own.week}, it kept {readers.kept} of {readers.reached} reader",
    ]
    if result.others > 0 {
      ties: Text = if result.tied > 0 { " and tying with {result.tied}" } else { "" }
      phrases.push("beating {result.beaten}{ties} of {result.others} other book")
    }

    phrases.push(
      if result.others == 0 {
        "No other book"
      } else if not result.is_strong {
        "isn't a strong result"
      } else if rung == input.levels.size - 1 {
        "no higher level"
      } else if result.is_rewarded {
        "featured higher up since"
      } else if not is_active(input, book) {
        "a new chapter to ask for level {input.levels[rung + 1]}."
      } else if is_held(input, book.id, input.week) {
        "a strong result, but it's on hold."
      } else if is_resting(input, book.id, input.week) and not is_featured {
        "a strong result, but it's resting."
      } else {
        "in line for level {input.levels[rung + 1]}."
      }
    )

    sentences.push(phrases)
  }

  sentences
}

fn uncounted(input: Input, book: Book) -> List<Sentence> {
  latest = history(input, book.id).max_by(feature => feature.week) else return []
  if counted(input, book.id, model.rung(input, latest.level)) == latest { return [] }
  cause: Text = if not is_recent(input, latest) {
    "more than {input.policy.lookback_weeks} week"
  } else if latest.readers is none {
    "haven't been counted"
  } else {
    "fewer than {input.policy.min_readers} reader"
  }

  [["week {latest.week} isn't compared", cause]]
}

// The turns that count. Those that a promoted book lost in the rotation don't.
fn counted_turns(queue: Queue) -> List<Turn> {
  promoted =
    queue.turns.filter(t => t.ask.ground == :promotion and t.refusal is none).map(t => t.ask.book)
  queue.turns.filter(
    t => t.refusal is none or t.ask.ground != :rotation or not promoted.has(t.ask.book)
  )
}

fn setbacks(input: Input, queue: Queue, book: Book) -> List<Sentence> {
  var sentences = List<Sentence>()
  turns = counted_turns(queue)
  for at, turn in turns {
    ask = turn.ask
    if ask.book != book { continue }
    is_given_later = turns[at + 1..].any(
      t => t.ask.book == book and t.ask.level == ask.level and t.refusal is none
    )
    if is_given_later { continue }
    level = ask.level else ""
    wanted: Text = match ask.ground {
      :trial => "a trial"
      :pick => "the editors' pick at level {level}"
      :promotion => "its promotion to level {level}"
      :rotation => "a spare slot at level {level}"
      :due_promise | :pressing_promise | :open_promise => "its promised slot at level {level}"
    }

    ahead = turns[..at]
      .filter(other => other.ask.ground == ask.ground and other.ask.level == ask.level)
      .count(other => other.refusal is none or other.refusal == :slots_taken)
    cause: Text = match turn.refusal else continue {
      :already_placed if ask.ground == :due_promise => "one slot a week"
      :already_placed => continue
      :no_such_slot => "no such slot"
      :at_cap => "your cap of {queue.cap} slot"
      :slots_taken => match ask.ground {
        :due_promise => "other promises on their last eligible week"
        :pressing_promise | :pick | :open_promise => "every slot that suits it was taken."
        :rotation if model.goes_last(input, book, model.rung(input, level)) =>
          "at number {ahead + 1} in line, where weak results go last."
        :trial | :promotion | :rotation => "at number {ahead + 1} in line."
      }
    }

    _ = sentences.push_unique(["It didn't get {wanted}: ", cause])
  }

  sentences
}

fn promise_news(input: Input, unkept: [Promise], book: Book) -> List<Sentence> {
  model.owed(input).filter(promise => promise.book == book.id).map(promise => {
    news: Text = if not unkept.has(promise) {
      "is kept this week"
    } else if promise.last_week < input.week {
      "ended in week {promise.last_week} without being kept"
    } else if promise.last_week == input.week {
      "couldn't be kept"
    } else if not model.can_wait(input, promise) {
      "has no eligible week left. Please contact"
    } else if promise.first_week <= input.week {
      "still owed, by week {promise.last_week}."
    } else {
      "for weeks {promise.first_week} to {promise.last_week}."
    }

    phrases: Sentence = ["Promise {promise.id}, of level {promise.level},", news]
    phrases
  })
}

fn all_told(input: Input) -> List<BookExplanation> {
  report_for(input).explanations.flat_map(explanation => explanation.books)
}

test "a book that's said to be in line for a level has a slot, or is told why not" (seed: u32) {
  for input in with_calendars(random_sites(seed), seed) {
    for told in all_told(input) {
      for level in input.levels {
        if told.slot is none
            and told.reasons.any(reason => reason.contains("in line for level {level}.")) {
          expect told.reasons.any(reason => reason.contains("its promotion to level {level}:"))
        }
      }
    }
  }
}

test "the author of a missed promise is told why" (seed: u32) {
  for input in with_calendars(random_sites(seed) + booked_sites(seed), seed) {
    report = report_for(input)
    for told in report.explanations.flat_map(explanation => explanation.books) {
      for missed in report.missed_promises.filter(promise => promise.book == told.book) {
        why: Text = if is_held(input, missed.book, input.week) {
          "The editors are holding it back"
        } else {
          "promised slot at level {missed.level}: "
        }

        expect told.reasons.any(reason => reason.contains(why))
      }
    }
  }
}

test "no book is told both that it's featured and that it's sitting out" (seed: u32) {
  for input in with_calendars(random_sites(seed) + resting_sites(seed), seed) {
    for told in all_told(input).filter(each_one => each_one.slot is not none) {
      for excuse in ["resting", "on hold", "holding it back"] {
        expect not told.reasons.any(reason => reason.contains(excuse))
      }
    }
  }
}

test "after its first sentence, a due promise's letter is the same with no rest" (seed: u32) {
  for input in with_calendars(random_sites(seed) + resting_sites(seed), seed) {
    var restless = copy input
    restless.policy.rest_weeks = 0
    usual = all_told(restless)
    for at, told in all_told(input) {
      is_due = told.reasons.any(reason => reason.contains("because a promise was on its last"))
      if is_due and is_resting(input, told.book, input.week) {
        expect told.reasons[1..] == usual[at].reasons
      }
    }
  }
}
