// A plan as it's given to the editors, in JSON or in plain text.
import json { Json }
import printf
import unicode
import ./explanations { Explanation }
import ./input { Pick, Promise, Slot }
import ./lineup { Ground, Lineup }
import ./picks
import ./planner { Plan }
import ./promises { Status }
import ./site { Site }

pub data Report {
  week: Int,
  lineup: List<Entry>,  // in the order of the input's slots
  missed_promises: List<Promise>,  // their last week is this one, and they have no slot
  lapsed_promises: List<Promise>,  // their last week has passed, and no feature kept them
  blocked_promises: List<Promise>,  // they end later, but all their remaining weeks are blocked
  unmet_picks: List<Pick>,  // they're for this week, and their books have no slot at that level
  explanations: List<Explanation>,
}

pub Report is Json

// A slot, which has no `holder` if it's empty or closed. `closed` is true or none, so that the JSON
// only has it for a closed slot.
pub data Entry { slot: Text, level: Text, holder: Holder?, closed: Bool? }
pub data Holder { book: Text, author: Text, ground: Ground }

pub fn Report.new(site: Site, plan: Plan) -> Report {
  // The editors are given the lineup that was planned, and every promise that it can't keep.
  claim result.lineup.size == site.input.slots.size
  claim every at, shown in result.lineup {
    shown.slot == site.input.slots[at].id and shown.level == site.input.slots[at].level
  }

  claim every at, shown in result.lineup {
    if plan.lineup.slots.find(site.input.slots[at]) is some(planned) {
      shown.closed is none
        and shown.holder?.book == plan.lineup.holders[planned]?.book.id
        and shown.holder?.author == plan.lineup.holders[planned]?.book.author
        and shown.holder?.ground == plan.lineup.holders[planned]?.ground
    } else {
      shown.closed == true and shown.holder is none
    }
  }

  claim every outcome in plan.promises {
    if outcome.status == :missed { result.missed_promises.has(outcome.promise) }
  }

  claim every outcome in plan.promises {
    if outcome.status == :blocked { result.blocked_promises.has(outcome.promise) }
  }

  claim result.unmet_picks == picks.unmet(site.input, plan.lineup)

  Report {
    week: site.input.week,
    lineup: site.input.slots.map(slot => entry(slot, plan.lineup)),
    missed_promises: promises_that_are(plan, :missed),
    lapsed_promises: promises_that_are(plan, :lapsed),
    blocked_promises: promises_that_are(plan, :blocked),
    unmet_picks: picks.unmet(site.input, plan.lineup),
    explanations: explanations.explain(site, plan),
  }
}

fn entry(slot: Slot, lineup: Lineup) -> Entry {
  at = lineup.slots.find(slot)
    else return Entry { slot: slot.id, level: slot.level, holder: none, closed: true }

  holder =
    lineup.holders[at].map(r => Holder { book: r.book.id, author: r.book.author, ground: r.ground })
  Entry { slot: slot.id, level: slot.level, holder, closed: none }
}

fn promises_that_are(plan: Plan, status: Status) -> List<Promise> {
  plan.promises.filter(outcome => outcome.status == status).map(outcome => outcome.promise)
}

pub fn Report.text(self) -> Text {
  header: List<Text> = ["SLOT", "LEVEL", "BOOK", "AUTHOR", "WHY"]
  var text = "Week {@week}\n\n" + unicode.format_table([header] + @lineup.map(row), [])

  warnings = @missed_promises.map(promise => warning("MISSED", promise))
    + @lapsed_promises.map(promise => warning("LAPSED", promise))
    + @blocked_promises.map(promise => warning("BLOCKED", promise))
    + @unmet_picks.map(pick => "UNMET: pick of {pick.level} for {pick.book}")
  if not warnings.is_empty() { text.add("\n" + safe_lines(warnings)) }
  for explanation in @explanations { text.add("\n" + letter(@week, explanation)) }
  text
}

// One author's explanation, which can be sent to them as it is.
pub fn letter(week: Int, explanation: Explanation) -> Text {
  var lines: List<Text> = ["For {explanation.author}, week {week}"]
  for book in explanation.books {
    placing = if book.slot is some(slot) { "featured in {slot}" } else { "not featured" }
    lines.push("  {book.book}: {placing}")
    for reason in book.reasons { lines.push("    {reason}") }
  }

  safe_lines(lines)
}

fn row(entry: Entry) -> List<Text> {
  if entry.closed == true { return [entry.slot, entry.level, "(closed)"] }
  holder = entry.holder else return [entry.slot, entry.level, "(empty)"]
  [entry.slot, entry.level, holder.book, holder.author, holder.ground.name.replace("_", " ")]
}

fn warning(label: Str, promise: Promise) -> Text {
  "{label}: promise {promise.id}, of {promise.level} for {promise.book} by week {promise.last_week}"
}

// Names come from authors, so their control characters are replaced.
fn safe_lines(lines: [Text]) -> Text {
  lines.map(line => printf.replace_control_chars(line) + "\n").join("")
}
