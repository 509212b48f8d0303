// The refusals that authors are told of, and each one's number in line. explanations words them.
import ./lineup { Ground, Refusal, Request, Target }
import ./planner { Attempt, Hindsight, Plan }

pub data Setback { request: read Request, refusal: Refusal, place_in_line: Int }

// Each book's setbacks, in the order that they happened.
pub fn by_book(plan: Plan) -> Map<Text, List<Setback>> {
  hindsight = Hindsight(plan.attempts)
  var setbacks = Map<Text, List<Setback>>(), lines = Lines {}
  for attempt in plan.attempts {
    if not hindsight.counts(attempt) { continue }

    place_in_line = lines.number(attempt)
    if attempt.refusal is some(refusal) and is_told(attempt.request, refusal, hindsight) {
      setbacks.get_or_insert(attempt.request.book.id, [])
        .push(Setback { request: attempt.request, refusal, place_in_line })
    }
  }

  setbacks
}

// A book that has a slot already only hears of a due promise that it lost.
fn is_told(request: Request, refusal: Refusal, hindsight: Hindsight) -> Bool {
  match refusal {
    :already_placed => request.ground == :due_promise
    :slots_taken => not hindsight.was_made_good(request)
    :no_such_slot | :at_cap => true
  }
}

// There's a line for each ground and target.
type Lines { lengths: Map<(Ground, Target), Int> = Map() }

// Only a turn that competed for a slot takes a new number, whether it won or lost.
fn Lines.number(edit self, attempt: Attempt) -> Int {
  edit length = @lengths.get_or_insert((attempt.request.ground, attempt.request.target), 0)
  if attempt.refusal is none or attempt.refusal == :slots_taken { length += 1 }
  length
}
