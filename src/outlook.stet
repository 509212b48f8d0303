// Finds the promises that can't safely wait, so that they don't pile up on one last week.
//
// It schedules the promises into the weeks to come, each as late as it can, supposing that those
// weeks have this week's slots and cap. It's a quick schedule, and not always the best one.
import ./input { Input, Promise, Slot, Week }
import ./lineup { Lineup, Request }
import ./promises { asks_early }
import ./site { Site }

// `can_run_now` says whether this week's lineup could still admit it.
type Pending { request: Request, first_week: Week, last_week: Week, can_run_now: Bool }

pub spec fn is_for_a_pressing_promise(input: Input, owed: [Promise], request: Request) -> Bool {
  request.ground == :pressing_promise
    and any promise in owed { asks_early(input, request, promise) }
}

// The promises that the later weeks have no room for, with the nearest deadline first. The lineup
// could admit any one of them.
pub fn pressing_requests(site: Site, owed: [Promise], lineup: Lineup) -> List<Request> {
  proved require owed.all_distinct(promise => promise.id)

  claim every request in result { is_for_a_pressing_promise(site.input, owed, request) }

  week = site.input.week
  pending = promises.owed_after(owed, lineup, week)
    .filter(promise => promise.last_week > week)
    .map(promise => {
      request = promises.request_for(site, promise, :pressing_promise)
      can_run_now = promise.first_week <= week and lineup.could_admit(request)
      Pending { request, first_week: promise.first_week, last_week: promise.last_week, can_run_now }
    })

  left_over(site, pending)
    .filter(each_one => each_one.can_run_now)
    .map(each_one => Request { ..each_one.request, ground: :pressing_promise })
}

// Returns those that get no slot after this week, in the order that they were given.
fn left_over(site: Site, pending: [Pending]) -> List<Pending> {
  claim every each_one in result { pending.has(each_one) }

  // Counting on the trial slots would use up the newcomers' chances in later weeks.
  slots = site.input.slots.filter(slot => not slot.is_trial)
  var is_scheduled = List.filled(pending.size, false)

  // Going backward in time, the first to be served are those with the fewest earlier weeks to fall
  // back on. Leaving out those that fit no slot means that every pass shortens the queue.
  var queue = List.filled_by(pending.size, at => at).reversed()
  queue.retain(at => slots.any(slot => pending[at].request.fits(slot)))
  queue.sort_by(at => (pending[at].can_run_now, -max(pending[at].first_week, site.input.week)))

  var week = Int.max_value()
  while queue.map(at => pending[at].last_week).max() is some(latest) {
    week = min(week, latest)
    if week <= site.input.week { break }

    var lineup = Lineup(slots, site.input.weekly_cap)
    for at in queue {
      if pending[at].first_week <= week <= pending[at].last_week {
        is_scheduled[at] = lineup.admit(pending[at].request) is none
      }
    }

    queue.retain(at => not is_scheduled[at] and pending[at].first_week < week)
    week -= 1
  }

  var left = List<Pending>()
  for at, each_one in pending {
    if not is_scheduled[at] { left.push(each_one) }
  }

  left
}
