// The books that the editors have chosen for this week.
import ./careers { Career, are_true, is_available }
import ./input { Input, Pick }
import ./lineup { Lineup, Request }
import ./site { Site }

// Whether this asks for what the editors picked for this week.
spec fn asks_for(input: Input, request: Request, pick: Pick) -> Bool {
  pick.week == input.week and request.book.id == pick.book and request.target == :level(pick.level)
}

pub spec fn is_for_a_pick(input: Input, request: Request) -> Bool {
  input.books.has(request.book)
    and request.ground == :pick
    and is_available(input, request.book)
    and any pick in input.picks { asks_for(input, request, pick) }
}

// Whether the first's pick is listed before the second's.
pub spec fn is_listed_before(input: Input, first: Request, second: Request) -> Bool {
  any turn, later in input.picks {
    asks_for(input, second, later)
      and any earlier in input.picks[..turn] { asks_for(input, first, earlier) }
  }
}

pub spec fn is_as_listed(input: Input, line: [Request]) -> Bool {
  every turn, later in line {
    every earlier in line[..turn] { is_listed_before(input, earlier, later) }
  }
}

// This week's picks of available books, in the order that they're listed.
pub fn requests(site: Site, careers: [Career]) -> List<Request> {
  proved require are_true(careers, site.input)

  claim every request in result { is_for_a_pick(site.input, request) }
  claim every request: Request {
    if is_for_a_pick(site.input, request) { result.has(request) }
  }

  claim is_as_listed(site.input, result)

  available = Set.of(careers.filter(career => career.is_available()).map(career => career.book.id))
  prove every book in site.input.books { available.has(book.id) == is_available(site.input, book) }

  var line = List<Request>()
  for done, pick in site.input.picks {
    invariant every request in line {
      is_for_a_pick(site.input, request)
        and any earlier in site.input.picks[..done] { asks_for(site.input, request, earlier) }
    }

    if pick.week == site.input.week and available.has(pick.book) {
      line.push(Request { book: site.book(pick.book), ground: :pick, target: :level(pick.level) })
    }
  }

  line
}

// This week's picks whose books have no slot at that level, on any ground.
pub fn unmet(input: Input, lineup: Lineup) -> List<Pick> {
  claim result
    == input.picks.filter(p => p.week == input.week and not lineup.has_at_level(p.book, p.level))

  input.picks.filter(pick => pick.week == input.week and not is_met(pick, lineup))
}

fn is_met(pick: Pick, lineup: Lineup) -> Bool {
  claim result == lineup.has_at_level(pick.book, pick.level)

  for at, holder in lineup.holders {
    if holder is some(r) and r.book.id == pick.book and lineup.slots[at].level == pick.level {
      return true
    }
  }

  false
}
