// The spans of weeks that apply to each name, such as each slot's closures. The time that a lookup
// takes doesn't depend on how long the spans are.
import ./input { Week }

pub data Span { first: Week, last: Week } where first <= last

// The two spans have to share a week.
pub fn Span.overlap(self, other: Span) -> Span {
  Span { first: max(@first, other.first), last: min(@last, other.last) }
}

pub data Booking { name: Text, span: Span }

pub type Timetable { spans: Map<Text, List<Span>> }
  claim every _, spans in @spans { are_apart(spans) }

// Whether these are in order, and don't overlap.
spec fn are_apart(spans: [Span]) -> Bool {
  every j in 0..spans.size {
    every i in 0..j { spans[i].last < spans[j].first }
  }
}

spec fn is_in(spans: [Span], week: Int) -> Bool {
  any span in spans { span.first <= week <= span.last }
}

pub spec fn Timetable.covers(self, name: Text, week: Int) -> Bool {
  @spans.get(name) is some(spans) and is_in(spans, week)
}

// The bookings may overlap, and come in any order.
pub fn Timetable.new(bookings: [Booking]) -> Timetable {
  claim every name: Text {
    every week: Int {
      result.covers(name, week)
        == any b in bookings { b.name == name and b.span.first <= week <= b.span.last }
    }
  }

  groups = bookings.group_by(booking => booking.name)
  spans = Map.of(groups.keys(), name => (name, merged(groups[name].map(booking => booking.span))))
  prove every b in bookings {
    groups.get(b.name) is some(group) and group.map(booking => booking.span).has(b.span)
  }

  prove every name, group in groups {
    spans.get(name) == merged(group.map(booking => booking.span))
  }

  Timetable { spans }
}

// Joins the spans that overlap or touch.
fn merged(spans: [Span]) -> List<Span> {
  claim are_apart(result)
  claim every week: Int { is_in(result, week) == is_in(spans, week) }

  var joined = List<Span>()
  in_order = spans.sorted_by(span => span.first)
  for done, span in in_order {
    invariant every week: Int { is_in(joined, week) == is_in(in_order[..done], week) }
    invariant every earlier in joined {
      every later in in_order[done..] { earlier.first <= later.first }
    }

    if joined.last() is some(latest) and span.first - 1 <= latest.last {
      joined[joined.size - 1] = Span { first: latest.first, last: max(latest.last, span.last) }
    } else {
      joined.push(span)
    }
  }

  joined
}

// The name's unbroken run of weeks that includes this one, if there is one.
pub fn Timetable.around(self, name: Str, week: Week) -> Span? {
  claim (result is not none) == @covers(name, week)
  claim if result is some(span) {
    span.first <= week <= span.last and every other: Int {
      if span.first <= other <= span.last { @covers(name, other) }
    }
  }

  spans = try @spans.get(name)
  span = try spans.get(spans.partition_point(span => span.last < week))
  if span.first <= week { span } else { none }
}
