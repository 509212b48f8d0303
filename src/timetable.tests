type NearWeek = Int where 0 <= it <= 20
type Length = Int where 0 <= it <= 5

test "a lookup gives the whole run of booked weeks, however the bookings overlap" (
  drawn: List<(Bool, NearWeek, Length)>,
  week: NearWeek,
) {
  bookings = drawn.map(((is_own, first, length)) => Booking {
    name: if is_own { "own" } else { "other" },
    span: Span { first, last: first + length },
  })

  booked = Set.of(bookings.filter(booking => booking.name == "own").flat_map(booking => {
    List.filled_by(booking.span.last - booking.span.first + 1, at => booking.span.first + at)
  }))

  var first: Int = week, last: Int = week
  while booked.has(first - 1) { first -= 1 }
  while booked.has(last + 1) { last += 1 }
  expect Timetable(bookings).around("own", week)
    == if booked.has(week) { Span { first, last } } else { none }
}

test "a span can run from the first week to the last" {
  always = Span { first: 0, last: Int.max_value() }
  timetable = Timetable(List.filled(2, Booking { name: "own", span: always }))
  expect timetable.around("own", each(0, 20, Int.max_value())) == always
  expect timetable.around("other", 20) is none
}
