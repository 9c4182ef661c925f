import ./helpers/arranging { Span, can_arrange }

test "a later booking can push an earlier one aside, but not out" {
  var room = Room([60, 60, 60, 60, 60])
  expect room.book(0, 4, 180)
  expect not room.book(0, 1, 121) and room.book(0, 1, 120)
  expect not room.book(4, 4, 1)
}

test "time before a booking may start is no use to it, and it may use none" {
  var room = Room([60, 0, 60])
  expect not room.book(1, 2, 61) and not room.book(1, 1, 1) and not room.book(2, 1, 1)
  expect room.book(1, 2, 60) and room.book(0, 2, 60)
}

type SomeDay = Int where 0 <= it <= 5
type Few = Int where 0 <= it <= 4

test "a booking is taken just if some arrangement meets it and all the earlier ones" (
  minutes: [Few; 6],
  wanted: List<(SomeDay, SomeDay, Few)>,
) {
  time = minutes.map(it => Int(it))
  var room = Room(time), booked = List<Span>()
  for (one, other, extra) in wanted {
    span = Span { first: min(one, other), last: max(one, other), work: 1 + extra }
    is_possible = can_arrange(time, booked + [span])
    expect room.book(span.first, span.last, span.work) == is_possible
    if is_possible { booked.push(span) }
  }
}
