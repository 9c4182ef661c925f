import ./helpers/arranging { Span, can_arrange }

fn try_booking(edit room: Room, first: Int, last: Int, work: Int) -> Bool {
  if not room.allows(first, last, work) { return false }
  room.book(first, last, work)
  true
}

test "a later booking can push an earlier one aside, but not out" {
  var room = Room([60, 60, 60, 60, 60])
  expect try_booking(edit room, 0, 4, 180)
  expect not try_booking(edit room, 0, 1, 121) and try_booking(edit room, 0, 1, 120)
  expect not try_booking(edit room, 4, 4, 1)
}

test "time before a booking may start is no use to it, and it may use none" {
  var room = Room([60, 0, 60])
  expect not try_booking(edit room, 1, 2, 61)
    and not try_booking(edit room, 1, 1, 1)
    and not try_booking(edit room, 2, 1, 1)
  expect try_booking(edit room, 1, 2, 60) and try_booking(edit room, 0, 2, 60)
}

type SomeDay = Int where 0 <= it <= 5
type Few = Int where 0 <= it <= 4

test "a booking is taken just if some arrangement meets it and all the earlier ones" (
  minutes: [Few; 6],
  wanted: List<(SomeDay, SomeDay, Few)>,
) {
  time = minutes.map(it => Int(it))
  var room = Room(time), booked = List<Span>()
  for (one, other, extra) in wanted {
    span = Span { first: min(one, other), last: max(one, other), work: 1 + extra }
    is_possible = can_arrange(time, booked + [span])
    expect try_booking(edit room, span.first, span.last, span.work) == is_possible
    if is_possible { booked.push(span) }
  }
}
