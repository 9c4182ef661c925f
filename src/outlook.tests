import ./booking
import ./helpers/sketches { date_of, days_with, garment_for }

// She has an hour on each of four days.
fn outlooks(garments: [Garment], visits: [(Text, Int)] = []) -> List<Outlook> {
  days = days_with([60; 4], visits)
  booked = booking.book(garments, days)
  for_all(garments, days.map(day => day.date), booked, timetable.fill(garments, days, booked))
}

fn alone(steps: Str, needed_by: Int? = none, visits: [(Text, Int)] = []) -> Outcome {
  outlooks([garment_for("ann", steps, needed_by)], visits)[0].outcome
}

test "a garment finishes on the day of its last step, which may be a fitting" {
  expect alone("s61 x5") == :finishes(date_of(1), 0)
  expect alone("s61", needed_by: each(1, 900)) == :finishes(date_of(1), 0)
  expect alone("s61", needed_by: -3) == :finishes(date_of(1), 4)
  expect alone("s10 f5", needed_by: 2, visits: [("ann", 3)]) == :finishes(date_of(3), 1)
}

test "it can be tried on the day after its sewing ends, or today if that's all ticked" {
  expect alone("x10 f5 s10") == :needs_visit(date_of(0))
  expect alone("s60 f5") == :needs_visit(date_of(1))
  expect alone("f5 s60 f5", visits: [("ann", 1), ("ann", 2)]) == :needs_visit(date_of(3))
  expect alone("s240 f5") == :needs_visit(date_of(4))
}

test "her hours may not reach its end or its next fitting" {
  expect alone(each("s241", "s241 f5")) is :out_of_hours
  expect alone("f5 s1", visits: [("ann", 3)]) is :out_of_hours
}

test "the day that it could be tried on from follows its own booked fittings, and is in the days" {
  quilt = garment_for("bo", "s120", needed_by: 3)
  coat = garment_for("ann", "s60 f5 s60 f5", needed_by: 2)
  expect outlooks([coat, quilt], [("ann", 1)])[0].if_sewn_sooner == date_of(3)
  expect outlooks([coat, quilt])[0].if_sewn_sooner == date_of(1)
  expect outlooks([
    garment_for("ann", each("f5", "s181 f5"), needed_by: 2),
    quilt,
  ])[0].if_sewn_sooner is none

  cape = garment_for("ann", "f5 s60 f5", needed_by: 2)
  expect outlooks([cape, quilt], [("ann", 0)])[0].if_sewn_sooner == date_of(2)
}

test "dated garments that are late or don't finish come first, and finished ones are left out" {
  garments = [
    garment_for("ann", "s999"),
    garment_for("ann", "s70"),
    garment_for("ann", "x5 r5", needed_by: -9),
    garment_for("ann", "s10", needed_by: 0),
    garment_for("ann", "f5", needed_by: 90),
    garment_for("ann", "s10", needed_by: -1),
    garment_for("ann", "s999", needed_by: 900),
    garment_for("ann", ""),
    garment_for("ann", "f5"),
  ]
  listed = outlooks(garments)
  expect listed.map(it => it.garment) == [5, 4, 6, 3, 8, 0, 1]
  expect listed.map(it => it.is_at_risk) == [true, true, true, false, false, false, false]
}
