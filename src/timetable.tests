import ./booking
import ./helpers/sketches { days_with, garment_for }

// Lists each day's slots. "a2:30" is 30 minutes of the first garment's second step.
fn filled(garments: [Garment], time: [Size], visits: [(Text, Int)] = []) -> List<Text> {
  days = days_with(time, visits)
  slots = fill(garments, days, booking.book(garments, days))
  List.filled_by(days.size, day => slots.filter(slot => slot.day == day).map(in_short).join(" "))
}

fn in_short(slot: Slot) -> Text {
  length = if slot.is_fitting { "fit" } else { "{slot.minutes}" }
  "{"abcde"[slot.garment..slot.garment + 1]}{slot.step + 1}:{length}"
}

test "steps keep their order, are split over days, and are left out once they're ticked" {
  expect filled([garment_for("ann", "x5 r5 s70 x30 s20")], [60, 0, 60])
    == ["a3:60", "", "a3:10 a5:20"]
  expect filled([], [60]) == [""] and filled([garment_for("ann", "")], [60]) == [""]
}

test "sewing ends the day before its fitting, and the rest starts the day after" {
  skirt = garment_for("ann", "s10 f5 f5 s10")
  expect filled([skirt], [60, 60, 60], [("ann", 0), ("ann", 1)])
    == ["a1:10", "a2:fit a3:fit", "a4:10"]
  expect filled([skirt], [60, 60, 60], [("ann", 0), ("bo", 1)]) == ["a1:10", "", ""]
}

test "booked sewing goes first, by when it's due and then by when it was booked" {
  garments = [
    garment_for("bo", "s1"),
    garment_for("ann", "s30 f5"),
    garment_for("ann", "s40 f5", needed_by: 9),
    garment_for("bo", "s20", needed_by: 2),
  ]
  expect filled(garments, [60, 60, 60], [("ann", 2)])
    == ["c1:40 b1:20", "b1:10 d1:20 a1:1", "b2:fit c2:fit"]
}

test "free time goes to dated garments by date, then to the least work, and then to the oldest" {
  garments = [
    garment_for("ann", "s2 s1 f5"),
    garment_for("ann", "s3"),
    garment_for("ann", "s2 f5 s99"),
    garment_for("ann", "s8 f5", needed_by: 9),
    garment_for("ann", "s9 f5", needed_by: 8),
  ]
  expect filled(garments, [60]) == ["e1:9 d1:8 c1:2 a1:2 a2:1 b1:3"]
}

test "the least work is what's left on that day" {
  garments = [garment_for("ann", "f5 s50"), garment_for("bo", "s100")]
  expect filled(garments, [60, 60], [("ann", 0)]) == ["a1:fit b1:60", "b1:40 a2:20"]
  expect filled(garments, [40, 60], [("ann", 0)]) == ["a1:fit b1:40", "a2:50 b1:10"]
}
