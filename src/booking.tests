import ./helpers/sketches { days_with, garment_for }

// Lists each garment's bookings as "turn:due", with an hour on each of ten days.
fn booked(garments: [Garment], visits: [(Text, Int)]) -> List<Text> {
  book(garments, days_with([60; 10], visits))
    .map(own => own.bookings.map(it => "{it.turn}:{it.due}").join(" "))
}

test "dated garments go first, by date and then by age, and each fitting gets the earliest visit" {
  garments = [
    garment_for("ann", "s10 f5"),
    garment_for("ann", "s60 f5 s60 f5 s60", needed_by: 8),
    garment_for("ann", "s60 f5", needed_by: 8),
    garment_for("ann", "s60 f5", needed_by: 7),
  ]
  visits: List<(Text, Int)> = [("ann", 1), ("bo", 2), ("ann", 3), ("ann", 5)]
  expect booked(garments, visits) == ["5:4", "1:2 2:4 3:8", "4:2", "0:0"]
}

test "finishing is booked for its date, or else for the earliest possible later day" {
  expect booked([garment_for("ann", "s121", needed_by: each(-9, 0, 2))], []) == ["0:2"]
  expect booked([garment_for("ann", "s121", needed_by: 3)], []) == ["0:3"]
  expect booked([garment_for("ann", "s600", needed_by: each(9, 900))], []) == ["0:9"]
  expect booked([garment_for("ann", "s601", needed_by: each(0, 900))], []) == [""]
}

test "nothing after a fitting that has no visit is booked, but what's before it stays booked" {
  coat = garment_for("ann", "s10 f5 s10 f5 s10", needed_by: 9)
  expect booked([coat], [("ann", 2), ("ann", 3)]) == ["0:1"]
}

test "undated garments go visit by visit, shortest first, and their finishing isn't booked" {
  garments = [
    garment_for("ann", "s50 f5 s10 f5 s10"),
    garment_for("bo", "x90 s20 f5 s500"),
    garment_for("bo", "s20 f5"),
  ]
  visits: List<(Text, Int)> = [("ann", 1), ("bo", 1), ("ann", 2), ("ann", 4)]
  expect booked(garments, visits) == ["2:1 3:3", "0:0", "1:0"]
}

test "a shorter garment that can't be booked doesn't stop a longer one" {
  garments = [garment_for("ann", "f5 s10 f5"), garment_for("ann", "s100 f5")]
  expect booked(garments, [("ann", 1), ("ann", 2)]) == ["", "0:1"]
}
