// These tests break each rule on purpose. The mutations never do, so nothing else would notice if
// one were weakened.

// Rosa is the sewer, and Ann and Bo are wearers. Each account's id is its owner's name. Ann has a
// skirt, and Bo has a visit.
fn sample_state() -> State {
  var sample = State {}
  sample.people.insert("ann-id", Person { name: "Ann", account_id: "ann" })
  sample.people.insert("bo-id", Person { name: "Bo", account_id: "bo" })
  sample.garments.insert("skirt", skirt_for("ann-id"))
  sample.visits.insert(("bo-id", saturday), Visit { note: "" })
  sample
}

const saturday = Date { year: 2027, month: 3, day: 6 }

fn skirt_for(wearer_id: Str) -> Private<Garment> {
  Private(wearer_id, Garment { details: Details { title: "Skirt", kind: :skirt, color: :sage } })
}

fn is_allowed(user_id: Str, make_edit: fn(edit State)) -> Bool {
  before = sample_state()
  role: Role = if user_id == "rosa" { :sewer } else { :wearer }
  var after = copy before, tx = saved_state.fake_tx(user_id, Moment.epoch(), role.rank())
  make_edit(edit after)
  saved_state.run_rules(before, after, edit tx)
  tx.broken_rule is none
}

test "only the sewer can change the people" {
  child = Person { name: "Cy" }
  expect is_allowed("rosa", db => db.people.put("cy-id", child))
  expect not is_allowed("ann", db => db.people.put(each("cy-id", "ann-id", "bo-id"), child))
}

test "only the sewer can change a garment" {
  expect is_allowed("rosa", db => db.garments.put("kilt", skirt_for("bo-id")))
  expect not is_allowed("bo", db => db.garments.put(each("kilt", "skirt"), skirt_for("bo-id")))
  expect not is_allowed("ann", db => db.garments.remove("skirt"))
}

test "every garment's wearer is on the list" {
  expect not is_allowed("rosa", db => db.garments.put("kilt", skirt_for("nobody")))
  expect not is_allowed("rosa", db => db.people.remove("ann-id"))
}

test "a wearer can change only their own visits" {
  late = Visit { note: "Late" }
  expect is_allowed(each("bo", "rosa"), db => db.visits.put(("bo-id", saturday), late))
  expect not is_allowed("ann", db => db.visits.put(("bo-id", saturday), late))
  expect not is_allowed("ann", db => db.visits.remove(("bo-id", saturday)))
  expect not is_allowed("bo", db => db.visits.put(("ann-id", saturday), late))
}

test "every visitor is on the list" {
  expect not is_allowed("rosa", db => db.visits.put(("nobody", saturday), Visit { note: "" }))
  expect not is_allowed("rosa", db => db.people.remove("bo-id"))
}

test "only the sewer can change her sewing time" {
  an_hour = SewingTime { minutes: 60, at: Moment.epoch() }
  expect is_allowed("rosa", db => db.sewing_times.put(saturday, an_hour))
  expect not is_allowed("bo", db => db.sewing_times.put(saturday, an_hour))
}
