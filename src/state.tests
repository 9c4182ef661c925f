// These tests break each rule on purpose. The mutations never do, so nothing else would notice if
// one were weakened.

// Rosa is the sewer, and Ann and Bo are wearers. Each account's id is its owner's name.
fn sample_state() -> State {
  var sample = State {}
  sample.people.insert("ann-id", Person { name: "Ann", account_id: "ann" })
  sample.people.insert("bo-id", Person { name: "Bo", account_id: "bo" })
  sample
}

fn is_allowed(user_id: Str, make_edit: fn(edit State)) -> Bool {
  before = sample_state()
  role: Role = if user_id == "rosa" { :sewer } else { :wearer }
  var after = copy before, tx = saved_state.fake_tx(user_id, Moment.epoch(), role.rank())
  make_edit(edit after)
  saved_state.run_rules(before, after, edit tx)
  tx.broken_rule is none
}

test "only the sewer can change the people" {
  child = Person { name: "Cy" }
  expect is_allowed("rosa", db => db.people.put("cy-id", child))
  expect not is_allowed("ann", db => db.people.put(each("cy-id", "ann-id", "bo-id"), child))
}
