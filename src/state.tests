// These tests break each rule on purpose. The mutations never do, so nothing else would notice if
// one were weakened.
import ../share/steps { StepMinutes }
import ./helpers/sketches { fitted_on, sketch, some_tick }

// Rosa is the sewer, and Ann and Bo are wearers. Each account's id is its owner's name. Ann has a
// skirt with no steps and another that's begun, and Bo has a visit.
fn sample_state() -> State {
  var sample = State {}
  sample.people.insert("ann-id", Person { name: "Ann", account_id: "ann" })
  sample.people.insert("bo-id", Person { name: "Bo", account_id: "bo" })
  sample.garments.insert("skirt", skirt_for("ann-id"))
  sample.garments.insert("begun", skirt_for("ann-id", "x30 s40"))
  sample.visits.insert(("bo-id", saturday), Visit { note: "" })
  sample
}

const saturday = Date { year: 2027, month: 3, day: 6 }

const first_tick = Spent { step_id: 1, at: Moment.epoch(), minutes: 30, day: some_tick().day }

fn skirt_for(wearer_id: Str, steps: Str = "") -> Private<Garment> {
  details = Details { title: "Skirt", kind: :skirt, color: :sage }
  Private(wearer_id, Garment { details, steps: Steps(sketch(steps)) })
}

fn is_allowed(user_id: Str, make_edit: fn(edit State), before: State = sample_state()) -> Bool {
  role: Role = if user_id == "rosa" { :sewer } else { :wearer }
  var after = copy before, tx = saved_state.fake_tx(user_id, Moment.epoch(), role.rank())
  make_edit(edit after)
  saved_state.run_rules(before, after, edit tx)
  tx.broken_rule is none
}

test "only the sewer can change the people" {
  child = Person { name: "Cy" }
  expect is_allowed("rosa", db => db.people.put("cy-id", child))
  expect not is_allowed("ann", db => db.people.put(each("cy-id", "ann-id", "bo-id"), child))
}

test "nobody is given another person's name, but two who share one can stay" {
  expect not is_allowed("rosa", db => db.people.put(each("cy-id", "bo-id"), Person {
    name: " ANN",
  }))

  expect is_allowed("rosa", db => db.people.put("ann-id", Person { name: " ANN" }))

  var before = sample_state()
  before.people.put("cy-id", Person { name: "Ann" })
  changed = Person { name: each("Ann", "ANN", "Ann B"), account_id: "cy" }
  expect is_allowed("rosa", db => db.people.put("cy-id", changed), before)
}

test "only the sewer can change a garment" {
  expect is_allowed("rosa", db => db.garments.put("kilt", skirt_for("bo-id")))
  expect not is_allowed("bo", db => db.garments.put(each("kilt", "skirt"), skirt_for("bo-id")))
  expect not is_allowed("ann", db => db.garments.remove("skirt"))
}

test "every garment's wearer is on the list" {
  expect not is_allowed("rosa", db => db.garments.put("kilt", skirt_for("nobody")))
  expect not is_allowed("rosa", db => db.people.remove("ann-id"))
}

test "a wearer can change only their own visits" {
  late = Visit { note: "Late" }
  expect is_allowed(each("bo", "rosa"), db => db.visits.put(("bo-id", saturday), late))
  expect not is_allowed("ann", db => db.visits.put(("bo-id", saturday), late))
  expect not is_allowed("ann", db => db.visits.remove(("bo-id", saturday)))
  expect not is_allowed("bo", db => db.visits.put(("ann-id", saturday), late))
}

test "every visitor is on the list" {
  expect not is_allowed("rosa", db => db.visits.put(("nobody", saturday), Visit { note: "" }))
  expect not is_allowed("rosa", db => db.people.remove("bo-id"))
}

test "only the sewer can change her sewing time" {
  an_hour = SewingTime { minutes: 60, at: Moment.epoch() }
  expect is_allowed("rosa", db => db.sewing_times.put(saturday, an_hour))
  expect not is_allowed("bo", db => db.sewing_times.put(saturday, an_hour))
  expect not is_allowed("bo", db => db.removed_sewing.put("kilt", [first_tick]))
}

test "only the sewer can change her hours" {
  user_id = each("rosa", "bo")
  expect is_allowed(user_id, db => db.usual_times.put(6, 60)) == (user_id == "rosa")
  expect is_allowed(user_id, db => db.own_times.put(saturday, 60)) == (user_id == "rosa")
}

test "a step that's removed leaves its tick behind, with its time, its day and its minutes" {
  expect not is_allowed("rosa", db => db.garments.remove("begun"))
  expect not is_allowed("rosa", db => db.garments.put("begun", skirt_for("ann-id", "")))
  expect is_allowed("rosa", db => db.garments.put("begun", skirt_for("ann-id", each("x30", "s30"))))

  kept = each(
    first_tick,
    Spent { ..first_tick, minutes: 29 },
    Spent { ..first_tick, at: first_tick.at - 1h },
    Spent { ..first_tick, day: saturday },
  )
  is_removed = is_allowed("rosa", db => {
    db.removed_sewing.put("begun", [kept])
    db.garments.remove("begun")
  })

  expect is_removed == (kept == first_tick)
}

test "a step that's removed leaves each log's time behind too, and its tick has only the rest" {
  var before = sample_state()
  before.garments.put("begun", skirt_for("ann-id", "x30-4-6"))
  kept: List<StepMinutes> = each([20, 4, 6], [30], [20, 4], [4, 6], [30, 4, 6])
  is_removed = is_allowed("rosa", db => {
    db.removed_sewing.put("begun", kept.map(minutes => Spent { ..first_tick, minutes }))
    db.garments.remove("begun")
  }, before)

  expect is_removed == (kept == [20, 4, 6])
}

test "a tick that's left behind is never changed or lost" {
  second_tick = Spent { ..first_tick, step_id: 2 }
  var before = sample_state()
  before.removed_sewing.put("gone", [first_tick])
  expect is_allowed("rosa", db => db.removed_sewing.put("gone", [first_tick, second_tick]), before)
  expect not is_allowed("rosa", db => db.removed_sewing.clear(), before)
  expect not is_allowed("rosa", db => { db.removed_sewing = store.Table() }, before)
  expect not is_allowed("rosa", db => db.removed_sewing.remove("gone"), before)
  expect not is_allowed("rosa", db => db.removed_sewing.put("gone", []), before)

  altered = each(
    second_tick,
    Spent { ..first_tick, minutes: 29 },
    Spent { ..first_tick, at: first_tick.at - 1h },
    Spent { ..first_tick, day: saturday },
  )
  expect not is_allowed("rosa", db => db.removed_sewing.put("gone", [altered]), before)
}

// Says whether a garment whose fittings have these ids and days in March may be given those.
fn may_refit(was: [(Int, time.Day)], now: [(Int, time.Day)]) -> Bool {
  var before = sample_state()
  before.garments.put("kilt", with_fittings(was))
  is_allowed("rosa", db => db.garments.put("kilt", with_fittings(now)), before)
}

fn with_fittings(fittings: [(Int, time.Day)]) -> Private<Garment> {
  details = Details { title: "Kilt", kind: :skirt, color: :sage }
  steps = fittings.map(((id, day)) => fitted_on(id, day))
  Private("ann-id", Garment { details, steps: Steps(steps) })
}

test "no change puts a garment's fittings out of date order" {
  expect may_refit([(1, 8)], [(1, 8), (2, each(8, 9))])
  expect not may_refit([(1, 8)], [(1, 8), (2, 7)])
  expect not may_refit([(1, 8), (2, 9)], [(2, 9), (1, 8)])
  expect not may_refit([], [(1, 8), (2, 7)])
}

test "fittings that were saved out of date order may stay so, but get no worse" {
  was: List<(Int, time.Day)> = [(1, 8), (2, 1), (3, 5)]
  expect may_refit(was, [(1, 8), (2, 1), (3, 5), (4, 8)])
  expect may_refit(was, [(2, 1), (1, 8), (3, 5)])
  expect may_refit(was, [(1, 8), (3, 5)])
  expect not may_refit(was, [(1, 8), (2, 1), (3, 5), (4, 7)])
  expect not may_refit(was, [(1, 8), (3, 5), (2, 1)])
  expect not may_refit(was, [(1, 8), (2, 1), (3, 4)])
}
