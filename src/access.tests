import calls { Edit, Seen }
import server/access_test { Customer }
import server/scenarios { TestClient, anonymous }
import server/two_worlds
import ../share/steps { Note, Title }
import ./garments
import ./helpers/accounts { as_sewer, invited }
import ./helpers/playing { march, play }
import ./helpers/requests { add_skirt, come, details_of, week_of }
import ./helpers/sketches { log_of, some_tick }
import ./hours
import ./logbook
import ./outlines
import ./people { Name }
import ./progress { Fitting, Place }
import ./step_changes { Outline }
import ./visits { Arrangement }

// This fails if a wearer can see or change what's another's, or use what's only for the sewer. It
// finds each export by itself.
test "each route keeps wearers apart" with scenarios {
  set_time_limit(5m)
  access_test.run(play, set_up_wearer, [:shared("/_calls/reset/*")])
}

// This plays a scene twice, changing only a secret, and fails if any route then sends an outsider
// something different.
test "only the sewer can tell what someone's email address is" with scenarios {
  set_time_limit(5m)
  two_worlds.run(play, worlds => {
    (rosa, bo) = (as_sewer(), invited("Bo"))
    _ = worlds.secretly_either(
      owner: rosa,
      outsiders: [bo.client, anonymous()],
      () => rosa.post_call(Server.people.add("Ann", "ann@example.com")),
      () => rosa.post_call(Server.people.add("Ann", "amy@example.com")),
    )
    pry(bo.client, "no-such-garment")
  })
}

test "a wearer can't tell that someone else has a garment" with scenarios {
  set_time_limit(5m)
  two_worlds.run(play, worlds => {
    (rosa, ann, bo) = (as_sewer(), invited("Ann"), invited("Bo"))
    kilt = add_skirt(rosa, bo.id, "Kilt")
    adding = Server.garments.add(ann.id, details_of("Wedding dress"), :usual_steps)
    _ = worlds.secretly(
      owner: rosa,
      outsiders: [bo.client, anonymous()],
      () => rosa.post_call(adding),
    )
    pry(bo.client, kilt)
  })
}

test "a wearer can't tell what's in the notes on their own garment" with scenarios {
  set_time_limit(5m)
  two_worlds.run(play, worlds => {
    (rosa, ann) = (as_sewer(), invited("Ann"))
    skirt = add_skirt(rosa, ann.id)
    writing = Server.garments.change_notes(skirt, Edit.of("", "A secret pocket"))
    _ = worlds.secretly(owner: rosa, outsiders: [ann.client], () => rosa.post_call(writing))
    pry(ann.client, skirt)
  })
}

test "a wearer can't tell what her hours are" with scenarios {
  set_time_limit(5m)
  two_worlds.run(play, worlds => {
    (rosa, ann) = (as_sewer(), invited("Ann"))
    skirt = add_skirt(rosa, ann.id)
    come(ann.client, ann.id, march(6))
    was = rosa.send(Server.hours.get()).week
    _ = worlds.secretly_either(
      owner: rosa,
      outsiders: [ann.client, anonymous()],
      () => rosa.post_call(Server.hours.set_week(Edit.of(was, week_of([60; 7])))),
      () => rosa.post_call(Server.hours.set_own_time(march(2), 3, none)),
    )
    pry(ann.client, skirt)
  })
}

test "a wearer can't tell when someone else is coming" with scenarios {
  set_time_limit(5m)
  two_worlds.run(play, worlds => {
    (ann, bo) = (invited("Ann"), invited("Bo"))
    come(bo.client, bo.id, march(6))
    adding = Server.visits.add(ann.id, Arrangement { day: march(6), note: "Bringing cake" })
    _ = worlds.secretly(
      owner: ann.client,
      outsiders: [copy bo.client, anonymous()],
      () => ann.client.post_call(adding),
    )
    _ = bo.client.post_call(adding)
  })
}

// Sends the calls whose arguments two_worlds can't make up by itself.
fn pry(outsider: TestClient, garment_id: Str) {
  place = Place { garment_id, step_id: 1 }
  outline = Outline { title: "Cut out the pieces", minutes: 30, is_fitting: false }
  _ = outsider.post_call(Server.garments.change_notes(garment_id, Edit.of("", "Hello")))
  _ = outsider.post_call(Server.logbook.add(place, 5))
  _ = outsider.post_call(Server.logbook.take_back(place, Seen.of([log_of(5)])))
  _ = outsider.post_call(Server.outlines.change(place, Edit.of(outline, outline)))
  _ = outsider.post_call(Server.progress.record_fitting(place, Fitting { day: march(1) }))
  _ = outsider.post_call(Server.progress.undo_fitting(place, Seen.of(some_tick())))
}

// This lists what a wearer may use, so that a route that's added later has to refuse them too.
// If you add one here, add it to privacy.stet as well.
const only_for_the_sewer = """
  /_calls/* except /_calls/account/* /_calls/reset/* /_calls/sign_out /_calls/garments/list
  /_calls/garments/one /_calls/session /_calls/today/get /_calls/visits/*
  """

// This is called for each of two wearers, on one server.
fn set_up_wearer(name: Str) -> Customer {
  (rosa, wearer) = (as_sewer(), invited(Name(name)))
  (signed_out, leaver) = (invited(Name("old-{name}")).client, invited(Name("left-{name}")))
  expect signed_out.post("/_calls/sign_out", "").status() == 204
  for person in [copy wearer, copy leaver] { _ = add_skirt(rosa, person.id, Title("{name} skirt")) }
  come(wearer.client, wearer.id, march(6), Note("{name} after lunch"))
  come(wearer.client, wearer.id, march(7))
  moving = Edit.of(Arrangement { day: march(7) }, Arrangement { day: march(8) })
  _ = wearer.client.send(Server.visits.change(wearer.id, march(7), moving))
  Customer {
    people: [wearer.client],
    staff: [copy rosa],
    staff_only: [only_for_the_sewer],
    refused: [(signed_out, "/_calls/account/me")],
    leavers: [(leaver.client, rosa.new_call(Server.people.set_locked_out(leaver.id, true)))],
  }
}
