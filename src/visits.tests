import tasks
import server/scenarios { TestClient, wait }
import ./helpers/accounts { as_sewer, invited }
import ./helpers/playing { march, play, play_in_zone }
import ./helpers/requests { add_skirt, come }
import ./people

fn listed(client: TestClient) -> List<Text> {
  client.send(Server.visits.upcoming()).map(visit => "{visit.name} {visit.day.day}")
}

test "a wearer sees their own visits, and the sewer sees everyone's, soonest first" with scenarios {
  play(() => {
    (rosa, ann, bo) = (as_sewer(), invited("Ann"), invited("Bo"))
    come(ann.client, ann.id, march(20))
    come(bo.client, bo.id, march(13))
    come(rosa, ann.id, march(6))
    expect listed(rosa) == ["Ann 6", "Bo 13", "Ann 20"]
    expect listed(ann.client) == ["Ann 6", "Ann 20"]
  })
}

test "a wearer can't add, move or cancel someone else's visit, or tell if it exists"
    with scenarios {
  play(() => {
    (ann, bo) = (invited("Ann"), invited("Bo").client)
    come(ann.client, ann.id, march(6))
    day = each(march(6), march(7))
    moving = Edit.of(Arrangement { day }, Arrangement { day: march(9) })
    seen = Seen.of(Visit { person_id: ann.id, name: "Ann", day, note: "" })
    expect come(bo, ann.id, day) fails e and e.kind is :not_found
    expect bo.send(Server.visits.change(ann.id, day, moving)) fails e and e.kind is :not_found
    expect bo.send(Server.visits.cancel(seen)) fails e and e.kind is :not_found
    expect listed(ann.client) == ["Ann 6"]
  })
}

test "a visit is from today to a year ahead, and drops off once its day is over" with scenarios {
  play(() => {
    ann = invited("Ann")
    come(ann.client, ann.id, march(1))
    come(ann.client, ann.id, Date { year: 2028, month: 3, day: 1 })
    expect come(ann.client, ann.id, Date { year: 2028, month: 3, day: 2 }) fails e
      and e.message == "That's more than a year away."

    wait(15h)
    expect ann.client.send(Server.visits.upcoming()).map(visit => visit.day.year) == [2028]
    expect come(as_sewer(), invited("Bo").id, march(1)) fails e
      and e.message == "That day has already passed."
  })
}

test "today lasts until midnight where the sewer lives" with scenarios {
  play_in_zone("PST8", () => {
    ann = invited("Ann")
    wait(22h)  // It's now 07:00 on the 2nd in UTC.
    come(ann.client, ann.id, march(1))
    expect listed(ann.client) == ["Ann 1"]
    wait(1h)
    expect listed(ann.client).is_empty()
  })
}

test "a move that's refused leaves the visit where it was" with scenarios {
  play(() => {
    ann = invited("Ann")
    for day in [march(6), march(7)] { come(ann.client, ann.id, day) }
    moving = Edit.of(Arrangement { day: march(6) }, Arrangement { day: march(7) })
    expect ann.client.send(Server.visits.change(ann.id, march(6), moving)) fails e
      and e.message == "Ann is already down for that day."
    expect listed(ann.client) == ["Ann 6", "Ann 7"]
  })
}

test "if the sewer and a wearer enter the same visit at once, it's there once" with scenarios {
  play(() => {
    ann = invited("Ann")
    both = [as_sewer(), copy ann.client]
    adding = Server.visits.add(ann.id, Arrangement { day: march(6) })
    simulate(only: [], () => {
      replies = tasks.map_index(2, i => both[i].post_call(adding))
      expect replies.count(reply => reply.status() == 200) == 1
      expect listed(ann.client) == ["Ann 6"]
    })
  })
}

test "a visit is saved once, even if the server crashes or its disk fails" with scenarios {
  play(() => {
    ann = invited("Ann")
    same_call = ann.client.with_header("idempotency-key", "first-visit")
    adding = Server.visits.add(ann.id, Arrangement { day: march(6) })
    _ = simulate(() => same_call.post_call(adding))
    same_call.send(adding)
    expect listed(ann.client) == ["Ann 6"]
  })
}

test "someone is removed along with their visits, unless they have a garment or an account"
    with scenarios {
  play(() => {
    (rosa, ann) = (as_sewer(), invited("Ann"))
    (bo, cy) = (rosa.send(Server.people.add("Bo", none)), rosa.send(Server.people.add("Cy", none)))
    for id in [copy ann.id, copy bo, copy cy] { come(rosa, id, march(6)) }
    _ = add_skirt(rosa, bo)
    expect rosa.send(Server.people.remove(ann.id)) fails e and e.message.contains("has an account")
    expect rosa.send(Server.people.remove(bo)) fails e and e.message.contains("still has garments")
    rosa.send(Server.people.remove(cy))
    expect listed(rosa) == ["Ann 6", "Bo 6"]
  })
}

test "a visit isn't called off by someone who hasn't seen its new note" with scenarios {
  play(() => {
    (rosa, ann) = (as_sewer(), invited("Ann"))
    come(ann.client, ann.id, march(6), "Maybe")
    seen = Seen.of(rosa.send(Server.visits.upcoming())[0])
    was = Arrangement { day: march(6), note: "Maybe" }
    confirming = Edit.of(was, Arrangement { ..was, note: "For sure" })
    _ = ann.client.send(Server.visits.change(ann.id, march(6), confirming))
    expect rosa.send(Server.visits.cancel(seen)) fails e and e.code == "changed_elsewhere"
  })
}
