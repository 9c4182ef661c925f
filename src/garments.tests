import server/scenarios { anonymous, kill, start }
import ./helpers/accounts { as_sewer, invited }
import ./helpers/playing { march, play }
import ./helpers/requests { add_skirt, details_of, remove_as_seen, tick }
import ./progress { Fitting, Place }

test "a wearer sees only their own garments, and the sewer sees them all" with scenarios {
  play(() => {
    (rosa, ann, bo) = (as_sewer(), invited("Ann"), invited("Bo"))
    skirt = add_skirt(rosa, ann.id)
    _ = add_skirt(rosa, bo.id, "Kilt")
    expect rosa.send(Server.garments.list()).map(it => it.wearer) == ["Ann", "Bo"]
    expect bo.client.send(Server.garments.list()).map(it => it.details.title) == ["Kilt"]
    expect ann.client.send(Server.garments.one(skirt)).steps.size == 5
    expect bo.client.send(Server.garments.one(skirt)) fails e and e.kind is :not_found
    expect anonymous().send(Server.garments.one(skirt)) fails e and e.kind is :signed_out
  })
}

test "a wearer can't add, change or remove even their own, or read its notes" with scenarios {
  play(() => {
    (rosa, ann) = (as_sewer(), invited("Ann"))
    skirt = ann.client.send(Server.garments.one(add_skirt(rosa, ann.id)))
    renaming = Server.garments.change(skirt.id, Edit.of(skirt.details, details_of("Ball gown")))
    expect add_skirt(ann.client, ann.id) fails e and e.kind is :forbidden
    expect ann.client.send(renaming) fails e and e.kind is :forbidden
    expect remove_as_seen(ann.client, skirt) fails e and e.kind is :forbidden
    expect ann.client.send(Server.garments.notes(skirt.id)) fails e and e.kind is :forbidden
  })
}

test "a garment isn't changed or removed from a screen that's out of date" with scenarios {
  play(() => {
    rosa = as_sewer()
    seen = rosa.send(Server.garments.one(add_skirt(rosa, invited("Ann").id)))
    _ = rosa.send(Server.garments.change(seen.id, Edit.of(seen.details, details_of("Kilt"))))
    late_change = Server.garments.change(seen.id, Edit.of(seen.details, details_of("Tutu")))
    expect rosa.send(late_change) fails e and e.code == "changed_elsewhere"
    expect remove_as_seen(rosa, seen) fails e and e.code == "changed_elsewhere"
    expect rosa.send(Server.garments.one(seen.id)).details.title == "Kilt"
  })
}

test "a garment needs a wearer who is on the list" with scenarios {
  play(() => {
    expect add_skirt(as_sewer(), "nobody") fails e and e.message == "That person isn't on the list."
  })
}

test "a garment is added once, even if it's sent again after a restart" with scenarios {
  play(() => {
    (rosa, ann) = (as_sewer(), invited("Ann"))
    same_call = rosa.with_header("idempotency-key", "first-skirt")
    id = add_skirt(same_call, ann.id)
    kill()
    start([])
    expect add_skirt(same_call, ann.id) == id
    expect rosa.send(Server.garments.list()).size == 1
  })
}

test "removing a garment leaves the wearer's others, even if it's done twice" with scenarios {
  play(() => {
    (rosa, ann) = (as_sewer(), invited("Ann"))
    ids = [add_skirt(rosa, ann.id), add_skirt(rosa, ann.id), add_skirt(rosa, ann.id)]
    seen = rosa.send(Server.garments.one(ids[1]))
    for _ in 0..2 { remove_as_seen(rosa, seen) }
    expect ann.client.send(Server.garments.list()).map(it => copy it.id) == [ids[0], ids[2]]
  })
}

test "a garment that's sewn again for someone else takes no notes with it" with scenarios {
  play(() => {
    (rosa, ann, bo) = (as_sewer(), invited("Ann"), invited("Bo"))
    first = add_skirt(rosa, ann.id)
    _ = rosa.send(Server.garments.change_notes(first, Edit.of("", "A secret pocket")))
    tick(rosa, first, [1, 2])
    fitting = Fitting { day: march(1), note: "A secret worry" }
    rosa.send(Server.progress.record_fitting(Place { garment_id: first, step_id: 3 }, fitting))
    second = rosa.send(Server.garments.add(bo.id, details_of("Kilt"), :same_as(first)))
    shown_to_bo = bo.client.post_call(Server.garments.one(second))
    expect shown_to_bo.contains("Kilt") and not shown_to_bo.contains("secret")
    expect rosa.send(Server.garments.notes(second)) == ""
  })
}
