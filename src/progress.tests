import calls { Edit }
import tasks
import server/scenarios { TestClient }
import ../share/steps { Step }
import ./garments
import ./helpers/accounts { as_sewer, invited }
import ./helpers/playing { march, play }
import ./helpers/requests { add_skirt, details_of, record, tick }
import ./outlines

fn steps_of(client: TestClient, garment_id: Str) -> List<Step> {
  client.send(Server.garments.one(garment_id)).steps
}

test "the steps after a fitting can be ticked once it's recorded, and not before" with scenarios {
  play(() => {
    rosa = as_sewer()
    skirt = add_skirt(rosa, invited("Ann").id)
    tick(rosa, skirt, [2, 1])
    expect tick(rosa, skirt, [each(4, 5)]) fails e
      and e.message.ends_with("until “Fit the waist and pin the hem” is recorded.")
    expect tick(rosa, skirt, [3]) fails e and e.message == "That's a fitting, so record it instead."
    record(rosa, skirt, 3)
    tick(rosa, skirt, [5, 4])
    expect steps_of(rosa, skirt).all(step => step.is_done())
  })
}

test "a fitting is recorded once, in its turn, and for a day that has come" with scenarios {
  play(() => {
    rosa = as_sewer()
    skirt = add_skirt(rosa, invited("Ann").id)
    expect record(rosa, skirt, 3) fails e and e.message.ends_with("“Cut out the pieces” is ticked.")
    expect record(rosa, skirt, 1) fails e and e.message == "That step isn't a fitting."
    tick(rosa, skirt, [1, 2])
    expect record(rosa, skirt, 3, march(2)) fails e and e.message == "That day hasn't come yet."
    expect record(rosa, skirt, 3, Date { year: 27, month: 3, day: 1 }) fails e
      and e.message == "That's over a year ago."
    record(rosa, skirt, 3)
    expect record(rosa, skirt, 3) fails e and e.message == "That fitting has already been recorded."
  })
}

test "a wearer can't tick, record or rearrange their own garment" with scenarios {
  play(() => {
    (rosa, ann) = (as_sewer(), invited("Ann"))
    skirt = add_skirt(rosa, ann.id)
    tick(rosa, skirt, [1, 2])
    moving = Server.outlines.move(Place { garment_id: skirt, step_id: 3 }, none)
    expect tick(ann.client, skirt, [1]) fails e and e.kind is :forbidden
    expect record(ann.client, skirt, 3) fails e and e.kind is :forbidden
    expect ann.client.send(moving) fails e and e.kind is :forbidden
  })
}

test "when one device undoes a fitting as another ticks past it, just one of them wins"
    with scenarios {
  play(() => {
    rosa = as_sewer()
    skirt = add_skirt(rosa, invited("Ann").id)
    tick(rosa, skirt, [1, 2])
    record(rosa, skirt, 3)
    recorded = steps_of(rosa, skirt)[2].done else panic("it has just been recorded")
    racing = [
      Server.progress.undo_fitting(Place { garment_id: skirt, step_id: 3 }, Seen.of(recorded)),
      Server.progress.set_ticked(Place { garment_id: skirt, step_id: 4 }, true),
    ]
    simulate(only: [], () => {
      replies = tasks.map_index(2, i => rosa.post_call(racing[i]))
      expect replies.count(reply => reply.status() == 200) == 1
      steps = steps_of(rosa, skirt)
      expect steps[2].is_done() == steps[3].is_done()
    })
  })
}

test "a step that has changed or gone isn't ticked or removed from an old screen" with scenarios {
  play(() => {
    rosa = as_sewer()
    skirt = add_skirt(rosa, invited("Ann").id)
    seen = steps_of(rosa, skirt)
    tick(rosa, skirt, [1])
    expect rosa.send(Server.outlines.remove(skirt, Seen.of(seen[0]))) fails e
      and e.code == "changed_elsewhere"

    // The new step mustn't get the id of the one that it replaces.
    rosa.send(Server.outlines.remove(skirt, Seen.of(seen[4])))
    rosa.send(Server.outlines.add(skirt, Outline { title: "Press", minutes: 5, is_fitting: false }))
    expect tick(rosa, skirt, [5]) fails e and e.message == "That step has been removed."
  })
}

test "a garment that's sewn again has the same steps, with none of them done" with scenarios {
  play(() => {
    (rosa, ann) = (as_sewer(), invited("Ann"))
    first = add_skirt(rosa, ann.id)
    tick(rosa, first, [1, 2])
    second = rosa.send(Server.garments.add(ann.id, details_of("Kilt", :other), :same_as(first)))
    expect steps_of(rosa, second).map(step => step.minutes) == [30, 40, 15, 70, 30]
    expect not steps_of(rosa, second).any(step => step.is_done())
  })
}

test "an old screen can't undo a fitting that has been recorded afresh" with scenarios {
  play(() => {
    rosa = as_sewer()
    skirt = add_skirt(rosa, invited("Ann").id)
    tick(rosa, skirt, [1, 2])
    record(rosa, skirt, 3)
    first = steps_of(rosa, skirt)[2].done else panic("it has just been recorded")
    undoing = Server.progress.undo_fitting(Place { garment_id: skirt, step_id: 3 }, Seen.of(first))
    rosa.send(undoing)
    record(rosa, skirt, 3)
    expect rosa.send(undoing) fails e and e.code == "changed_elsewhere"
  })
}

test "of two edits to one step, the later doesn't overwrite the earlier" with scenarios {
  play(() => {
    rosa = as_sewer()
    place = Place { garment_id: add_skirt(rosa, invited("Ann").id), step_id: 1 }
    was = Outline { title: "Cut out the pieces", minutes: 30, is_fitting: false }
    _ = rosa.send(Server.outlines.change(place, Edit.of(was, Outline { ..was, minutes: 50 })))
    late = Server.outlines.change(place, Edit.of(was, Outline { ..was, minutes: 10 }))
    expect rosa.send(late) fails e and e.code == "changed_elsewhere"
  })
}

test "undoing a fitting doesn't untick a sewing step" with scenarios {
  play(() => {
    rosa = as_sewer()
    skirt = add_skirt(rosa, invited("Ann").id)
    tick(rosa, skirt, [1])
    before = steps_of(rosa, skirt)
    ticked = before[0].done else panic("it has just been ticked")
    place = Place { garment_id: skirt, step_id: each(1, 2) }
    expect rosa.send(Server.progress.undo_fitting(place, Seen.of(ticked))) fails e
      and e.message == "That step isn't a fitting."
    expect steps_of(rosa, skirt) == before
  })
}

test "what comes of a fitting goes straight after it, or else nothing is recorded" with scenarios {
  play(() => {
    rosa = as_sewer()
    skirt = add_skirt(rosa, invited("Ann").id)
    tick(rosa, skirt, [1, 2])
    seam = Outline { title: "Seam", minutes: 5, is_fitting: false }
    for _ in 5..59 { rosa.send(Server.outlines.add(skirt, seam)) }
    fitting = Fitting { day: march(1), alteration_minutes: 25, needs_another: true }
    recording = Server.progress.record_fitting(Place { garment_id: skirt, step_id: 3 }, fitting)
    before = steps_of(rosa, skirt)
    expect rosa.send(recording) fails e and e.message.contains("up to 60 steps")
    expect steps_of(rosa, skirt) == before

    rosa.send(Server.outlines.remove(skirt, Seen.of(before[58])))
    rosa.send(recording)
    expect steps_of(rosa, skirt)[2..6].map(step => (step.minutes, step.is_fitting, step.is_done()))
      == [(15, true, true), (25, false, false), (15, true, false), (70, false, false)]
  })
}

test "a fitting can be recorded for a year ago, but not a day earlier" with scenarios {
  play(() => {
    rosa = as_sewer()
    skirt = add_skirt(rosa, invited("Ann").id)
    tick(rosa, skirt, [1, 2])
    expect record(rosa, skirt, 3, Date { year: 2026, month: 2, day: 28 }) fails e
      and e.message == "That's over a year ago."
    expect record(rosa, skirt, 3, Date { year: 2026, month: 3, day: 1 }) succeeds
  })
}

test "a fitting that's undone keeps its alterations, however many devices undo it" with scenarios {
  play(() => {
    rosa = as_sewer()
    place = Place { garment_id: add_skirt(rosa, invited("Ann").id), step_id: 3 }
    tick(rosa, place.garment_id, [1, 2])
    fitting = Fitting { day: march(1), alteration_minutes: 25 }
    rosa.send(Server.progress.record_fitting(place, fitting))
    recorded = steps_of(rosa, place.garment_id)[2].done else panic("it has just been recorded")
    for _ in 0..2 {
      rosa.send(Server.progress.undo_fitting(place, Seen.of(recorded)))
    }

    expect steps_of(rosa, place.garment_id).map(step => (step.minutes, step.is_done()))
      == [(30, true), (40, true), (15, false), (25, false), (70, false), (30, false)]
  })
}
