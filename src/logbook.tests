import tasks
import time { Date }
import server/scenarios
import ./garments
import ./helpers/accounts { as_sewer }
import ./helpers/households { coming, on_weekdays }
import ./helpers/playing { march, play, play_in_zone }
import ./helpers/requests {
  add_garment, details_of, edit_step, left_on_plan, log_on, remove_as_seen, remove_step, step_at,
  take_back_last, tick,
}
import ./planning
import ./scheduling

with scenarios

fn left_today() -> Int { as_sewer().send(Server.scheduling.get()).days[0].left }

// She enters 5 hours for Maya's visit, and logs 45 on Sew, whose place is returned.
fn begun_cape() -> Place {
  (rosa, maya) = (on_weekdays(), coming("Maya", [5]))
  sew = Place { garment_id: add_garment(maya, "Cape", "Sew 200, Fitting, Hem 30"), step_id: 1 }
  rosa.send(Server.planning.set_time(march(5), 5, none))
  log_on(rosa, sew, 45)
  sew
}

test "wrong amounts and changes are refused, and a tick takes only what's left" {
  play(() => {
    (rosa, sew) = (as_sewer(), begun_cape())
    before = rosa.send(Server.scheduling.get())
    for minutes in [0, -1, 156, Int.max_value()] {
      expect log_on(rosa, sew, minutes) fails e
        and e.message == "Enter from 1 to 155, which is what's left of this step."
    }

    expect log_on(rosa, Place { ..sew, step_id: 2 }, 5) fails e
      and e.message == "That's a fitting, so record it instead."
    expect edit_step(sew, 45) fails e and e.message.starts_with("You've logged 45 minutes")
    expect edit_step(sew, 200, is_fitting: true) fails e and e.message.ends_with("be a fitting.")
    expect rosa.send(Server.scheduling.get()) == before

    edit_step(sew, 46)
    expect step_at(sew).unlogged() == 1 and left_today() == 15
    tick(rosa, sew.garment_id, [1])
    expect left_today() == 14 and left_on_plan(rosa) == 254
    expect log_on(rosa, sew, 1) fails e and e.message == "That step is already ticked."
    expect take_back_last(rosa, sew) fails e and e.message == "Untick this step first."
    expect left_today() == 14 and step_at(sew).logged() == 45
  })
}

test "removing a step or its garment takes the logs, but doesn't give their time back" {
  play(() => {
    (rosa, sew) = (as_sewer(), begun_cape())
    log_on(rosa, sew, 5)
    if each(true, false) {
      remove_step(sew)
    } else {
      remove_as_seen(rosa, rosa.send(Server.garments.one(sew.garment_id)))
    }

    expect rosa.send(Server.garments.list()).all(it => it.steps.all(step => step.logs.is_empty()))
    expect left_today() == 10 and left_on_plan(rosa) == 250
  })
}

test "a garment that's sewn again gets the whole minutes, and no logs" {
  play(() => {
    (rosa, sew) = (as_sewer(), begun_cape())
    wearer_id = rosa.send(Server.garments.one(sew.garment_id)).wearer_id
    adding = Server.garments.add(wearer_id, details_of("Cloak", :other), :same_as(sew.garment_id))
    again = step_at(Place { garment_id: rosa.send(adding), step_id: 1 })
    expect again.minutes == 200 and again.logs.is_empty() and left_today() == 15
  })
}

test "a log is for the day in her time zone" {
  // It's still Sunday evening there.
  play_in_zone("HST10", () => {
    expect step_at(begun_cape()).logs.map(log => log.day)
      == [Date { year: 2027, month: 2, day: 28 }]
  })
}

test "when two devices each log most of what's left, just one of them counts" {
  play(() => {
    (rosa, sew) = (as_sewer(), begun_cape())
    simulate(only: [], () => {
      replies = tasks.map_index(2, _ => rosa.post_call(Server.logbook.add(sew, 100)))
      expect replies.count(reply => reply.status() == 200) == 1
      expect step_at(sew).unlogged() == 55 and left_on_plan(rosa) == 155
    })
  })
}

test "when two devices take back the same log, the one before it stays" {
  play(() => {
    (rosa, sew) = (as_sewer(), begun_cape())
    log_on(rosa, sew, 45)
    taking_back = Server.logbook.take_back(sew, Seen.of(step_at(sew).logs))
    simulate(only: [], () => {
      replies = tasks.map_index(2, _ => rosa.post_call(taking_back))
      expect replies.count(reply => reply.status() == 200) == 1
      expect step_at(sew).logged() == 45 and left_on_plan(rosa) == 255
    })
  })
}
