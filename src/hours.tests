import tasks
import zone
import server/scenarios { TestClient, kill, move_clock, start, wait }
import ../share/steps { Done }
import ./garments
import ./helpers/accounts { as_sewer, invited }
import ./helpers/playing { march, play, play_in_zone }
import ./helpers/requests {
  add_skirt, come, edit_step, give_week, record, remove_as_seen, tick, week_of,
}
import ./helpers/sketches { garment_for, sketch, some_tick }
import ./people
import ./planning
import ./progress { Place }

with scenarios

fn week_in_minutes(sewer: TestClient) -> List<Int> {
  sewer.send(Server.hours.get()).week
    .map(usual => 60 * (usual.hours else 0) + (usual.minutes else 0))
}

fn own_times(sewer: TestClient) -> List<Text> {
  sewer.send(Server.hours.get()).own_times.map(own => "{own.day} {own.minutes}")
}

test "every weekday starts at 0, and her hours last through a restart" {
  play(() => {
    rosa = as_sewer()
    expect week_in_minutes(rosa) == [0, 0, 0, 0, 0, 0, 0] and own_times(rosa).is_empty()
    give_week(rosa, [1, 59, 60, 61, 0, 135, 1_440])
    rosa.send(Server.hours.set_own_time(march(9), 1, 90))
    rosa.send(Server.hours.set_own_time(march(4), 0, none))
    kill()
    start([])
    expect week_in_minutes(rosa) == [1, 59, 60, 61, 0, 135, 1_440]
    expect own_times(rosa) == ["2027-03-04 0", "2027-03-09 150"]
  })
}

test "more than 24 hours, or a week with other days, is refused and changes nothing" {
  play(() => {
    rosa = as_sewer()
    was = rosa.send(Server.hours.get())
    too_long = week_of([9, 9, 9, 9, 9, 9]) + [UsualTime { weekday: 7, hours: 24, minutes: 1 }]
    expect rosa.send(Server.hours.set_week(Edit.of(was.week, too_long))) fails e
      and e.message == "A day has only 24 hours."
    expect rosa.send(Server.hours.set_own_time(march(7), 24, 1)) fails e
      and e.message == "A day has only 24 hours."
    expect rosa.send(Server.hours.set_own_time(march(7), none, none)) fails e
      and e.message == "Enter some hours or minutes, or 0."

    odd_week = each(week_of([9]), week_of([9; 8]), week_of([9; 7]).reversed())
    expect rosa.send(Server.hours.set_week(Edit.of(was.week, odd_week))) fails e
      and e.message == "Give each weekday once, from Monday to Sunday."
    expect rosa.send(Server.hours.get()) == was
  })
}

test "only the days from today to a year ahead can have their own time" {
  play(() => {
    rosa = as_sewer()
    last = Date { year: 2028, month: 3, day: 1 }
    expect rosa.send(Server.hours.set_own_time(Date { ..march(28), month: 2 }, 1, 0)) fails e
      and e.message == "That day has already passed."
    expect rosa.send(Server.hours.set_own_time(last.with_day(2), 1, 0)) fails e
      and e.message == "That's more than a year away."
    for day in [march(1), last] { rosa.send(Server.hours.set_own_time(day, 24, none)) }
    expect own_times(rosa) == ["2027-03-01 1440", "2028-03-01 1440"]
    wait(16h)
    expect own_times(rosa) == ["2028-03-01 1440"]
  })
}

test "a day's own time is cleared only if it's the one that she saw" {
  play(() => {
    rosa = as_sewer()
    for day in [march(4), march(5)] { rosa.send(Server.hours.set_own_time(day, none, 30)) }
    stale = Seen.of(OwnTime { day: march(4), minutes: 20 })
    expect rosa.send(Server.hours.clear_own_time(stale)) fails _
    expect own_times(rosa).size == 2
    for _ in 0..2 {
      rosa.send(Server.hours.clear_own_time(Seen.of(OwnTime { day: march(4), minutes: 30 })))
    }

    expect own_times(rosa) == ["2027-03-05 30"]
  })
}

test "of two devices that change the week at once, one is saved whole and the other is refused" {
  play(() => {
    rosa = as_sewer()
    was = rosa.send(Server.hours.get()).week
    weeks = [week_of([10; 7]), week_of([20; 7])]
    changes = weeks.map(week => Server.hours.set_week(Edit.of(was, week)))
    simulate(only: [], () => {
      are_saved = tasks.map_index(2, i => rosa.post_call(changes[i]).status() == 200)
      expect are_saved[0] != are_saved[1]
      expect week_in_minutes(rosa) == List.filled(7, if are_saved[0] { 10 } else { 20 })
    })
  })
}

test "a wearer can't read or change her hours" {
  play(() => {
    (rosa, maya) = (as_sewer(), invited("Maya").client)
    rosa.send(Server.hours.set_own_time(march(4), none, 30))
    was = rosa.send(Server.hours.get())
    expect maya.send(Server.hours.get()) fails e and e.kind is :forbidden
    expect maya.send(Server.hours.set_week(Edit.of(was.week, week_of([60; 7])))) fails e
      and e.kind is :forbidden
    expect maya.send(Server.hours.set_own_time(march(4), 1, 0)) fails e and e.kind is :forbidden
    expect maya.send(Server.hours.clear_own_time(Seen.of(was.own_times[0]))) fails e
      and e.kind is :forbidden
    expect rosa.send(Server.hours.get()) == was
  })
}

// ## Today's ticks

// She sews for 100 minutes on every day, and the skirt's wearer comes on the 3rd.
fn skirt_for_the_third(rosa: TestClient) -> Text {
  give_week(rosa, [100; 7])
  junie_id = rosa.send(Server.people.add("Junie", none))
  come(rosa, junie_id, march(3))
  add_skirt(rosa, junie_id)
}

fn hours_before(rosa: TestClient) -> Int { rosa.send(Server.planning.overview(none)).hours_before }

test "today's ticks come off today's time alone, even if she then changes it" {
  play(() => {
    rosa = as_sewer()
    skirt = skirt_for_the_third(rosa)
    tick(rosa, skirt, [1, 2])
    record(rosa, skirt, 3)
    expect hours_before(rosa) == 30 + 100
    rosa.send(Server.hours.set_own_time(march(1), none, 50))
    expect hours_before(rosa) == 0 + 100
    rosa.send(Server.hours.set_own_time(march(1), none, 75))
    expect hours_before(rosa) == 5 + 100
    wait(16h)
    expect hours_before(rosa) == 100
  })
}

test "unticking gives today's time back, a tick counts for its minutes now, and removing keeps it" {
  play(() => {
    rosa = as_sewer()
    skirt = skirt_for_the_third(rosa)
    tick(rosa, skirt, [1, 2])
    rosa.send(Server.progress.set_ticked(Place { garment_id: skirt, step_id: 2 }, false))
    expect hours_before(rosa) == 70 + 100

    edit_step(Place { garment_id: skirt, step_id: 1 }, 45)
    expect hours_before(rosa) == 55 + 100
    remove_as_seen(rosa, rosa.send(Server.garments.one(skirt)))
    expect hours_before(rosa) == 55 + 100
    wait(16h)
    expect hours_before(rosa) == 100
  })
}

// The Plan's time is entered while the clock says the 2nd, which moves the tick's moment there.
test "a removed tick stays on its own day, even if the clock had been set back" {
  play(() => {
    rosa = as_sewer()
    skirt = skirt_for_the_third(rosa)
    move_clock(20h)
    rosa.send(Server.planning.set_time(march(3), 1, none))
    move_clock(-20h)
    tick(rosa, skirt, [1])
    remove_as_seen(rosa, rosa.send(Server.garments.one(skirt)))
    expect hours_before(rosa) == 70 + 100
    wait(16h)
    expect hours_before(rosa) == 100
  })
}

test "her day ends at midnight in her own time zone" {
  play_in_zone("JST-9", () => {
    rosa = as_sewer()
    tick(rosa, skirt_for_the_third(rosa), [1])
    wait(5h)
    expect hours_before(rosa) == 70 + 100
    wait(1h)
    expect hours_before(rosa) == 100
  })
}

fn tokyo() -> ServerZone {
  ServerZone(zone.parse_posix("JST-9") else panic("that's a zone"))
}

test "a tick that was kept with no day counts on the day of its moment" {
  kept = [Spent { step_id: 1, at: march(1).start_of_day() + 20h, minutes: 30 }]
  expect sewn_on(march(1), tokyo(), [], kept) == 0 and sewn_on(march(2), tokyo(), [], kept) == 30
}

test "a log comes off its own day, and a later tick takes only the rest" {
  logs = sketch("s90-20-25 s30-5")
  steps = [Step { ..logs[0], done: Done { ..some_tick(), day: march(2) } }, logs[1]]
  work_list = [Garment { ..garment_for("ann", ""), steps }]
  expect [some_tick().day, march(1), march(2)].map(day => sewn_on(day, tokyo(), work_list, []))
    == [50, 0, 45]
}
