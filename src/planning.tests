import tasks
import server/scenarios { TestClient, kill, move_clock, start, wait }
import ./garments { Garment }
import ./helpers/accounts { as_sewer, invited }
import ./helpers/households { Family, family_with_visits }
import ./helpers/playing { march, play }
import ./helpers/requests {
  add_skirt, come, details_of, edit_step, left_on_plan, record, remove_as_seen, remove_step, tick,
}
import ./people
import ./progress { Place }

with scenarios

fn titles(garments: [Garment]) -> List<Text> { garments.map(it => Text(it.details.title)) }
fn overview_of(rosa: TestClient, day: Date) -> Overview { rosa.send(Server.planning.overview(day)) }

// The sundress's first step, of 60 minutes, was ticked before any time was entered. Its next two
// take 75 and 45.
fn in_sundress(home: Family, step_id: Int) -> Place { Place { garment_id: home.sundress, step_id } }

test "each day has its own visitors and its own time, and both last through a restart" {
  play(() => {
    rosa = family_with_visits().rosa
    rosa.send(Server.planning.set_time(march(6), 1, 10))
    rosa.send(Server.planning.set_time(march(13), none, 325))
    kill()
    start([])
    expect titles(overview_of(rosa, march(6)).plan.to_fit) == ["Wool skirt"]
    expect titles(overview_of(rosa, march(13)).plan.to_fit)
      == ["Cord trousers", "Wool skirt", "Linen sundress", "Flannel shirt"]
  })
}

test "ticking a step uses up its minutes, and unticking it gives them back" {
  play(() => {
    home = family_with_visits()
    home.rosa.send(Server.planning.set_time(march(6), 2, none))
    tick(home.rosa, home.sundress, [2])
    after_one = overview_of(home.rosa, march(6))
    expect after_one.budget == Budget { entered: 120, sewn: 75, left: 45 }
    expect titles(after_one.plan.to_fit) == ["Linen sundress"]

    home.rosa.send(Server.progress.set_ticked(in_sundress(home, 2), false))
    expect left_on_plan(home.rosa, march(6)) == 120
  })
}

test "a fitting uses no sewing time, and sewing more than she had leaves none" {
  play(() => {
    home = family_with_visits()
    home.rosa.send(Server.planning.set_time(march(6), none, 30))
    tick(home.rosa, home.sundress, [2, 3])
    record(home.rosa, home.sundress, 4)
    overrun = overview_of(home.rosa, march(6))
    expect overrun.budget == Budget { entered: 30, sewn: 120, left: 0 }
    expect overrun.plan.to_fit.is_empty() and overrun.plan.to_finish.is_empty()

    home.rosa.send(Server.planning.set_time(march(6), none, 30))
    expect overview_of(home.rosa, march(6)).budget == Budget { entered: 30, sewn: 0, left: 30 }
  })
}

test "time can't be entered for a day that has passed or has no visit, or by a wearer" {
  play(() => {
    home = family_with_visits()
    come(home.rosa, home.junie_id, march(1))
    expect home.rosa.send(Server.planning.set_time(march(7), 1, 0)) fails e
      and e.message == "Nobody is coming on that day any more."
    expect home.rosa.send(Server.planning.set_time(march(6), none, none)) fails e
      and e.message == "Enter some hours or minutes."
    expect home.maya.client.send(Server.planning.set_time(march(6), 99, 0)) fails e
      and e.kind is :forbidden
    expect overview_of(home.maya.client, march(6)) fails e and e.kind is :forbidden

    wait(16h)
    expect home.rosa.send(Server.planning.set_time(march(1), 1, 0)) fails e
      and e.message == "That day has already passed."
    expect overview_of(home.rosa, march(1)).day == march(6)
  })
}

test "someone who comes on another day, earlier or later, isn't there for this one" {
  play(() => {
    home = family_with_visits()
    come(home.rosa, home.junie_id, march(each(5, 7)))
    expect titles(overview_of(home.rosa, march(6)).plan.stuck).has("Party pinafore")
  })
}

test "ticking a step that's already ticked doesn't use her time again" {
  play(() => {
    home = family_with_visits()
    home.rosa.send(Server.planning.set_time(march(6), 2, none))
    tick(home.rosa, home.sundress, [1])
    expect left_on_plan(home.rosa, march(6)) == 120
  })
}

test "removing a ticked step doesn't give back the time that it took" {
  play(() => {
    home = family_with_visits()
    home.rosa.send(Server.planning.set_time(march(6), none, 130))
    tick(home.rosa, home.sundress, [2, 3])
    remove_step(in_sundress(home, 1))
    expect left_on_plan(home.rosa, march(6)) == 10
    remove_step(in_sundress(home, 2))
    after = overview_of(home.rosa, march(6))
    expect after.budget == Budget { entered: 130, sewn: 120, left: 10 }
    expect titles(after.plan.to_fit) == ["Linen sundress"]
  })
}

test "removing a garment doesn't give back the time that its steps took" {
  play(() => {
    home = family_with_visits()
    home.rosa.send(Server.planning.set_time(march(6), none, 130))
    tick(home.rosa, home.sundress, [2, 3])
    sundress = home.rosa.send(Server.garments.one(home.sundress))
    remove_as_seen(home.rosa, sundress)
    kill()
    start([])
    expect left_on_plan(home.rosa, march(6)) == 10
    expect overview_of(home.rosa, march(6)).plan.to_fit.is_empty()

    home.rosa.send(Server.planning.set_time(march(6), none, 130))
    expect left_on_plan(home.rosa, march(6)) == 130
  })
}

test "removing a person doesn't give back the time that their garment took" {
  play(() => {
    (rosa, leo) = (as_sewer(), invited("Leo"))
    junie_id = rosa.send(Server.people.add("Junie", none))
    dress = rosa.send(Server.garments.add(junie_id, details_of("Sundress", :dress), :usual_steps))
    come(leo.client, leo.id, march(13))
    rosa.send(Server.planning.set_time(march(13), 2, none))
    tick(rosa, dress, [1])
    remove_as_seen(rosa, rosa.send(Server.garments.one(dress)))
    rosa.send(Server.people.remove(junie_id))
    expect overview_of(rosa, march(13)).budget == Budget { entered: 120, sewn: 60, left: 60 }
    kill()
    start([])
    expect left_on_plan(rosa, march(13)) == 60
  })
}

test "a ticked step counts for the minutes that it has now" {
  play(() => {
    home = family_with_visits()
    home.rosa.send(Server.planning.set_time(march(6), none, 130))
    tick(home.rosa, home.sundress, [2])
    edit_step(in_sundress(home, 1), 500)
    edit_step(in_sundress(home, 3), 40)
    expect left_on_plan(home.rosa, march(6)) == 55
    edit_step(in_sundress(home, 2), 20)
    expect titles(overview_of(home.rosa, march(6)).plan.to_fit) == ["Linen sundress", "Wool skirt"]
    expect left_on_plan(home.rosa, march(6)) == 110
    edit_step(in_sundress(home, 2), 131)
    overrun = overview_of(home.rosa, march(6))
    expect overrun.budget == Budget { entered: 130, sewn: 131, left: 0 }
    expect overrun.plan.to_fit.is_empty()
  })
}

test "a tick comes off each day whose time was entered before it" {
  play(() => {
    home = family_with_visits()
    home.rosa.send(Server.planning.set_time(march(6), none, 200))
    tick(home.rosa, home.sundress, [2])
    home.rosa.send(Server.planning.set_time(march(13), none, 300))
    expect left_on_plan(home.rosa, march(6)) == 125 and left_on_plan(home.rosa, march(13)) == 300
    tick(home.rosa, home.sundress, [3])
    expect left_on_plan(home.rosa, march(6)) == 80 and left_on_plan(home.rosa, march(13)) == 255

    home.rosa.send(Server.planning.set_time(march(6), none, 90))
    expect left_on_plan(home.rosa, march(6)) == 90 and left_on_plan(home.rosa, march(13)) == 255
    home.rosa.send(Server.progress.set_ticked(in_sundress(home, 3), false))
    expect left_on_plan(home.rosa, march(6)) == 90 and left_on_plan(home.rosa, march(13)) == 300
  })
}

test "a tick uses up her time even if the clock has been set back since she entered it" {
  play(() => {
    home = family_with_visits()
    home.rosa.send(Server.planning.set_time(march(6), none, 130))
    move_clock(-1h)
    tick(home.rosa, home.sundress, [2, 3])
    expect left_on_plan(home.rosa, march(6)) == 10
  })
}

test "entering her time starts afresh even if the clock has been set back since a tick" {
  play(() => {
    home = family_with_visits()
    tick(home.rosa, home.sundress, [2, 3])
    move_clock(-1h)
    home.rosa.send(Server.planning.set_time(march(6), none, 130))
    expect left_on_plan(home.rosa, march(6)) == 130
  })
}

test "two devices that tick at once use up each step's minutes just once" {
  play(() => {
    home = family_with_visits()
    home.rosa.send(Server.planning.set_time(march(6), none, 200))
    ticks = [2, 3, 2].map(id => Server.progress.set_ticked(in_sundress(home, id), true))

    simulate(only: [], () => {
      replies = tasks.map_index(3, i => home.rosa.post_call(ticks[i]))
      expect replies.all(reply => reply.status() == 200)
      expect left_on_plan(home.rosa, march(6)) == 80
    })
  })
}

test "someone who is locked out stays in the plan" {
  play(() => {
    home = family_with_visits()
    home.rosa.send(Server.planning.set_time(march(6), 1, 10))
    home.rosa.send(Server.people.set_locked_out(home.maya.id, true))
    expect titles(overview_of(home.rosa, march(6)).plan.to_fit) == ["Wool skirt"]
  })
}

test "of two garments with the same work left, the one that was added first goes first" {
  play(() => {
    home = family_with_visits()
    _ = add_skirt(home.rosa, home.leo.id, "Kilt")
    kill()
    start([])
    _ = add_skirt(home.rosa, home.maya.id, "A-line skirt")
    home.rosa.send(Server.planning.set_time(march(13), none, 210))
    expect titles(overview_of(home.rosa, march(13)).plan.to_fit)
      == ["Cord trousers", "Wool skirt", "Kilt", "A-line skirt"]
  })
}
