import server/scenarios { TestClient, kill, start, wait }
import ./main { march, play }
import ./progress { Place, record, tick }
import ./scenes/family
import ./scenes/family { Family }
import ./visits { come }

with scenarios

// Maya comes on the 6th, and she and Leo both come on the 13th.
pub fn family_with_visits() -> Family {
  home = family.set_up()
  come(home.maya.client, home.maya.id, march(6), "After lunch")
  come(home.maya.client, home.maya.id, march(13))
  come(home.leo.client, home.leo.id, march(13), "Staying for dinner")
  home
}

fn titles(garments: [Garment]) -> List<Text> { garments.map(it => Text(it.details.title)) }
fn overview_of(rosa: TestClient, day: Date) -> Overview { rosa.send(Server.planning.overview(day)) }

test "each day has its own visitors and its own time, and both last through a restart" {
  play(() => {
    rosa = family_with_visits().rosa
    rosa.send(Server.planning.set_time(march(6), 1, 10))
    rosa.send(Server.planning.set_time(march(13), none, 325))
    kill()
    start([])
    expect titles(overview_of(rosa, march(6)).plan.to_fit) == ["Wool skirt"]
    expect titles(overview_of(rosa, march(13)).plan.to_fit)
      == ["Cord trousers", "Wool skirt", "Linen sundress", "Flannel shirt"]
  })
}

test "ticking a step uses up its minutes, and unticking it gives them back" {
  play(() => {
    home = family_with_visits()
    home.rosa.send(Server.planning.set_time(march(6), 2, none))
    tick(home.rosa, home.sundress, [2])
    after_one = overview_of(home.rosa, march(6))
    expect after_one.budget == Budget { entered: 120, sewn: 75, left: 45 }
    expect titles(after_one.plan.to_fit) == ["Linen sundress"]

    home.rosa.send(
      Server.progress.set_ticked(Place { garment_id: home.sundress, step_id: 2 }, false)
    )
    expect overview_of(home.rosa, march(6)).budget?.left == 120
  })
}

test "a fitting uses no sewing time, and sewing more than she had leaves none" {
  play(() => {
    home = family_with_visits()
    home.rosa.send(Server.planning.set_time(march(6), none, 30))
    tick(home.rosa, home.sundress, [2, 3])
    record(home.rosa, home.sundress, 4)
    overrun = overview_of(home.rosa, march(6))
    expect overrun.budget == Budget { entered: 30, sewn: 120, left: 0 }
    expect overrun.plan.to_fit.is_empty() and overrun.plan.to_finish.is_empty()

    home.rosa.send(Server.planning.set_time(march(6), none, 30))
    expect overview_of(home.rosa, march(6)).budget == Budget { entered: 30, sewn: 0, left: 30 }
  })
}

test "time can't be entered for a day that has passed or has no visit, or by a wearer" {
  play(() => {
    home = family_with_visits()
    come(home.rosa, home.junie_id, march(1))
    expect home.rosa.send(Server.planning.set_time(march(7), 1, 0)) fails e
      and e.message == "Nobody is coming on that day any more."
    expect home.rosa.send(Server.planning.set_time(march(6), none, none)) fails e
      and e.message == "Enter some hours or minutes."
    expect home.maya.client.send(Server.planning.set_time(march(6), 99, 0)) fails e
      and e.kind is :forbidden
    expect overview_of(home.maya.client, march(6)) fails e and e.kind is :forbidden

    wait(16h)
    expect home.rosa.send(Server.planning.set_time(march(1), 1, 0)) fails e
      and e.message == "That day has already passed."
    expect overview_of(home.rosa, march(1)).day == march(6)
  })
}

test "someone who comes on another day, earlier or later, isn't there for this one" {
  play(() => {
    home = family_with_visits()
    come(home.rosa, home.junie_id, march(each(5, 7)))
    expect titles(overview_of(home.rosa, march(6)).plan.stuck).has("Party pinafore")
  })
}

test "ticking a step that's already ticked doesn't use her time again" {
  play(() => {
    home = family_with_visits()
    home.rosa.send(Server.planning.set_time(march(6), 2, none))
    tick(home.rosa, home.sundress, [1])
    expect overview_of(home.rosa, march(6)).budget?.left == 120
  })
}
