import calls { Edit, Seen }
import test_tabs { becomes_true, css, wait }
import server/scenarios
import ../helpers/accounts { as_sewer, invited }
import ../helpers/households { coming }
import ../helpers/playing { march, play }
import ../helpers/requests { come }
import ../people
import ../visits { Arrangement }

with scenarios, test_tabs

test "a wearer adds, moves and calls off a visit, and the sewer's calendar follows" {
  play(() => {
    (ann, bo) = (invited("Ann"), invited("Bo"))
    come(bo.client, bo.id, march(6))
    (anns, rosas) = (ann.client.open_tab("/visits"), as_sewer().open_tab("/visits"))
    expect anns.is_visible("No visits are planned.") and anns.count(css(".has-visit")) == 0

    anns.click("Saturday, Mar 6")
    anns.type("Note", "After lunch")
    anns.click("Add the visit")
    expect anns.texts(css(".visit small")) == ["in 5 days"] and anns.is_visible("After lunch")
    expect becomes_true(15s, () => rosas.is_enabled("Saturday, Mar 6: Ann and Bo"))

    anns.click("Saturday, Mar 6: Ann")
    anns.type("Day", "2027-03-02")
    anns.click("Save")
    expect becomes_true(15s, () => rosas.is_enabled("Tuesday, Mar 2: Ann"))
    expect rosas.texts(css(".visit small")) == ["Tuesday, tomorrow", "Saturday, in 5 days"]

    anns.click("More for Ann, Tue, Mar 2")
    anns.click("Call off")
    anns.click("Call it off")
    expect becomes_true(15s, () => rosas.texts(css(".visit strong")) == ["Bo"])
  })
}

test "each date is under its weekday, and the sewer adds a visit for a child" {
  play(() => {
    _ = as_sewer().send(Server.people.add("Junie", none))
    tab = as_sewer().open_tab("/visits")
    tab.click("Next month")
    expect tab.texts(css(".weekday")) == ["Sun", "Mon", "Tue", "Wed", "Thu", "Fri", "Sat"]

    // The seven headings come first, and April begins on a Thursday.
    expect tab.texts(css(".month > :nth-child(12)")) == ["1"] and tab.count(css(".day")) == 30
    tab.click("Friday, Apr 30")
    tab.type("Who", "Junie")
    tab.click("Add the visit")
    expect tab.texts(css(".has-visit .name")) == ["Junie"]
    expect tab.texts(css(".visit small")) == ["Friday, in 60 days"]

    tab.click("More for Junie, Fri, Apr 30")
    tab.click("Change")
    tab.type("Day", "2027-04-29")
    tab.click("Save")
    tab.click("More for Junie, Thu, Apr 29")
    tab.click("Plan for this day")
    expect tab.texts(css("h1")) == ["Junie comes in 59 days"]
  })
}

test "a form that was left open overnight can't add a visit for yesterday" {
  play(() => {
    tab = invited("Ann").client.open_tab("/visits")
    tab.click("Monday, Mar 1")
    wait(16h)
    tab.click("Add the visit")
    expect tab.is_visible("That day has already passed.")
    tab.reload()
    expect tab.is_disabled("Monday, Mar 1")
  })
}

test "the sewer removes someone who was added by mistake" {
  play(() => {
    _ = as_sewer().send(Server.people.add("Junie", none))
    tab = as_sewer().open_tab("/people")
    tab.click("More for Junie")
    tab.click("Remove")
    tab.click("Remove them")
    expect tab.texts(css(".person strong")) == ["Rosa"]
  })
}

test "a wearer's open form shows what the sewer has changed meanwhile" {
  play(() => {
    ann = invited("Ann")
    come(ann.client, ann.id, march(6), "Morning")
    tab = ann.client.open_tab("/visits")
    tab.click("Saturday, Mar 6: Ann")
    noting = Edit.of(
      Arrangement { day: march(6), note: "Morning" },
      Arrangement { day: march(6), note: "Noon" },
    )
    _ = as_sewer().send(Server.visits.change(ann.id, march(6), noting))
    expect becomes_true(15s, () => tab.value("Note") == "Noon")
  })
}

test "a form whose visit was called off doesn't come back when that day is booked again" {
  play(() => {
    (rosa, ann) = (as_sewer(), invited("Ann"))
    come(ann.client, ann.id, march(6))
    tab = ann.client.open_tab("/visits")
    tab.click("Saturday, Mar 6: Ann")
    rosa.send(Server.visits.cancel(Seen.of(rosa.send(Server.visits.upcoming())[0])))
    expect becomes_true(15s, () => not tab.is_visible("Change this visit"))

    tab.click("Add a visit")
    tab.type("Day", "2027-03-06")
    tab.click("Add the visit")
    expect tab.count(css(".visit")) == 1 and not tab.is_visible("Change this visit")
  })
}

test "however a visit's form is opened, it ends with the visit, and opens again only if asked" {
  play(() => {
    (rosa, ann) = (as_sewer(), invited("Ann"))
    come(ann.client, ann.id, march(6))
    tab = ann.client.open_tab("/visits")
    clicks: List<Text> = each(["Saturday, Mar 6: Ann"], ["More for Ann, Sat, Mar 6", "Change"])
    for target in clicks { tab.click(target) }
    if each(true, false) {
      rosa.send(Server.visits.cancel(Seen.of(rosa.send(Server.visits.upcoming())[0])))
    } else {
      moving = Edit.of(Arrangement { day: march(6) }, Arrangement { day: march(7) })
      _ = rosa.send(Server.visits.change(ann.id, march(6), moving))
    }

    expect becomes_true(15s, () => not tab.is_visible("Change this visit"))
    come(rosa, ann.id, march(6))
    expect becomes_true(15s, () => tab.texts(css(".visit strong")).has("Saturday"))
    expect not tab.is_visible("Change this visit")
    for target in clicks { tab.click(target) }
    expect tab.is_visible("Change this visit")
  })
}

test "a visit that's moved closes its own form and no other, even if the reply is slow" {
  play(() => {
    tab = coming("Ann", [6, 13]).client.open_tab("/visits")
    tab.click("Saturday, Mar 6: Ann")
    tab.type("Day", "2027-03-07")
    tab.set_network(each(:late_reply(20s), :lost_reply(3)), only: "/_calls/visits/change")
    tab.click("Save")
    expect becomes_true(30s, () => tab.count(css("dialog")) == 0)
    tab.click("Saturday, Mar 13: Ann")
    wait(1m)
    expect tab.value("Day") == "2027-03-13"
  })
}

test "the calendar runs from this month to the last day that a visit can be on" {
  play(() => {
    tab = as_sewer().open_tab("/visits")
    expect tab.is_disabled("Previous month")
    for _ in 0..12 { tab.click("Next month") }
    expect tab.texts(css(".calendar h2")) == ["March 2028"] and tab.is_disabled("Next month")
    expect tab.is_enabled("Wednesday, Mar 1") and tab.is_disabled("Thursday, Mar 2")
  })
}
