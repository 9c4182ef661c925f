import calls { Seen }
import test_tabs { becomes_true, css }
import time { Date }
import server/scenarios
import ../garments
import ../helpers/accounts { Wearer, as_sewer }
import ../helpers/households { coming, on_weekdays }
import ../helpers/playing { march, play }
import ../helpers/requests { add_garment, come, give_week, set_needed_by, tick }
import ../helpers/screens { days, enter_time, outlooks }
import ../hours
import ../outlines
import ../people
import ../scheduling
import ../step_changes { Outline }
import ../visits

with scenarios, test_tabs

test "two visits share out the garments, and the Plan says what her hours come to" {
  play(() => {
    (rosa, maya) = (on_weekdays(), coming("Maya", [3, 5]))
    _ = add_garment(maya, "Dress", "Cut 120, Fitting, Hem 30")
    _ = add_garment(maya, "Skirt", "Cut 60, Fitting, Hem 30")
    tab = rosa.open_tab("/plan?day=2027-03-05")
    expect tab.is_visible("Your hours come to 4 h before this visit.")
    tab.click("Schedule")
    expect days(tab) == [
      "Mar 1 Monday 1 h left of 1 h 0 min to spare Cut Skirt, for Maya 1 h Log",
      "Mar 2 Tuesday tomorrow 0 min to spare Cut Dress, for Maya 1 h of 2 h",
      "Mar 3 Wednesday in 2 days 0 min to spare Cut Dress, for Maya 1 h of 2 h Fitting Skirt, a fitting with Maya",
      "Mar 4 Thursday in 3 days 30 min to spare Hem Skirt, for Maya 30 min",
      "Mar 5 Friday in 4 days 1 h to spare Fitting Dress, a fitting with Maya",
      "Mar 8 Monday in 7 days 30 min to spare Hem Dress, for Maya 30 min",
    ]
    expect outlooks(tab)
      == ["Skirt For Maya Finishes Thu, Mar 4", "Dress For Maya Finishes Mon, Mar 8"]
  })
}

// Returns Maya and the jacket's id.
fn skirt_and_jacket() -> (Wearer, Text) {
  maya = coming("Maya", [3, 8])
  _ = add_garment(maya, "Skirt", "Cut 60, Fitting, Hem 30")
  steps = "Toile 90, First, Body 120, Second, Lining 60"
  jacket = add_garment(maya, "Jacket", steps, needed_by: march(12))
  (maya, jacket)
}

test "a dated jacket goes before a shorter skirt, though the Plan still suggests the skirt" {
  play(() => {
    rosa = on_weekdays()
    _ = skirt_and_jacket()
    tab = rosa.open_tab("/schedule")
    expect days(tab) == [
      "Mar 1 Monday 1 h left of 1 h 0 min to spare Toile Jacket, for Maya 1 h of 1 h 30 min Log",
      "Mar 2 Tuesday tomorrow 0 min to spare Toile Jacket, for Maya 30 min of 1 h 30 min Cut Skirt, for Maya 30 min of 1 h",
      "Mar 3 Wednesday in 2 days 30 min to spare Cut Skirt, for Maya 30 min of 1 h First Jacket, a fitting with Maya",
      "Mar 4 Thursday in 3 days 0 min to spare Body Jacket, for Maya 1 h of 2 h",
      "Mar 5 Friday in 4 days 0 min to spare Body Jacket, for Maya 1 h of 2 h",
      "Mar 8 Monday in 7 days 1 h to spare Fitting Skirt, a fitting with Maya Second Jacket, a fitting with Maya",
      "Mar 9 Tuesday in 8 days 0 min to spare Lining Jacket, for Maya 1 h",
      "Mar 10 Wednesday in 9 days 30 min to spare Hem Skirt, for Maya 30 min",
    ]
    expect outlooks(tab) == [
      "Jacket For Maya Needed Mar 12 Finishes Tue, Mar 9",
      "Skirt For Maya Finishes Wed, Mar 10",
    ]
    expect tab.count(css(".at-risk")) == 0

    tab.visit("/plan?day=2027-03-03")
    enter_time(tab, "2", "")
    expect tab.texts(css(".to-fit h3")) == ["Skirt"]
  })
}

test "an open Schedule follows a visit that's canceled, and one that's added" {
  play(() => {
    (rosa, (maya, _)) = (on_weekdays(), skirt_and_jacket())
    tab = rosa.open_tab("/schedule")
    maya.client.send(Server.visits.cancel(Seen.of(maya.client.send(Server.visits.upcoming())[1])))
    expect becomes_true(
      15s,
      () => outlooks(tab) == [
        "Jacket For Maya Needed Mar 12 Needs another visit, from Sat, Mar 6 No finishing day",
        "Skirt For Maya Needs another visit, from Thu, Mar 4",
      ],
    )
    expect tab.texts(css(".at-risk h3")) == ["Jacket"]
    expect not days(tab).any(day => day.contains("Lining") or day.contains("Hem"))

    come(maya.client, maya.id, march(12))
    expect becomes_true(
      15s,
      () => outlooks(tab) == [
        "Jacket For Maya Needed Mar 12 Finishes Mon, Mar 15 3 days late",
        "Skirt For Maya Finishes Tue, Mar 16",
      ],
    )
    expect tab.texts(css(".at-risk h3")) == ["Jacket"]
    expect days(tab).has(
      "Mar 12 Friday in 11 days 1 h to spare Fitting Skirt, a fitting with Maya Second Jacket, a fitting with Maya"
    )
  })
}

test "an open Schedule follows ticks, steps, dates and hours that are changed elsewhere" {
  play(() => {
    (rosa, (_, jacket)) = (on_weekdays(), skirt_and_jacket())
    tab = rosa.open_tab("/schedule")
    tick(rosa, jacket, [1])
    expect becomes_true(15s, () => days(tab)[0].contains("0 min left of 1 h"))

    // The skirt now makes the first visit, so it's listed first unless the jacket is late.
    rosa.send(Server.outlines.add(jacket, Outline {
      title: "Press",
      minutes: 1,
      is_fitting: false,
    }))

    expect becomes_true(15s, () => outlooks(tab)[1].ends_with("Finishes Wed, Mar 10"))
    set_needed_by(jacket, march(9))
    expect becomes_true(15s, () => outlooks(tab)[0].ends_with("Finishes Wed, Mar 10 1 day late"))
    rosa.send(Server.hours.set_own_time(march(9), none, 61))
    expect becomes_true(15s, () => outlooks(tab)[1].ends_with("Finishes Tue, Mar 9"))
  })
}

test "two fittings share today's visit, and what follows waits for tomorrow or their records" {
  play(() => {
    rosa = on_weekdays()
    _ = add_garment(coming("Maya", [1]), "Cape", "First, Second, Hem 30")
    tab = rosa.open_tab("/schedule")
    expect tab.texts(css(".today .fitting-step strong")) == ["First", "Second"]
    expect days(tab)[1..] == ["Mar 2 Tuesday tomorrow 30 min to spare Hem Cape, for Maya 30 min"]
    for _ in 0..2 {
      expect not days(tab)[0].contains("Hem")
      tab.click("Record fitting, Cape")
      tab.click("Record it")
    }

    expect days(tab)
      == ["Mar 1 Monday 1 h left of 1 h 30 min to spare Hem Cape, for Maya 30 min Log"]
  })
}

test "a step that's ticked today stays there, so that it can be unticked" {
  play(() => {
    rosa = on_weekdays()
    _ = add_garment(coming("Maya", []), "Cape", "Hem 30")
    tab = rosa.open_tab("/schedule")
    tab.click("Hem, Cape")
    expect becomes_true(15s, () => tab.is_visible("There's nothing to sew."))
    expect tab.is_checked("Hem, Cape")
      and days(tab)[0].contains("30 min left of 1 h 30 min to spare")
    tab.click("Hem, Cape")
    expect becomes_true(15s, () => outlooks(tab) == ["Cape For Maya Finishes Mon, Mar 1"])
  })
}

test "with nothing to sew the Schedule says so, and names a garment that has no steps" {
  play(() => {
    tab = as_sewer().open_tab("/schedule")
    expect days(tab)
      == ["Mar 1 Monday 0 min left of 0 min 0 min to spare There's no sewing left for today."]
    expect tab.is_visible("There's nothing to sew.")
      and tab.is_visible("Nothing is scheduled after today.")
    _ = add_garment(coming("Maya", []), "Veil", "")
    expect becomes_true(15s, () => tab.is_visible("With no steps yet, so not scheduled: Veil"))
  })
}

test "the Schedule reaches as far as a visit can be, and gives next year's days their year" {
  play(() => {
    (rosa, maya) = (as_sewer(), coming("Maya", []))
    come(rosa, maya.id, Date { ..march(1), year: 2028 })
    _ = add_garment(maya, "Cape", "Fitting")
    tab = rosa.open_tab("/schedule")
    expect days(tab)[1..]
      == ["Mar 1 Wednesday in 366 days 0 min to spare Fitting Cape, a fitting with Maya"]
    expect outlooks(tab) == ["Cape For Maya Finishes Wed, Mar 1, 2028"]
  })
}

test "a wearer has no Schedule, and sees the same whatever her hours are" {
  play(() => {
    (rosa, (maya, jacket)) = (on_weekdays(), skirt_and_jacket())
    expect maya.client.send(Server.scheduling.get()) fails e and e.kind is :forbidden
    expect maya.client.open_tab("/schedule").is_visible("That's only for the sewer.")

    tab = maya.client.open_tab(each("/wardrobe", "/visits", "/garments/{jacket}"))
    expect tab.texts(css(".shell nav a")) == ["My garments", "My visits"]
    before = tab.screen()
    give_week(rosa, [0, 0, 0, 0, 0, 0, 1_440])
    rosa.send(Server.hours.set_own_time(march(2), 3, none))
    tab.reload()
    expect tab.screen() == before
  })
}
