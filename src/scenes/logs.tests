import test_tabs { BrowserTab, becomes_true, css }
import server/scenarios { kill, start, wait }
import ../garments
import ../helpers/accounts { as_sewer }
import ../helpers/households { coming, on_weekdays }
import ../helpers/playing { march, play }
import ../helpers/requests { add_garment, log_on, remove_as_seen, step_at, take_back_last }
import ../helpers/screens { days, enter_time, log_minutes, outlooks }
import ../progress { Place }

with scenarios, test_tabs

fn rows(tab: BrowserTab) -> List<Text> { tab.texts(css(".steps > li")) }

fn first_step(garment_id: Str) -> Place { Place { garment_id, step_id: 1 } }

test "a log comes off the time that's on the Plan, and can make a garment the shortest" {
  play(() => {
    (rosa, maya) = (on_weekdays(), coming("Maya", [5]))
    _ = add_garment(maya, "Dress", "Cut 120, Fitting, Hem 30")
    _ = add_garment(maya, "Skirt", "Cut 90, Fitting, Hem 30")
    tab = rosa.open_tab("/plan")
    enter_time(tab, "2", "")
    expect tab.texts(css(".to-fit h3")) == ["Skirt"]

    tab.click("Dress")
    log_minutes(tab, "Cut, Dress", "50")
    tab.click("Plan")
    expect (tab.value("Hours"), tab.value("Minutes")) == ("1", "10")
    expect tab.texts(css(".to-fit h3")) == ["Dress"]
    expect rows(tab)[0]
      == "Cut 1 h 10 min left of 2 h Log Last logged 50 min on Mon, Mar 1 Take back"
    expect tab.is_visible("You had 2 h, and have since sewn 50 min.")
    expect tab.is_visible("Your hours come to 3 h 10 min before this visit.")

    enter_time(tab, "3", "0")
    expect tab.has_text(css(".spending"), "2 h 40 min planned, with 20 min to spare")
    expect tab.texts(css(".to-fit h3")) == ["Dress", "Skirt"]
    tab.click("Cut, Dress")
    expect becomes_true(15s, () => tab.is_visible("You had 3 h, and have since sewn 1 h 10 min."))
    expect (tab.value("Hours"), tab.value("Minutes")) == ("1", "50")
  })
}

test "on the Plan, a log whose reply is lost counts once, and can be taken back" {
  play(() => {
    rosa = as_sewer()
    _ = add_garment(coming("Maya", [5]), "Skirt", "Cut 90, Fitting")
    tab = rosa.open_tab("/plan")
    enter_time(tab, "2", "")
    tab.set_network(:lost_reply(1))
    log_minutes(tab, "Cut, Skirt", "20")
    wait(1m)
    expect tab.texts(css(".work")) == ["1 h 10 min"] and tab.value("Minutes") == "40"
    tab.click("Take back the last log on Cut, Skirt")
    expect tab.texts(css(".work")) == ["1 h 30 min"] and tab.value("Hours") == "2"
  })
}

test "a garment's page says why a log or a change is refused, and changes nothing" {
  play(() => {
    rosa = on_weekdays()
    cape = add_garment(coming("Maya", []), "Cape", "Sew 200, Fitting, Hem 30")
    tab = rosa.open_tab("/garments/{cape}")
    log_minutes(tab, "Sew, Cape", "45")
    before = rosa.send(Server.garments.one(cape))
    expect not tab.is_visible("Log minutes on Fitting, Cape")

    range = "Enter from 1 to 155, which is what's left of this step."
    for (minutes, why) in [("0", range), ("1.5", "Enter a whole number."), ("156", range)] {
      log_minutes(tab, "Sew, Cape", minutes)
      expect tab.texts(css(".field-error")) == [why]
      tab.click("Cancel")
    }

    log_minutes(tab, "Hem, Cape", "30")
    expect tab.is_visible("“Hem” has to wait until “Fitting” is recorded.")
    tab.click("Cancel")

    tab.click("Edit steps")
    tab.click("Edit Sew")
    tab.type("How many minutes", "45")
    tab.click("Save")
    expect tab.is_visible("You've logged 45 minutes on this step, so it needs more than that.")
    tab.type("How many minutes", "46")
    tab.click("The wearer has to be there for this")
    tab.click("Save")
    expect tab.is_visible("You've logged 45 minutes on this step, so it can't be a fitting.")
    expect rosa.send(Server.garments.one(cape)) == before

    tab.click("The wearer has to be there for this")
    tab.click("Save")
    expect tab.texts(css(".editable-step"))[0] == "Sew 1 min left of 46 min"
    tab.click("Done editing")
    tab.click("Sew, Cape")
    expect becomes_true(15s, () => rows(tab)[0] == "Sew 46 min")
  })
}

test "every total counts what's left, and removing a step that has logs asks first" {
  play(() => {
    rosa = as_sewer()
    cape = add_garment(coming("Maya", []), "Cape", "Sew 200, Fitting, Hem 30")
    tab = rosa.open_tab("/garments/{cape}")
    log_minutes(tab, "Sew, Cape", "45")
    log_minutes(tab, "Hem, Cape", "10")
    expect tab.texts(css(".figures dd")) == ["55 min", "2 h 35 min", "20 min"]
    tab.click("Plan")
    expect tab.is_visible("Stuck after 2 h 35 min, with 20 min to go")
    expect tab.is_visible("20 min of sewing waits on these fittings.")
    tab.click("Garments")
    expect tab.is_visible("2 h 55 min of sewing left in all")

    tab.click("Cape")
    tab.click("Edit steps")
    tab.click("Remove Hem")
    expect tab.is_visible("Remove “Hem”?")
  })
}

test "a wearer sees what's left, but can't log minutes or take a log back" {
  play(() => {
    maya = coming("Maya", [])
    sew = first_step(add_garment(maya, "Cape", "Sew 200"))
    log_on(as_sewer(), sew, 45)
    tab = maya.client.open_tab("/wardrobe")
    expect tab.is_visible("2 h 35 min to finish") and not tab.screen().contains("Log")
    tab.click("Cape")
    expect rows(tab) == ["Sew 2 h 35 min left of 3 h 20 min"]
    expect tab.count(css("main :is(button, input)")) == 0

    expect log_on(maya.client, sew, 5) fails e and e.kind is :forbidden
    expect take_back_last(maya.client, sew) fails e and e.kind is :forbidden
    expect step_at(sew).logged() == 45
  })
}

fn today(tab: BrowserTab) -> Text { days(tab)[0] }

fn next_morning(tab: BrowserTab) {
  wait(24h)
  tab.reload()
}

test "an hour of a toile is logged as suggested, and the next day has only the rest" {
  play(() => {
    (rosa, maya) = (on_weekdays(), coming("Maya", [3, 8]))
    steps = "Toile 90, First, Body 120, Second, Lining 60"
    _ = add_garment(maya, "Jacket", steps, needed_by: march(12))
    tab = rosa.open_tab("/schedule")
    tab.click("Log minutes on Toile, Jacket")
    expect tab.value("Minutes just sewn") == "60"
    tab.click("Log it")
    toile = "Toile Jacket, for Maya 30 min left of 1 h 30 min"
    buttons = "Log Last logged 1 h on Mon, Mar 1 Take back"
    later = [
      "Mar 2 Tuesday tomorrow 30 min to spare {toile} 30 min",
      "Mar 3 Wednesday in 2 days 1 h to spare First Jacket, a fitting with Maya",
      "Mar 4 Thursday in 3 days 0 min to spare Body Jacket, for Maya 1 h of 2 h",
      "Mar 5 Friday in 4 days 0 min to spare Body Jacket, for Maya 1 h of 2 h",
      "Mar 8 Monday in 7 days 1 h to spare Second Jacket, a fitting with Maya",
      "Mar 9 Tuesday in 8 days 0 min to spare Lining Jacket, for Maya 1 h",
    ]
    expect days(tab)[1..] == later
    expect today(tab)
      == "Mar 1 Monday 0 min left of 1 h 0 min to spare {toile} {buttons} There's no sewing left for today."
    expect outlooks(tab) == ["Jacket For Maya Needed Mar 12 Finishes Tue, Mar 9"]

    next_morning(tab)
    unticked = "Mar 2 Tuesday 1 h left of 1 h 30 min to spare {toile} 30 min {buttons}"
    ticked = "Mar 2 Tuesday 30 min left of 1 h 30 min to spare Toile Jacket, for Maya 30 min of 1 h 30 min There's no sewing left for today."
    expect today(tab) == unticked
    tab.click("Toile, Jacket")
    expect becomes_true(15s, () => today(tab) == ticked)
    tab.click("Toile, Jacket")
    expect becomes_true(15s, () => today(tab) == unticked)
    log_minutes(tab, "Toile, Jacket", "30")
    expect today(tab) == ticked and tab.is_checked("Toile, Jacket")
    tab.click("Toile, Jacket")
    expect becomes_true(15s, () => today(tab) == unticked)
  })
}

test "a log that's taken back gives its minutes to its own day, and to no other" {
  play(() => {
    rosa = on_weekdays()
    _ = add_garment(coming("Maya", []), "Cape", "Sew 200")
    tab = rosa.open_tab("/schedule")
    log_minutes(tab, "Sew, Cape", "20")
    tab.click("Log minutes on Sew, Cape")
    expect tab.value("Minutes just sewn") == "40"
    tab.click("Cancel")
    log_minutes(tab, "Sew, Cape", "25")
    expect today(tab)
      == "Mar 1 Monday 15 min left of 1 h 0 min to spare Sew Cape, for Maya 2 h 35 min left of 3 h 20 min 15 min Log Last logged 25 min on Mon, Mar 1 Take back"
    expect outlooks(tab) == ["Cape For Maya Finishes Thu, Mar 4"]

    tab.click("Take back the last log on Sew, Cape")
    after = "Mar 1 Monday 40 min left of 1 h 0 min to spare Sew Cape, for Maya 3 h left of 3 h 20 min 40 min Log Last logged 20 min on Mon, Mar 1 Take back"
    expect today(tab) == after
    kill()
    start([])
    tab.reload()
    expect today(tab) == after

    next_morning(tab)
    tab.click("Take back the last log on Sew, Cape")
    expect today(tab)
      == "Mar 2 Tuesday 1 h left of 1 h 0 min to spare Sew Cape, for Maya 1 h of 3 h 20 min Log"
    expect outlooks(tab) == ["Cape For Maya Finishes Fri, Mar 5"]
  })
}

test "today keeps a step that was logged on elsewhere, suggests nothing for it, and then drops it" {
  play(() => {
    rosa = on_weekdays()
    cape = add_garment(coming("Maya", []), "Cape", "Sew 200, Fitting, Hem 30")
    log_on(rosa, Place { garment_id: cape, step_id: 3 }, 10)
    tab = rosa.open_tab("/schedule")
    expect tab.texts(css(".today .step-line"))
      == ["Hem Cape, for Maya 20 min left of 30 min", "Sew Cape, for Maya 50 min of 3 h 20 min"]
    expect tab.is_disabled("Hem, Cape") and not tab.is_disabled("Sew, Cape")
    tab.click("Log minutes on Hem, Cape")
    expect tab.value("Minutes just sewn") == ""
    tab.click("Cancel")

    if each(true, false) {
      next_morning(tab)
    } else {
      tab.click("Take back the last log on Hem, Cape")
    }

    expect tab.texts(css(".today .step-line")) == ["Sew Cape, for Maya 1 h of 3 h 20 min"]
  })
}

test "the Plan and the Schedule each count their part of a step, and still do once it's removed" {
  play(() => {
    rosa = on_weekdays()
    jacket = add_garment(coming("Maya", [5]), "Jacket", "Toile 90, Body 30, Fitting")
    log_on(rosa, first_step(jacket), 20)
    tab = rosa.open_tab("/plan")
    enter_time(tab, "3", "")
    log_minutes(tab, "Toile, Jacket", "30")
    next_morning(tab)
    tab.click("Toile, Jacket")
    spent = "You had 3 h, and have since sewn 1 h 10 min."
    expect becomes_true(15s, () => tab.is_visible(spent))
    expect (tab.value("Hours"), tab.value("Minutes")) == ("1", "50")
    expect tab.is_visible("Your hours come to 2 h 20 min before this visit.")

    tab.click("Schedule")
    expect today(tab)
      == "Mar 2 Tuesday 20 min left of 1 h 0 min to spare Toile Jacket, for Maya 40 min of 1 h 30 min Body Jacket, for Maya 20 min of 30 min Log"
    expect tab.is_checked("Toile, Jacket")

    remove_as_seen(rosa, rosa.send(Server.garments.one(jacket)))
    tab.reload()
    expect today(tab)
      == "Mar 2 Tuesday 20 min left of 1 h 20 min to spare There's no sewing left for today."
    tab.click("Plan")
    expect (tab.value("Hours"), tab.value("Minutes")) == ("1", "50") and tab.is_visible(spent)
  })
}
