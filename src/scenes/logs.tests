import test_tabs { BrowserTab, becomes_true, css }
import server/scenarios { wait }
import ../account { as_sewer }
import ../garments
import ../logbook { log_on, step_at, take_back_last }
import ../main { play }
import ../progress { Place }
import ./plan { enter_time }
import ./schedule { add_garment, coming, on_weekdays }

with scenarios, test_tabs

// `step` is as in "Cut, Dress".
fn log_minutes(tab: BrowserTab, step: Str, minutes: Str) {
  tab.click("Log minutes on {step}")
  tab.type("Minutes just sewn", minutes)
  tab.click("Log it")
}

fn rows(tab: BrowserTab) -> List<Text> { tab.texts(css(".steps > li")) }

fn first_step(garment_id: Str) -> Place { Place { garment_id, step_id: 1 } }

test "a log comes off the time that's on the Plan, and can make a garment the shortest" {
  play(() => {
    (rosa, maya) = (on_weekdays(), coming("Maya", [5]))
    _ = add_garment(maya, "Dress", "Cut 120, Fitting, Hem 30")
    _ = add_garment(maya, "Skirt", "Cut 90, Fitting, Hem 30")
    tab = rosa.open_tab("/plan")
    enter_time(tab, "2", "")
    expect tab.texts(css(".to-fit h3")) == ["Skirt"]

    tab.click("Dress")
    log_minutes(tab, "Cut, Dress", "50")
    tab.click("Plan")
    expect (tab.value("Hours"), tab.value("Minutes")) == ("1", "10")
    expect tab.texts(css(".to-fit h3")) == ["Dress"]
    expect rows(tab)[0]
      == "Cut 1 h 10 min left of 2 h Log Last logged 50 min on Mon, Mar 1 Take back"
    expect tab.is_visible("You had 2 h, and have since sewn 50 min.")
    expect tab.is_visible("Your hours come to 3 h 10 min before this visit.")

    enter_time(tab, "3", "0")
    expect tab.has_text(css(".spending"), "2 h 40 min planned, with 20 min to spare")
    expect tab.texts(css(".to-fit h3")) == ["Dress", "Skirt"]
    tab.click("Cut, Dress")
    expect becomes_true(15s, () => tab.is_visible("You had 3 h, and have since sewn 1 h 10 min."))
    expect (tab.value("Hours"), tab.value("Minutes")) == ("1", "50")
  })
}

test "on the Plan, a log whose reply is lost counts once, and can be taken back" {
  play(() => {
    rosa = as_sewer()
    _ = add_garment(coming("Maya", [5]), "Skirt", "Cut 90, Fitting")
    tab = rosa.open_tab("/plan")
    enter_time(tab, "2", "")
    tab.set_network(:lost_reply(1))
    log_minutes(tab, "Cut, Skirt", "20")
    wait(1m)
    expect tab.texts(css(".work")) == ["1 h 10 min"] and tab.value("Minutes") == "40"
    tab.click("Take back the last log on Cut, Skirt")
    expect tab.texts(css(".work")) == ["1 h 30 min"] and tab.value("Hours") == "2"
  })
}

test "a garment's page says why a log or a change is refused, and changes nothing" {
  play(() => {
    rosa = on_weekdays()
    cape = add_garment(coming("Maya", []), "Cape", "Sew 200, Fitting, Hem 30")
    tab = rosa.open_tab("/garments/{cape}")
    log_minutes(tab, "Sew, Cape", "45")
    before = rosa.send(Server.garments.one(cape))
    expect not tab.is_visible("Log minutes on Fitting, Cape")

    range = "Enter from 1 to 155, which is what's left of this step."
    for (minutes, why) in [("0", range), ("1.5", "Enter a whole number."), ("156", range)] {
      log_minutes(tab, "Sew, Cape", minutes)
      expect tab.texts(css(".field-error")) == [why]
      tab.click("Cancel")
    }

    log_minutes(tab, "Hem, Cape", "30")
    expect tab.is_visible("“Hem” has to wait until “Fitting” is recorded.")
    tab.click("Cancel")

    tab.click("Edit steps")
    tab.click("Edit Sew")
    tab.type("How many minutes", "45")
    tab.click("Save")
    expect tab.is_visible("You've logged 45 minutes on this step, so it needs more than that.")
    tab.type("How many minutes", "46")
    tab.click("The wearer has to be there for this")
    tab.click("Save")
    expect tab.is_visible("You've logged 45 minutes on this step, so it can't be a fitting.")
    expect rosa.send(Server.garments.one(cape)) == before

    tab.click("The wearer has to be there for this")
    tab.click("Save")
    expect tab.texts(css(".editable-step"))[0] == "Sew 1 min left of 46 min"
    tab.click("Done editing")
    tab.click("Sew, Cape")
    expect becomes_true(15s, () => rows(tab)[0] == "Sew 46 min")
  })
}

test "every total counts what's left, and removing a step that has logs asks first" {
  play(() => {
    rosa = as_sewer()
    cape = add_garment(coming("Maya", []), "Cape", "Sew 200, Fitting, Hem 30")
    tab = rosa.open_tab("/garments/{cape}")
    log_minutes(tab, "Sew, Cape", "45")
    log_minutes(tab, "Hem, Cape", "10")
    expect tab.texts(css(".figures dd")) == ["55 min", "2 h 35 min", "20 min"]
    tab.click("Plan")
    expect tab.is_visible("Stuck after 2 h 35 min, with 20 min to go")
    expect tab.is_visible("20 min of sewing waits on these fittings.")
    tab.click("Garments")
    expect tab.is_visible("2 h 55 min of sewing left in all")

    tab.click("Cape")
    tab.click("Edit steps")
    tab.click("Remove Hem")
    expect tab.is_visible("Remove “Hem”?")
  })
}

test "a wearer sees what's left, but can't log minutes or take a log back" {
  play(() => {
    maya = coming("Maya", [])
    sew = first_step(add_garment(maya, "Cape", "Sew 200"))
    log_on(as_sewer(), sew, 45)
    tab = maya.client.open_tab("/wardrobe")
    expect tab.is_visible("2 h 35 min to finish") and not tab.screen().contains("Log")
    tab.click("Cape")
    expect rows(tab) == ["Sew 2 h 35 min left of 3 h 20 min"]
    expect tab.count(css("main :is(button, input)")) == 0

    expect log_on(maya.client, sew, 5) fails e and e.kind is :forbidden
    expect take_back_last(maya.client, sew) fails e and e.kind is :forbidden
    expect step_at(sew).logged() == 45
  })
}
