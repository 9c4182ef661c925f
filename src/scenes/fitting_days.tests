import test_tabs { BrowserTab, css, wait }
import server/scenarios
import ../garments
import ../helpers/accounts { as_sewer, invited }
import ../helpers/playing { play }
import ../helpers/requests { add_skirt, tick }
import ../helpers/screens { move_up }

with scenarios, test_tabs

fn start_recording(tab: BrowserTab, day: Str) {
  tab.click("Record fitting, Linen skirt")
  tab.type("Tried on", day)
}

fn days_shown(tab: BrowserTab) -> List<Text> { tab.texts(css(".recorded small")) }

test "a second fitting isn't recorded before the first one's day, or moved above it" {
  play(() => {
    scenarios.wait(9 * scenarios.day)
    (rosa, ann) = (as_sewer(), invited("Ann"))
    skirt = add_skirt(rosa, ann.id)
    tick(rosa, skirt, [1, 2])
    tab = rosa.open_tab("/garments/{skirt}")
    start_recording(tab, "2027-03-08")
    tab.click("It needs trying on again")
    tab.click("Record it")

    before = rosa.send(Server.garments.one(skirt)).steps
    start_recording(tab, "2027-03-07")
    tab.type("Minutes of alterations", "20")
    tab.click("Record it")
    expect rosa.send(Server.garments.one(skirt)).steps == before
    expect tab.texts(css("dialog .field-error"))
      == ["“Fit the waist and pin the hem” was on March 8, 2027, so this can't be earlier."]
    tab.type("Tried on", "2027-03-08")
    tab.type("Minutes of alterations", "")
    tab.click("Record it")
    expect days_shown(tab) == ["Fitted on Mar 8, 2027", "Fitted on Mar 8, 2027"]

    tab.click("Undo Try it on again")
    tab.click("Undo it")
    start_recording(tab, "2027-03-09")
    tab.click("Record it")
    recorded = rosa.send(Server.garments.one(skirt)).steps
    tab.click("Edit steps")
    move_up(tab, 4)
    wait(5s)
    expect rosa.send(Server.garments.one(skirt)).steps == recorded
    expect tab.texts(css(".step-title"))[2..4]
      == ["Fit the waist and pin the hem", "Try it on again"]
    expect tab.has_text(
      css("body"),
      "was on March 8, 2027, so “Try it on again” can't come before it.",
    )
    expect days_shown(ann.client.open_tab("/garments/{skirt}"))
      == ["Fitted on Mar 8, 2027", "Fitted on Mar 9, 2027"]
  })
}
