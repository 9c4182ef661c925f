import calls { Edit }
import test_tabs { BrowserTab, becomes_true, css, wait }
import server/scenarios
import ../garments
import ../helpers/households { Family, family }
import ../helpers/playing { play }
import ../helpers/requests { details_of, record, tick }
import ../helpers/screens { ask_to_remove }
import ../outlines
import ../step_changes { Outline }

with scenarios, test_tabs

// These are the minutes sewn so far, those that can be sewn now, and those that wait for a fitting.
fn figures(tab: BrowserTab) -> List<Text> { tab.texts(css(".figures dd")) }

test "the sewer ticks up to a fitting, records it, and gets the steps after it" {
  play(() => {
    home = family()
    tab = home.rosa.open_tab("/garments/{home.sundress}")
    expect figures(tab) == ["1 h", "2 h", "3 h"]
    expect tab.is_disabled("Sew and finish the seams, Linen sundress")
    expect not tab.is_visible("Record fitting")

    tab.click("Baste the skirt to the bodice, Linen sundress")
    tab.click("Sew the darts and bodice, Linen sundress")
    expect tab.is_visible("Ready to try on") and figures(tab) == ["3 h", "0 min", "3 h"]
    tab.click("Record fitting, Linen sundress")
    tab.click("Record it")
    expect tab.is_visible("Fitted on Mar 1, 2027")
      and figures(tab) == ["3 h", "2 h 15 min", "45 min"]
    expect tab.is_enabled("Sew and finish the seams, Linen sundress")
    expect tab.is_disabled("Hem and press, Linen sundress")

    tab.click("Undo Fit the bodice and waist")
    tab.click("Undo it")
    expect tab.is_disabled("Sew and finish the seams, Linen sundress")
  })
}

test "a fitting adds its alterations and a second look, and the wearer reads what was said" {
  play(() => {
    home = family()
    tick(home.rosa, home.sundress, [2, 3])
    tab = home.rosa.open_tab("/garments/{home.sundress}")
    mayas = home.maya.client.open_tab("/garments/{home.sundress}")
    expect mayas.count(css("main button, main input, main textarea")) == 0

    tab.click("Record fitting, Linen sundress")
    tab.type("Tried on", "2027-03-02")
    tab.type("Minutes of alterations", "25")
    tab.type("How did it fit?", "Loose at the waist")
    tab.click("It needs trying on again")
    tab.click("Record it")
    expect tab.is_visible("That day hasn't come yet.")
    tab.type("Tried on", "2027-02-28")
    tab.click("Record it")

    expect becomes_true(15s, () => mayas.is_visible("Loose at the waist"))
    expect mayas.is_visible("Fitted on Feb 28, 2027") and figures(mayas) == ["3 h", "25 min", "3 h"]
    expect mayas.texts(css(".steps strong"))
      == ["Fit the bodice and waist", "Try it on again", "Pin the hem"]
  })
}

test "a tick that arrives after its fitting was undone goes back, and says why" {
  play(() => {
    home = family()
    tick(home.rosa, home.sundress, [2, 3])
    record(home.rosa, home.sundress, 4)
    laptop = home.rosa.open_tab("/garments/{home.sundress}")
    phone = home.rosa.open_tab("/garments/{home.sundress}", browser: "phone")
    phone.set_network(:late_request(5s))
    phone.click("Put in the zip, Linen sundress")
    expect phone.is_checked("Put in the zip, Linen sundress")
    laptop.click("Undo Fit the bodice and waist")
    laptop.click("Undo it")

    wait(20s)
    expect not phone.is_checked("Put in the zip, Linen sundress")
    expect phone.has_text(css("body"), "has to wait until “Fit the bodice and waist” is recorded.")
  })
}

test "the sewer changes a garment's details, keeps notes on it, and removes it" {
  play(() => {
    home = family()
    tab = home.rosa.open_tab("/garments/{home.sundress}")
    tab.click("More for this garment")
    tab.click("Change its details")
    tab.type("Garment", "Silk sundress")
    tab.type("Needed by, if there's a date", "2027-02-27")
    tab.click("Save")
    expect tab.texts(css("h1")) == ["Silk sundress"] and tab.is_visible("Was needed Feb 27")

    tab.type("Notes", "Pattern 4471")
    tab.click("Save notes")
    expect home.rosa.send(Server.garments.notes(home.sundress)) == "Pattern 4471"

    tab.click("More for this garment")
    tab.click("Remove this garment")
    tab.click("Remove it")
    expect tab.address() == "/garments" and tab.is_visible("In progress (6)")
  })
}

test "a garment isn't removed by someone who hasn't seen its new notes" {
  play(() => {
    home = family()
    tab = home.rosa.open_tab("/garments/{home.sundress}")
    ask_to_remove(tab)
    _ = home.rosa.send(Server.garments.change_notes(home.sundress, Edit.of("", "Waist 71 cm")))
    tab.click("Remove it")
    expect home.rosa.send(Server.garments.notes(home.sundress)) == "Waist 71 cm"
  })
}

type Part = details | steps | ticks | notes

fn change_sundress(home: Family, part: Part) {
  (rosa, id) = (copy home.rosa, copy home.sundress)
  match part {
    :details => {
      was = rosa.send(Server.garments.one(id)).details
      _ = rosa.send(Server.garments.change(id, Edit.of(was, details_of("Kilt"))))
    }
    :steps =>
      rosa.send(Server.outlines.add(id, Outline { title: "Press", minutes: 5, is_fitting: false }))
    :ticks => tick(rosa, id, [2])
    :notes => _ = rosa.send(Server.garments.change_notes(id, Edit.of("", "Waist 71 cm")))
  }
}

test "whatever has changed in a garment stops its removal once, even if the page hadn't heard" {
  play(() => {
    home = family()
    tab = home.rosa.open_tab("/garments/{home.sundress}")
    ask_to_remove(tab)
    has_heard = each(true, false)
    if not has_heard {
      tab.set_network(:late_request(5s))
      tab.click("Remove it")
    }

    change_sundress(home, each(Part.details, :steps, :ticks, :notes))
    wait(30s)
    tab.set_network(:ok)
    if has_heard { tab.click("Remove it") }
    expect home.rosa.send(Server.garments.list()).size == 8

    wait(30s)
    ask_to_remove(tab)
    tab.click("Remove it")
    expect home.rosa.send(Server.garments.list()).size == 7 and tab.address() == "/garments"
  })
}

test "a link to someone else's garment shows nothing of it" {
  play(() => {
    home = family()
    tab = home.leo.client.open_tab("/garments/{home.sundress}")
    expect tab.is_visible("That garment isn't on the list.")
    expect not tab.received_text().contains("Linen sundress")
  })
}
