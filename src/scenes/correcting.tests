// Correcting a fitting, by undoing it and recording it again.
import test_tabs { BrowserTab, css }
import server/scenarios
import ../account { as_sewer }
import ../garments
import ../main { play }
import ./schedule { add_garment, coming }

with scenarios, test_tabs

fn already_listed(tab: BrowserTab) -> List<Text> { tab.texts(css("dialog .already-listed li")) }

test "undoing a fitting says that its added steps stay, and its form then names them" {
  play(() => {
    dress = add_garment(coming("Maya", []), "Dress", "Fitting, Hem 30")
    tab = as_sewer().open_tab("/garments/{dress}")
    tab.click("Record fitting, Dress")
    expect already_listed(tab) == ["Hem 30 min"]
    expect tab.is_visible("Already on the list after this fitting:")
    expect tab.is_visible("Any alterations or extra fitting that you enter here will add to these.")
    tab.type("Minutes of alterations", "30")
    tab.click("It needs trying on again")
    tab.click("Record it")

    tab.click("Undo Fitting")
    expect tab.has_text(css("dialog"), "Any steps that it added will stay on the list.")
    tab.click("Undo it")
    tab.click("Record fitting, Dress")
    expect already_listed(tab) == ["Make the alterations 30 min", "Try it on again 15 min"]
    tab.type("How did it fit?", "Take in the waist by 2 cm")
    tab.click("Record it")
    expect as_sewer().send(Server.garments.one(dress)).steps.map(step => Text(step.title))
      == ["Fitting", "Make the alterations", "Try it on again", "Hem"]
  })
}

test "the form of a fitting that's the last step names no other" {
  play(() => {
    cape = add_garment(coming("Maya", []), "Cape", "Cut 20, Fitting")
    tab = as_sewer().open_tab("/garments/{cape}")
    tab.click("Cut, Cape")
    tab.click("Record fitting, Cape")
    expect tab.is_visible("Record it") and tab.count(css(".already-listed")) == 0
  })
}
