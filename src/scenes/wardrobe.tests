import test_tabs { becomes_true, css }
import server/scenarios
import ../helpers/accounts { invited }
import ../helpers/households { family }
import ../helpers/playing { play }
import ../helpers/requests { record, tick }

with scenarios, test_tabs

test "a wearer is told that something's ready, and the day they give reaches the sewer's plan" {
  play(() => {
    home = family()
    (leos, rosas) = (home.leo.client.open_tab("/"), home.rosa.open_tab("/"))
    expect leos.texts(css(".urgent h2")) == ["Ready for you to try on: Cord trousers"]
    expect leos.texts(css("h3")) == ["Cord trousers", "Flannel shirt"]
    expect leos.texts(css(".next")) == ["Ready to try on", "2 h 15 min to sew, then a fitting"]

    leos.click("Say when you can come")
    leos.type("Day", "2027-03-04")
    leos.click("Add the visit")
    expect leos.is_visible("You're coming on Thursday, Mar 4, in 3 days.")
    expect leos.count(css(".urgent")) == 0 and leos.texts(css(".visit strong")) == ["Thursday"]
    expect becomes_true(15s, () => rosas.texts(css(".to-fit h3")) == ["Cord trousers"])

    // Nothing of anyone else's ever reached his browser.
    expect not leos.received_text().contains(each("Linen sundress", "Junie"))
  })
}

test "a wearer's screen follows the sewing as it happens" {
  play(() => {
    home = family()
    tab = home.maya.client.open_tab("/")
    expect tab.is_visible("3 garments will need trying on")
    tick(home.rosa, home.sundress, [2, 3])
    expect becomes_true(15s, () => tab.is_visible("Ready for you to try on: Linen sundress"))

    record(home.rosa, home.sundress, 4)
    tick(home.rosa, home.sundress, [5, 6])
    record(home.rosa, home.sundress, 7)
    tick(home.rosa, home.sundress, [8])
    expect becomes_true(15s, () => tab.is_visible("Ready to wear"))
    expect tab.texts(css("h3")) == ["Wool skirt", "Wedding jacket", "Linen sundress"]
  })
}

test "a new wearer has nothing yet, and is kept out of the sewer's screens" {
  play(() => {
    tab = invited("Ann").client.open_tab("/")
    expect tab.is_visible("Nothing needs trying on") and tab.count(css("h3")) == 0
    expect tab.texts(css("header nav a")) == ["My garments", "My visits"]
    tab.visit(each("/plan", "/people", "/garments", "/new-garment"))
    expect tab.is_visible("That's only for the sewer.")
  })
}
