import test_tabs { becomes_true, css }
import time { Date }
import server/scenarios
import ../garments
import ../helpers/accounts { as_sewer, invited }
import ../helpers/households { coming, family }
import ../helpers/playing { play }
import ../helpers/requests { add_garment, tick }

with scenarios, test_tabs

test "the work list groups garments by what's next, with the minutes to get there" {
  play(() => {
    tab = family().rosa.open_tab("/garments")
    expect tab.texts(css("[data-stage=at_fitting] h3")) == ["Cord trousers", "Party pinafore"]
    expect tab.texts(css("[data-stage=before_fitting] .next")) == [
      "2 h to sew, then a fitting",
      "1 h 10 min to sew, then a fitting",
      "5 h to sew, then a fitting",
      "2 h 15 min to sew, then a fitting",
    ]
    expect tab.texts(css("[data-stage=finishing] .next")) == ["30 min to finish"]
    expect tab.is_visible("26 h 5 min of sewing left in all")
    expect tab.texts(css(".badge.warning")) == ["Needed Mar 8"]

    tab.click("Finished (1)")
    expect tab.texts(css("h3")) == ["Painting smock"]
  })
}

test "the work list can be narrowed to one person" {
  play(() => {
    tab = family().rosa.open_tab("/garments")
    tab.type("Whose garments", "Leo")
    expect tab.texts(css("h3")) == ["Cord trousers", "Flannel shirt"]
    expect tab.is_visible("7 h 15 min of sewing left in all") and tab.is_visible("In progress (2)")
  })
}

test "a garment's line of stitches has its steps in order, each as long as its minutes" {
  play(() => {
    tab = family().rosa.open_tab("/garments")
    seam = "[data-stage=finishing] .seam"
    expect tab.attribute(css(seam), "aria-label") == "4 of 5 steps done"
    expect tab.count(css("{seam} .done")) == 4
    expect tab.count(css("{seam} .fitting.done:nth-child(3)")) == 1
    expect tab.count(css("{seam} :nth-child(4)[style*='flex-grow: 70']")) == 1
  })
}

test "the sewer adds a garment once, even if the reply is lost" {
  play(() => {
    ann = invited("Ann")
    tab = as_sewer().open_tab("/garments")
    expect tab.is_visible("There's nothing on the sewing table.")
    tab.click("New garment")
    tab.type("Garment", " ")
    tab.type("Who it's for", "Ann")
    tab.click("Add garment")
    expect tab.is_visible("Enter a name of up to 80 characters.")

    tab.type("Garment", "Work shirt")
    tab.click("Shirt")
    tab.click("Indigo")
    tab.set_network(:lost_reply(1))
    tab.click("Add garment")
    test_tabs.wait(45s)
    [shirt] = ann.client.send(Server.garments.list()) else panic("there should be just one")
    expect shirt.details.kind is :shirt and shirt.details.color is :indigo and shirt.steps.size == 6
    expect tab.address() == "/garments/{shirt.id}"
  })
}

test "a new garment can start from the steps of an earlier one" {
  play(() => {
    tab = family().rosa.open_tab("/new-garment")
    tab.type("Garment", "Second jacket")
    tab.type("Who it's for", "Leo")
    tab.type("Steps to start with", "Those of Wedding jacket (Maya)")
    tab.click("Add garment")
    expect tab.is_visible("For Leo") and tab.is_visible("Make a toile")
    expect tab.is_visible("1 h 30 min to sew, then a fitting")
  })
}

test "a garment with no steps has its own group, and one that's finished loses its date" {
  play(() => {
    (rosa, maya) = (as_sewer(), coming("Maya", []))
    _ = add_garment(maya, "Veil", "")
    cape = add_garment(maya, "Cape", "Hem 30", needed_by: Date { year: 2028, month: 2, day: 1 })
    tab = rosa.open_tab("/garments")
    expect tab.texts(css("[data-stage]")) == [
      "No more fittings needed Cape For Maya Needed Feb 1, 2028 30 min to finish",
      "Still to be planned Veil For Maya No steps yet",
    ]
    tab.click("Finished (0)")
    expect tab.is_visible("Nothing is finished yet.")

    tick(rosa, cape, [1])
    expect becomes_true(
      15s,
      () => tab.texts(css("[data-stage]")) == ["Ready to wear Cape For Maya Finished"],
    )
  })
}
