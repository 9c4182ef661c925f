// A dialog that has a form stays open until it's saved or canceled.
import test_tabs { BrowserTab, css }
import server/scenarios
import ../account { as_sewer }
import ../garments
import ../main { play }
import ./schedule { add_garment, coming }

with scenarios, test_tabs

fn click_outside(tab: BrowserTab) {
  tab.point_at(css("dialog"), -10.0, -10.0)
  tab.pointer_down()
  tab.pointer_up()
}

test "a fitting's note outlasts a click beside its dialog, and is then saved" {
  play(() => {
    dress = add_garment(coming("Maya", []), "Dress", "Fitting, Hem 30")
    tab = as_sewer().open_tab("/garments/{dress}")
    tab.click("Record fitting, Dress")
    tab.type("How did it fit?", "Take in the waist by 2 cm")
    click_outside(tab)
    expect tab.count(css("dialog")) == 1
    expect tab.value("How did it fit?") == "Take in the waist by 2 cm"
    tab.click("Record it")
    expect tab.texts(css(".recorded q")) == ["Take in the waist by 2 cm"]

    tab.click("Edit steps")
    tab.click("Edit Hem")
    tab.type("How many minutes", "77")
    click_outside(tab)
    expect tab.value("How many minutes") == "77"
    tab.press("escape")
    expect tab.count(css("dialog")) == 0
    expect as_sewer().send(Server.garments.one(dress)).steps[1].minutes == 30
  })
}

test "so does a wearer's note about a visit" {
  play(() => {
    tab = coming("Maya", []).client.open_tab("/wardrobe")
    tab.click("Say when you can come")
    tab.type("Note", "After lunch")
    click_outside(tab)
    expect tab.count(css("dialog")) == 1 and tab.value("Note") == "After lunch"
  })
}
