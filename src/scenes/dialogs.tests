// A dialog that has a form stays open until it's saved or canceled.
import test_tabs { BrowserTab, becomes_true, css, role }
import server/scenarios { stored_rows }
import ../garments
import ../helpers/accounts { as_sewer }
import ../helpers/households { coming }
import ../helpers/playing { play }
import ../helpers/requests { add_garment }
import ../people

with scenarios, test_tabs

fn click_outside(tab: BrowserTab, dialog: Str = "dialog") {
  tab.point_at(css(dialog), -10.0, -10.0)
  tab.pointer_down()
  tab.pointer_up()
}

fn drag_outside(tab: BrowserTab) {
  tab.point_at(css("dialog"), -10.0, 200.0)
  tab.pointer_down()
  for y in [180.0, 60.0, -60.0] { tab.point_at(css("dialog"), -10.0, y) }
  tab.pointer_up()
}

test "a fitting's note outlasts a click beside its dialog, and is then saved" {
  play(() => {
    dress = add_garment(coming("Maya", []), "Dress", "Fitting, Hem 30")
    tab = as_sewer().open_tab("/garments/{dress}")
    tab.click("Record fitting, Dress")
    tab.type("How did it fit?", "Take in the waist by 2 cm")
    click_outside(tab)
    expect tab.count(css("dialog")) == 1
    expect tab.value("How did it fit?") == "Take in the waist by 2 cm"
    tab.click("Record it")
    expect tab.texts(css(".recorded q")) == ["Take in the waist by 2 cm"]

    tab.click("Edit steps")
    tab.click("Edit Hem")
    tab.type("How many minutes", "77")
    click_outside(tab)
    expect tab.value("How many minutes") == "77"
    tab.press("escape")
    expect tab.count(css("dialog")) == 0
    expect as_sewer().send(Server.garments.one(dress)).steps[1].minutes == 30
  })
}

test "so does a wearer's note about a visit" {
  play(() => {
    tab = coming("Maya", []).client.open_tab("/wardrobe")
    tab.click("Say when you can come")
    tab.type("Note", "After lunch")
    click_outside(tab)
    expect tab.count(css("dialog")) == 1 and tab.value("Note") == "After lunch"
  })
}

// A dialog's screen, the presses that open it, and one of its fields.
table Form    | screen: Str | presses: Str                                | field: Str {
  fitting     | "dress"     | "Record fitting, Dress"                     | "Minutes of alterations"
  log         | "dress"     | "Log minutes on Hem, Dress"                 | "Minutes just sewn"
  step        | "dress"     | "Edit steps; Edit Hem"                      | "How many minutes"
  details     | "dress"     | "More for this garment; Change its details" | "Garment"
  week        | "/schedule" | "Change my week"                            | "Monday, minutes"
  own_time    | "/schedule" | "Give a date its own time"                  | "Minutes"
  new_visit   | "/visits"   | "Add a visit"                               | "Note"
  visit       | "/visits"   | "More for Maya, Fri, Mar 5; Change"         | "Note"
  name        | "/people"   | "More for Maya; Rename"                     | "New name"
  invitation  | "/people"   | "Invite Junie"                              | "Their email"
  new_address | "/people"   | "More for Maya; Invite at a new address"    | "New email"
}

test "no form's dialog is closed by a click, a tap or a drag outside, but Cancel and Escape close it" {
  set_time_limit(5m)
  play(() => {
    (rosa, maya, form) = (as_sewer(), coming("Maya", [5]), each(Form.all))
    dress = add_garment(maya, "Dress", "Fitting, Hem 30")
    _ = rosa.send(Server.people.add("Junie", none))
    rosa.send(Server.people.set_locked_out(maya.id, true))
    tab = rosa.open_tab(if form.screen == "dress" { "/garments/{dress}" } else { form.screen })
    for press in form.presses.split(';') { tab.click(press.trim()) }
    tab.type(form.field, "23")
    before = tab.screen()
    expect tab.count(role(:dialog)) == 1

    click_outside(tab)
    expect tab.count(css("dialog")) == 1
    tab.finger_down(css("dialog"), -10.0, -10.0)
    tab.finger_up()
    expect tab.count(css("dialog")) == 1
    drag_outside(tab)
    expect tab.screen() == before and tab.value(form.field) == "23"

    saved = stored_rows()
    if each(true, false) { tab.press("escape") } else { tab.click("Cancel") }
    expect tab.count(css("dialog")) == 0 and stored_rows() == saved
  })
}

test "a click outside loses nothing while a question is over the form, or she has to sign in again" {
  play(() => {
    (rosa, maya) = (as_sewer(), coming("Maya", []))
    mayas = maya.client.open_tab("/visits")
    rosa.send(Server.people.set_locked_out(maya.id, true))
    expect becomes_true(1m, () => mayas.is_visible("Your session has ended."))
    mayas.type("Email", "maya@example.com")
    click_outside(mayas)
    expect mayas.value("Email") == "maya@example.com"

    tab = rosa.open_tab("/people")
    for press in ["More for Maya", "Invite at a new address"] { tab.click(press) }
    tab.type("New email", "maya.new@example.com")
    tab.click("Send invitation")
    click_outside(tab, "dialog.confirm")
    tab.press("escape")
    expect tab.value("New email") == "maya.new@example.com"
  })
}
