import test_tabs { BrowserTab, css, wait }
import server/scenarios
import ../account
import ../garments
import ../helpers/accounts { as_sewer }
import ../helpers/playing { play }
import ../helpers/requests { details_of, tick }
import ../helpers/screens { move_up }
import ../outlines
import ../step_changes { Outline }

with scenarios, test_tabs

// Opens a new garment that has no steps, and gives it three.
fn open_cape() -> (BrowserTab, Text) {
  rosa = as_sewer()
  wearer_id = rosa.send(Server.account.me()).id
  id = rosa.send(Server.garments.add(wearer_id, details_of("Cape", :other), :no_steps))
  tab = rosa.open_tab("/garments/{id}")
  for (title, minutes) in [("Cut", "20"), ("Try", "10"), ("Hem", "45")] {
    tab.type("Next step", title)
    tab.type("Minutes", minutes)
    if title == "Try" { tab.click("It's a fitting, so the wearer has to be there") }
    tab.click("Add step")
  }

  (tab, id)
}

fn titles(tab: BrowserTab) -> List<Text> { tab.texts(css(".step-title")) }

// The titles once the editor has closed, when a fitting's has more beside it.
fn listed(tab: BrowserTab) -> List<Text> { tab.texts(css(".steps :is(span.step-title, strong)")) }

// The steps that are saved after the cape's first three.
fn added_to(id: Str) -> List<(Text, Int, Bool)> {
  steps = as_sewer().send(Server.garments.one(id)).steps
  steps[3..].map(step => (Text(step.title), Int(step.minutes), step.is_fitting))
}

test "the sewer writes her own steps, and then corrects them" {
  play(() => {
    (tab, _) = open_cape()
    expect titles(tab) == ["Cut", "Try", "Hem"] and tab.is_visible("20 min to sew, then a fitting")
    tab.click("Edit Cut")
    tab.type("How many minutes", "0")
    tab.click("Save")
    expect tab.is_visible("Enter from 1 to 1,440 minutes.")
    tab.type("How many minutes", "35")
    tab.click("Save")

    move_up(tab, 3)
    expect titles(tab) == ["Cut", "Hem", "Try"]
      and tab.is_visible("1 h 20 min to sew, then a fitting")
    tab.click("Remove Cut")
    tab.click("Remove Try")
    tab.click("Remove it")
    tab.click("Done editing")
    expect titles(tab) == ["Hem"] and tab.is_visible("45 min to finish")
  })
}

test "a fitting that's moved above a ticked step goes back, and the page says why" {
  play(() => {
    (tab, id) = open_cape()
    tick(as_sewer(), id, [1])
    tab.set_network(:late_request(2s))
    move_up(tab, 2)
    expect titles(tab) == ["Try", "Cut", "Hem"]
    wait(8s)
    expect titles(tab) == ["Cut", "Try", "Hem"]
    expect tab.has_text(css("body"), "“Cut” is already done, so “Try” can't come before it.")
  })
}

test "Done editing adds the step that's typed, and stays open if that's incomplete" {
  play(() => {
    (tab, _) = open_cape()
    tab.type("Next step", "Press")
    tab.type("Minutes", "15")
    tab.click("Done editing")
    expect tab.is_visible("Edit steps")
    expect tab.texts(css(".figures dd")) == ["0 min", "20 min", "1 h"]
    expect listed(tab) == ["Cut", "Try", "Hem", "Press"]

    tab.click("Edit steps")
    tab.type("Next step", "Buttons")
    tab.type("Minutes", "0")
    tab.click("Done editing")
    expect tab.value("Next step") == "Buttons" and tab.is_visible("Enter from 1 to 1,440 minutes.")
    expect titles(tab) == ["Cut", "Try", "Hem", "Press"]

    for field in ["Next step", "Minutes"] { tab.type(field, "") }
    tab.click("Done editing")
    expect tab.is_visible("Edit steps") and listed(tab) == ["Cut", "Try", "Hem", "Press"]
  })
}

test "whatever is typed, the editor closes with it saved once, or else keeps it and says why" {
  set_time_limit(5m)
  play(() => {
    (tab, id) = open_cape()
    (title, minutes) = (each("", " ", "Press"), each("", "0", "15"))
    is_fitting = each(false, true)
    tab.type("Next step", title)
    tab.type("Minutes", minutes)
    if is_fitting { tab.click("It's a fitting, so the wearer has to be there") }
    tab.click("Done editing")

    is_whole = title == "Press" and minutes == "15"
    expect added_to(id) == if is_whole { [("Press", 15, is_fitting)] } else { [] }
    if is_whole or (title.is_blank() and minutes.is_blank()) {
      expect tab.is_visible("Edit steps")
    } else {
      expect tab.value("Next step") == title and tab.value("Minutes") == minutes
      expect tab.count(css(".new-step .field-error")) > 0
    }
  })
}

test "a typed step is saved once, however it's sent and however the network behaves" {
  set_time_limit(5m)
  play(() => {
    (tab, id) = open_cape()
    tab.type("Next step", "Press")
    tab.type("Minutes", "15")
    tab.set_network(each(:late_request(3s), :lost_reply(1)))
    match each("once", "twice", "after Add step", "after Enter") {
      "twice" => tab.click("Done editing")
      "after Add step" => tab.click("Add step")
      "after Enter" => tab.press_in("Minutes", "enter")
      else => {}
    }

    if tab.is_visible("Done editing") { tab.click("Done editing") }
    wait(20s)
    expect added_to(id) == [("Press", 15, false)] and tab.is_visible("Edit steps")
  })
}

test "a step that can't be saved stays in the editor, and adding it later doesn't close that" {
  set_time_limit(5m)
  play(() => {
    (tab, id) = open_cape()
    (rosa, is_full) = (as_sewer(), each(true, false))
    seam = Outline { title: "Seam", minutes: 5, is_fitting: false }
    if is_full {
      for _ in 3..60 { rosa.send(Server.outlines.add(id, seam)) }
    } else {
      tab.set_network(:offline)
    }

    tab.type("Next step", "Press")
    tab.type("Minutes", "15")
    tab.click("Done editing")
    wait(1m)
    expect tab.value("Next step") == "Press" and tab.value("Minutes") == "15"
    expect tab.has_text(
      css(".new-step"),
      if is_full { "up to 60 steps" } else { "can't be reached" },
    )

    tab.set_network(:ok)
    if is_full { tab.click("Remove Hem") }
    if each(true, false) { tab.click("Add step") } else { tab.press_in("Minutes", "enter") }
    expect added_to(id).count(step => step.0 == "Press") == 1
    expect tab.value("Next step") == "" and tab.is_visible("Done editing")
  })
}

test "Done editing adds a step that the page has put back after a reload" {
  play(() => {
    rosa = as_sewer()
    wearer_id = rosa.send(Server.account.me()).id
    id = rosa.send(Server.garments.add(wearer_id, details_of("Cape", :other), :no_steps))
    tab = rosa.open_tab("/garments/{id}")
    tab.type("Next step", "Cut")
    tab.type("Minutes", "20")
    tab.reload()
    tab.click("Done editing")
    expect listed(tab) == ["Cut"]
  })
}
