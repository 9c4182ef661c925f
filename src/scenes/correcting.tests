// Correcting a fitting, by undoing it and recording it again.
import calls { Seen }
import test_tabs { BrowserTab, css }
import server/scenarios
import ../garments
import ../helpers/accounts { as_sewer }
import ../helpers/households { coming }
import ../helpers/playing { march, play }
import ../helpers/requests { add_garment, log_on, step_at, tick }
import ../progress { Fitting, Place }

with scenarios, test_tabs

fn already_listed(tab: BrowserTab) -> List<Text> { tab.texts(css("dialog .already-listed li")) }

test "undoing a fitting says that its added steps stay, and its form then names them" {
  play(() => {
    dress = add_garment(coming("Maya", []), "Dress", "Fitting, Hem 30")
    tab = as_sewer().open_tab("/garments/{dress}")
    tab.click("Record fitting, Dress")
    expect already_listed(tab) == ["Hem 30 min"]
    expect tab.is_visible("Already on the list after this fitting:")
    expect tab.is_visible("Any alterations or extra fitting that you enter here will add to these.")
    tab.type("Minutes of alterations", "30")
    tab.click("It needs trying on again")
    tab.click("Record it")

    tab.click("Undo Fitting")
    expect tab.has_text(css("dialog"), "Any steps that it added will stay on the list.")
    tab.click("Undo it")
    tab.click("Record fitting, Dress")
    expect already_listed(tab) == ["Make the alterations 30 min", "Try it on again 15 min"]
    tab.type("How did it fit?", "Take in the waist by 2 cm")
    tab.click("Record it")
    expect as_sewer().send(Server.garments.one(dress)).steps.map(step => Text(step.title))
      == ["Fitting", "Make the alterations", "Try it on again", "Hem"]
  })
}

test "the form of a fitting that's the last step names no other" {
  play(() => {
    cape = add_garment(coming("Maya", []), "Cape", "Cut 20, Fitting")
    tab = as_sewer().open_tab("/garments/{cape}")
    tab.click("Cut, Cape")
    tab.click("Record fitting, Cape")
    expect tab.is_visible("Record it") and tab.count(css(".already-listed")) == 0
  })
}

test "wherever a fitting is recorded again, its form names all that it added, and then what follows" {
  set_time_limit(5m)
  play(() => {
    (rosa, later) = (as_sewer(), each(0, 1, 3))
    steps = ["Cut 10", "Fitting", "Hem 25", "Last", "Press 5"][..2 + later].join(", ")
    place = Place { garment_id: add_garment(coming("Maya", [1]), "Dress", steps), step_id: 2 }
    tick(rosa, place.garment_id, [1])
    fitting = Fitting {
      day: march(1),
      alteration_minutes: each(none, 40),
      needs_another: each(false, true),
    }

    rosa.send(Server.progress.record_fitting(place, fitting))
    rosa.send(
      Server.progress.undo_fitting(place, Seen.of(step_at(place).done else panic("recorded")))
    )

    var named = List<Text>()
    if fitting.alteration_minutes is not none { named.push("Make the alterations 40 min") }
    if fitting.needs_another { named.push("Try it on again 15 min") }
    for step in ["Hem 25 min", "Last 15 min", "Press 5 min"][..later] { named.push(step) }
    named.truncate(2)
    tab = rosa.open_tab("/garments/{place.garment_id}")
    for screen in ["/garments/{place.garment_id}", "/plan", "/schedule"] {
      tab.visit(screen)
      tab.click("Record fitting, Dress")
      expect already_listed(tab) == named
      tab.click("Cancel")
    }
  })
}

test "a fitting's form says what's left of a step that has been logged on" {
  play(() => {
    dress = add_garment(coming("Maya", []), "Dress", "Fitting, Hem 30")
    log_on(as_sewer(), Place { garment_id: dress, step_id: 2 }, 10)
    tab = as_sewer().open_tab("/garments/{dress}")
    tab.click("Record fitting, Dress")
    expect already_listed(tab) == ["Hem 20 min left of 30 min"]
  })
}
