// The questions before removing a step or a garment that has sewing on it.
import test_tabs { BrowserTab, css }
import server/scenarios { wait }
import ../garments
import ../helpers/accounts { as_sewer }
import ../helpers/households { coming, on_weekdays }
import ../helpers/playing { march, play }
import ../helpers/requests { add_garment, left_on_plan, log_on, record }
import ../helpers/screens { ask_to_remove, enter_time, log_minutes }
import ../planning
import ../progress { Place }

with scenarios, test_tabs

const warning = "It has sewing that's ticked or logged, and that time stays spent. If it was a mistake, untick it or take the log back first."
const about_jacket = "Remove Jacket? Its steps, fittings and notes will be lost."

// Returns the words of the question that's open, and declines it.
fn declined(tab: BrowserTab) -> Text {
  words = tab.texts(css("dialog :is(h2, p)")).join(" ")
  tab.click("Cancel")
  words
}

fn time_left(tab: BrowserTab) -> (Text, Text) { (tab.value("Hours"), tab.value("Minutes")) }

test "removing a step or a garment warns that its time stays spent, once it has some" {
  play(() => {
    rosa = on_weekdays()
    jacket = add_garment(coming("Maya", [5]), "Jacket", "Toile 90, Fitting, Body 120")
    tab = rosa.open_tab("/garments/{jacket}")
    ask_to_remove(tab)
    expect declined(tab) == about_jacket
    for press in ["Edit steps", "Remove Fitting"] { tab.click(press) }
    expect declined(tab) == "Remove “Fitting”?"

    tab.click("Plan")
    enter_time(tab, "2", "")
    log_minutes(tab, "Toile, Jacket", "60")
    for press in ["Jacket", "Edit steps", "Remove Toile"] { tab.click(press) }
    expect declined(tab) == "Remove “Toile”? {warning}"
    ask_to_remove(tab)
    expect declined(tab) == "{about_jacket} {warning}"
    for press in ["Done editing", "Take back the last log on Toile, Jacket", "Plan"] {
      tab.click(press)
    }

    expect time_left(tab) == ("2", "0")

    for press in ["Toile, Jacket", "Jacket", "Edit steps", "Remove Toile"] { tab.click(press) }
    expect tab.is_visible(warning)
    for press in ["Remove it", "Plan"] { tab.click(press) }
    expect time_left(tab) == ("0", "30")
  })
}

type Target = step | garment

fn start_removing(tab: BrowserTab, target: Target) {
  match target {
    :step => for press in ["Edit steps", "Remove Toile"] { tab.click(press) }
    :garment => ask_to_remove(tab)
  }
}

fn is_on_the_list(toile: Place) -> Bool {
  as_sewer().send(Server.garments.list()).any(it => it.steps.any(step => step.id == toile.step_id))
}

test "she's warned just if what she's removing has used some of her time" {
  set_time_limit(5m)
  play(() => {
    rosa = on_weekdays()
    jacket = add_garment(coming("Maya", [5]), "Jacket", "Fitting, Toile 90")
    toile = Place { garment_id: jacket, step_id: 2 }
    rosa.send(Server.planning.set_time(march(5), 2, none))
    record(rosa, jacket, 1)
    for minutes in each(List<Int>(), [1], [90], [30, 60]) { log_on(rosa, toile, minutes) }
    if each(false, true) { rosa.send(Server.progress.set_ticked(toile, false)) }

    tab = rosa.open_tab("/garments/{jacket}")
    for press in ["Edit steps", "Remove Fitting"] { tab.click(press) }
    expect declined(tab) == "Remove “Fitting”?"
    tab.click("Done editing")
    start_removing(tab, each(Target.all))
    is_warned = tab.screen().contains(warning)
    if tab.is_visible("Remove it") { tab.click("Remove it") }
    expect not is_on_the_list(toile)
    expect is_warned == (left_on_plan(rosa, march(5)) != 120)
  })
}

test "a tick that's saved after she has pressed Remove isn't removed without the warning" {
  play(() => {
    rosa = on_weekdays()
    toile = Place { garment_id: add_garment(coming("Maya", []), "Jacket", "Toile 90"), step_id: 1 }
    tab = rosa.open_tab("/garments/{toile.garment_id}")
    tab.set_network(each(:late_request(3s), :late_reply(3s), :lost_reply(1)))
    tab.click("Toile, Jacket")
    target = each(Target.all)
    start_removing(tab, target)
    wait(20s)
    expect not tab.screen().contains(warning)
    if tab.is_visible("Remove it") { tab.click("Remove it") }
    expect is_on_the_list(toile)

    if target is :step { tab.click("Done editing") }
    start_removing(tab, target)
    expect tab.screen().contains(warning)
    tab.click("Remove it")
    expect not is_on_the_list(toile)
  })
}
