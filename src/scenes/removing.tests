// The questions before removing a step or a garment that has sewing on it.
import test_tabs { BrowserTab, css }
import server/scenarios
import ../main { play }
import ./garment { ask_to_remove }
import ./logs { log_minutes }
import ./plan { enter_time }
import ./schedule { add_garment, coming, on_weekdays }

with scenarios, test_tabs

const warning = "It has sewing that's ticked or logged, and that time stays spent. If it was a mistake, untick it or take the log back first."
const about_jacket = "Remove Jacket? Its steps, fittings and notes will be lost."

// Returns the words of the question that's open, and declines it.
fn declined(tab: BrowserTab) -> Text {
  words = tab.texts(css("dialog :is(h2, p)")).join(" ")
  tab.click("Cancel")
  words
}

fn time_left(tab: BrowserTab) -> (Text, Text) { (tab.value("Hours"), tab.value("Minutes")) }

test "removing a step or a garment warns that its time stays spent, once it has some" {
  play(() => {
    rosa = on_weekdays()
    jacket = add_garment(coming("Maya", [5]), "Jacket", "Toile 90, Fitting, Body 120")
    tab = rosa.open_tab("/garments/{jacket}")
    ask_to_remove(tab)
    expect declined(tab) == about_jacket
    for press in ["Edit steps", "Remove Fitting"] { tab.click(press) }
    expect declined(tab) == "Remove “Fitting”?"

    tab.click("Plan")
    enter_time(tab, "2", "")
    log_minutes(tab, "Toile, Jacket", "60")
    for press in ["Jacket", "Edit steps", "Remove Toile"] { tab.click(press) }
    expect declined(tab) == "Remove “Toile”? {warning}"
    ask_to_remove(tab)
    expect declined(tab) == "{about_jacket} {warning}"
    for press in ["Done editing", "Take back the last log on Toile, Jacket", "Plan"] {
      tab.click(press)
    }

    expect time_left(tab) == ("2", "0")

    for press in ["Toile, Jacket", "Jacket", "Edit steps", "Remove Toile"] { tab.click(press) }
    expect tab.is_visible(warning)
    for press in ["Remove it", "Plan"] { tab.click(press) }
    expect time_left(tab) == ("0", "30")
  })
}
