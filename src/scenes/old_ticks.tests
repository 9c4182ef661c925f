// Unticking a step that was ticked on an earlier day.
import test_tabs { BrowserTab, becomes_true, css }
import server/scenarios { wait }
import ../logbook { step_at }
import ../main { play }
import ../progress { Place, tick }
import ./plan { enter_time }
import ./schedule { add_garment, coming, days, on_weekdays, outlooks }

with scenarios, test_tabs

const toile = "Toile, Jacket"
const about_monday = "Untick “Toile”? You ticked it on Monday, Mar 1, 2027. Ticking it again will count as new sewing. Untick it Keep it ticked"

fn add_jacket() -> Place {
  garment_id = add_garment(coming("Maya", [4]), "Jacket", "Toile 60, Body 120, Fitting, Hem 30")
  Place { garment_id, step_id: 1 }
}

fn questions(tab: BrowserTab) -> List<Text> { tab.texts(css("dialog")) }

test "Monday's tick isn't undone on Tuesday without asking, but Tuesday's is" {
  play(() => {
    (rosa, place) = (on_weekdays(), add_jacket())
    tick(rosa, place.garment_id, [1])
    wait(24h)
    (tab, schedule) = (rosa.open_tab("/garments/{place.garment_id}"), rosa.open_tab("/schedule"))
    tab.click(toile)
    expect questions(tab) == [about_monday]
    tab.click("Keep it ticked")
    expect tab.is_checked(toile) and questions(tab).is_empty()
    schedule.reload()
    expect days(schedule)[0].contains("1 h left of 1 h")
    expect outlooks(schedule) == ["Jacket For Maya Finishes Fri, Mar 5"]

    tab.click("Plan")
    enter_time(tab, "4", "")
    tab.click(toile)
    expect questions(tab) == [about_monday]
    tab.click("Untick it")
    expect not tab.is_checked(toile) and not step_at(place).is_done()

    tab.click(toile)
    expect becomes_true(15s, () => days(schedule)[0].contains("0 min left of 1 h"))
    tab.click(toile)
    expect questions(tab).is_empty() and not tab.is_checked(toile)
    expect becomes_true(15s, () => days(schedule)[0].contains("1 h left of 1 h"))
  })
}
