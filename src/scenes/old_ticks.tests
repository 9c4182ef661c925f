// Unticking a step that was ticked on an earlier day.
import test_tabs { BrowserTab, becomes_true, css, role }
import server/scenarios { wait }
import ../logbook { step_at }
import ../main { march, play, play_in_zone }
import ../planning
import ../progress { Place, tick }
import ./plan { enter_time }
import ./schedule { add_garment, coming, days, on_weekdays, outlooks }

with scenarios, test_tabs

const toile = "Toile, Jacket"
const about_monday = "Untick “Toile”? You ticked it on Monday, Mar 1, 2027. Ticking it again will count as new sewing. Untick it Keep it ticked"

fn add_jacket() -> Place {
  garment_id = add_garment(coming("Maya", [4]), "Jacket", "Toile 60, Body 120, Fitting, Hem 30")
  Place { garment_id, step_id: 1 }
}

fn questions(tab: BrowserTab) -> List<Text> { tab.texts(css("dialog")) }

test "Monday's tick isn't undone on Tuesday without asking, but Tuesday's is" {
  play(() => {
    (rosa, place) = (on_weekdays(), add_jacket())
    tick(rosa, place.garment_id, [1])
    wait(24h)
    (tab, schedule) = (rosa.open_tab("/garments/{place.garment_id}"), rosa.open_tab("/schedule"))
    tab.click(toile)
    expect questions(tab) == [about_monday]
    tab.click("Keep it ticked")
    expect tab.is_checked(toile) and questions(tab).is_empty()
    schedule.reload()
    expect days(schedule)[0].contains("1 h left of 1 h")
    expect outlooks(schedule) == ["Jacket For Maya Finishes Fri, Mar 5"]

    tab.click("Plan")
    enter_time(tab, "4", "")
    tab.click(toile)
    expect questions(tab) == [about_monday]
    tab.click("Untick it")
    expect not tab.is_checked(toile) and not step_at(place).is_done()

    tab.click(toile)
    expect becomes_true(15s, () => days(schedule)[0].contains("0 min left of 1 h"))
    tab.click(toile)
    expect questions(tab).is_empty() and not tab.is_checked(toile)
    expect becomes_true(15s, () => days(schedule)[0].contains("1 h left of 1 h"))
  })
}

// Her days change at 15:00 UTC, six hours into a scene, and the browser's don't.
test "on every screen, up to date or not, one press undoes a tick just if it's from today" {
  set_time_limit(5m)
  play_in_zone("JST-9", () => {
    (rosa, place) = (on_weekdays(), add_jacket())
    rosa.send(Server.planning.set_time(march(4), 4, none))
    tick(rosa, place.garment_id, [1])
    saved = step_at(place)
    wait(5h + 58m)
    tab = rosa.open_tab(each("/garments/{place.garment_id}", "/plan", "/schedule"))
    (is_next_day, is_behind) = (each(false, true), each(false, true))
    if is_behind { tab.set_network(:offline) }
    if is_next_day { wait(3m) }

    // The Schedule only lists today's ticks.
    if tab.count(role(:checkbox, toile)) > 0 { tab.click(toile) }
    tab.set_network(:ok)
    wait(20s)
    if is_next_day { expect step_at(place) == saved } else { expect not step_at(place).is_done() }
  })
}
