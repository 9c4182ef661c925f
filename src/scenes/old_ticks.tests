// Unticking a step that was ticked on an earlier day.
import test_tabs { BrowserTab, becomes_true, css, role }
import server/scenarios { wait }
import ../helpers/households { coming, on_weekdays }
import ../helpers/playing { march, play, play_in_zone }
import ../helpers/requests { add_garment, step_at, tick }
import ../helpers/screens { days, enter_time, outlooks }
import ../planning
import ../progress { Place }

with scenarios, test_tabs

const toile = "Toile, Jacket"
const about_monday = "Untick “Toile”? You ticked it on Monday, Mar 1, 2027. Ticking it again will count as new sewing. Keep it ticked Untick it"

fn add_jacket() -> Place {
  garment_id = add_garment(coming("Maya", [4]), "Jacket", "Toile 60, Body 120, Fitting, Hem 30")
  Place { garment_id, step_id: 1 }
}

fn questions(tab: BrowserTab) -> List<Text> { tab.texts(css("dialog")) }

test "Monday's tick isn't undone on Tuesday without asking, but Tuesday's is" {
  play(() => {
    (rosa, place) = (on_weekdays(), add_jacket())
    tick(rosa, place.garment_id, [1])
    wait(24h)
    (tab, schedule) = (rosa.open_tab("/garments/{place.garment_id}"), rosa.open_tab("/schedule"))
    tab.click(toile)
    expect questions(tab) == [about_monday] and tab.is_checked(toile)
    tab.click("Keep it ticked")
    expect tab.is_checked(toile) and questions(tab).is_empty()
    for it in [tab, schedule] { it.reload() }
    expect tab.is_checked(toile)
    expect days(schedule)[0].contains("1 h left of 1 h")
    expect outlooks(schedule) == ["Jacket For Maya Finishes Fri, Mar 5"]

    tab.click("Plan")
    enter_time(tab, "4", "")
    tab.click(toile)
    expect questions(tab) == [about_monday]
    tab.click("Untick it")
    expect not tab.is_checked(toile) and not step_at(place).is_done()

    tab.click(toile)
    expect becomes_true(15s, () => days(schedule)[0].contains("0 min left of 1 h"))
    tab.click(toile)
    expect questions(tab).is_empty() and not tab.is_checked(toile)
    expect becomes_true(15s, () => days(schedule)[0].contains("1 h left of 1 h"))
  })
}

// Her days change at 15:00 UTC, six hours into a scene, and the browser's don't.
test "on every screen, up to date or not, one press undoes a tick just if it's from today" {
  set_time_limit(5m)
  play_in_zone("JST-9", () => {
    (rosa, place) = (on_weekdays(), add_jacket())
    rosa.send(Server.planning.set_time(march(4), 4, none))
    tick(rosa, place.garment_id, [1])
    saved = step_at(place)
    wait(5h + 58m)
    tab = rosa.open_tab(each("/garments/{place.garment_id}", "/plan", "/schedule"))
    (is_next_day, is_behind) = (each(false, true), each(false, true))
    if is_behind { tab.set_network(:offline) }
    if is_next_day { wait(3m) }

    // The Schedule only lists today's ticks.
    if tab.count(role(:checkbox, toile)) > 0 { tab.click(toile) }
    tab.set_network(:ok)
    wait(20s)
    if is_next_day { expect step_at(place) == saved } else { expect not step_at(place).is_done() }
  })
}

test "a page that hasn't heard of an earlier tick can't undo it, and asks at the next press" {
  play_in_zone("JST-9", () => {
    (rosa, place) = (on_weekdays(), add_jacket())
    wait(5h + 58m)
    tab = rosa.open_tab("/garments/{place.garment_id}")
    tab.set_network(:offline)
    tick(rosa, place.garment_id, [1])
    wait(3m)
    for _ in 0..2 { tab.click(toile) }
    tab.set_network(:ok)
    wait(20s)
    expect tab.is_checked(toile) and step_at(place).done?.day == march(1)
    expect tab.is_visible(
      "“Toile” was ticked on March 1, 2027, and not today. Untick it again if you mean to."
    )

    tab.click("Dismiss")
    tab.click(toile)
    expect questions(tab) == [about_monday]
    tab.press("escape")
    expect tab.is_checked(toile) and step_at(place).is_done()
  })
}

test "a new tick that's still on its way is undone without asking about the old one" {
  play(() => {
    (rosa, place) = (on_weekdays(), add_jacket())
    tick(rosa, place.garment_id, [1])
    wait(24h)
    tab = rosa.open_tab("/garments/{place.garment_id}")
    tab.set_network(:late_request(3s))
    for press in [toile, "Untick it", toile, toile] { tab.click(press) }
    expect questions(tab).is_empty() and not tab.is_checked(toile)
    wait(20s)
    expect not tab.is_checked(toile) and not step_at(place).is_done()
  })
}
