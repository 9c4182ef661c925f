import test_tabs { BrowserTab, becomes_true, css }
import server/scenarios { kill, start, wait }
import ../helpers/accounts { as_sewer }
import ../helpers/households { coming, on_weekdays }
import ../helpers/playing { march, play }
import ../helpers/requests { add_garment, give_week, left_on_plan, remove_step }
import ../helpers/screens { days, outlooks }
import ../planning
import ../progress { Place }

with scenarios, test_tabs

fn give_own_time(tab: BrowserTab, day: Str, hours: Str, minutes: Str) {
  tab.click("Give a date its own time")
  tab.type("Day", day)
  tab.type("Hours", hours)
  tab.type("Minutes", minutes)
  tab.click("Save")
}

fn give_sunday(tab: BrowserTab, hours: Str, minutes: Str) {
  tab.click("Change my week")
  tab.type("Sunday, hours", hours)
  tab.type("Sunday, minutes", minutes)
  tab.click("Save")
}

fn week(tab: BrowserTab) -> Text { tab.texts(css(".week > div")).join(", ") }

// Returns the days of March whose cards have these words.
fn days_with(tab: BrowserTab, words: Str) -> List<Text> {
  days(tab).filter(day => day.contains(words)).map(day => Text(day.words().list()[1]))
}

test "a day off moves a dated coat ahead of a skirt, and clearing it moves it back" {
  play(() => {
    rosa = on_weekdays()
    _ = add_garment(coming("Leo", [6]), "Coat", "Cut 180, Fitting, Hem 60", needed_by: march(19))
    _ = add_garment(coming("Maya", [3]), "Skirt", "Cut 120, Fitting, Hem 30")
    tab = rosa.open_tab("/schedule")
    expect days_with(tab, "Cut Skirt") == ["1", "2"]
      and days_with(tab, "Cut Coat") == ["3", "4", "5"]
    coat = "Coat For Leo Needed Mar 19 Finishes Mon, Mar 8"
    expect outlooks(tab) == [coat, "Skirt For Maya Finishes Tue, Mar 9"]
    first_answer = days(tab) + outlooks(tab)

    give_own_time(tab, "2027-03-04", "0", "")
    expect tab.texts(css(".own-times li")) == ["Thu, Mar 4: 0 min"]
    expect days_with(tab, "Cut Coat") == ["1", "2", "3"]
      and days_with(tab, "Cut Skirt") == ["5", "9"]
    expect outlooks(tab) == [coat, "Skirt For Maya Needs another visit, from Wed, Mar 10"]

    tab.click("Clear Thu, Mar 4")
    expect days(tab) + outlooks(tab) == first_answer and tab.count(css(".own-times li")) == 0
  })
}

test "a tick uses today's time through a change of hours and its removal, and only today's" {
  play(() => {
    rosa = on_weekdays()
    cape = add_garment(coming("Maya", []), "Cape", "Cut 40, Sew 200")
    tab = rosa.open_tab("/schedule")
    tab.click("Cut, Cape")
    (heading, sew) =
      ("Mar 1 Monday 20 min left of 1 h 0 min to spare", "Sew Cape, for Maya 20 min of 3 h 20 min")
    expect becomes_true(15s, () => days(tab)[0] == "{heading} Cut Cape, for Maya 40 min {sew} Log")
    expect outlooks(tab) == ["Cape For Maya Finishes Thu, Mar 4"]

    give_own_time(tab, "2027-03-01", "", "30")
    expect days_with(tab, "Sew Cape") == ["2", "3", "4", "5"]
    expect tab.is_visible("There's no sewing left for today.")
    expect outlooks(tab) == ["Cape For Maya Finishes Fri, Mar 5"]

    tab.click("Clear Mon, Mar 1")
    remove_step(Place { garment_id: cape, step_id: 1 })
    expect becomes_true(15s, () => days(tab)[0] == "{heading} {sew} Log")

    // The screen is still open when the day turns.
    scenarios.move_clock(16h)
    expect becomes_true(15s, () => days_with(tab, "Sew Cape") == ["2", "3", "4", "5"])
    expect tab.texts(css(".minutes"))
      == ["1 h of 3 h 20 min", "1 h of 3 h 20 min", "1 h of 3 h 20 min", "20 min of 3 h 20 min"]
  })
}

test "with no hours nothing is finished, until she gives Sunday all 24" {
  play(() => {
    rosa = as_sewer()
    _ = add_garment(coming("Maya", [6]), "Cape", "Hem 30")
    rosa.send(Server.planning.set_time(march(6), 2, none))
    tab = rosa.open_tab("/schedule")
    no_hours = "Mon 0 min, Tue 0 min, Wed 0 min, Thu 0 min, Fri 0 min, Sat 0 min"
    expect week(tab) == "{no_hours}, Sun 0 min"
    expect outlooks(tab) == ["Cape For Maya Your hours won't get it that far within the year"]

    give_sunday(tab, "24", "")
    expect outlooks(tab) == ["Cape For Maya Finishes Sun, Mar 7"]
    kill()
    start([])
    tab.reload()
    expect outlooks(tab) == ["Cape For Maya Finishes Sun, Mar 7"]

    give_sunday(tab, "24", "1")
    expect tab.texts(css(".usual-time .field-error")) == ["A day has only 24 hours."]
    tab.click("Cancel")
    give_own_time(tab, "2027-02-28", "1", "")
    expect tab.is_visible("That day has already passed.")
    tab.reload()
    expect week(tab) == "{no_hours}, Sun 24 h" and tab.count(css(".own-times li")) == 0
    expect outlooks(tab) == ["Cape For Maya Finishes Sun, Mar 7"]
    expect left_on_plan(rosa, march(6)) == 120
  })
}

test "a time that isn't whole minutes within a day is explained" {
  play(() => {
    tab = as_sewer().open_tab("/schedule")
    typed = each("25", "-1", "1.5", "lots")
    if each(true, false) {
      give_sunday(tab, typed, "")
    } else {
      give_own_time(tab, "2027-03-04", typed, "")
    }

    expect tab.count(css(".field-error")) == 1
    expect week(tab).ends_with("Sun 0 min") and tab.count(css(".own-times li")) == 0
  })
}

test "saving her week keeps a day that was changed on another device meanwhile" {
  play(() => {
    rosa = on_weekdays()
    tab = rosa.open_tab("/schedule")
    tab.click("Change my week")
    tab.type("Sunday, minutes", "90")
    give_week(rosa, [5, 60, 60, 60, 60, 0, 0])
    wait(15s)

    // The first press is stopped, to show her the other change.
    for _ in 0..2 { tab.click("Save") }
    expect week(tab) == "Mon 5 min, Tue 1 h, Wed 1 h, Thu 1 h, Fri 1 h, Sat 0 min, Sun 1 h 30 min"
  })
}
