// The day that a garment could be tried on from, if it were sewn sooner.
import test_tabs { becomes_true }
import time
import server/scenarios
import ../helpers/accounts { Wearer, as_sewer }
import ../helpers/households { coming, on_weekdays }
import ../helpers/playing { march, play }
import ../helpers/requests { add_garment, come, set_needed_by }
import ../helpers/screens { days, outlooks }
import ../hours

with scenarios, test_tabs

const dress_card = "Dress For Maya Needed Mar 8"
const quilt_card = "Quilt For Leo Needed Mar 31"

fn add_dress(maya: Wearer) -> Text {
  add_garment(maya, "Dress", "Cut 120, Fitting, Hem 30", needed_by: march(8))
}

fn add_quilt() {
  _ = add_garment(coming("Leo", []), "Quilt", "Sew 600", needed_by: march(31))
}

fn could_be_from(day: Str) -> Text { "Could be tried on from {day}, if it's sewn sooner" }

test "a dress that waits behind a quilt says how soon a visit would do" {
  play(() => {
    (rosa, maya) = (on_weekdays(), coming("Maya", []))
    _ = add_dress(maya)
    tab = rosa.open_tab("/schedule")
    expect outlooks(tab) == ["{dress_card} Needs another visit, from Wed, Mar 3 No finishing day"]

    add_quilt()
    tab.reload()
    expect days(tab)[..10].all(day => day.contains("0 min to spare Sew Quilt, for Leo 1 h of 10 h"))
    expect outlooks(tab) == [
      "{dress_card} Needs another visit, from Wed, Mar 17 No finishing day {could_be_from("Wed, Mar 3")}",
      "{quilt_card} Finishes Fri, Mar 12",
    ]

    come(maya.client, maya.id, march(3))
    finished = ["{dress_card} Finishes Thu, Mar 4", "{quilt_card} Finishes Wed, Mar 17"]
    expect becomes_true(15s, () => outlooks(tab) == finished)
  })
}

test "only the bookings before its turn count, and an undated garment has no such day" {
  play(() => {
    rosa = on_weekdays()
    skirt = add_garment(coming("Leo", [3]), "Skirt", "Cut 120, Fitting, Hem 30")
    dress = add_dress(coming("Maya", []))
    tab = rosa.open_tab("/schedule")
    expect outlooks(tab).has(
      "{dress_card} Needs another visit, from Fri, Mar 5 No finishing day {could_be_from("Wed, Mar 3")}"
    )

    set_needed_by(skirt, march(5))
    tab.reload()
    expect outlooks(tab).has(
      "{dress_card} Needs another visit, from Sat, Mar 6 No finishing day {could_be_from("Fri, Mar 5")}"
    )

    set_needed_by(dress, none)
    tab.reload()
    expect outlooks(tab).has("Dress For Maya Needs another visit, from Sat, Mar 6")
  })
}

// The skirt's Cut and Hem take 150 of the 240 minutes through March 4, and the dress needs 120.
test "no day is offered that an earlier garment's finishing leaves too little time for" {
  play(() => {
    (rosa, maya) = (on_weekdays(), coming("Maya", []))
    _ = add_garment(coming("Leo", [3]), "Skirt", "Cut 120, Fitting, Hem 30", needed_by: march(4))
    dress = add_dress(maya)
    tab = rosa.open_tab("/schedule")
    waiting = "{dress_card} Needs another visit, from Sat, Mar 6 No finishing day"
    expect outlooks(tab).has(waiting)

    come(maya.client, maya.id, march(5))
    tab.reload()
    expect outlooks(tab).has(waiting)

    set_needed_by(dress, none)
    tab.reload()
    expect outlooks(tab).has("Dress For Maya Needs another visit, from Sat, Mar 6")
  })
}

test "a dress that her hours don't reach may still have a day, if they could" {
  play(() => {
    rosa = as_sewer()
    _ = add_dress(coming("Maya", []))
    add_quilt()
    rosa.send(Server.hours.set_own_time(march(2), 10, none))
    tab = rosa.open_tab("/schedule")
    stuck = "Your hours won't get it that far within the year No finishing day"
    expect outlooks(tab)
      == ["{dress_card} {stuck} {could_be_from("Wed, Mar 3")}", "{quilt_card} Finishes Tue, Mar 2"]

    rosa.send(Server.hours.set_own_time(march(2), none, 100))
    tab.reload()
    expect outlooks(tab) == ["{dress_card} {stuck}", "{quilt_card} {stuck}"]
  })
}
