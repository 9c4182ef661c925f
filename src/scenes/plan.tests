import calls { Seen }
import test_tabs { becomes_true, css }
import time
import server/scenarios
import ../garments
import ../helpers/accounts { as_sewer }
import ../helpers/households { coming, family, family_with_visits, on_weekdays }
import ../helpers/playing { march, play }
import ../helpers/requests { come, give_week, set_needed_by }
import ../helpers/screens { enter_time }
import ../planning
import ../progress { Fitting, Place }
import ../visits

with scenarios, test_tabs

test "the sewer picks a visit, enters her time, and sees what can be ready" {
  play(() => {
    tab = family_with_visits().rosa.open_tab("/")
    expect tab.texts(css("h1")) == ["Maya comes in 5 days"]
    expect tab.has_text(css(".time-hint"), "would take 8 h 10 min.")
    tab.click("Saturday, Mar 13: Maya and Leo")
    enter_time(tab, "4", "")

    expect tab.texts(css(".to-fit h3")) == ["Cord trousers", "Wool skirt", "Linen sundress"]
    expect tab.texts(css(".to-fit .work")) == ["Ready", "1 h 10 min", "2 h"]
    expect tab.has_text(css(".to-fit hgroup"), "Allow 55 min for fittings")
    expect tab.texts(css(".to-finish h3")) == ["Twirly skirt"]
    expect tab.has_text(css(".spending"), "3 h 40 min planned, with 20 min to spare")

    // The fittings leave 50 minutes, and the jacket only gets its turn after the shirt.
    expect tab.texts(css(".out-of-reach h3")) == ["Flannel shirt", "Wedding jacket"]
    expect tab.texts(css(".shortfall strong")) == ["Find 1 h 25 min more", "Find 6 h 25 min more"]
    enter_time(tab, "5", "25")
    expect tab.texts(css(".out-of-reach h3")) == ["Wedding jacket"]
    expect tab.has_text(css(".spending"), "5 h 25 min planned, with 0 min to spare")
  })
}

test "the tape measure is as long as her time, and each fabric is as long as its work" {
  play(() => {
    tab = family_with_visits().rosa.open_tab("/plan?day=2027-03-13")
    enter_time(tab, "4", "")
    expect tab.texts(css(".tape span")) == ["1 h", "2 h", "3 h", "4 h"]
    expect tab.texts(css(".lengths > span")) == ["Wool skirt", "Linen sundress", "Twirly skirt"]

    tape = tab.bounding_box(css(".tape"))
    minutes = tab.bounding_boxes(css(".lengths > span, .tape span"))
      .map(box => (box.width / tape.width * 240.0).round())
    expect minutes == [70.0, 120.0, 30.0, 60.0, 60.0, 60.0, 60.0]
  })
}

test "the plan shows what stays stuck, and when each wearer next comes" {
  play(() => {
    tab = family_with_visits().rosa.open_tab("/plan")
    expect tab.texts(css(".stuck h3")) == ["Cord trousers", "Flannel shirt", "Party pinafore"]
    expect tab.texts(css(".stuck .detail")) == [
      "Stuck now, with 2 h to go",
      "Stuck after 2 h 15 min, with 3 h to go",
      "Stuck now, with 1 h to go",
    ]
    expect tab.is_visible("6 h of sewing waits on these fittings.")
    expect tab.texts(css(".comes")) == ["Comes Sat, Mar 13", "No visit planned"]
    expect tab.texts(css(".shortfall small"))[0] == "Maya is back on Sat, Mar 13"
    tab.click("Comes Sat, Mar 13")
    expect tab.texts(css(".stuck h3")) == ["Party pinafore"]
    expect tab.texts(css(".shortfall small"))[0] == "Maya has no later visit"
  })
}

test "she works through the plan, which doesn't grow as she ticks, and records the fitting" {
  play(() => {
    tab = family_with_visits().rosa.open_tab("/plan")
    enter_time(tab, "2", "10")
    tab.click("Cut out the pieces, Wool skirt")
    tab.click("Sew the darts and baste the sides, Wool skirt")
    expect tab.texts(css(".to-fit h3")) == ["Wool skirt"]
      and tab.texts(css(".to-fit .work")) == ["Ready"]
    expect tab.is_visible("You had 2 h 10 min, and have since sewn 1 h 10 min.")
    expect tab.value("Hours") == "1" and tab.value("Minutes") == "0"

    tab.click("Record fitting, Wool skirt")
    tab.click("Record it")
    expect tab.is_visible("Nothing can reach its fitting in the time that's left.")
  })
}

test "when a wearer calls off the visit that she's planning for, the plan says so" {
  play(() => {
    home = family_with_visits()
    tab = home.rosa.open_tab("/plan?day=2027-03-06")
    enter_time(tab, "3", "")
    maya = home.maya.client
    maya.send(Server.visits.cancel(Seen.of(maya.send(Server.visits.upcoming())[0])))
    expect becomes_true(15s, () => tab.is_visible("Nobody is coming on Saturday, Mar 6 any more."))
    expect tab.texts(css("h1")) == ["Maya and Leo come in 12 days"] and tab.value("Hours") == ""
  })
}

// The family's ticks, which were all made today, come to more than Monday's 60 minutes.
test "beside its form, the plan says what her hours come to, and doesn't use them" {
  play(() => {
    rosa = family_with_visits().rosa
    tab = rosa.open_tab("/plan")
    expect tab.texts(css(".hours-before")) == ["Your hours come to 0 min before this visit."]
    give_week(rosa, [60, 1, 2, 4, 8, 120, 240])
    expect becomes_true(15s, () => tab.has_text(css(".hours-before"), "come to 15 min before"))
    tab.click("Saturday, Mar 13: Maya and Leo")
    expect tab.has_text(css(".hours-before"), "come to 7 h 30 min before")
    expect tab.value("Hours") == "" and tab.texts(css(".to-fit .work")) == ["Ready"]
  })
}

test "a time that makes no sense is explained" {
  play(() => {
    tab = family_with_visits().rosa.open_tab("/plan")
    enter_time(tab, "-2", "")
    expect tab.is_visible("Enter a whole number of hours, up to 999.")
    enter_time(tab, "", "")
    expect tab.is_visible("Enter some hours or minutes.")
  })
}

test "with no visits, everything that needs a fitting is stuck" {
  play(() => {
    tab = as_sewer().open_tab("/")
    expect tab.is_visible("A plan needs a visit") and tab.count(css(".stuck h3")) == 0
    _ = family()
    expect becomes_true(15s, () => tab.count(css(".stuck h3")) == 6)
  })
}

test "the plan warns of a garment that's needed before its wearer comes" {
  play(() => {
    home = family_with_visits()
    tab = home.rosa.open_tab("/plan?day=2027-03-{each("06", "13")}")
    expect tab.texts(css(".badge.danger")) == ["Needed Mar 8, before the visit"]
    come(home.leo.client, home.leo.id, march(8))
    tab.visit("/plan?day=2027-03-06")
    expect tab.count(css(".badge.danger")) == 0 and tab.is_visible("Needed Mar 8")
  })
}

test "a garment that's needed before the visit is warned of even if there's no time for it" {
  play(() => {
    home = family_with_visits()
    set_needed_by(home.sundress, march(10))
    tab = home.rosa.open_tab("/plan?day=2027-03-13")
    enter_time(tab, "", "10")
    expect tab.texts(css(".out-of-reach .badge")) == ["Needed Mar 10, before the visit"]
  })
}

test "a garment that's needed after the visit isn't warned of before she has entered her time" {
  play(() => {
    home = family_with_visits()
    set_needed_by(home.sundress, march(10))
    tab = home.rosa.open_tab("/plan?day=2027-03-06")
    expect tab.texts(css(".out-of-reach .badge")) == ["Needed Mar 10"]
  })
}

// Maya comes on the 6th and the 13th, and her sundress needs 120 minutes. On the 3rd it's stuck.
test "wherever a garment is in the plan, it's warned of just if its fitting can't come in time" {
  set_time_limit(5m)
  play(() => {
    home = family_with_visits()
    come(home.rosa, home.junie_id, march(3))
    planned: time.Day = each(3, 6, 13)
    minutes: planning.Minutes? = each(none, some(10), some(600))
    if minutes is not none {
      home.rosa.send(Server.planning.set_time(march(planned), none, minutes))
    }

    soonest_fitting = if planned == 13 or (planned == 6 and minutes == 10) { 13 } else { 6 }
    tab = home.rosa.open_tab("/plan?day={march(planned)}")
    for needed in [time.Day(5), 6, 12, 13] {
      set_needed_by(home.sundress, march(needed))
      warning = if needed < soonest_fitting { ", before the visit" } else { "" }
      expect becomes_true(15s, () => tab.texts(css(".badge")).has("Needed Mar {needed}{warning}"))
    }
  })
}

test "a form for a fitting that's recorded elsewhere can't record the next one by mistake" {
  play(() => {
    home = family_with_visits()
    tab = home.rosa.open_tab("/plan?day=2027-03-13")
    tab.click("Record fitting, Cord trousers")
    trousers = home.leo.client.send(Server.garments.list())[0].id
    fitting = Fitting { day: march(1), needs_another: true }
    home.rosa.send(
      Server.progress.record_fitting(Place { garment_id: trousers, step_id: 4 }, fitting)
    )
    expect becomes_true(15s, () => tab.texts(css(".fitting-step strong")) == ["Try it on again"])
    expect not tab.is_visible("Record it")
  })
}

test "a plan whose day has passed says so, and moves on to the next visit without its time" {
  play(() => {
    (rosa, _) = (on_weekdays(), coming("Maya", [2, 5]))
    tab = rosa.open_tab("/plan?day=2027-03-02")
    enter_time(tab, "2", "")
    scenarios.wait(2 * scenarios.day)
    tab.reload()
    expect tab.is_visible("Tuesday, Mar 2 has passed.")
    expect tab.texts(css("h1")) == ["Maya comes in 2 days"]
    expect (tab.value("Hours"), tab.value("Minutes")) == ("", "")
    expect tab.is_visible("Your hours come to 2 h before this visit.")
  })
}
