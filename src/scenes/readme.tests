// Follows the example in README.md, so change the two together.
import test_tabs { becomes_true, css, open_tab }
import server/scenarios
import ../helpers/playing { play }
import ../helpers/screens { days, enter_time, outlooks, sign_in_by_form }

with scenarios, test_tabs

test "a newcomer's first plan has the figures that README.md gives" {
  play(() => {
    tab = open_tab("/")
    sign_in_by_form(tab, "Rosa", "a-password")
    tab.click("People")
    tab.type("Name", "Maya")
    tab.click("Add to the list")

    for press in ["Garments", "New garment", "Skirt"] { tab.click(press) }
    tab.type("Garment", "Linen skirt")
    tab.type("Who it's for", "Maya")
    tab.click("Add garment")

    for press in ["Visits", "Add a visit"] { tab.click(press) }
    tab.type("Who", "Maya")
    tab.type("Day", "2027-03-04")
    tab.click("Add the visit")

    tab.click("Plan")
    expect tab.is_visible("Maya comes in 3 days")
    enter_time(tab, "2", "")
    expect tab.texts(css(".to-fit :is(h2, h3)")) == ["Can be ready to try on", "Linen skirt"]
    expect tab.is_visible("1 h 10 min planned, with 50 min to spare")

    for press in ["Schedule", "Change my week"] { tab.click(press) }
    for day in ["Mon", "Tues", "Wednes", "Thurs", "Fri", "Satur", "Sun"] {
      tab.type("{day}day, hours", "1")
    }

    tab.click("Save")
    expect days(tab).map(day => day.replace(" Linen skirt, for Maya", "")) == [
      "Mar 1 Monday 1 h left of 1 h 0 min to spare Cut out the pieces 30 min Log Sew the darts and baste the sides 30 min of 40 min Log",
      "Mar 2 Tuesday tomorrow 50 min to spare Sew the darts and baste the sides 10 min of 40 min",
      "Mar 4 Thursday in 3 days 1 h to spare Fit the waist and pin the hem Linen skirt, a fitting with Maya",
      "Mar 5 Friday in 4 days 0 min to spare Put in the zip and waistband 1 h of 1 h 10 min",
      "Mar 6 Saturday in 5 days 20 min to spare Put in the zip and waistband 10 min of 1 h 10 min Hem and press 30 min",
    ]
    expect outlooks(tab) == ["Linen skirt For Maya Finishes Sat, Mar 6"]

    tab.click("Cut out the pieces, Linen skirt")
    expect becomes_true(15s, () => days(tab)[0].contains("30 min left of 1 h"))
    tab.click("Plan")
    expect tab.is_visible("You had 2 h, and have since sewn 30 min.")
  })
}
