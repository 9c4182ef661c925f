// Scenes run the real main on a simulated network, disk and clock.
import test_tabs { css, open_tab }
import time { Date }
import server/scenarios
import ./planning { family_with_visits }  // so that stet eval has it

// Starts the server and runs a scene. Rosa is the sewer, and the day is Monday 2027-03-01.
pub fn play(scene: fn()) { play_in_zone("UTC0", scene) }

pub fn play_in_zone(zone: Str, scene: fn()) {
  settings: [Str] = [
    "ADMIN_EMAIL=rosa@example.com",
    "ADMIN_PASSWORD=a-password",
    "SMTP={scenarios.mail_relay_address("smtp")}",
    "MAIL_FROM=app@example.com",
    "SITE_URL=https://app.example",
    "TZ={zone}",
  ]

  scenarios.run(main, settings: settings, scene)
}

pub fn march(day: time.Day) -> Date { Date { year: 2027, month: 3, day } }

test "the server starts with no settings, and the page says what's missing"
    with scenarios, test_tabs {
  scenarios.run(main, () => {
    expect open_tab("/").has_text(css(".alert"), "There's no sewer yet.")
  })
}

test "once there's a sewer, the page only asks people to sign in" with scenarios, test_tabs {
  play(() => {
    tab = open_tab("/")
    expect tab.is_visible("Sign in") and tab.count(css(".alert")) == 0
  })
}
