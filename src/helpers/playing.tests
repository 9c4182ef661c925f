// Scenes run the real main on a simulated network, disk and clock.
import time { Date }
import server/scenarios
import ../main

// Starts the server and runs a scene. Rosa is the sewer, and the day is Monday 2027-03-01.
pub fn play(scene: fn()) { play_in_zone("UTC0", scene) }

pub fn play_in_zone(zone: Str, scene: fn()) {
  settings: [Str] = [
    "ADMIN_EMAIL=rosa@example.com",
    "ADMIN_PASSWORD=a-password",
    "SMTP={scenarios.mail_relay_address("smtp")}",
    "MAIL_FROM=app@example.com",
    "SITE_URL=https://app.example",
    "TZ={zone}",
  ]

  scenarios.run(main.main, settings: settings, scene)
}

pub fn march(day: time.Day) -> Date { Date { year: 2027, month: 3, day } }
