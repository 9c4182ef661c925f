// Steps, garments and days as plain values, for the tests that need no server.
import time { Date }
import /share/details { Details }
import /share/steps { Done, SewingLog, Step, StepMinutes, Title }
import ../booking { Day }
import ../garments { Garment }

// Builds steps from a sketch such as "x30 s45 f15 s60". An s is sewing and an f is a fitting, and
// they're x and r once they're ticked or recorded. The number is the minutes, and any after it are
// logs, as in "s90-20-25". Ids count from 1.
pub fn sketch(text: Str) -> List<Step> {
  var steps = List<Step>()
  for word in text.words() {
    id = steps.size + 1
    numbers = word[1..].split('-')
      .list()
      .map(it => StepMinutes(it.to_int() else panic("that isn't a number")))
    steps.push(Step {
      id,
      title: Title("Step {id}"),
      minutes: numbers[0],
      is_fitting: word[0] is 'f' | 'r',
      done: if word[0] is 'x' | 'r' { some_tick() } else { none },
      logs: numbers[1..].map(log_of),
    })
  }

  steps
}

pub fn some_tick() -> Done { Done { at: Moment.epoch(), day: time.date(Moment.epoch()) } }

pub fn log_of(minutes: StepMinutes) -> SewingLog {
  SewingLog { at: some_tick().at, day: some_tick().day, minutes }
}

// A fitting that's recorded for this day of March.
pub fn fitted_on(id: Int, day: time.Day) -> Step {
  done = Done { ..some_tick(), day: Date { year: 2027, month: 3, day } }
  Step { id, title: Title("Step {id}"), minutes: 15, is_fitting: true, done }
}

const monday = Date { year: 2027, month: 3, day: 1 }

pub fn date_of(day: Int) -> Date { monday.plus_days(day) else panic("that's no date") }

// The days count from 0, here and in `days_with`.
pub fn garment_for(wearer_id: Str, steps: Str, needed_by: Int? = none, id: Str = "") -> Garment {
  details = Details {
    title: "Something",
    kind: :other,
    color: :sage,
    needed_by: needed_by.map(date_of),
  }

  Garment { id, wearer_id, wearer: wearer_id, details, steps: sketch(steps) }
}

pub fn days_with(time: [Size], visits: [(Text, Int)]) -> List<Day> {
  List.filled_by(time.size, day => Day {
    date: date_of(day),
    left: time[day],
    visitors: visits.filter(visit => visit.1 == day).map(visit => copy visit.0),
  })
}
