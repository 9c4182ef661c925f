// How times, days and progress are put into words.
import locale
import time { Date }
import ../../share/steps { Step, open_minutes, stage }
import ../../share/time_spent { minutes_sewn }

pub fn length(minutes: Int) -> Text {
  match (minutes / 60, minutes % 60) {
    (0, rest) => "{rest} min"
    (hours, 0) => "{hours} h"
    (hours, rest) => "{hours} h {rest} min"
  }
}

expect [0, 59, 60, 135].map(length) == ["0 min", "59 min", "1 h", "2 h 15 min"]

// Gives "Sat, Mar 6".
pub fn short_day(day: Date) -> Text {
  "{locale.date(day, :short_weekday)}, {locale.date(day, :month_and_day)}"
}

// As `short_day`, but with the year if it isn't this one.
pub fn day_ahead(day: Date, today: Date) -> Text {
  if day.year == today.year { return short_day(day) }
  "{locale.date(day, :short_weekday)}, {locale.date(day)}"
}

// Gives "Saturday, Mar 6".
pub fn long_day(day: Date) -> Text {
  "{locale.date(day, :weekday)}, {locale.date(day, :month_and_day)}"
}

pub fn how_soon(day: Date, today: Date) -> Text {
  match time.days_between(today, day) {
    0 => "today"
    1 => "tomorrow"
    else => "in {time.days_between(today, day)} days"
  }
}

// Gives "20 min left" and "of 1 h", which a row may put on two lines, if the step is part sewn.
pub fn what_is_left(step: Step) -> (Text, Text)? {
  if not step.is_part_sewn() { return none }
  ("{length(step.unlogged())} left", "of {length(step.minutes)}")
}

// Says what has to happen to a garment next.
pub fn status(steps: [Step]) -> Text {
  to_sew = length(open_minutes(steps))
  match stage(steps) {
    :no_steps => "No steps yet"
    :before_fitting => "{to_sew} to sew, then a fitting"
    :at_fitting => "Ready to try on"
    :finishing => "{to_sew} to finish"
    :finished => "Finished"
  }
}

// What she has to be told before these steps are removed, if anything.
pub fn time_stays_spent(steps: [Step]) -> Text? {
  if minutes_sewn(steps) == 0 { return none }
  "It has sewing that's ticked or logged, and that time stays spent. If it was a mistake, untick it or take the log back first."
}
