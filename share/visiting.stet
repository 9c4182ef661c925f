// Which days a visit may be on. The Schedule covers the same days.
import time { Date }

// Anything further off is more likely a mistyped year than a plan.
const most_days_ahead = 366

// Returns why a visit can't be on this day, or none if it can.
pub fn objection(day: Date, today: Date) -> Literal? {
  if day < today { return "That day has already passed." }
  if time.days_between(today, day) > most_days_ahead { return "That's more than a year away." }
  none
}

// Lists the days that there's no objection to.
pub fn year_from(today: Date) -> List<Date> {
  today.through(today.plus_days(most_days_ahead) else panic("no clock is set to the year 9999"))
}
