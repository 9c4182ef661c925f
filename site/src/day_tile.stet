// A date, as a page from a tear-off calendar.
import locale
import time { Date }

pub view DayTile(day: Date) {
  <span class="day-tile"><span>{locale.date(day, :short_month)}</span> <b>"{day.day}"</b></span>
}
