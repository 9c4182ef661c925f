// A month of days, with who is coming on each.
import icons { Icon }
import locale
import time { Date }
import ../../share/visiting
import ../../src/visits { Visit }
import ./words

pub view Calendar(visits: [Visit], today: Date, on.pick: Date) {
  var months_ahead = 0
  live first = today.with_day(1).plus_months(@months_ahead) else today
  live days = days_shown(@first)

  <div class="card stack calendar">
    <div class="row">
      <h2 aria-live="polite">{locale.date(@first, :month_and_year)}</h2>
      <button
        class="ghost icon end"
        aria-label="Previous month"
        disabled={@months_ahead == 0}
        on.click={@months_ahead -= 1}
      >
        <Icon name={icons.chevron_left}/>
      </button>
      <button
        class="ghost icon"
        aria-label="Next month"
        disabled={@months_ahead == 12}
        on.click={@months_ahead += 1}
      >
        <Icon name={icons.chevron_right}/>
      </button>
    </div>
    <div class="month">
      for i, day in @days key i {
        if i < 7 {
          <span class="weekday" aria-hidden="true">{locale.date(day, :short_weekday)}</span>
        }
      }
      for day in @days key day {
        if day.month == @first.month {
          <Day day={day} today={today} visits={visits} on.pick={on.pick(day)}/>
        } else {
          <span></span>
        }
      }
    </div>
  </div>
}

// Returns the month's days, after any from the month before that fill its first week.
fn days_shown(first: Date) -> List<Date> {
  days_before = (first.weekday() - locale.first_weekday()).floor_mod(7)
  (first.plus_days(-days_before) else first).through(first.year_month().last_day())
}

view Day(day: Date, today: Date, visits: [Visit], on.pick) {
  live names = visits.filter(visit => visit.day == day).map(visit => copy visit.name)
  live coming = if @names.is_empty() { "" } else { ": {locale.list(@names)}" }

  <button
    class="plain day"
    class.has-visit={not @names.is_empty()}
    aria-label="{words.long_day(day)}{@coming}"
    aria-current={if day == today { "date" }}
    disabled={visiting.objection(day, today) is not none}
    on.click={on.pick()}
  >
    <span class="date">"{day.day}"</span>
    for i, name in @names key i { <span class="name">{name}</span> }
  </button>
}
