// The time that the sewer has on each day: her usual week, and the dates that have their own time.
import calls { Edit, Seen }
import time { Date }
import server/backend { Now, ServerZone, Staff }
import ../share/visiting
import ./access
import ./garments { Garment }
import ./state { DayMinutes, State, Tick, Weekday, ticks_in }
import ./today

pub type Hours = Int where 0 <= it <= 24, "Enter a whole number of hours, up to 24."
pub type Minutes = Int where 0 <= it <= 1_440, "Enter a whole number of minutes, up to 1,440."

// A weekday's time as it's typed, where a blank is 0.
pub data UsualTime { key weekday: Int, hours: Hours?, minutes: Minutes? }

pub data OwnTime { key day: Date, minutes: Int }

// `week` starts on Monday, and `own_times` leaves out the days that have passed.
pub data Settings { week: List<UsualTime>, own_times: List<OwnTime> }

// `minutes` is the time that she gave the day, and `left` is what today's ticks leave of it.
pub data Day { key date: Date, minutes: DayMinutes, left: DayMinutes }

const weekdays: List<Weekday> = [1, 2, 3, 4, 5, 6, 7]

// Returns each day from today to a year ahead.
pub fn days(
  db: State,
  sewer: Staff,
  now: Moment,
  zone: ServerZone,
  work_list: [Garment],
) -> List<Day> {
  current_day = today.date(now, zone)
  sewn = work_list.sum(garment => sewn_on(current_day, ticks_in(garment.steps), zone))
    + sewn_on(current_day, access.removed_ticks(db, sewer), zone)
  visiting.year_from(current_day).map(date => {
    minutes = access.own_time(db, sewer, date) else access.usual_time(db, sewer, date.weekday())
    Day { date, minutes, left: if date == current_day { max(0, minutes - sewn) } else { minutes } }
  })
}

fn sewn_on(day: Date, ticks: [Tick], zone: ServerZone) -> Int {
  ticks.filter(tick => (tick.day else today.date(tick.at, zone)) == day).sum(tick => tick.minutes)
}

export query get(sewer: Staff, now: Now, zone: ServerZone, db: State) -> Settings {
  own_times = visiting.year_from(today.date(now, zone))
    .filter_map(day => OwnTime { day, minutes: try access.own_time(db, sewer, day) })
  Settings { week: usual_week(db, sewer), own_times }
}

fn usual_week(db: State, sewer: Staff) -> List<UsualTime> {
  weekdays.map(weekday => as_typed(weekday, access.usual_time(db, sewer, weekday)))
}

fn as_typed(weekday: Weekday, total: DayMinutes) -> UsualTime {
  UsualTime {
    weekday,
    hours: if total < 60 { none } else { total / 60 },
    minutes: if total % 60 == 0 { none } else { total % 60 },
  }
}

export mutation set_week(
  sewer: Staff,
  edit db: State,
  typed: Edit<List<UsualTime>>,
) -> List<UsualTime> {
  week = typed.over(usual_week(db, sewer))
  if week.map(usual => usual.weekday) != weekdays.map(weekday => Int(weekday)) {
    fail calls.invalid("Give each weekday once, from Monday to Sunday.")
  }

  for at, usual in week {
    total = within_a_day(usual.hours, usual.minutes, "typed[{at}].minutes")
    db.usual_times.put(weekdays[at], total)
  }

  usual_week(db, sewer)
}

export mutation set_own_time(
  _sewer: Staff,
  now: Now,
  zone: ServerZone,
  edit db: State,
  day: Date,
  hours: Hours?,
  minutes: Minutes?,
) {
  check_is_in_schedule(day, today.date(now, zone))
  if hours is none and minutes is none { fail calls.invalid("Enter some hours or minutes, or 0.") }
  db.own_times.put(day, within_a_day(hours, minutes, "minutes"))
}

// This is refused if the day has been given another time since she saw it.
export mutation clear_own_time(
  sewer: Staff,
  now: Now,
  zone: ServerZone,
  edit db: State,
  seen: Seen<OwnTime>,
) {
  day = seen.value.day
  check_is_in_schedule(day, today.date(now, zone))
  minutes = access.own_time(db, sewer, day) else return
  seen.check_unchanged(OwnTime { day, minutes })
  db.own_times.remove(day)
}

fn within_a_day(hours: Hours?, minutes: Minutes?, field: Str) -> DayMinutes {
  DayMinutes.of(60 * (hours else 0) + (minutes else 0))
    else fail calls.invalid("A day has only 24 hours.", field: field)
}

fn check_is_in_schedule(day: Date, current_day: Date) {
  if visiting.objection(day, current_day) is some(why) { fail calls.invalid(why, field: "day") }
}
