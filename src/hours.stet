// The time that the sewer has on each day: her usual week, and the dates that have their own time.
import calls { Edit, Seen }
import time { Date }
import server/backend { Now, ServerZone, Staff }
import ../share/steps { Step }
import ../share/time_spent { Spent, minutes_spent_on }
import ../share/visiting
import ./access
import ./garments { Garment, minutes_spent }
import ./state { DayMinutes, State, Weekday }
import ./today

pub type Hours = Int where 0 <= it <= 24, "Enter a whole number of hours, up to 24."
pub type Minutes = Int where 0 <= it <= 1_440, "Enter a whole number of minutes, up to 1,440."

// A weekday's time as it's typed, where a blank is 0.
pub data UsualTime { key weekday: Int, hours: Hours?, minutes: Minutes? }

pub data OwnTime { key day: Date, minutes: Int }

// `week` starts on Monday, and `own_times` leaves out the days that have passed.
pub data Settings { week: List<UsualTime>, own_times: List<OwnTime> }

// `minutes` is the time that she gave the day, and `left` is what today's sewing leaves of it.
pub data Day { key date: Date, minutes: DayMinutes, left: DayMinutes }

const weekdays: List<Weekday> = [1, 2, 3, 4, 5, 6, 7]

// Returns each day from today to a year ahead.
pub fn days(
  db: State,
  sewer: Staff,
  now: Moment,
  zone: ServerZone,
  work_list: [Garment],
) -> List<Day> {
  claim are_her_days(result, db, today.date(now, zone), zone, work_list)

  current_day = today.date(now, zone)
  sewn = sewn_on(current_day, zone, work_list, access.removed_sewing(db, sewer))
  visiting.year_from(current_day).map(date => {
    minutes = access.own_time(db, sewer, date) else access.usual_time(db, sewer, date.weekday())
    Day { date, minutes, left: if date == current_day { max(0, minutes - sewn) } else { minutes } }
  })
}

fn sewn_on(day: Date, zone: ServerZone, work_list: [Garment], removed: [Spent]) -> Size {
  claim result == time_used(day, zone, work_list, removed)

  prove every step: Step {
    minutes_spent_on(step, it => it.day == day) == time_used_by(step, day)
  }

  // The missing days are filled in first, since the proof fails if the closure reads the zone.
  dated = removed.map(it => Spent { ..it, day: it.day else today.date(it.at, zone) })
  minutes_spent(work_list, dated, it => it.day == day)
}

// Adds up the time that's left on the days before the visit.
pub fn time_before(visit: Date?, year: [Day]) -> Int {
  claim if visit is some(it) {
    result == year.sum(day => if day.date < it { day.left } else { 0 })
  }

  date = visit else return 0
  year.filter(day => day.date < date).sum(day => day.left)
}

export query get(sewer: Staff, now: Now, zone: ServerZone, db: State) -> Settings {
  own_times = visiting.year_from(today.date(now, zone))
    .filter_map(day => OwnTime { day, minutes: try access.own_time(db, sewer, day) })
  Settings { week: usual_week(db, sewer), own_times }
}

fn usual_week(db: State, sewer: Staff) -> List<UsualTime> {
  weekdays.map(weekday => as_typed(weekday, access.usual_time(db, sewer, weekday)))
}

fn as_typed(weekday: Weekday, total: DayMinutes) -> UsualTime {
  UsualTime {
    weekday,
    hours: if total < 60 { none } else { total / 60 },
    minutes: if total % 60 == 0 { none } else { total % 60 },
  }
}

export mutation set_week(
  sewer: Staff,
  edit db: State,
  typed: Edit<List<UsualTime>>,
) -> List<UsualTime> {
  // Each weekday gets what she typed for it, and nothing else changes.
  claim if succeeds {
    identical(db, State { ..old db, usual_times: db.usual_times })
      and every usual in typed.over(usual_week(old db, sewer)) {
        Weekday.of(usual.weekday) is some(weekday)
          and db.usual_times.row(weekday) is some(saved)
          and saved == 60 * (usual.hours else 0) + (usual.minutes else 0)
      }
  }

  week = typed.over(usual_week(db, sewer))
  if week.map(usual => usual.weekday) != weekdays.map(weekday => Int(weekday)) {
    fail calls.invalid("Give each weekday once, from Monday to Sunday.")
  }

  for at, usual in week {
    total = within_a_day(usual.hours, usual.minutes, "typed[{at}].minutes")
    db.usual_times.put(weekdays[at], total)
  }

  usual_week(db, sewer)
}

export mutation set_own_time(
  _sewer: Staff,
  now: Now,
  zone: ServerZone,
  edit db: State,
  day: Date,
  hours: Hours?,
  minutes: Minutes?,
) {
  spec total = 60 * (hours else 0) + (minutes else 0)
  claim succeeds
    == (0 <= time.days_between(today.date(now, zone), day) <= 366
      and (hours is not none or minutes is not none)
      and total <= 24 * 60)
  claim if succeeds {
    changes_just_own_time(old db, db, day)
      and db.own_times.row(day) is some(saved)
      and saved == total
  }

  check_is_in_schedule(day, today.date(now, zone))
  if hours is none and minutes is none { fail calls.invalid("Enter some hours or minutes, or 0.") }
  db.own_times.put(day, within_a_day(hours, minutes, "minutes"))
}

// This is refused if the day has been given another time since she saw it.
export mutation clear_own_time(
  sewer: Staff,
  now: Now,
  zone: ServerZone,
  edit db: State,
  seen: Seen<OwnTime>,
) {
  claim if succeeds {
    changes_just_own_time(old db, db, seen.value.day) and db.own_times.row(seen.value.day) is none
  }

  day = seen.value.day
  check_is_in_schedule(day, today.date(now, zone))
  minutes = access.own_time(db, sewer, day) else return
  seen.check_unchanged(OwnTime { day, minutes })
  db.own_times.remove(day)
}

// `field` is where the form shows a refusal.
fn within_a_day(hours: Hours?, minutes: Minutes?, field: Str) -> DayMinutes {
  DayMinutes.of(60 * (hours else 0) + (minutes else 0))
    else fail calls.invalid("A day has only 24 hours.", field: field)
}

fn check_is_in_schedule(day: Date, current_day: Date) {
  if visiting.objection(day, current_day) is some(why) { fail calls.invalid(why, field: "day") }
}

// ## What the claims mean
// These don't call share/time_spent.stet, so a slip there can't change them too.

// The list has each day from today to 366 days on, with its own time or else its weekday's. Only
// today's has any sewing taken off it.
pub spec fn are_her_days(
  days: [Day],
  db: State,
  current_day: Date,
  zone: ServerZone,
  work_list: [Garment],
) -> Bool {
  sewn =
    time_used(current_day, zone, work_list, db.removed_sewing.entries().flat_map(entry => entry.1))
  days.size == 367 and every at, day in days {
    time.days_between(current_day, day.date) == at
      and day.minutes
        == (db.own_times.row(day.date) else db.usual_times.row(day.date.weekday()) else 0)
      and day.left
        == if at > 0 { day.minutes } else if sewn < day.minutes { day.minutes - sewn } else { 0 }
  }
}

spec fn time_used(day: Date, zone: ServerZone, work_list: [Garment], removed: [Spent]) -> Int {
  work_list.sum(garment => garment.steps.sum(step => time_used_by(step, day)))
    + removed.sum(it => if (it.day else zone.to_local(it.at).date) == day { it.minutes } else { 0 })
}

spec fn time_used_by(step: Step, day: Date) -> Int {
  by_logs = step.logs.sum(log => if log.day == day { log.minutes } else { 0 })
  done = step.done else return by_logs
  if step.is_fitting or done.day != day { return by_logs }
  by_logs + step.minutes - step.logs.sum(log => log.minutes)
}

spec fn changes_just_own_time(before: State, after: State, day: Date) -> Bool {
  identical(after, State { ..before, own_times: after.own_times })
    and after.own_times.differs_only_at(before.own_times, day)
}
