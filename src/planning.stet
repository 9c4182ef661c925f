// The sewer's plan for a visit, and the sewing time that she has before it.
import calls
import time { Date }
import server/backend { Now, ServerZone, Staff, User }
import ./access
import ./countdown
import ./countdown { Budget, count_down, is_what_remains }
import ./garments
import ./hours
import ./planner
import ./planner { Plan }
import ./roles { Role }
import ./state { SewingTime, State }
import ./today
import ./visits
import ./visits { Visit }

pub type Hours = Int where 0 <= it <= 999, "Enter a whole number of hours, up to 999."
pub type Minutes = Int where 0 <= it <= 9_999, "Enter a whole number of minutes, up to 9,999."

pub data Overview {
  today: Date,
  upcoming: List<Visit>,
  day: Date?,       // This is none if there's no visit to plan for.
  budget: Budget?,  // This is none until she has entered her time.
  plan: Plan,
  hours_before: Int,  // The minutes that her hours leave from today through the day before `day`.
}

// Plans for the day that she picked, or for the next visit if nobody is coming on that one.
export query overview(
  sewer: Staff,
  now: Now,
  zone: ServerZone,
  db: State,
  picked: Date?,
) -> Overview {
  // The server only lets in a sewer, which the proof isn't told.
  spec is_answered = succeeds and sewer.role >= Role.sewer.rank()

  // The plan is for the day that she picked, if anyone comes then, or else for the next visit.
  claim if is_answered {
    is_day_to_plan(result.day, db, picked, today.date(now, zone))
  }

  // Her time is what she entered for that day, less all the sewing since, even if it's been
  // removed.
  claim if is_answered {
    match time_entered(db, result.day) {
      none => result.budget is none
      some(entered) => result.budget is some(budget)
        and is_what_remains(
          budget,
          entered,
          garments.visible_to(db, User.of_staff(sewer)),
          db.removed_sewing.entries().flat_map(entry => entry.1),
        )
    }
  }

  // The planner gets the whole work list, that day's visitors and the time that's left.
  claim if is_answered {
    result.plan == planner.plan(
      garments.visible_to(db, User.of_staff(sewer)),
      visitors_on(result.day, result.upcoming),
      result.budget?.left else 0,
    )
  }

  claim if is_answered {
    every id: Text {
      visitors_on(result.day, result.upcoming).has(id) == comes(db, id, result.day)
    }
  }

  // She's never given more work than she has time for, or a fitting with someone who isn't there.
  claim if is_answered {
    planner.total_work(result.plan.to_fit) + planner.total_work(result.plan.to_finish)
      <= (result.budget?.left else 0)
  }

  claim if is_answered {
    every garment in result.plan.to_fit { comes(db, garment.wearer_id, result.day) }
  }

  claim if is_answered {
    every garment in result.plan.stuck { not comes(db, garment.wearer_id, result.day) }
  }

  (user, current_day) = (User.of_staff(sewer), today.date(now, zone))
  upcoming = visits.from_day(db, user, current_day)
  day = if upcoming.any(visit => visit.day == picked) { picked } else { upcoming.first()?.day }
  visitors = visitors_on(day, upcoming)
  work_list = garments.visible_to(db, user)
  removed = access.removed_sewing(db, sewer)
  budget = access.sewing_time(db, sewer, day).map(it => count_down(it, work_list, removed))
  plan = planner.plan(work_list, visitors, budget?.left else 0)
  hours_before = hours.time_before(day, hours.days(db, sewer, now, zone, work_list))
  Overview { today: current_day, upcoming, day, budget, plan, hours_before }
}

fn visitors_on(day: Date?, upcoming: [Visit]) -> List<Text> {
  upcoming.filter(visit => visit.day == day).map(visit => copy visit.person_id)
}

// Says how much sewing time she has from now until that day.
export mutation set_time(
  sewer: Staff,
  now: Now,
  zone: ServerZone,
  edit db: State,
  day: Date,
  hours: Hours?,
  minutes: Minutes?,
) {
  claim if succeeds {
    db.sewing_times.differs_only_at(old db.sewing_times, day)
      and db.sewing_times.row(day) is some(saved)
      and saved.minutes == 60 * (hours else 0) + (minutes else 0)
      and saved.at == countdown.moment_for_entry(old db, sewer, now)
  }

  current_day = today.date(now, zone)
  if day < current_day { fail calls.invalid("That day has already passed.") }
  if not visits.from_day(db, User.of_staff(sewer), day).any(visit => visit.day == day) {
    fail calls.invalid("Nobody is coming on that day any more.")
  }

  if hours is none and minutes is none { fail calls.invalid("Enter some hours or minutes.") }
  at = countdown.moment_for_entry(db, sewer, now)
  db.sewing_times.put(day, SewingTime { minutes: (hours else 0) * 60 + (minutes else 0), at })
}

// ## What the claims mean

spec fn comes(db: State, person_id: Str, day: Date?) -> Bool {
  day is some(date) and db.visits.row((person_id, date)) is not none
}

spec fn time_entered(db: State, day: Date?) -> SewingTime? { db.sewing_times.row(try day) }

spec fn is_day_to_plan(day: Date?, db: State, picked: Date?, current_day: Date) -> Bool {
  planned = day
    else return every key: (Text, Date) { db.visits.row(key) is none or key.1 < current_day }
  can_be_picked = picked is some(date)
    and date >= current_day
    and any id: Text { comes(db, id, picked) }
  is_next = every key: (Text, Date) {
    db.visits.row(key) is none or not (current_day <= key.1 < planned)
  }

  planned >= current_day
    and (any id: Text { comes(db, id, day) })
    and if can_be_picked { day == picked } else { is_next }
}
