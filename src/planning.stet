// The sewer's plan for a visit, and the sewing time that she has before it.
import calls
import time { Date }
import server/backend { Now, ServerZone, Staff, User }
import ../share/steps { Step }
import ./access
import ./garments
import ./garments { Garment }
import ./planner
import ./planner { Plan }
import ./state { SewingTime, State }
import ./today
import ./visits
import ./visits { Visit }

pub type Hours = Int where 0 <= it <= 999, "Enter a whole number of hours, up to 999."
pub type Minutes = Int where 0 <= it <= 9_999, "Enter a whole number of minutes, up to 9,999."

// `sewn` is the minutes of the steps that she has ticked since she entered her time.
pub data Budget { entered: Int, sewn: Int, left: Size }

pub data Overview {
  today: Date,
  upcoming: List<Visit>,
  day: Date?,       // This is none if there's no visit to plan for.
  budget: Budget?,  // This is none until she has entered her time.
  plan: Plan,
}

// Plans for the day that she picked, or for the next visit if nobody is coming on that one.
export query overview(
  sewer: Staff,
  now: Now,
  zone: ServerZone,
  db: State,
  picked: Date?,
) -> Overview {
  (user, current_day) = (User.of_staff(sewer), today.date(now, zone))
  upcoming = visits.from_day(db, user, current_day)
  day = if upcoming.any(visit => visit.day == picked) { picked } else { upcoming.first()?.day }
  visitors = upcoming.filter(visit => visit.day == day).map(visit => copy visit.person_id)
  work_list = garments.visible_to(db, user)
  budget = access.sewing_time(db, sewer, day).map(entered => count_down(entered, work_list))
  plan = planner.plan(work_list, visitors, budget?.left else 0)
  Overview { today: current_day, upcoming, day, budget, plan }
}

// Without this, each tick would free its minutes for more work, and the plan would never end.
fn count_down(entered: SewingTime, work_list: [Garment]) -> Budget {
  claim result.left <= entered.minutes

  sewn = work_list.sum(garment => minutes_ticked_since(garment.steps, entered.at))
  Budget { entered: entered.minutes, sewn, left: max(0, entered.minutes - sewn) }
}

fn minutes_ticked_since(steps: [Step], since: Moment) -> Int {
  steps
    .filter(step => not step.is_fitting and step.done is some(done) and done.at >= since)
    .sum(step => step.minutes)
}

// Says how much sewing time she has from now until that day.
export mutation set_time(
  sewer: Staff,
  now: Now,
  zone: ServerZone,
  edit db: State,
  day: Date,
  hours: Hours?,
  minutes: Minutes?,
) {
  current_day = today.date(now, zone)
  if day < current_day { fail calls.invalid("That day has already passed.") }
  if not visits.from_day(db, User.of_staff(sewer), day).any(visit => visit.day == day) {
    fail calls.invalid("Nobody is coming on that day any more.")
  }

  if hours is none and minutes is none { fail calls.invalid("Enter some hours or minutes.") }
  db.sewing_times.put(day, SewingTime { minutes: (hours else 0) * 60 + (minutes else 0), at: now })
}
