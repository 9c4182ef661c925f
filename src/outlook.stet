// Says how far the timetable gets each unfinished garment.
import time { Date }
import ./booking { Booked }
import ./garments { Garment }
import ./timetable { Slot, scheduled, to_do }

pub type Outcome =
  | finishes(day: Date, days_late: Size)
  | needs_visit(from: Date)  // `from` is the first day that it can be tried on, as it's scheduled.
  | out_of_hours

// `garment` is a position in the list. It's at risk if it's dated, and is late or doesn't finish.
// `if_sewn_sooner` is a day that it could be tried on from, where that's better than its outcome's.
pub data Outlook { key garment: Size, outcome: Outcome, is_at_risk: Bool, if_sewn_sooner: Date? }

// Those at risk come first, by the day that they're needed, and then the rest by their own day.
pub fn for_all(
  garments: [Garment],
  dates: [Date],
  booked: [Booked],
  slots: [Slot],
) -> List<Outlook> {
  claim are_not_too_hopeful(result, garments, dates, slots)

  var outlooks = List<Outlook>()
  for at, garment in garments {
    invariant every outlook in outlooks { is_not_too_hopeful(outlook, garments, dates, slots) }
    invariant every it in 0..at {
      garments[it].steps.all(step => step.done is not none)
        or any outlook in outlooks { outlook.garment == it }
    }

    if garment.steps.all(step => step.is_done()) { continue }
    outcome = outcome_of(garment, at, dates, slots)
    is_at_risk = garment.details.needed_by is not none and outcome is not :finishes(_, 0)
    if_sewn_sooner = sooner_than(outcome, booked[at].possible_visit.map(day => dates[day]))
    outlooks.push(Outlook { garment: at, outcome, is_at_risk, if_sewn_sooner })
  }

  outlooks.sorted_by(it => rank(it, garments[it.garment].details.needed_by))
}

fn outcome_of(garment: Garment, position: Size, dates: [Date], slots: [Slot]) -> Outcome {
  claim if result is :finishes(day, days_late) {
    is_finished_by(day, garment, position, dates, slots)
      and (days_late > 0) == (garment.details.needed_by is some(needed_by) and day > needed_by)
  }

  own = slots.filter(slot => slot.garment == position)
  last_day = own.map(slot => dates[slot.day]).max()
  for at, step in garment.steps {
    invariant every above in 0..at {
      scheduled(slots, position, above) == to_do(garment.steps[above])
    }

    if own.filter(slot => slot.step == at).sum(slot => slot.minutes) == to_do(step) { continue }
    if not step.is_fitting { return :out_of_hours }
    return :needs_visit(last_day.map(day_after) else dates[0])
  }

  day = last_day else panic("an unfinished garment has a step, and each of its steps has a slot")
  :finishes(day, max(0, time.days_between(garment.details.needed_by else day, day)))
}

fn sooner_than(outcome: Outcome, possible: Date?) -> Date? {
  day = try possible
  if outcome is :needs_visit(from) and from <= day { none } else { day }
}

fn day_after(day: Date) -> Date {
  day.plus_days(1) else panic("no clock is set to the year 9999")
}

// These are in the order that they're listed.
type Group = at_risk | shows_a_day | shows_no_day

// The least comes first. A variant can't be compared, so `group` is a Group's position.
data Rank { group: Int, day: Int = 0 }

Rank is Ordered

fn rank(outlook: Outlook, needed_by: Date?) -> Rank {
  if outlook.is_at_risk and needed_by is some(day) {
    return Rank { group: Int(Group.at_risk), day: day.day_number() }
  }

  match outlook.outcome {
    :finishes(day, _) | :needs_visit(day) => Rank {
      group: Int(Group.shows_a_day),
      day: day.day_number(),
    }
    :out_of_hours => Rank { group: Int(Group.shows_no_day) }
  }
}

// ## What the claims mean

// Every unfinished garment has an outlook.
pub spec fn are_not_too_hopeful(
  outlooks: [Outlook],
  garments: [Garment],
  dates: [Date],
  slots: [Slot],
) -> Bool {
  (every outlook in outlooks { is_not_too_hopeful(outlook, garments, dates, slots) })
    and every at in 0..garments.size {
      garments[at].steps.all(step => step.done is not none)
        or any outlook in outlooks { outlook.garment == at }
    }
}

// She's only told a day that it's finished by, and is warned unless that's in time.
spec fn is_not_too_hopeful(
  outlook: Outlook,
  garments: [Garment],
  dates: [Date],
  slots: [Slot],
) -> Bool {
  garment = garments.get(outlook.garment) else return false
  :finishes(day, _) =
    outlook.outcome else return outlook.is_at_risk == (garment.details.needed_by is not none)
  is_finished_by(day, garment, outlook.garment, dates, slots)
    and outlook.is_at_risk == (garment.details.needed_by is some(needed_by) and day > needed_by)
}

spec fn is_finished_by(
  day: Date,
  garment: Garment,
  position: Int,
  dates: [Date],
  slots: [Slot],
) -> Bool {
  (every at, step in garment.steps { scheduled(slots, position, at) == to_do(step) })
    and every slot in slots { slot.garment != position or dates[slot.day] <= day }
}
