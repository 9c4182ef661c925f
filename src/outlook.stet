// Says how far the timetable gets each unfinished garment.
import time { Date }
import ./booking { Day }
import ./garments { Garment }
import ./timetable { Slot, to_do }

pub type Outcome =
  | finishes(day: Date, days_late: Size)
  | needs_visit(from: Date)  // `from` is the first day that it can be tried on.
  | out_of_hours

// `garment` is a position in the list. It's at risk if it's dated, and is late or doesn't finish.
pub data Outlook { key garment: Size, outcome: Outcome, is_at_risk: Bool }

// Those at risk come first, by the day that they're needed, and then the rest by their own day.
pub fn for_all(garments: [Garment], days: [Day], slots: [Slot]) -> List<Outlook> {
  var outlooks = List<Outlook>()
  for at, garment in garments {
    if garment.steps.all(step => step.is_done()) { continue }
    outcome = outcome_of(garment, days, slots.filter(slot => slot.garment == at))
    is_at_risk = garment.details.needed_by is not none and outcome is not :finishes(_, 0)
    outlooks.push(Outlook { garment: at, outcome, is_at_risk })
  }

  outlooks.sorted_by(it => rank(it, garments[it.garment].details.needed_by))
}

// `own` has the garment's slots, by day.
fn outcome_of(garment: Garment, days: [Day], own: [Slot]) -> Outcome {
  last_day = own.last().map(slot => days[slot.day].date)
  for at, step in garment.steps {
    if own.filter(slot => slot.step == at).sum(slot => slot.minutes) == to_do(step) { continue }
    if not step.is_fitting { return :out_of_hours }
    return :needs_visit(last_day.map(day_after) else days[0].date)
  }

  day = last_day else panic("an unfinished garment has a step, and each of its steps has a slot")
  :finishes(day, max(0, time.days_between(garment.details.needed_by else day, day)))
}

fn day_after(day: Date) -> Date {
  day.plus_days(1) else panic("no clock is set to the year 9999")
}

fn rank(outlook: Outlook, needed_by: Date?) -> (Int, Int) {
  if outlook.is_at_risk and needed_by is some(day) { return (0, day.day_number()) }
  match outlook.outcome {
    :finishes(day, _) | :needs_visit(day) => (1, day.day_number())
    :out_of_hours => (2, 0)
  }
}
