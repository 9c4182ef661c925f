// The countdown on the Plan: the time that she entered, less the time that she has spent since.
import time { Date }
import server/backend { Staff, User }
import ../share/steps { Step }
import ../share/time_spent { Spent, minutes_spent_on, spent_on_steps }
import ./access
import ./garments { Garment, minutes_spent }
import ./roles { Role }
import ./state { SewingTime, State }
import ./terms { saved_steps }

// `sewn` is the minutes that she has ticked or logged since she entered her time.
pub data Budget { entered: Int, sewn: Int, left: Size }

// Without this, each tick would free its minutes for more work, and the plan would never end.
pub fn count_down(entered: SewingTime, work_list: [Garment], removed: [Spent]) -> Budget {
  claim result.left <= entered.minutes
  claim is_what_remains(result, entered, work_list, removed)

  // The proof has to go from one step to one garment before it can reach the whole list.
  prove every step: Step {
    minutes_spent_on(step, it => it.at >= entered.at) == time_used(step, entered.at)
  }

  prove every garment in work_list {
    garment.steps.sum(step => minutes_spent_on(step, it => it.at >= entered.at))
      == garment.steps.sum(step => time_used(step, entered.at))
  }

  sewn = minutes_spent(work_list, removed, it => it.at >= entered.at)
  Budget { entered: entered.minutes, sewn, left: max(0, entered.minutes - sewn) }
}

// ## Moments
// These tell whether some sewing came after the time was entered. A clock can be set back, so each
// is moved on as far as it takes to keep them in their true order.

pub fn moment_for_sewing(db: State, sewer: Staff, now: Moment) -> Moment {
  // A new tick or log comes off every time that has been entered.
  claim every day: Date {
    if db.sewing_times.row(day) is some(entered) { result >= entered.at }
  }

  latest = access.sewing_times(db, sewer).map(entered => entered.at).max() else return now
  max(now, latest)
}

pub fn moment_for_entry(db: State, sewer: Staff, now: Moment) -> Moment {
  spec is_answered = succeeds and sewer.role >= Role.sewer.rank()

  // No earlier tick or log comes off the time that she's entering.
  claim if is_answered {
    every id: Text {
      every it in spent_on_steps(saved_steps(db, id)) { it.at < result }
    }
  }

  claim if is_answered {
    every id: Text {
      every it in db.removed_sewing.row(id) else [] { it.at < result }
    }
  }

  work_list = access.garments(db, User.of_staff(sewer))
  spent = work_list.flat_map(opened => spent_on_steps(opened.garment.steps))
    + access.removed_sewing(db, sewer)
  prove every opened in work_list {
    every it in spent_on_steps(opened.garment.steps) { spent.has(it) }
  }

  latest = spent.map(it => it.at).max() else return now
  prove every it in spent { it.at <= latest }
  max(now, just_after(latest))
}

fn just_after(moment: Moment) -> Moment {
  Moment.checked_from_ms(moment.ms() + 1) else panic("no clock is set 18,000 years ahead")
}

// ## What the claims mean
// These don't call share/time_spent.stet, so a slip there can't change them too.

pub spec fn is_what_remains(
  budget: Budget,
  entered: SewingTime,
  work_list: [Garment],
  removed: [Spent],
) -> Bool {
  sewn = work_list.sum(garment => garment.steps.sum(step => time_used(step, entered.at)))
    + removed.sum(it => if it.at < entered.at { 0 } else { it.minutes })
  budget.entered == entered.minutes
    and budget.sewn == sewn
    and budget.left == if sewn < entered.minutes { entered.minutes - sewn } else { 0 }
}

// A fitting's minutes are spent during the visit, and an earlier tick's or log's were already gone.
spec fn time_used(step: Step, since: Moment) -> Int {
  by_logs = step.logs.sum(log => if log.at < since { 0 } else { log.minutes })
  done = step.done else return by_logs
  if step.is_fitting or done.at < since { return by_logs }
  by_logs + step.minutes - step.logs.sum(log => log.minutes)
}
