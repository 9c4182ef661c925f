// The moments by which the countdown tells whether a tick came after the time was entered. A clock
// can be set back, so each is moved on as far as it takes to keep them in their true order.
// A log counts as a tick here.
import time { Date }
import server/backend { Staff, User }
import ./access
import ./roles { Role }
import ./state { State, ticks_in }
import ./terms { saved_steps }

pub fn moment_for_tick(db: State, sewer: Staff, now: Moment) -> Moment {
  // A new tick comes off every time that has been entered.
  claim every day: Date {
    if db.sewing_times.row(day) is some(entered) { result >= entered.at }
  }

  latest = access.sewing_times(db, sewer).map(entered => entered.at).max() else return now
  max(now, latest)
}

pub fn moment_for_entry(db: State, sewer: Staff, now: Moment) -> Moment {
  spec is_answered = succeeds and sewer.role >= Role.sewer.rank()

  // No earlier tick comes off the time that she's entering.
  claim if is_answered {
    every id: Text {
      every tick in ticks_in(saved_steps(db, id)) { tick.at < result }
    }
  }

  claim if is_answered {
    every id: Text {
      every tick in db.removed_ticks.row(id) else [] { tick.at < result }
    }
  }

  work_list = access.garments(db, User.of_staff(sewer))
  ticks = work_list.flat_map(it => ticks_in(it.garment.steps)) + access.removed_ticks(db, sewer)
  prove every it in work_list {
    every tick in ticks_in(it.garment.steps) { ticks.has(tick) }
  }

  latest = ticks.map(tick => tick.at).max() else return now
  prove every tick in ticks { tick.at <= latest }
  max(now, just_after(latest))
}

fn just_after(moment: Moment) -> Moment {
  Moment.checked_from_ms(moment.ms() + 1) else panic("no clock is set 18,000 years ahead")
}
