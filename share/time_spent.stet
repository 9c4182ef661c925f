// The time that the sewer has spent. Only `by_log` and `by_tick` work that out, so one rule gives
// the Plan's countdown, today's time, "Sewn so far" and what's kept of a removed step.
import time { Date }
import ./steps { SewingLog, Step, StepMinutes, sewing_left, total_unlogged }

// The minutes of one log or one tick. A removed step's are saved, and not as a `Private`, so this
// has no title. `day` is none in those that were saved before there was a Schedule.
pub data Spent { step_id: Int, at: Moment, minutes: StepMinutes, day: Date? = none }

fn by_log(step: Step, log: SewingLog) -> Spent {
  Spent { step_id: step.id, at: log.at, minutes: log.minutes, day: log.day }
}

// A tick counts for what the logs leave. A fitting's minutes are spent during the visit.
fn by_tick(step: Step) -> Spent? {
  if step.is_fitting { return none }
  done = try step.done
  Spent { step_id: step.id, at: done.at, minutes: step.unlogged(), day: done.day }
}

// Returns the step's logs, oldest first, and then its tick.
pub fn spent_on_step(step: Step) -> List<Spent> {
  // No minute counts twice: what's spent and what's left come to exactly the step's minutes.
  claim if not step.is_fitting {
    result.sum(it => it.minutes) + total_unlogged(sewing_left([step])) == step.minutes
  }

  claim every it in result { it.step_id == step.id }

  var spent = step.logs.map(log => by_log(step, log))
  if by_tick(step) is some(tick) { spent.push(tick) }
  spent
}

pub fn spent_on_steps(steps: [Step]) -> List<Spent> {
  claim result.size
    == steps.count(step => not step.is_fitting and step.done is not none)
      + steps.sum(step => step.logs.size)
  claim every step in steps {
    if not step.is_fitting and step.done is some(done) {
      result.has(Spent { step_id: step.id, at: done.at, minutes: step.unlogged(), day: done.day })
    }
  }

  claim every step in steps {
    every log in step.logs {
      result.has(Spent { step_id: step.id, at: log.at, minutes: log.minutes, day: log.day })
    }
  }

  claim every it in result {
    any step in steps { step.id == it.step_id }
  }

  steps.flat_map(spent_on_step)
}

// ## Adding it up
// `counts` picks the logs and ticks to add, such as those that were made today.

pub fn Spent.minutes_if(self, counts: fn(Spent) -> Bool) -> Size {
  if counts(self) { @minutes } else { 0 }
}

// This doesn't build the step's list, since doing that for every step slows the Plan.
pub fn minutes_spent_on(step: Step, counts: fn(Spent) -> Bool) -> Size {
  claim result == spent_on_step(step).sum(it => it.minutes_if(counts))

  // No minute is both spent and still to sew, or is spent twice.
  claim result + (if step.done is none { step.unlogged() } else { 0 }) <= step.minutes

  logged = step.logs.sum(log => by_log(step, log).minutes_if(counts))
  logged + (by_tick(step)?.minutes_if(counts) else 0)
}

pub fn minutes_sewn(steps: [Step]) -> Int { steps.sum(step => minutes_spent_on(step, _ => true)) }
