// The ways that a garment's steps can change. Each takes steps that are in order, and either
// returns steps that are in order too or says what's in the way. Each claims just what it changes
// and just when it refuses. None of them panics, so the guard on `Steps` never has to step in.
import calls
import time { Date }
import ../share/steps {
  Done, SewingLog, Step, StepMinutes, Steps, Title, dependent, holdup, is_in_order,
}
import ./dates { in_words }

const max_steps = 60

// What the sewer types for a step.
pub data Outline { title: Title, minutes: StepMinutes, is_fitting: Bool }

pub fn Outline.of_step(step: Step) -> Outline {
  claim suits_logs(step, result) and rewritten(step, result) == step

  Outline { title: step.title, minutes: step.minutes, is_fitting: step.is_fitting }
}

pub fn Outline.to_step(self, id: Int) -> Step {
  claim result.id == id and result.done is none and result.logs.is_empty()
  claim result == rewritten(result, self)

  Step { id, title: @title, minutes: @minutes, is_fitting: @is_fitting }
}

pub fn position(steps: [Step], id: Int) -> Size {
  claim succeeds == (any step in steps { step.id == id })
  claim if succeeds { result < steps.size and steps[result].id == id }

  steps.find_where(step => step.id == id) else fail calls.invalid("That step has been removed.")
}

// Ticks a step, or records a fitting.
pub fn with_done(steps: Steps, at: Size, done: Done) -> Steps {
  require at < steps.size
  claim never panics
  claim if succeeds {
    result == steps[..at] + [Step { ..steps[at], done }] + steps[at + 1..]
  }

  // Only an unrecorded fitting holds up sewing, but a fitting needs everything before it.
  spec is_its_turn = every earlier in steps[..at] {
    earlier.done is not none or (not earlier.is_fitting and not steps[at].is_fitting)
  }

  claim succeeds
    == (is_its_turn and (not steps[at].is_fitting or none_after(steps[..at], done.day)))

  if holdup(steps, at) is some(earlier) {
    verb = if earlier.is_fitting { "recorded" } else { "ticked" }
    fail calls.invalid("“{steps[at].title}” has to wait until “{earlier.title}” is {verb}.")
  }

  if steps[at].is_fitting and latest_fitting(steps[..at]) is some((title, day)) and day > done.day {
    fail calls.invalid("“{title}” was on {in_words(day)}, so this can't be earlier.", field: "day")
  }

  var changed: List<Step> = copy steps
  changed[at].done = done
  changed
}

// Takes back a tick, or the record of a fitting.
pub fn with_undone(steps: Steps, at: Size) -> Steps {
  require at < steps.size
  claim never panics
  claim if succeeds {
    result == steps[..at] + [Step { ..steps[at], done: none }] + steps[at + 1..]
  }

  // Only a recorded fitting keeps an earlier tick in place, but anything done keeps a fitting.
  claim succeeds == (every later in steps[at + 1..] {
    later.done is none or (not later.is_fitting and not steps[at].is_fitting)
  })

  if dependent(steps, at) is some(later) {
    fail calls.invalid("Undo “{later.title}” first, since that came after “{steps[at].title}”.")
  }

  var changed: List<Step> = copy steps
  changed[at].done = none
  changed
}

// `when` is the tick that the step gets if this is all that's left. Otherwise it dates the log.
pub fn with_logged(steps: Steps, at: Size, minutes: Int, when: Done) -> Steps {
  require at < steps.size
  claim never panics
  claim succeeds == (after_logging(steps, at, minutes, when) is not none)
  claim if succeeds { result == after_logging(steps, at, minutes, when) }

  if steps[at].is_fitting {
    fail calls.invalid("That's a fitting, so record it instead.")
  }

  if steps[at].is_done() { fail calls.invalid("That step is already ticked.") }
  left = steps[at].unlogged()
  if not (1 <= minutes <= left) {
    fail calls.invalid(
      "Enter from 1 to {left}, which is what's left of this step.",
      field: "minutes",
    )
  }

  if minutes == left { return with_done(steps, at, when) }
  log = SewingLog { at: when.at, day: when.day, minutes }
  var changed: List<Step> = copy steps
  changed[at] = Step { ..steps[at], logs: steps[at].logs + [log] }
  changed
}

pub fn without_last_log(steps: Steps, at: Size) -> Steps {
  require at < steps.size
  claim never panics
  claim succeeds == (after_taking_back(steps, at) is not none)
  claim if succeeds { result == after_taking_back(steps, at) }

  logs = steps[at].logs
  if steps[at].is_done() { fail calls.invalid("Untick this step first.") }
  if logs.is_empty() { fail calls.invalid("Nothing is logged on that step.") }
  var changed: List<Step> = copy steps
  changed[at] = Step { ..steps[at], logs: logs[..logs.size - 1] }
  changed
}

pub fn with_added(steps: Steps, at: Size, step: Step) -> Steps {
  require at <= steps.size
  claim never panics
  spec wanted = steps[..at] + [step] + steps[at..]
  claim if succeeds { result == wanted }
  claim succeeds == (steps.size < 60 and keeps_turns(wanted))

  // There's always room at the end for more work, until the garment is full.
  claim if at == steps.size < 60 and step.done is none { succeeds }

  if steps.size >= max_steps {
    fail calls.invalid("A garment can have up to {max_steps} steps.")
  }

  var changed: List<Step> = copy steps
  changed.insert(at, step)
  checked(changed)
}

pub fn with_changed(steps: Steps, at: Size, outline: Outline) -> Steps {
  require at < steps.size
  claim never panics
  spec wanted = steps[..at] + [rewritten(steps[at], outline)] + steps[at + 1..]
  spec keeps_kind = outline.is_fitting == steps[at].is_fitting
  claim if succeeds { result == wanted }
  claim succeeds
    == (suits_logs(steps[at], outline)
      and (keeps_kind or (steps[at].done is none and keeps_turns(wanted))))

  // Otherwise a tick could pass for a fitting that never happened.
  if steps[at].is_done() and outline.is_fitting != steps[at].is_fitting {
    fail calls.invalid("Undo this step before you change whether it's a fitting.")
  }

  check_suits_logs(steps[at], outline)
  var changed: List<Step> = copy steps
  changed[at] = Step { ..outline.to_step(steps[at].id), done: steps[at].done, logs: steps[at].logs }
  checked(changed)
}

fn check_suits_logs(step: Step, outline: Outline) {
  claim succeeds == suits_logs(step, outline)

  if step.logs.is_empty() { return }
  so_far = "You've logged {step.logged().with_noun("minute", "minutes")} on this step"
  if outline.is_fitting { fail calls.invalid("{so_far}, so it can't be a fitting.") }
  if outline.minutes <= step.logged() {
    fail calls.invalid("{so_far}, so it needs more than that.")
  }
}

pub fn with_removed(steps: Steps, at: Size) -> Steps {
  require at < steps.size
  claim never panics
  claim result == steps[..at] + steps[at + 1..]

  var changed: List<Step> = copy steps
  _ = changed.remove(at)
  changed
}

// Moves a step to just before the one with the id `before`, or else to the end.
pub fn with_moved(steps: Steps, at: Size, before: Int?) -> Steps {
  require at < steps.size
  claim never panics
  claim if succeeds { result == moved(steps, at, before) }
  claim succeeds
    == (moved(steps, at, before) is some(wanted)
      and keeps_turns(wanted)
      and passes_by_date(steps, at, before))

  // No step is lost or repeated, and no tick or record is either.
  claim if succeeds { is_permutation(result, steps) }

  if before == steps[at].id { return steps }
  var changed: List<Step> = copy steps
  step = changed.remove(at)
  to = if before is some(id) { position(changed, id) } else { changed.size }

  // Only the steps that it passes count, since others may have been saved out of date order.
  if to < at {
    check_moving_up(step, changed[to..at])
  } else {
    check_moving_down(step, changed[at..to])
  }

  changed.insert(to, step)
  checked(changed)
}

fn check_moving_up(step: Step, passed: [Step]) {
  claim succeeds
    == (if step.is_fitting and step.done is some(done) { none_before(passed, done.day) })

  for other in passed { check_days(upper: step, lower: other) }
}

fn check_moving_down(step: Step, passed: [Step]) {
  claim succeeds
    == (if step.is_fitting and step.done is some(done) { none_after(passed, done.day) })

  for other in passed { check_days(upper: other, lower: step) }
}

fn check_days(upper: Step, lower: Step) {
  if fitted_day(upper) is some(first) and fitted_day(lower) is some(second) and first > second {
    fail calls.invalid(
      "“{lower.title}” was on {in_words(second)}, so “{upper.title}” can't come before it."
    )
  }
}

// This is none for a tick, whose day limits nothing, since she often ticks late.
fn fitted_day(step: Step) -> Date? {
  if step.is_fitting { step.done?.day } else { none }
}

fn latest_fitting(steps: [Step]) -> (Title, Date)? {
  steps.filter_map(step => (copy step.title, try fitted_day(step))).max_by(fitting => fitting.1)
}

fn checked(take steps: List<Step>) -> Steps {
  claim succeeds == keeps_turns(old steps)
  claim if succeeds { result == old steps }

  for at, step in steps {
    if step.is_done() and holdup(steps, at) is some(earlier) {
      fail calls.invalid(
        "“{step.title}” is already done, so “{earlier.title}” can't come before it."
      )
    }
  }

  steps
}

// ## What the claims mean
// These don't call the code above, so a slip there can't change them too.

// Whatever is done has no unrecorded fitting before it, and nothing undone if it's a fitting.
pub spec fn keeps_turns(steps: [Step]) -> Bool {
  every later in 0..steps.size {
    every earlier in 0..later {
      if steps[later].done is not none and steps[earlier].done is none {
        not steps[earlier].is_fitting and not steps[later].is_fitting
      }
    }
  }
}

// No fitting among these was recorded for a later day.
pub spec fn none_after(steps: [Step], day: Date) -> Bool {
  every step in steps {
    if step.is_fitting and step.done is some(done) { done.day <= day }
  }
}

spec fn none_before(steps: [Step], day: Date) -> Bool {
  every step in steps {
    if step.is_fitting and step.done is some(done) { done.day >= day }
  }
}

// A recorded fitting doesn't move up past one with an earlier day, or down past one with a later.
pub spec fn passes_by_date(steps: [Step], at: Size, before: Int?) -> Bool {
  done = steps[at].done else return true
  if not steps[at].is_fitting or before == steps[at].id { return true }
  others = steps[..at] + steps[at + 1..]
  to = others.find_where(other => other.id == before) else others.size
  if to < at { none_before(others[to..at], done.day) } else { none_after(others[at..to], done.day) }
}

// An unticked sewing step gets one more log, or else its tick if that's all that was left and no
// fitting holds it. This is none for any other step or amount.
pub spec fn after_logging(steps: [Step], at: Size, minutes: Int, tick: Done) -> [Step]? {
  step = steps[at]
  left = step.minutes - step.logs.sum(log => log.minutes)
  if step.is_fitting or step.done is not none or minutes < 1 or minutes > left { return none }
  if minutes < left {
    logs = step.logs + [SewingLog { at: tick.at, day: tick.day, minutes }]
    return steps[..at] + [Step { ..step, logs }] + steps[at + 1..]
  }

  if steps[..at].any(earlier => earlier.is_fitting and earlier.done is none) { return none }
  steps[..at] + [Step { ..step, done: tick }] + steps[at + 1..]
}

// This is none unless the step is unticked and has a log.
pub spec fn after_taking_back(steps: [Step], at: Size) -> [Step]? {
  step = steps[at]
  if step.done is not none or step.logs.is_empty() { return none }
  steps[..at] + [Step { ..step, logs: step.logs[..step.logs.size - 1] }] + steps[at + 1..]
}

// A step that has logs stays sewing, and stays longer than they are.
pub spec fn suits_logs(step: Step, outline: Outline) -> Bool {
  step.logs.is_empty()
    or (not outline.is_fitting and outline.minutes > step.logs.sum(log => log.minutes))
}

// A step keeps its id, its logs, and its tick or record.
pub spec fn rewritten(step: Step, outline: Outline) -> Step {
  require suits_logs(step, outline)

  Step { ..step, title: outline.title, minutes: outline.minutes, is_fitting: outline.is_fitting }
}

// The other steps keep their order. This is none if no step has the id `before`.
pub spec fn moved(steps: [Step], at: Size, before: Int?) -> [Step]? {
  others = steps[..at] + steps[at + 1..]
  id = before else return others + [steps[at]]
  if id == steps[at].id { return steps }
  to = try others.find_where(other => other.id == id)
  others[..to] + [steps[at]] + others[to..]
}
