// Ticking steps, and recording fittings.
import calls { Seen }
import time { Date }
import server/backend { Now, ServerZone, Staff }
import ../share/steps { Done, Note, Step, StepMinutes }
import ./access
import ./countdown
import ./dates { in_words }
import ./roles { Role }
import ./state { Garment, State }
import ./step_changes { Outline, keeps_turns, none_after, position, with_done, with_undone }
import ./terms { changes_just_steps, replaced, saved_steps }
import ./today

// Names one step of one garment.
pub data Place { garment_id: Text, step_id: Int }

// What came of a fitting.
pub data Fitting {
  day: Date,
  note: Note = "",
  alteration_minutes: StepMinutes? = none,
  needs_another: Bool = false,
}

// This takes the new value and isn't a toggle, so two devices that tick the same step agree.
// A page that unticks without asking sets `only_todays`, since it may not know that the day is
// over.
export mutation set_ticked(
  sewer: Staff,
  now: Now,
  zone: ServerZone,
  edit db: State,
  place: Place,
  is_ticked: Bool,
  only_todays: Bool = false,
) {
  spec tick = Done {
    at: countdown.moment_for_sewing(old db, sewer, now),
    day: today.date(now, zone),
  }

  spec done = if is_ticked { some(tick) } else { none }
  spec was = saved_steps(old db, place.garment_id)
  spec wanted = after_tick(was, place.step_id, done)
  spec is_kept = only_todays and not is_ticked and is_done_before(was, place.step_id, tick.day)
  claim if succeeds {
    wanted is some(steps) and changes_just_steps(old db, db, place.garment_id, steps)
  }

  claim if sewer.role >= Role.sewer.rank() {
    succeeds == (wanted is some(steps) and keeps_turns(steps) and not is_kept)
  }

  // Unless she was asked, every tick from an earlier day is still there.
  claim if succeeds and only_todays {
    every at, step in was {
      if step.done is some(it) and it.day < tick.day {
        saved_steps(db, place.garment_id)[at] == step
      }
    }
  }

  moment = countdown.moment_for_sewing(db, sewer, now)
  access.change_garment(edit db, sewer, place.garment_id, garment => {
    at = position(garment.steps, place.step_id)
    if garment.steps[at].is_fitting {
      fail calls.invalid("That's a fitting, so record it instead.")
    }

    if garment.steps[at].is_done() == is_ticked { return }
    if only_todays {
      check_not_done_before(garment.steps[at], today.date(now, zone))
    }

    garment.steps = if is_ticked {
      with_done(garment.steps, at, Done { at: moment, day: today.date(now, zone) })
    } else {
      with_undone(garment.steps, at)
    }
  })
}

fn check_not_done_before(step: Step, current_day: Date) {
  if step.done is some(done) and done.day < current_day {
    fail calls.invalid(
      "“{step.title}” was ticked on {in_words(done.day)}, and not today. Untick it again if you mean to."
    )
  }
}

// Records a fitting, and puts any work that came of it straight after it.
export mutation record_fitting(
  sewer: Staff,
  now: Now,
  zone: ServerZone,
  edit db: State,
  place: Place,
  fitting: Fitting,
) {
  claim if succeeds {
    steps = saved_steps(db, place.garment_id)
    changes_just_steps(old db, db, place.garment_id, steps)
      and is_recorded(saved_steps(old db, place.garment_id), steps, place.step_id, fitting, now)
  }

  check_has_happened(fitting.day, today.date(now, zone))
  spec was = saved_steps(db, place.garment_id)
  saved = access.change_garment(edit db, sewer, place.garment_id, garment => {
    prove garment.steps == was
    write_up(edit garment, place.step_id, fitting, now)
  })

  prove is_recorded(was, saved.steps, place.step_id, fitting, now)
  prove saved_steps(db, place.garment_id) == saved.steps
}

fn write_up(edit garment: Garment, step_id: Int, fitting: Fitting, now: Moment) {
  spec was = (old garment).steps
  claim garment.details == old garment.details and garment.notes == old garment.notes
  claim if succeeds { is_recorded(was, garment.steps, step_id, fitting, now) }
  claim succeeds
    == (was.find_where(step => step.id == step_id) is some(at)
      and was[at].is_fitting
      and was[at].done is none
      and (every earlier in was[..at] { earlier.done is not none })
      and none_after(was[..at], fitting.day)
      and (steps_to_add(fitting) == 0 or was.size + steps_to_add(fitting) <= 60))

  at = position(garment.steps, step_id)
  step = copy garment.steps[at]
  if not step.is_fitting { fail calls.invalid("That step isn't a fitting.") }
  if step.is_done() {
    fail calls.invalid("That fitting has already been recorded.")
  }

  done = Done { at: now, day: fitting.day, note: fitting.note }
  garment.steps = with_done(garment.steps, at, done)
  var next = at + 1
  if fitting.alteration_minutes is some(minutes) {
    garment.add_step(next, Outline { title: "Make the alterations", minutes, is_fitting: false })
    next += 1
  }

  if fitting.needs_another {
    again = Outline { title: "Try it on again", minutes: step.minutes, is_fitting: true }
    garment.add_step(next, again)
  }
}

fn check_has_happened(day: Date, current_day: Date) {
  days_ago = time.days_between(day, current_day)
  if days_ago < 0 {
    fail calls.invalid("That day hasn't come yet.", field: "day")
  }

  if days_ago > 365 { fail calls.invalid("That's over a year ago.", field: "day") }
}

// This throws away the fitting's note, so it's refused unless that's the one that the sewer saw.
export mutation undo_fitting(sewer: Staff, edit db: State, place: Place, seen: Seen<Done>) {
  spec wanted = after_undoing(saved_steps(old db, place.garment_id), place.step_id)
  claim if succeeds {
    wanted is some(steps) and changes_just_steps(old db, db, place.garment_id, steps)
  }

  access.change_garment(edit db, sewer, place.garment_id, garment => {
    at = position(garment.steps, place.step_id)
    if not garment.steps[at].is_fitting { fail calls.invalid("That step isn't a fitting.") }
    done = garment.steps[at].done else return
    seen.check_unchanged(done)
    garment.steps = with_undone(garment.steps, at)
  })
}

// ## What the claims mean

// A step that's already ticked keeps its first tick, so its minutes aren't counted again. This is
// none unless there's such a sewing step.
spec fn after_tick(steps: [Step], id: Int, tick: Done?) -> [Step]? {
  at = try steps.find_where(step => step.id == id)
  if steps[at].is_fitting { return none }
  if tick is not none and steps[at].done is not none { return steps }
  replaced(steps, at, Step { ..steps[at], done: tick })
}

spec fn is_done_before(steps: [Step], id: Int, day: Date) -> Bool {
  steps.find_where(step => step.id == id) is some(at)
    and steps[at].done is some(done)
    and done.day < day
}

// This is none unless there's such a fitting.
spec fn after_undoing(steps: [Step], id: Int) -> [Step]? {
  at = try steps.find_where(step => step.id == id)
  if not steps[at].is_fitting { return none }
  replaced(steps, at, Step { ..steps[at], done: none })
}

spec fn steps_to_add(fitting: Fitting) -> Int {
  (if fitting.alteration_minutes is none { 0 } else { 1 })
    + (if fitting.needs_another { 1 } else { 0 })
}

// The fitting has its record, what came of it is next, and the other steps are as they were.
spec fn is_recorded(was: [Step], steps: [Step], id: Int, fitting: Fitting, now: Moment) -> Bool {
  at = was.find_where(step => step.id == id) else return false
  added = steps_to_add(fitting)
  was[at].is_fitting
    and was[at].done is none
    and steps.size == was.size + added
    and steps[..at] == was[..at]
    and steps[at]
      == Step { ..was[at], done: Done { at: now, day: fitting.day, note: fitting.note } }
    and steps[at + 1 + added..] == was[at + 1..]
    and (if fitting.alteration_minutes is some(minutes) {
      is_to_do(steps[at + 1], minutes, is_fitting: false)
    } else {
      true
    })
    and (not fitting.needs_another
      or is_to_do(steps[at + added], was[at].minutes, is_fitting: true))
}

spec fn is_to_do(step: Step, minutes: Int, is_fitting: Bool) -> Bool {
  step.done is none and step.minutes == minutes and step.is_fitting == is_fitting
}
