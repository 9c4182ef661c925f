// Ticking steps, and recording fittings.
import calls { Seen }
import time { Date }
import server/backend { Now, ServerZone, Staff }
import ../share/steps { Done, Note, StepMinutes }
import ./access
import ./state { State }
import ./step_changes { Outline, position, with_done, with_undone }
import ./today

// Names one step of one garment.
pub data Place { garment_id: Text, step_id: Int }

// What came of a fitting.
pub data Fitting {
  day: Date,
  note: Note = "",
  alteration_minutes: StepMinutes? = none,
  needs_another: Bool = false,
}

// This takes the new value and isn't a toggle, so two devices that tick the same step agree.
export mutation set_ticked(
  sewer: Staff,
  now: Now,
  zone: ServerZone,
  edit db: State,
  place: Place,
  is_ticked: Bool,
) {
  access.change_garment(edit db, sewer, place.garment_id, garment => {
    at = position(garment.steps, place.step_id)
    if garment.steps[at].is_fitting {
      fail calls.invalid("That's a fitting, so record it instead.")
    }

    if garment.steps[at].is_done() == is_ticked { return }
    garment.steps = if is_ticked {
      with_done(garment.steps, at, Done { at: now, day: today.date(now, zone) })
    } else {
      with_undone(garment.steps, at)
    }
  })
}

// Records a fitting, and puts any work that came of it straight after it.
export mutation record_fitting(
  sewer: Staff,
  now: Now,
  zone: ServerZone,
  edit db: State,
  place: Place,
  fitting: Fitting,
) {
  check_has_happened(fitting.day, today.date(now, zone))
  access.change_garment(edit db, sewer, place.garment_id, garment => {
    at = position(garment.steps, place.step_id)
    step = copy garment.steps[at]
    if not step.is_fitting { fail calls.invalid("That step isn't a fitting.") }
    if step.is_done() {
      fail calls.invalid("That fitting has already been recorded.")
    }

    done = Done { at: now, day: fitting.day, note: fitting.note }
    garment.steps = with_done(garment.steps, at, done)
    for offset, outline in follow_up(fitting, step.minutes) {
      garment.add_step(at + 1 + offset, outline)
    }
  })
}

fn check_has_happened(day: Date, current_day: Date) {
  days_ago = time.days_between(day, current_day)
  if days_ago < 0 {
    fail calls.invalid("That day hasn't come yet.", field: "day")
  }

  if days_ago > 365 { fail calls.invalid("That's over a year ago.", field: "day") }
}

fn follow_up(fitting: Fitting, fitting_minutes: StepMinutes) -> List<Outline> {
  var outlines = List<Outline>()
  if fitting.alteration_minutes is some(minutes) {
    outlines.push(Outline { title: "Make the alterations", minutes, is_fitting: false })
  }

  if fitting.needs_another {
    outlines.push(Outline { title: "Try it on again", minutes: fitting_minutes, is_fitting: true })
  }

  outlines
}

// This throws away the fitting's note, so it's refused unless that's the one that the sewer saw.
export mutation undo_fitting(sewer: Staff, edit db: State, place: Place, seen: Seen<Done>) {
  access.change_garment(edit db, sewer, place.garment_id, garment => {
    at = position(garment.steps, place.step_id)
    if not garment.steps[at].is_fitting { fail calls.invalid("That step isn't a fitting.") }
    done = garment.steps[at].done else return
    seen.check_unchanged(done)
    garment.steps = with_undone(garment.steps, at)
  })
}
