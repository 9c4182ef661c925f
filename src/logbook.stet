// Logging part of a step as sewn, and taking that back.
import calls { Seen }
import server/backend { Now, ServerZone, Staff }
import ../share/steps { Done, SewingLog, Step }
import ./access
import ./countdown
import ./progress { Place }
import ./roles { Role }
import ./state { State }
import ./step_changes { after_logging, after_taking_back, position, with_logged, without_last_log }
import ./terms { changes_just_steps, saved_steps }
import ./today

// Logging all that's left ticks the step.
export mutation add(
  sewer: Staff,
  now: Now,
  zone: ServerZone,
  edit db: State,
  place: Place,
  minutes: Int,
) {
  spec tick = Done {
    at: countdown.moment_for_sewing(old db, sewer, now),
    day: today.date(now, zone),
  }

  spec was = saved_steps(old db, place.garment_id)
  spec wanted = logged_by_id(was, place.step_id, minutes, tick)
  claim if succeeds {
    wanted is some(steps) and changes_just_steps(old db, db, place.garment_id, steps)
  }

  claim if sewer.role >= Role.sewer.rank() { succeeds == (wanted is not none) }

  when = Done { at: countdown.moment_for_sewing(db, sewer, now), day: today.date(now, zone) }
  access.change_garment(edit db, sewer, place.garment_id, garment => {
    garment.steps =
      with_logged(garment.steps, position(garment.steps, place.step_id), minutes, when)
  })
}

// This is refused unless the step's logs are those that she saw, so two devices that take back the
// same one don't take two.
export mutation take_back(sewer: Staff, edit db: State, place: Place, seen: Seen<List<SewingLog>>) {
  spec was = saved_steps(old db, place.garment_id)
  claim if succeeds {
    was.find_where(step => step.id == place.step_id) is some(at)
      and was[at].logs == seen.value
      and after_taking_back(was, at) is some(steps)
      and changes_just_steps(old db, db, place.garment_id, steps)
  }

  access.change_garment(edit db, sewer, place.garment_id, garment => {
    at = position(garment.steps, place.step_id)
    seen.check_unchanged(garment.steps[at].logs)
    garment.steps = without_last_log(garment.steps, at)
  })
}

// ## What the claims mean

spec fn logged_by_id(steps: [Step], id: Int, minutes: Int, tick: Done) -> [Step]? {
  after_logging(steps, try steps.find_where(step => step.id == id), minutes, tick)
}
