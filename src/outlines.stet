// Adding, changing, moving and removing a garment's steps.
import calls { Edit, Seen }
import server/backend { Staff }
import ../share/steps { Step }
import ./access
import ./progress { Place }
import ./roles { Role }
import ./state { State }
import ./step_changes {
  Outline, keeps_turns, moved, passes_by_date, position, rewritten, with_changed, with_moved,
  with_removed,
}
import ./terms { changes_just_steps, keeps_time_spent_on, replaced, saved_garment, saved_steps }

export mutation add(sewer: Staff, edit db: State, garment_id: Text, outline: Outline) {
  spec was = saved_steps(old db, garment_id)
  claim if succeeds {
    saved_garment(old db, garment_id) is some(garment)
      and changes_just_steps(
        old db,
        db,
        garment_id,
        was + [outline.to_step(garment.steps_added + 1)],
      )
  }

  claim if sewer.role >= Role.sewer.rank() {
    succeeds == (saved_garment(old db, garment_id) is not none and was.size < 60)
  }

  access.change_garment(edit db, sewer, garment_id, garment => {
    garment.add_step(garment.steps.size, outline)
  })
}

export mutation change(
  sewer: Staff,
  edit db: State,
  place: Place,
  typed: Edit<Outline>,
) -> Outline {
  spec was = saved_steps(old db, place.garment_id)
  claim if succeeds {
    was.find_where(step => step.id == place.step_id) is some(at)
      and result == typed.over(Outline.of_step(was[at]))
      and changes_just_steps(
        old db,
        db,
        place.garment_id,
        replaced(was, at, rewritten(was[at], result)),
      )
  }

  saved = access.change_garment(edit db, sewer, place.garment_id, garment => {
    at = position(garment.steps, place.step_id)
    garment.steps = with_changed(garment.steps, at, typed.over(Outline.of_step(garment.steps[at])))
  })

  Outline.of_step(saved.steps[position(saved.steps, place.step_id)])
}

// `before` is the id of the step that it will come just before, or none for the end.
export mutation move(sewer: Staff, edit db: State, place: Place, before: Int?) {
  spec was = saved_steps(old db, place.garment_id)
  spec wanted = after_moving(was, place.step_id, before)
  claim if succeeds {
    wanted is some(steps) and changes_just_steps(old db, db, place.garment_id, steps)
  }

  claim if sewer.role >= Role.sewer.rank() {
    succeeds
      == (wanted is some(steps)
        and keeps_turns(steps)
        and was.find_where(step => step.id == place.step_id) is some(at)
        and passes_by_date(was, at, before))
  }

  access.change_garment(edit db, sewer, place.garment_id, garment => {
    garment.steps = with_moved(garment.steps, position(garment.steps, place.step_id), before)
  })
}

export mutation remove(sewer: Staff, edit db: State, garment_id: Text, seen: Seen<Step>) {
  spec was = saved_steps(old db, garment_id)
  claim if succeeds {
    changes_just_steps(
      State { ..old db, removed_sewing: db.removed_sewing },
      db,
      garment_id,
      after_removing(was, seen.value.id),
    )
  }

  claim if succeeds {
    is_there = was.any(step => step.id == seen.value.id)
    keeps_time_spent_on(old db, db, garment_id, if is_there { [seen.value] } else { [] })
  }

  var removed = List<Step>()
  access.change_garment(edit db, sewer, garment_id, garment => {
    at = garment.steps.find_where(step => step.id == seen.value.id) else return
    seen.check_unchanged(garment.steps[at])
    removed.push(garment.steps[at])
    garment.steps = with_removed(garment.steps, at)
  })

  db.keep_time_spent(garment_id, removed)
}

// ## What the claims mean

spec fn after_moving(steps: [Step], id: Int, before: Int?) -> [Step]? {
  moved(steps, try steps.find_where(step => step.id == id), before)
}

spec fn after_removing(steps: [Step], id: Int) -> [Step] {
  at = steps.find_where(step => step.id == id) else return steps
  steps[..at] + steps[at + 1..]
}
