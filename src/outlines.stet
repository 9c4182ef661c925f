// Adding, changing, moving and removing a garment's steps.
import calls { Edit, Seen }
import server/backend { Staff }
import ../share/steps { Step }
import ./access
import ./progress { Place }
import ./state { State }
import ./step_changes { Outline, position, with_changed, with_moved, with_removed }

export mutation add(sewer: Staff, edit db: State, garment_id: Text, outline: Outline) {
  access.change_garment(edit db, sewer, garment_id, garment => {
    garment.add_step(garment.steps.size, outline)
  })
}

export mutation change(
  sewer: Staff,
  edit db: State,
  place: Place,
  typed: Edit<Outline>,
) -> Outline {
  saved = access.change_garment(edit db, sewer, place.garment_id, garment => {
    at = position(garment.steps, place.step_id)
    garment.steps = with_changed(garment.steps, at, typed.over(Outline.of_step(garment.steps[at])))
  })

  Outline.of_step(saved.steps[position(saved.steps, place.step_id)])
}

// `before` is the id of the step that it will come just before, or none for the end.
export mutation move(sewer: Staff, edit db: State, place: Place, before: Int?) {
  access.change_garment(edit db, sewer, place.garment_id, garment => {
    garment.steps = with_moved(garment.steps, position(garment.steps, place.step_id), before)
  })
}

export mutation remove(sewer: Staff, edit db: State, garment_id: Text, seen: Seen<Step>) {
  access.change_garment(edit db, sewer, garment_id, garment => {
    at = garment.steps.find_where(step => step.id == seen.value.id) else return
    seen.check_unchanged(garment.steps[at])
    garment.steps = with_removed(garment.steps, at)
  })
}
