// Listing, adding, describing and removing garments.
import calls { Edit, Seen }
import server/backend { Staff, Tx, User }
import server/private_rows { Private }
import ../share/details { Details }
import ../share/steps { Step }
import ./access
import ./state { State }
import ./step_changes { Outline }
import ./usual_steps

pub type Notes = state.Notes

// A garment as its wearer may see it, which leaves out the sewer's notes.
pub data Garment {
  key id: Text,
  wearer_id: Text,
  wearer: Text,
  details: Details,
  steps: List<Step>,
}

// Where a new garment's steps come from.
pub type Start = usual_steps | no_steps | same_as(Text)

fn shown(db: State, user: User, opened: access.Opened) -> Garment {
  Garment {
    id: opened.id,
    wearer_id: opened.wearer_id,
    wearer: access.person(db, user, opened.wearer_id).name,
    details: opened.garment.details,
    steps: opened.garment.steps,
  }
}

// Returns all that the user may see, in the order that they were added.
pub fn visible_to(db: State, user: User) -> List<Garment> {
  access.garments(db, user).map(opened => shown(db, user, opened))
}

export query list(user: User, db: State) -> List<Garment> { visible_to(db, user) }

export query one(user: User, db: State, id: Text) -> Garment {
  shown(db, user, access.garment(db, user, id))
}

export mutation add(
  sewer: Staff,
  edit db: State,
  edit tx: Tx,
  wearer_id: Text,
  details: Details,
  start: Start,
) -> Text {
  user = User.of_staff(sewer)
  _ = access.person(db, user, wearer_id)
  outlines: List<Outline> = match start {
    :usual_steps => usual_steps.for_kind(details.kind)
    :no_steps => []
    :same_as(id) => access.garment(db, user, id).garment.steps.map(Outline.of_step)
  }

  var garment = state.Garment { details }
  for outline in outlines { garment.add_step(garment.steps.size, outline) }
  id = tx.new_id()
  db.garments.insert(id, Private(wearer_id, garment))
  id
}

export mutation change(sewer: Staff, edit db: State, id: Text, details: Edit<Details>) -> Details {
  access.change_garment(edit db, sewer, id, garment => {
    garment.details = details.over(garment.details)
  }).details
}

// This is refused if the garment has changed since the sewer saw it.
export mutation remove(sewer: Staff, edit db: State, seen: Seen<Garment>) {
  id = seen.value.id
  if not db.garments.has(id) { return }
  user = User.of_staff(sewer)
  seen.check_unchanged(shown(db, user, access.garment(db, user, id)))
  db.garments.remove(id)
}

export query notes(sewer: Staff, db: State, id: Text) -> Notes {
  access.garment(db, User.of_staff(sewer), id).garment.notes
}

export mutation change_notes(sewer: Staff, edit db: State, id: Text, notes: Edit<Notes>) -> Notes {
  access.change_garment(edit db, sewer, id, garment => {
    garment.notes = notes.over(garment.notes)
  }).notes
}
