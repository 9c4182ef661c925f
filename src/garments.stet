// Listing, adding, describing and removing garments.
import calls { Edit, Seen }
import server/backend { Staff, Tx, User }
import server/private_rows { Private }
import ../share/details { Details }
import ../share/steps { Step }
import ../share/time_spent { Spent, minutes_spent_on }
import ./access
import ./state { State }
import ./step_changes { Outline }
import ./terms {
  changes_just_garment, is_on_the_list, is_sewer, keeps_time_spent_on, may_see, saved_garment,
  saved_steps,
}
import ./usual_steps

pub type Notes = state.Notes

// A garment as its wearer may see it, which leaves out the sewer's notes.
pub data Garment {
  key id: Text,
  wearer_id: Text,
  wearer: Text,
  details: Details,
  steps: List<Step>,
}

// All that's lost when a garment is removed.
pub data WithNotes { garment: Garment, notes: Notes }

// Where a new garment's steps come from.
pub type Start = usual_steps | no_steps | same_as(Text)

fn shown(db: State, user: User, opened: access.Opened) -> Garment {
  Garment {
    id: opened.id,
    wearer_id: opened.wearer_id,
    wearer: access.person(db, user, opened.wearer_id).name,
    details: opened.garment.details,
    steps: opened.garment.steps,
  }
}

// Returns all that the user may see, in the order that they were added.
pub fn visible_to(db: State, user: User) -> List<Garment> {
  claim if succeeds { are_garments_for(result, db, user) }

  // privacy.stet needs these to show that there's only one reply that a wearer can get.
  claim if not is_sewer(user) { succeeds == is_on_the_list(db, user) }
  claim if not is_sewer(user) and fails refusal {
    refusal == calls.forbidden("You aren't on the list.")
  }

  access.garments(db, user).map(opened => shown(db, user, opened))
}

// Adds up her logs and ticks that `counts` picks, on the work list's steps and on removed ones.
pub fn minutes_spent(work_list: [Garment], removed: [Spent], counts: fn(Spent) -> Bool) -> Size {
  work_list.sum(garment => garment.steps.sum(step => minutes_spent_on(step, counts)))
    + removed.sum(it => it.minutes_if(counts))
}

export query list(user: User, db: State) -> List<Garment> {
  claim if succeeds { are_garments_for(result, db, user) }

  visible_to(db, user)
}

export query one(user: User, db: State, id: Text) -> Garment {
  claim succeeds
    == (db.garments.row(id) is some(stored)
      and may_see(db, user, stored.owner)
      and db.people.row(stored.owner) is not none)
  claim if succeeds { result.id == id and is_as_saved(result, db) }

  shown(db, user, access.garment(db, user, id))
}

export mutation add(
  sewer: Staff,
  edit db: State,
  edit tx: Tx,
  wearer_id: Text,
  details: Details,
  start: Start,
) -> Text {
  // It's saved for the wearer that she chose, and takes no notes, ticks or logs from another
  // garment.
  claim if succeeds {
    db.garments.differs_only_at(old db.garments, result)
      and (old db).garments.row(result) is none
      and db.garments.row(result)?.owner == wearer_id
      and saved_garment(db, result) is some(saved)
      and saved.details == details
      and saved.notes == ""
      and every step in saved.steps { step.done is none and step.logs.is_empty() }
  }

  user = User.of_staff(sewer)
  _ = access.person(db, user, wearer_id)
  outlines: List<Outline> = match start {
    :usual_steps => usual_steps.for_kind(details.kind)
    :no_steps => []
    :same_as(id) => access.garment(db, user, id).garment.steps.map(Outline.of_step)
  }

  var garment = state.Garment { details }
  for outline in outlines {
    invariant every step in garment.steps { step.done is none and step.logs.is_empty() }

    garment.add_step(garment.steps.size, outline)
  }

  id = tx.new_id()
  db.garments.insert(id, Private(wearer_id, garment))
  id
}

export mutation change(sewer: Staff, edit db: State, id: Text, details: Edit<Details>) -> Details {
  claim if succeeds {
    changes_just_garment(old db, db, id)
      and saved_garment(old db, id) is some(was)
      and saved_garment(db, id) == state.Garment { ..was, details: details.over(was.details) }
  }

  access.change_garment(edit db, sewer, id, garment => {
    garment.details = details.over(garment.details)
  }).details
}

// This is refused if the garment has changed since the sewer saw it.
export mutation remove(sewer: Staff, edit db: State, seen: Seen<WithNotes>) {
  spec seen_id = seen.value.garment.id
  claim if succeeds {
    identical(db, State { ..old db, garments: db.garments, removed_sewing: db.removed_sewing })
      and db.garments.differs_only_at(old db.garments, seen_id)
      and db.garments.row(seen_id) is none
      and keeps_time_spent_on(old db, db, seen_id, saved_steps(old db, seen_id))
  }

  claim if succeeds and saved_garment(old db, seen_id) is some(lost) { shows_all(seen.value, lost) }

  id = seen.value.garment.id
  if not db.garments.has(id) { return }
  user = User.of_staff(sewer)
  opened = access.garment(db, user, id)
  seen.check_unchanged(WithNotes { garment: shown(db, user, opened), notes: opened.garment.notes })
  db.keep_time_spent(id, opened.garment.steps)
  db.garments.remove(id)
}

export query notes(sewer: Staff, db: State, id: Text) -> Notes {
  access.garment(db, User.of_staff(sewer), id).garment.notes
}

export mutation change_notes(sewer: Staff, edit db: State, id: Text, notes: Edit<Notes>) -> Notes {
  // What she writes goes nowhere that a wearer can see.
  claim if succeeds {
    changes_just_garment(old db, db, id)
      and saved_garment(old db, id) is some(was)
      and saved_garment(db, id) == state.Garment { ..was, notes: notes.over(was.notes) }
  }

  access.change_garment(edit db, sewer, id, garment => {
    garment.notes = notes.over(garment.notes)
  }).notes
}

// The list has every garment that the user may see, once each and in order of id, and no other.
pub spec fn are_garments_for(list: [Garment], db: State, user: User) -> Bool {
  has_no_other = every garment in list {
    may_see(db, user, garment.wearer_id) and is_as_saved(garment, db)
  }

  has_every_one = every id: Text {
    if db.garments.row(id) is some(stored) and may_see(db, user, stored.owner) {
      any garment in list { garment.id == id }
    }
  }

  is_oldest_first = every later in 0..list.size {
    every earlier in 0..later { list[earlier].id < list[later].id }
  }

  has_no_other and has_every_one and is_oldest_first
}

// This settles each field, and never reads the notes.
spec fn is_as_saved(garment: Garment, db: State) -> Bool {
  Garment { id, wearer_id, wearer, details, steps } = garment
  db.garments.row(id)?.owner == wearer_id
    and db.people.row(wearer_id)?.name == wearer
    and saved_garment(db, id) is some(saved)
    and saved.details == details
    and saved.steps == steps
}

// A field that's added to a saved garment won't compile until it's listed here.
spec fn shows_all(seen: WithNotes, saved: state.Garment) -> Bool {
  state.Garment { details, steps, notes, steps_added: _ } = saved
  seen.garment.details == details and seen.garment.steps == steps and seen.notes == notes
}
