// The terms in which claims speak of the saved data. None of this is built, and none of it calls
// access.stet, so a slip there can't change a claim along with the code.
import server/backend { User }
import server/private_rows { Private }
import ../share/steps { Step }
import ../share/time_spent { spent_on_steps }
import ./roles { Role }
import ./state { Garment, State }

pub spec fn is_sewer(user: User) -> Bool { user.role >= Role.sewer.rank() }

// The sewer may see what's anyone's, and a wearer only what's their own.
pub spec fn may_see(db: State, user: User, person_id: Str) -> Bool {
  is_sewer(user) or (db.people.row(person_id) is some(person) and person.account_id == user.id)
}

pub spec fn is_on_the_list(db: State, user: User) -> Bool {
  any id: Text { db.people.row(id)?.account_id == user.id }
}

pub spec fn inside(stored: Private<Garment>) -> Garment? {
  stored.read(private_rows.read_as(stored.owner))
}

pub spec fn saved_garment(db: State, id: Str) -> Garment? { inside(try db.garments.row(id)) }

pub spec fn saved_steps(db: State, id: Str) -> [Step] {
  garment = saved_garment(db, id) else return []
  garment.steps
}

// The garment has the same wearer, and all the other saved data is as it was.
pub spec fn changes_just_garment(before: State, after: State, id: Str) -> Bool {
  identical(after, State { ..before, garments: after.garments })
    and after.garments.differs_only_at(before.garments, id)
    and before.garments.row(id) is some(was)
    and after.garments.row(id)?.owner == was.owner
}

pub spec fn changes_just_steps(before: State, after: State, id: Str, steps: [Step]) -> Bool {
  changes_just_garment(before, after, id)
    and saved_garment(before, id) is some(was)
    and saved_garment(after, id) is some(now)
    and now.details == was.details
    and now.notes == was.notes
    and now.steps == steps
}

// These steps' ticks and logs are kept once, after those that were kept already.
pub spec fn keeps_time_spent_on(before: State, after: State, id: Str, removed: [Step]) -> Bool {
  after.removed_sewing.differs_only_at(before.removed_sewing, id)
    and (after.removed_sewing.row(id) else [])
      == (before.removed_sewing.row(id) else []) + spent_on_steps(removed)
}

pub spec fn replaced(steps: [Step], at: Int, step: Step) -> [Step] {
  steps[..at] + [step] + steps[at + 1..]
}
