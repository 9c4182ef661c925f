// The terms in which claims speak of the saved data. None of this is built, and none of it calls
// access.stet, so a slip there can't change a claim along with the code.
import server/backend { User }
import server/private_rows { Private }
import ./roles { Role }
import ./state { Garment, State }

pub spec fn is_sewer(user: User) -> Bool { user.role >= Role.sewer.rank() }

// The sewer may see what's anyone's, and a wearer only what's their own.
pub spec fn may_see(db: State, user: User, person_id: Str) -> Bool {
  is_sewer(user) or (db.people.row(person_id) is some(person) and person.account_id == user.id)
}

pub spec fn is_on_the_list(db: State, user: User) -> Bool {
  any id: Text { db.people.row(id)?.account_id == user.id }
}

pub spec fn inside(stored: Private<Garment>) -> Garment? {
  stored.read(private_rows.read_as(stored.owner))
}

pub spec fn saved_garment(db: State, id: Str) -> Garment? { inside(try db.garments.row(id)) }
